// What page 1 shows at 80 by 24, with the longest names, titles and ids that it has to make room
// for.
import unicode
import extra/term_ui as ui
import ./app { App }
import ./driver { Driver, down }
import ./flags { Limits }
import ./org { Org }
import ./samples { MoveSeed, Small, move_from }

// Where a text can wrap, and how wide its letters are.
table Script | letters: Str {
  words      | "bcd efghij klmnopqrstuv wxyzbc"
  one_word   | "bcdefghijklmnopqrstuvwxyzbcdef"
  accented   | "ééééé ööööö ñññññ ååååå çççççç"
  wide       | "東西南北春夏秋冬山川草木花鳥風月日火水金土天地人上下左右前後"
}

// How far a text falls short of its limit, so that the longest is the commonest.
type Shortfall = Size where it < 30

data Spelling { script: Script, shortfall: Shortfall, is_shared: Bool }

// Unless it's shared, it begins with a letter of its own.
fn Spelling.text(self, at: Size) -> Text {
  first = if @is_shared { "Z" } else { "{Char(u8(65 + at))}" }
  unicode.trim(unicode.first_graphemes(first + @script.letters, 30 - @shortfall))
}

data Row { title: Spelling, holder: Spelling?, boss: Small }

type Digits = Size where it <= 15

// The first eight positions are in one chain, and the others are on any level but the first.
fn open(rows: [Row], digits: Digits, limit: Small) -> Driver {
  var text = "id,title,reports_to,holder,budget\n"
  for at, row in rows {
    boss = if at == 0 { "" } else if at < 8 { id(at - 1) } else { id(row.boss % 7) }
    holder = row.holder?.text(at) else ""
    text.add("{id(at)},{row.title.text(at)},{boss},{holder},0{"9".repeat(digits)}.25\n")
  }

  Driver.of(Org.read(text), (80, 24), Limits { max_reports: limit, max_chain: limit })
}

fn id(at: Int) -> Text { at.zero_pad(12) }

// The details and the status line, with no regard to where they wrap.
fn below_chart(screen: Str) -> Text {
  lines = screen.lines()
  rule = lines.find_last_where(line => line.starts_with("───")) else panic("there's no rule")
  keys = lines.find_last_where(line => line.starts_with("p move")) else panic("there are no keys")
  lines[rule + 1..keys].join("").replace(" ", "")
}

// All that's below the chart reads as it does on a huge screen, and the selected row is in view.
fn check_details(edit driver: Driver) {
  var huge = Driver { app: driver.app, session: ui.Session.new((400, 24)) }
  expect below_chart(driver.press("")) == below_chart(huge.press(""))

  title = Text(unicode.first_graphemes(driver.app.org.title(driver.app.cursor), 1))
  expect ui.highlighted_text(driver.frame()).contains(title)
}

test "everyone's details are whole, and their row is in view" (
  rows: [Row; 12],
  digits: Digits,
  limit: Small,
  seeds: [MoveSeed; 4],
) {
  set_time_limit(120s)
  var driver = open(rows, digits, limit)
  var moved = copy driver.app.draft()
  for seed in seeds {
    moved.make(driver.app.org, move_from(seed, rows.size)) catch _ {}
  }

  driver.app = App.new(driver.app.org, [moved])

  for _ in rows {
    check_details(edit driver)
    _ = driver.press(down)
  }
}

test "the longest move's words fit under the longest details" {
  shared = Spelling { script: each(:words, :one_word, :accented), shortfall: 0, is_shared: true }
  var driver = open(List.filled(12, Row { title: shared, holder: shared, boss: 1 }), 15, 0)
  driver.move_person(id(1), id(3))
  _ = driver.press("4")
  _ = driver.press_at(id(5), "\r")
  expect below_chart(driver.press("")).contains("movesupunder")
  check_details(edit driver)
}

test "each row has 12 characters of its title and its mark, and names are cut last" (
  rows: [Row; 12],
  digits: Digits,
  limit: Small,
) {
  set_time_limit(120s)
  var driver = open(rows, digits, limit)
  for _ in rows {
    (at, shown) = (driver.app.cursor, ui.highlighted_text(driver.frame()))
    expect shown.contains(unicode.first_graphemes(driver.app.org.title(at), 12))
    expect shown.contains("!") != driver.app.draft().flags_at(at).is_empty()

    // A name has always been cut at 20 columns.
    if shown.contains("! ") and rows[at].holder is some(name) {
      expect shown.contains(unicode.truncate(name.text(at), 19, ""))
    }

    _ = driver.press(down)
  }
}
