// Dropping one move from a draft, by x on page 4.
import server/scenarios { becomes_true, read_file }
import ./driver {
  Driver, company, down, end, escape, example, has_row, home, left, right, unwrapped, up,
}
import ./main
import ./running { example_chart, open_on, press, quit, reopen, swap_keys }

const care_move = "Customer Care Lead and its team move under Fleet Manager."
const swap_move = "Hana Kim moves from Dispatcher to Accountant, swapping with Ruth Adler."

const tom_move =
  "Tom Brennan moves from Warehouse Manager to Night Shift Lead; Luis Ortega steps in."

const drop_first = "4x" + home + "\r"

fn three_moves() -> Driver {
  var driver = example()
  driver.move_team("care", "fleet")
  driver.move_person("fleet1", "fin1")
  driver.move_tom()
  expect driver.press("")
    .contains("Flags (1)   3 Conversations (10)   4 Drafts (1)   5 Managers (6)")
  driver
}

fn is_list_open(screen: Str) -> Bool { screen.contains("A drop can't be undone.") }

test "the last move is selected at first, and Up, Down, Home and End select another" {
  (keys, dropped): (Text, Str) = each(
    ("", tom_move[..40]),
    (up, swap_move),
    (home, care_move),
    (home + down, swap_move),
    (home + end, tom_move[..40]),
  )
  var driver = three_moves()
  list = driver.press("4x" + keys)
  expect is_list_open(list) and list.contains("1. {care_move}")

  screen = driver.press("\r")
  expect screen.contains("Dropped: {dropped}") and screen.contains("Moves in Draft 1")
  expect not is_list_open(screen) and driver.app.draft().steps.size == 2
}

test "x is on page 4's key line and in the help, and works only on page 4" {
  var driver = three_moves()
  expect not is_list_open(driver.press(each("1x", "2x", "3x", "5x")))
  keys = driver.press("4").lines()[23]
  expect keys.contains("x drop a move") and keys.contains("q quit")
  expect has_row(
    driver.press("?").replace("│", ""),
    "u r x Undo or redo a move, or on page 4 drop any one move",
  )
}

test "no other key changes the draft while the list is open" {
  var driver = three_moves()
  list = driver.press("u4x")
  expect driver.press("urxncd1]") == list
}

// The rows of the screen that the list covers, so that page 4's own moves don't count.
fn inside_list(screen: Str) -> Text { screen.lines()[6..15].join("\n") }

test "every move of a long list can be reached and read, on the way up and on the way down" {
  var driver = example()
  for _ in 0..30 { driver.move_person("fleet1", "fin1") }
  _ = driver.press("4x")
  for (key, numbers) in [
    (up, List.filled_by(30, at => 30 - at)),
    (down, List.filled_by(30, at => at + 1)),
  ] {
    for number in numbers {
      (mover, other) = if number % 2 == 1 {
        ("Hana Kim", "Ruth Adler")
      } else {
        ("Ruth Adler", "Hana Kim")
      }

      words = unwrapped(inside_list(driver.press("")))
      expect driver.app.move_to_drop == number - 1
      expect words.contains(
        "{number}. {mover} moves from Dispatcher to Accountant, swapping with {other}."
      )
      _ = driver.press(key)
    }
  }
}

test "a move's words are wrapped, and scroll if they alone are longer than the list" {
  words = List.filled_by(each(30, 65, 75, 80, 400), at => "word{at}.")
  var driver = Driver.new(company.replace("Ops Head", words.join(" ")), (80, 24))
  for boss in ["sales", "ceo", "s1"] { driver.move_team("ops", boss) }
  for (keys, ending) in [("4x", "Seller."), (up, "Chief."), (up, "Head."), (down, "Chief.")] {
    var seen = inside_list(driver.press(keys))
    for _ in 0..50 { seen.add(inside_list(driver.press(right))) }
    expect words.all(word => seen.contains(word)) and seen.contains(ending)
  }
}

test "after a drop, u undoes the last of the moves that remain" {
  var driver = three_moves()
  expect driver.press(drop_first).contains("Conversations (9)   4 Drafts (1)   5 Managers (5)")
  expect not driver.press(each("3", "3" + end, "5", "5" + end)).contains("Daniel Weiss")

  screen = driver.press("u")
  expect screen.contains("Undone: {tom_move[..40]}") and screen.contains("Conversations (2)")
  expect driver.press("r").contains("Conversations (9)")
}

test "Esc keeps what could be redone, and a drop doesn't" {
  var driver = three_moves()
  before = driver.press("u4")
  expect driver.press("x" + escape) == before
  expect driver.press("r").contains("Redone: {tom_move[..40]}")

  screen = driver.press("u" + drop_first)
  expect screen.contains("1. {swap_move}") and has_row(screen, "Draft 1 1 2 1 1 1")
  expect driver.press("r").contains("There's no move to redo.")
}

test "a later team move takes the team as it is without the dropped move" {
  var driver = example()
  driver.move_team("care", "fleet")
  driver.move_team("fleet", "fin")
  _ = driver.press(drop_first)
  expect driver.press_at("care", "1").contains("Reports to Daniel Weiss.")

  screen = driver.press("3")
  expect screen.contains("Conversations (1)")
  expect has_row(screen, "Adaeze Okafor (Operations Director): 1 conversation")
  expect has_row(screen, "Renée Dubois (Fleet Manager): will report to Wen Zhao.")
  expect unwrapped(driver.press("5")).contains(
    "Wen Zhao (Finance Director), briefed by Margit Halvorsen "
      + "Reports 2 → 3. Team 3 → 6. Budget 362,000 → 602,000 (+240,000)."
  )
}

test "a position no longer moves up once the move that put it in the team is dropped" {
  words = "Tom Brennan moves from Warehouse Manager to Analyst; the reports follow"
  var driver = example()
  driver.move_team("fin3", "wh")
  driver.move_person("wh", "fin3")
  expect unwrapped(driver.press("24"))
    .contains("2. {words}; the position Analyst moves up under Operations Director.")
  expect unwrapped(driver.press(drop_first)).contains("1. {words}.")

  screen = driver.press("3")
  expect screen.contains("Conversations (1)")
  expect unwrapped(screen).contains(
    "Tom Brennan (Warehouse Manager): moves to Analyst [fin3], and will report to Wen Zhao."
  )
}

test "a move that's left with nothing to change stays, until it's dropped too" {
  var driver = example()
  driver.move_team("care", "fleet")
  driver.move_team("care", "sales")
  expect has_row(driver.press(drop_first), "Draft 1 1 0 1 1 1")
  expect has_row(driver.press("ur"), "Draft 1 1 0 1 1 1")
  expect driver.press("x\r").contains("None yet.")

  screen = driver.press("x")
  expect screen.contains("There's no move to drop.") and not is_list_open(screen)
}

test "a drop leaves the base, and the draft that was copied, as they were" {
  var driver = three_moves()
  expect driver.press("4c5b").contains("Managers (0)")
  expect has_row(driver.press(drop_first), "Draft 1 3 10 0 1 0")

  screen = driver.press("5")
  expect has_row(screen, "Compared with Draft 1")
  expect screen.lines().filter(line => line.contains("briefed by")).map(line => line.cut(' ').0)
    == ["Adaeze", "Renée", "Daniel"]
  expect screen.lines()[8].trim() == "- Noor Haddad, to Daniel Weiss"
}

test "a drop unfolds a team that would hide the cursor" {
  var driver = example()
  driver.move_team("care", "fleet")
  _ = driver.press_at("sales", left)
  _ = driver.press_at("care1", drop_first)
  expect driver.press("1").contains("Reports to Daniel Weiss.")
}

test "a drop that would move someone else is refused, until the later move has gone" {
  var driver = example()
  driver.move_person("fleet1", "fin1")
  driver.move_person("fin1", "fin3")
  screen = driver.press(drop_first)
  expect has_row(
    screen,
    "Move 1 can't be dropped. Without it, move 2 wouldn't move the same people.",
  )
  expect is_list_open(screen) and driver.app.draft().steps.size == 2

  expect driver.press(down + "\r").contains("Dropped: Hana Kim moves from Accountant to Analyst.")
  expect driver.press(drop_first).contains("None yet.")
}

test "a namesake doesn't pass for the person whom a later move moved" {
  var driver = Driver.new(company.replace("Cy", "Di"))
  driver.move_person("o1", "o2")
  driver.move_person("o2", "s1")
  expect driver.press(drop_first).contains("move 2 wouldn't move the same people.")
}

test "a drop that would leave a loop is refused" {
  var driver = example()
  driver.move_team("care", "fleet")
  driver.move_team("sales", "care")
  expect has_row(
    driver.press(drop_first),
    "Move 1 can't be dropped. Without it, move 2 would make a reporting loop.",
  )
}

test "a drop is exported and saved, and looks the same after a restart" with scenarios {
  scenarios.run(main.main, autostart: false, () => {
    program = open_on(example_chart)
    press(program, "/care lead\rt/fleet manager\r\r", care_move)
    press(program, swap_keys, swap_move)
    press(program, "/tom bren\rp/night shift\r\r3/luis\r\r", "Conversations (10)")
    expect becomes_true(1s, () => read_file("drafts/drafts.json")?.contains("Luis") == true)

    press(program, "4x{up}\r", "Dropped: {swap_move}")
    expect becomes_true(1s, () => read_file("drafts/drafts.json")?.contains("Hana") == false)
    press(program, "1", "Team budget")
    press(program, "/hana\r", "Hana Kim · Dispatcher [fleet1]")

    press(program, "3e", "Wrote drafts/conversations-draft-1.txt")
    list = read_file("drafts/conversations-draft-1.txt") else panic("it was exported")
    expect not list.contains("Hana") and not list.contains("Ruth")
    expect list.ends_with("\nMoves\n  1. {care_move}\n  2. {tom_move}\n")

    press(program, "4", "2. {tom_move[..40]}")
    shown = running.screen(program)
    expect shown.contains("1. {care_move}")
    expect shown.contains("Flags (1)   3 Conversations (8)   4 Drafts (1)   5 Managers (5)")
    quit(program)

    again = reopen()
    press(again, "4", shown)
  })
}
