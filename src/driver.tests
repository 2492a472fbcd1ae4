// Runs the whole interface with no terminal, for the tests of each page.
import extra/term_ui as ui
import extra/tui { Frame }
import ./app { App }
import ./draft { Draft }
import ./flags { Limits }
import ./org { Org }
import ./running { example_chart }
import ./view

pub const up = "\x1b[A"
pub const down = "\x1b[B"
pub const right = "\x1b[C"
pub const left = "\x1b[D"
pub const home = "\x1b[H"
pub const end = "\x1b[F"
pub const escape = "\x1b"
pub const clear = "\x15"  // Ctrl-U, which empties an input.

pub const company = """
  id,title,reports_to,holder,budget
  ceo,Chief,,Ann,1000
  ops,Ops Head,ceo,Bo,500
  o1,Packer,ops,Cy,100
  o2,Driver,ops,Di,100.50
  sales,Sales Head,ceo,,400
  s1,Seller,sales,Ed,200
  """

pub const limits = Limits { max_reports: 2, max_chain: 2 }

pub data Driver { app: App, session: ui.Session }

pub fn Driver.new(chart: Str = company, size: (Int, Int) = (80, 20)) -> Driver {
  Driver.of(Org.read(chart), size)
}

pub fn Driver.of(org: Org, size: (Int, Int), flag_limits: Limits = limits) -> Driver {
  Driver {
    app: App.new(org, [Draft.new("Draft 1", org, flag_limits)]),
    session: ui.Session.new(size),
  }
}

pub fn Driver.frame(edit self) -> Frame {
  @session.render((edit provider) => with ui.View = edit provider { _ = view.show(edit @app) })
}

// Types the keys, and returns the screen's text.
pub fn Driver.press(edit self, keys: Str) -> Text {
  @session.send_keys(keys)
  @frame().text()
}

pub fn screen_after(keys: Str) -> Text {
  var driver = Driver.new()
  driver.press(keys)
}

pub fn single_spaced(text: Str) -> Text { text.words().list().join(" ") }

// Whether a row of the screen reads like this, apart from the spaces between its words.
pub fn has_row(screen: Str, row: Str) -> Bool {
  screen.lines().any(line => single_spaced(line) == row)
}

// The screen's words on one line, without any borders, so that it doesn't matter where they wrap.
pub fn unwrapped(screen: Str) -> Text { single_spaced(screen.replace("│", " ").replace("┃", " ")) }

// Puts the cursor on the position with this id, and then types the keys.
pub fn Driver.press_at(edit self, id: Str, keys: Str) -> Text {
  @app.go_to(@app.org.find(id) else panic("there's no such id"))
  @press(keys)
}

// example.csv, with the program's usual limits.
pub fn example() -> Driver {
  Driver.of(Org.read(example_chart), (80, 24), Limits { max_reports: 8, max_chain: 5 })
}

// Begins a move by `key` at one position, and picks another as its destination. Any question about
// those left behind is then open.
pub fn Driver.move(edit self, key: Str, source: Str, destination: Str) {
  _ = @press_at(source, "1" + key)
  _ = @press_at(destination, "\r")
}

pub fn Driver.move_person(edit self, from: Str, to: Str) { @move("p", from, to) }

pub fn Driver.move_team(edit self, head: Str, boss: Str) { @move("t", head, boss) }

// Tom Brennan moves to Night Shift Lead, and Luis Ortega steps in.
pub fn Driver.move_tom(edit self) {
  @move_person("wh", "night")
  _ = @press("3")
  _ = @press_at("wh1", "\r")
}
