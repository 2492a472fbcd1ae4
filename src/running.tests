// Works the whole program on a simulated machine, for the tests that need its files.
import extra/tui
import server/scenarios { HostProcess, becomes_true, start_command, write_file }

pub const example_chart: Str = embed "../example.csv"

pub fn screen(program: HostProcess) -> Text {
  var pane = tui.Pane.new(80, 24, 0)
  _ = pane.push(program.terminal_output().bytes)
  pane.frame(0).text()
}

// Types the keys, and waits until the screen has the expected text.
pub fn press(program: HostProcess, keys: Str, expected: Str) {
  program.type_text(keys)
  expect becomes_true(1s, () => screen(program).contains(expected))
}

// Writes the chart, and drafts.json if it's given, and starts the program on them.
pub fn open_on(chart: Str, drafts: Str? = none, options: Str = "") -> HostProcess {
  write_file("chart.csv", chart)
  if drafts is some(contents) { write_file("drafts/drafts.json", contents) }
  reopen(options)
}

// Starts the program on the files as they are.
pub fn reopen(options: Str = "") -> HostProcess {
  program = start_command("chart.csv drafts {options}", has_terminal: true)
  press(program, "", "Team budget")
  program
}

// The keys that move a team, given the ids of its head and its new boss.
pub fn team_keys(head: Str, boss: Str) -> Text { "1/[{head}]\rt/[{boss}]\r\r" }

// The keys that swap Hana Kim and Ruth Adler, on the example.
pub const swap_keys = "/hana\rp/ruth\r\r"

pub fn quit(program: HostProcess) {
  program.type_text("q")
  expect program.wait_for_exit(1s) == 0
}
