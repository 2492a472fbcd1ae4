// Works the whole program on a simulated machine, for the tests that need its files.
import extra/tui
import server/scenarios { HostProcess, becomes_true, start_command }

pub const example_chart: Str = embed "../example.csv"

pub fn screen(program: HostProcess) -> Text {
  var pane = tui.Pane.new(80, 24, 0)
  _ = pane.push(program.terminal_output().bytes)
  pane.frame(0).text()
}

// Types the keys, and waits until the screen has the expected text.
pub fn press(program: HostProcess, keys: Str, expected: Str) {
  program.type_text(keys)
  expect becomes_true(1s, () => screen(program).contains(expected))
}

pub fn open_chart(options: Str = "") -> HostProcess {
  program = start_command("chart.csv drafts {options}", has_terminal: true)
  press(program, "", "Team budget")
  program
}

pub fn quit(program: HostProcess) {
  program.type_text("q")
  expect program.wait_for_exit(1s) == 0
}
