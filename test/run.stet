// Reorganizes a chart of 100,000 positions in the built program, on a terminal of its own.
import exec
import io
import net
import settings
import tasks
import extra/tui

// Plays the program's output on `screen`, which is a terminal emulator, until that shows `text`.
fn wait_for(terminal: net.Conn, edit screen: tui.Pane, text: Str) {
  while not screen.frame(0).text().contains(text) {
    output = tasks.limit_waits(10s, () => terminal.next()) catch _ { none }
    _ = screen.push(output else panic("it didn't show {text}, but {screen.frame(0).text()}"))
  }
}

// Each position has six beneath it.
fn large_chart() -> Text {
  var text = "id,title,reports_to,holder,budget\np0,Title 0,,Name 0,10\n"
  for at in 1..100_000 { text.add("p{at},Title {at},p{(at - 1) / 6},Name {at},10\n") }
  text
}

// An outdated draft comes first. The open draft is empty, and each of ten others has 400 moves.
fn long_drafts() -> Text {
  moves = List.filled_by(400, at => `{"move":"team","head":"p` + "{50_000 + at}" + `","boss":"p2"}`)
  others =
    List.filled_by(10, at => `{"name":"Plan ` + "{at}" + `","moves":[` + moves.join(",") + "]}")
  outdated = `{"name":"Old","moves":[` + moves.join(",") + `,{"move":"team","head":"gone"}]}`
  `{"drafts":[` + outdated + `,{"name":"Draft 1","moves":[]},` + others.join(",") + "]}"
}

fn main() {
  program = settings.program("PROGRAM") else panic("PROGRAM isn't set")
  options = exec.Start {
    input: :terminal,
    output: :terminal,
    rows: 24,
    columns: 80,
    input_permit: exec.any_input(),
  }

  io.save("chart.csv", large_chart())
  io.make_folders("drafts")
  io.save("drafts/drafts.json", long_drafts())
  :started(child) = exec.start("{program} chart.csv drafts", options) else panic("it didn't start")
  terminal = Exec.stream(child, :input) else panic("it has no terminal")
  var screen = tui.Pane.new(80, 24, 0)
  for (keys, expected) in [
    ("", "100,000 people · 0 vacant · budget 1,000,000"),
    ("[", "Conversations (400)"),
    ("]", "Conversations (0)"),
    ("\x1b[Bp/p99999\r\r", "Those left behind"),
    ("1", "Conversations (8)"),
    ("u", "Conversations (0)"),
    ("r3e", "Wrote drafts/conversations-draft-1.txt"),
    ("5", "Name 1 (Title 1 → Title 99999), briefed by Name 0"),
    ("b", "Compared with Plan 0"),
    ("e", "Wrote drafts/managers-draft-1.txt"),
    ("be", "Replace the file?"),
    ("y", "Wrote drafts/managers-draft-1.txt"),
    ("4\x1b[A", "Move 401 doesn't fit the chart"),
    ("c", "1 move was left out"),
    ("x", "A drop can't be undone."),
    ("\x1b[H\r", "Dropped: Title 50000 and its team move under Title 2."),
    ("", "Conversations (399)"),
  ] {
    terminal.add(keys.bytes)
    wait_for(terminal, edit screen, expected)
  }

  // Once the copy has been saved, a large backup is restored.
  for _ in 0..100 {
    if io.read_text("drafts/drafts.json").contains("Draft 13") { break }
    _ = tasks.limit_waits(100ms, () => terminal.next()) catch _ { none }
  }

  io.save("drafts/drafts.json", long_drafts())
  terminal.add("q".bytes)

  // Read to the end, since it can't end while the terminal's buffer is full.
  while tasks.limit_waits(10s, () => terminal.next()) is not none {}
  if not exec.wait_for_end(child) is :exited(0) { panic("it didn't end cleanly") }

  list = io.read_text("drafts/conversations-draft-1.txt")
  if not list.contains("Name 7 (Title 7): will report to Name 99999.") { panic("it wrote {list}") }
  if io.read_text("drafts/managers-draft-1.txt").count(", from Name 2\n") != 400 {
    panic("it didn't list all who leave Name 2")
  }

  if not io.read_text("drafts/managers-draft-1.txt").contains("compared with Plan 1\n") {
    panic("it didn't replace the export")
  }

  if not io.read_text("drafts/drafts.json").contains("Name 99999") { panic("it didn't save") }
  if io.read_text("drafts/drafts-outside-1.json") != long_drafts() { panic("it lost the backup") }
}
