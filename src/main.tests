// These tests run the real main on a fake terminal. Time is simulated, so waiting takes no time.
import sockets { FakeSignals }
import system { FakeDisk, FakeEnv, FakeLog, FakeStdin, FakeStdout }
import unix { FakeTerminal }

const chart_file =
  "id,title,reports_to,holder,budget\na,Chief,,Ann,9\nb,Clerk,a,Bo,5\nc,Cook,a,Cy,4\n"

fn disk_with_chart() -> FakeDisk {
  var disk = FakeDisk.new()
  disk.files["chart.csv"] = copy chart_file.bytes
  disk
}

with Env = FakeEnv { vars: Map(), arguments: ["chart.csv", "drafts"] },
  Fs, Disk, FileInfo, FileControl = disk_with_chart(),
  Log = FakeLog.new(),
  Signals = FakeSignals.new(),
  Stdin = FakeStdin { input: [], stays_open: true },
  Stdout, Console = FakeStdout.new(),
  Terminal = FakeTerminal.new()

test "q quits, and the terminal is put back" {
  // If the q were lost, the program would rightly keep running.
  run_as_written()
  Stdin.after(2s, "q")
  expect main() == 0 and Terminal.mode is :normal
  expect Stdout.out.contains("Chief")
}

test "Ctrl-C isn't a success" {
  run_as_written()
  Stdin.after(1s, "\x03")
  expect main() == 130
}

test "the terminal is put back after SIGTERM" {
  run_as_written()  // If the signal were lost, the program would rightly keep running.
  Signals.after(1s, :term)
  _ = main()
  expect Terminal.mode is :normal and Signals.exit_signal == :term
}

test "it says so if there's no terminal" {
  Terminal.attached = false
  expect main() == 1 and Log.lines.any(line => line.contains("can't use the terminal"))
}

test "a mistake in the chart is reported with its line" {
  run_as_written()
  Fs.files["chart.csv"].extend("d,Driver,z,Di,3\n")
  expect main() == 1 and Log.lines == ["reorg: chart.csv: line 5: no position has the id z"]
}

test "a chart that can't be read is reported" {
  run_as_written()
  _ = Fs.files.swap_remove("chart.csv")
  expect main() == 1 and Log.lines.any(line => line.starts_with("reorg: can't read the chart"))
}

test "drafts that can't be read aren't taken for missing" {
  run_as_written()
  io.make_folders("drafts/drafts.json")
  expect main() == 1 and Log.lines.any(line => line.starts_with("reorg: can't read the drafts"))
}

// Bo and Cy swap positions.
const swap_keys = "\x1b[Bp\x1b[B\r"

test "a move is saved at a quit, or at a signal, however soon that follows" {
  run_as_written()
  Stdin.after(1s, swap_keys)
  if each(true, false) { Stdin.after(1010ms, "q") } else { Signals.after(1010ms, :hup) }
  _ = main()
  expect Fs.files["drafts/drafts.json"].contains(`"from":{"id":"b","holder":"Bo"}`)
  expect Fs.files["chart.csv"] == chart_file
}

test "drafts that can't be saved are printed at the end" {
  run_as_written()
  Fs.free_bytes = 0
  Stdin.after(1s, swap_keys)
  Stdin.after(2s, "q")
  expect main() == 1
  expect Stdout.out.contains("Not saved") and Stdout.out.contains(`"holder":"Bo"`)
}

test "a damaged drafts file is left alone" {
  run_as_written()
  io.make_folders("drafts")
  io.save("drafts/drafts.json", "shopping list")
  expect main() == 1 and Fs.files["drafts/drafts.json"] == "shopping list"
}
