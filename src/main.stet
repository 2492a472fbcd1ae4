// reorg CHART FOLDER
//
// Tries out reorganizations of the chart in a CSV file.
import cli
import io
import screen_io { ScreenIo }
import system
import terminal
import extra/term_ui as ui
import ./app { App }
import ./exports { Exporter }
import ./flags { Limits }
import ./org { Org }
import ./problem { Problem }
import ./saved
import ./storage { Storage }
import ./view

// Tries out reorganizations. CHART is a CSV file with the columns id, title, reports_to, holder and
// budget. The drafts are kept in FOLDER.
data Options {
  chart: cli.File,
  folder: cli.File,
  max_reports: Size = 8,  // flag a manager with more than N actual reports
  max_chain: Size = 5,    // flag a person with more than N managers above them
}

Options is cli.Cli { chart as "CHART", folder as "FOLDER" }

// Nothing else may write, so nothing else can harm the chart or the drafts.
claim never uses files except [files.read, storage.reserve, Storage.save_changes, Exporter.write]

type State { app: App, storage: Storage, exporter: Exporter }

// How long the program has to finish after a signal such as SIGTERM.
const time_to_stop = 5s

const save_interval = 200ms

// Takes over the terminal, runs the view until it ends, and then puts the terminal back.
fn run_on_screen(edit state: State) -> ui.Ending {
  (ending, received) = terminal.full_screen(time_to_stop, screen => with ScreenIo = screen.io() {
    ui.run(edit state, (edit current, edit provider) => with ui.View = edit provider {
      run_pass(edit current)
    })
  })

  // If a signal stopped the program, it exits by that signal once main has returned.
  if received is some(signal) { Signals.exit_with_signal(signal) }
  ending
}

// Runs the view once, and then does the work on files that it leads to.
fn run_pass(edit state: State) {
  // Only the view can say that there's a yes to replacing a file.
  claim before Exporter.carry_out(_, _, passed) {
    any view.show(_) returned asked { asked == passed }
  }

  if view.show(edit state.app) is some(request) {
    state.exporter.carry_out(edit state.app, request)
  }

  autosave(edit state)
}

// Work goes on after a failure, and the save is tried again.
fn autosave(edit state: State) {
  if state.storage.has_unsaved_changes(state.app) and ui.every("save", save_interval) {
    state.app.save_problem = none
    state.storage.save_changes(state.app) catch e { state.app.save_problem = "Not saved: {e}" }
    if state.storage.take_news() is some(news) { state.app.outside_change = news }
  }
}

fn read_chart(path: Path) -> Org {
  text = io.read_text(path) catch e { fail Problem { message: "can't read the chart: {e}" } }
  Org.read(text) catch e { fail Problem { message: "{path.display()}: {e.message}" } }
}

fn run(options: Options) -> ui.Ending {
  // However the screen ends, even if the terminal fails, the last changes are saved.
  claim after run_on_screen(_) returned _ { Storage.save_changes called }
  claim after run_on_screen(_) failed _ { Storage.save_changes called }

  // The folder is locked before it's read, and saves and exports are told which chart to spare.
  claim before storage.load(chart_file, folder, _, _) {
    storage.reserve(folder) returned _ and chart_file == options.chart.path()
  }

  claim before run_on_screen(state) {
    state.exporter.chart_file == options.chart.path()
      and state.exporter.folder == options.folder.path()
  }

  // The screen opens on the drafts that were loaded, and has one more only if they're all outdated.
  claim before run_on_screen(state) {
    any storage.load(_, _, _, _) returned loaded {
      identical(loaded.1, state.app.drafts)
        or (loaded.1.all(each => each.is_outdated())
          and state.app.drafts.size == loaded.1.size + 1
          and identical(loaded.1[..], state.app.drafts[..loaded.1.size]))
    }
  }

  org = read_chart(options.chart.path())
  folder = options.folder.path()
  _lock = storage.reserve(folder) catch e {
    if e.reason is :busy {
      fail Problem { message: "{folder.display()} is open in another window" }
    }

    fail Problem { message: "can't use the folder: {e}" }
  }

  limits = Limits { max_reports: options.max_reports, max_chain: options.max_chain }
  (opened, drafts) = storage.load(options.chart.path(), folder, org, limits)
  exporter = Exporter { chart_file: options.chart.path(), folder }
  var state = State { app: App.new(org, drafts), storage: opened, exporter }
  ending = run_on_screen(edit state) catch e {
    save_at_exit(edit state)
    fail Problem { message: "can't use the terminal: {e}" }
  }

  save_at_exit(edit state)
  ending
}

fn save_at_exit(edit state: State) {
  state.storage.save_changes(state.app) catch e {
    report_kept_file(edit state.storage)
    Console.print(saved.encode(state.app.org, state.app.drafts))
    fail Problem { message: "can't save the drafts, so they're printed above: {e}" }
  }

  report_kept_file(edit state.storage)
}

fn report_kept_file(edit from: Storage) {
  if from.take_news() is some(news) { Log.line("reorg: {system.unquoted_line(news)}") }
}

fn main() -> u8 {
  options = cli.read<Options>("reorg") catch e { return cli.report(e) }
  ending = run(options) catch e {
    return io.report(1, "reorg: {system.unquoted_line(e.message)}")
  }

  match ending {
    :quit => 0
    :interrupted => 130  // as a shell reports Ctrl-C
  }
}
