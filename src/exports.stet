// Writes the open draft's conversations or managers to a text file.
import file_changes { Snapshot }
import io
import ./app { App, Export }
import ./conversations_report
import ./managers_report
import ./problem { Problem }

// `has_yes` says whether the user has agreed to replace whatever the file holds.
pub data Request { list: Export, has_yes: Bool }

pub type Outcome = written(Path) | needs_yes

// Exports go in the folder, and never replace the chart.
pub data Exporter { chart_file: Path, folder: Path }

// Tells the user how it went, or asks whether to replace the file.
pub fn Exporter.carry_out(self, edit app: App, request: Request) {
  claim before Exporter.write(_, _, passed) { passed == request }

  outcome = @write(app, request) catch e { return app.refuse("Not exported: {e.message}") }
  match outcome {
    :written(file) => app.notice = :done("Wrote {file.display()}")
    :needs_yes => app.open_dialog(:replace(request.list))
  }
}

fn Exporter.file(self, app: App, list: Export) -> Path {
  "{@folder}/{list.file_name(app.draft().name)}"
}

// Writes one of the open draft's lists, unless its file holds something else and there's no yes.
pub fn Exporter.write(self, app: App, request: Request) -> Outcome {
  claim never uses files except [files.read, Snapshot.replace_if_unchanged]
  claim before Snapshot.replace_if_unchanged(_, file, text, _) {
    file == @file(app, request.list)
      and text == match request.list {
        :conversations => conversations_report.document(app.org, app.draft())
        :managers =>
          managers_report.document(app.org, app.draft().name, app.base_name(), app.briefings)
      }
  }

  // It never replaces different contents without a yes.
  claim before Snapshot.replace_if_unchanged(replaced, _, text, _) {
    request.has_yes or if replaced.bytes is some(bytes) { bytes == text }
  }

  claim if succeeds {
    if result is :written(_) {
      Snapshot.replace_if_unchanged returned _
    } else {
      not request.has_yes
    }
  }

  claim if app.draft().is_outdated() { Snapshot.replace_if_unchanged never called }

  // The chart may be in the folder too, under any name.
  claim before Snapshot.replace_if_unchanged(_, file, _, _) {
    io.is_same_file(file, @chart_file) returned false
  }

  if app.draft().is_outdated() { fail Problem { message: "{app.draft().name} is outdated." } }

  file = @file(app, request.list)
  is_chart = io.is_same_file(file, @chart_file) catch e { fail Problem { message: "{e}" } }
  if is_chart {
    fail Problem { message: "{file.display()} is your chart. Rename the draft." }
  }

  text = match request.list {
    :conversations => conversations_report.document(app.org, app.draft())
    :managers => managers_report.document(app.org, app.draft().name, app.base_name(), app.briefings)
  }

  found = file_changes.snapshot(file) catch e { fail Problem { message: "{e}" } }
  if not request.has_yes and found.bytes is some(bytes) and bytes != text { return :needs_yes }
  found.replace_if_unchanged(file, text) catch e { fail Problem { message: "{e}" } }
  :written(file)
}
