// The folder that holds the drafts and the exported lists.
import file_changes { Snapshot }
import file_details
import io
import extra/term_ui as ui
import extra/tui { Style }
import ./app { App }
import ./draft { Draft }
import ./draft_names
import ./flags { Limits }
import ./managers_report
import ./org { Org, Problem }
import ./report
import ./saved

const save_interval = 200ms

pub type Storage {
  chart_file: Path,
  folder: Path,
  // The drafts as they were last read or written.
  on_disk: Text,
  // The file's exact bytes at that time, or none if there was no file. After a save that failed, it
  // may hold either what that found or what it tried to write. Anything else came from outside.
  known: List<List<u8>?>,
  newly_kept: Text? = none,
  // Whether the user is being asked to let an export replace its file.
  is_asking: Bool = false,
}

fn drafts_file(folder: Path) -> Path { "{folder}/drafts.json" }

// Until the lock is dropped, no other copy of the program can overwrite these drafts.
pub fn reserve(folder: Path) -> io.Lock {
  claim never uses files except [io.make_folders, io.lock]

  io.make_folders(folder)
  io.lock("{folder}/", 0s)
}

pub fn load(chart_file: Path, folder: Path, org: Org, limits: Limits) -> (Storage, List<Draft>) {
  // It starts afresh only if there's no file, so the next save can't replace drafts that it missed.
  claim before io.read(file) { file == drafts_file(folder) }
  claim if succeeds {
    io.read failed io.Error { reason: :missing, .. } or any io.read(_) returned bytes {
      saved.decode(bytes, org, limits) returns drafts and identical(drafts, result.1)
    }
  }

  claim if succeeds {
    result.0.chart_file == chart_file and result.0.folder == folder
  }

  claim if fails { io.read failed _ or saved.decode failed _ }

  // A save may replace only the bytes that were read here without keeping them first.
  claim if succeeds {
    every contents in result.0.known {
      if contents is some(bytes) {
        any io.read(_) returned loaded { loaded == bytes }
      }
    }
  }

  file = drafts_file(folder)
  contents: List<u8>? = some(io.read(file)) catch e {
    if e.reason is not :missing { fail Problem { message: "can't read the drafts: {e}" } }
    none
  }

  drafts: List<Draft> = if contents is some(bytes) {
    saved.decode(bytes, org, limits) catch e {
      fail Problem { message: "{file.display()}: {e.message}" }
    }
  } else {
    [Draft.new("Draft 1", org, limits)]
  }

  (Storage { chart_file, folder, on_disk: saved.encode(org, drafts), known: [contents] }, drafts)
}

// Saves the drafts if they've changed, or if the file has.
pub fn Storage.save_changes(edit self, app: App) {
  claim never uses files except [
    files.read,
    io.make_folders,
    file_details.copy_new,
    Snapshot.replace_if_unchanged,
  ]
  claim before Snapshot.replace_if_unchanged(_, file, text, _) {
    file == drafts_file(old @folder) and text == saved.encode(app.org, app.drafts)
  }

  // It only replaces bytes that it has read or written before, or has just kept in a new file.
  claim before Snapshot.replace_if_unchanged(replaced, _, _, _) {
    (old @known).has(replaced.bytes)
      or replaced.bytes is none
      or any file_details.copy_new(_, kept, _) returned _ {
        any io.read(path) returned copied { path == kept and replaced.bytes == copied }
      }
  }

  // Nor does anything else come to count as known, and so get replaced by a later save.
  claim every contents in @known {
    if contents is some(bytes) {
      (old @known).has(contents)
        or bytes == saved.encode(app.org, app.drafts).bytes
        or any file_details.copy_new(_, kept, _) returned _ {
          any io.read(path) returned copied { path == kept and bytes == copied }
        }
    }
  }

  // After a save, even an earlier version of its own counts as an outside change.
  claim if succeeds and Snapshot.replace_if_unchanged called {
    @known == [some(saved.encode(app.org, app.drafts).bytes)]
  }

  // It skips the save only if the drafts haven't changed, and it has seen that the file hasn't.
  claim if succeeds {
    Snapshot.replace_if_unchanged returned _
      or (old @on_disk == saved.encode(app.org, app.drafts)
        and any file_changes.snapshot(file, _) returned found {
          file == drafts_file(old @folder) and (old @known).has(found.bytes)
        })
  }

  claim @on_disk == if succeeds { saved.encode(app.org, app.drafts) } else { "" }

  // A save that fails may still have replaced the file, so the next one can't be skipped.
  last_saved = replace(edit @on_disk, "")
  text = saved.encode(app.org, app.drafts)
  file = drafts_file(@folder)
  found = file_changes.snapshot(file)
  is_known = @known.has(found.bytes)
  if text != last_saved or not is_known {
    match found.bytes {
      none => io.make_folders(@folder)
      some(bytes) => if not is_known { @keep(bytes) }
    }

    @known = [found.bytes, copy text.bytes]
    found.replace_if_unchanged(file, text)
    @known = [copy text.bytes]
  }

  @on_disk = text
}

// Keeps what was put in the drafts file from outside, under the first name that's free.
fn Storage.keep(edit self, bytes: [u8]) {
  // If the file has become a link to the chart, it can't be replaced at all.
  file = drafts_file(@folder)
  if io.is_same_file(file, @chart_file) { fail io.error(file, :denied) }

  var number = 1
  while io.exists("{@folder}/{kept_name(number)}") { number += 1 }

  // A copy is never more open than its original, as a newly saved file could be.
  kept: Path = "{@folder}/{kept_name(number)}"
  file_details.copy_new(file, kept)
  @newly_kept = kept_name(number)

  // The file may have changed again since it was read, and then those bytes haven't been kept.
  if io.read(kept) != bytes { fail io.error(file, :changed) }
}

fn kept_name(number: Int) -> Text { "drafts-outside-{number}.json" }

// What to tell the user, if the last save kept a file. It may have, even if it failed.
pub fn Storage.take_news(edit self) -> Text? {
  "drafts.json was changed from outside, and is kept as {try @newly_kept.take()}."
}

// Runs as part of the view. Work goes on after a failure, and the save is tried again.
pub fn Storage.autosave(edit self, edit app: App) {
  if saved.encode(app.org, app.drafts) != @on_disk and ui.every("save", save_interval) {
    app.save_problem = none
    @save_changes(app) catch e { app.save_problem = "Not saved: {e}" }
    if @take_news() is some(news) { app.outside_change = news }
  }
}

// The lists that can be exported. A file's name begins with its list's.
pub type Export = conversations | managers

// Runs as part of the view. The question takes all keys, so the page and the draft can't change.
pub fn Storage.offer_export(edit self, edit app: App) {
  // Nothing but a y to the question counts as a yes.
  claim before Storage.export(_, _, _, has_yes) {
    not has_yes or ui.is_pressed(:char('y'), _, _) returned true
  }

  list: Export = match app.page {
    :conversations => :conversations
    :managers => :managers
    :chart | :flags | :drafts => return
  }

  if ui.is_pressed(:char('e'), help: "export") { @try_export(edit app, list, has_yes: false) }
  if not @is_asking { return }

  ui.dialog("replace", "Replace the file?", width: :fixed(70), gap: 1, () => {
    ui.text(export_name(list, app.draft().name), style: Style { bold: true })
    ui.text("It differs from this list. Any notes that you wrote in it would be lost.")
    if ui.is_pressed(:char('y'), help: "replace") { @try_export(edit app, list, has_yes: true) }
    if ui.is_pressed(:escape, help: "leave it") { @is_asking = false }
    ui.key_help()
  })
}

fn Storage.try_export(edit self, edit app: App, list: Export, has_yes: Bool) {
  @is_asking = false
  outcome = @export(app, list, has_yes) catch e { return app.refuse("Not exported: {e.message}") }
  match outcome {
    :written(file) => app.notice = :done("Wrote {file.display()}")
    :needs_yes => @is_asking = true
  }
}

fn export_name(list: Export, draft_name: Str) -> Text {
  "{list.name}-{draft_names.file_stem(draft_name)}.txt"
}

fn Storage.export_file(self, list: Export, draft_name: Str) -> Path {
  "{@folder}/{export_name(list, draft_name)}"
}

pub type Exported = written(Path) | needs_yes

// Writes one of the open draft's lists, unless its file holds something else and there's no yes.
pub fn Storage.export(self, app: App, list: Export, has_yes: Bool) -> Exported {
  claim never uses files except [files.read, Snapshot.replace_if_unchanged]
  claim before Snapshot.replace_if_unchanged(_, file, text, _) {
    file == @export_file(list, app.draft().name)
      and text == match list {
        :conversations => report.document(app.org, app.draft())
        :managers =>
          managers_report.document(app.org, app.draft().name, app.base_name(), app.briefings)
      }
  }

  // It never replaces different contents without a yes.
  claim before Snapshot.replace_if_unchanged(replaced, _, text, _) {
    has_yes or if replaced.bytes is some(bytes) { bytes == text }
  }

  claim if succeeds {
    if result is :written(_) { Snapshot.replace_if_unchanged returned _ } else { not has_yes }
  }

  claim if app.draft().is_outdated() { Snapshot.replace_if_unchanged never called }

  // The chart may be in the folder too, under any name.
  claim before Snapshot.replace_if_unchanged(_, file, _, _) {
    io.is_same_file(file, @chart_file) returned false
  }

  if app.draft().is_outdated() { fail Problem { message: "{app.draft().name} is outdated." } }

  file = @export_file(list, app.draft().name)
  is_chart = io.is_same_file(file, @chart_file) catch e { fail Problem { message: "{e}" } }
  if is_chart {
    fail Problem { message: "{file.display()} is your chart. Rename the draft." }
  }

  text = match list {
    :conversations => report.document(app.org, app.draft())
    :managers => managers_report.document(app.org, app.draft().name, app.base_name(), app.briefings)
  }

  found = file_changes.snapshot(file) catch e { fail Problem { message: "{e}" } }
  if not has_yes and found.bytes is some(bytes) and bytes != text { return :needs_yes }
  found.replace_if_unchanged(file, text) catch e { fail Problem { message: "{e}" } }
  :written(file)
}
