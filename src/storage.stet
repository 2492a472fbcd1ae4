// Loads and saves the drafts file.
import file_changes { Snapshot }
import file_details
import io
import extra/term_ui as ui
import ./app { App }
import ./draft { Draft }
import ./flags { Limits }
import ./org { Org, Problem }
import ./saved

const save_interval = 200ms

pub type Storage {
  chart_file: Path,
  folder: Path,
  // The drafts as they were last read or written.
  on_disk: Text,
  // The file's exact bytes at that time, or none if there was no file. After a save that failed, it
  // may hold either what that found or what it tried to write. Anything else came from outside.
  known: List<List<u8>?>,
  newly_kept: Text? = none,
}

fn drafts_file(folder: Path) -> Path { "{folder}/drafts.json" }

// Until the lock is dropped, no other copy of the program can overwrite these drafts.
pub fn reserve(folder: Path) -> io.Lock {
  claim never uses files except [io.make_folders, io.lock]

  io.make_folders(folder)
  io.lock("{folder}/", 0s)
}

pub fn load(chart_file: Path, folder: Path, org: Org, limits: Limits) -> (Storage, List<Draft>) {
  // It starts afresh only if there's no file, so the next save can't replace drafts that it missed.
  claim before io.read(file) { file == drafts_file(folder) }
  claim if succeeds {
    io.read failed io.Error { reason: :missing, .. } or any io.read(_) returned bytes {
      saved.decode(bytes, org, limits) returns drafts and identical(drafts, result.1)
    }
  }

  claim if succeeds {
    result.0.chart_file == chart_file and result.0.folder == folder
  }

  claim if fails { io.read failed _ or saved.decode failed _ }

  // A save may replace only the bytes that were read here without keeping them first.
  claim if succeeds {
    every contents in result.0.known {
      if contents is some(bytes) {
        any io.read(_) returned loaded { loaded == bytes }
      }
    }
  }

  file = drafts_file(folder)
  contents: List<u8>? = some(io.read(file)) catch e {
    if e.reason is not :missing { fail Problem { message: "can't read the drafts: {e}" } }
    none
  }

  drafts: List<Draft> = if contents is some(bytes) {
    saved.decode(bytes, org, limits) catch e {
      fail Problem { message: "{file.display()}: {e.message}" }
    }
  } else {
    [Draft.new("Draft 1", org, limits)]
  }

  (Storage { chart_file, folder, on_disk: saved.encode(org, drafts), known: [contents] }, drafts)
}

// Saves the drafts if they've changed, or if the file has.
pub fn Storage.save_changes(edit self, app: App) {
  claim never uses files except [
    files.read,
    io.make_folders,
    file_details.copy_new,
    Snapshot.replace_if_unchanged,
  ]
  claim before Snapshot.replace_if_unchanged(_, file, text, _) {
    file == drafts_file(old @folder) and text == saved.encode(app.org, app.drafts)
  }

  // It only replaces bytes that it has read or written before, or has just kept in a new file.
  claim before Snapshot.replace_if_unchanged(replaced, _, _, _) {
    (old @known).has(replaced.bytes)
      or replaced.bytes is none
      or any file_details.copy_new(_, kept, _) returned _ {
        any io.read(path) returned copied { path == kept and replaced.bytes == copied }
      }
  }

  // Nor does anything else come to count as known, and so get replaced by a later save.
  claim every contents in @known {
    if contents is some(bytes) {
      (old @known).has(contents)
        or bytes == saved.encode(app.org, app.drafts).bytes
        or any file_details.copy_new(_, kept, _) returned _ {
          any io.read(path) returned copied { path == kept and bytes == copied }
        }
    }
  }

  // After a save, even an earlier version of its own counts as an outside change.
  claim if succeeds and Snapshot.replace_if_unchanged called {
    @known == [some(saved.encode(app.org, app.drafts).bytes)]
  }

  // It skips the save only if the drafts haven't changed, and it has seen that the file hasn't.
  claim if succeeds {
    Snapshot.replace_if_unchanged returned _
      or (old @on_disk == saved.encode(app.org, app.drafts)
        and any file_changes.snapshot(file, _) returned found {
          file == drafts_file(old @folder) and (old @known).has(found.bytes)
        })
  }

  claim @on_disk == if succeeds { saved.encode(app.org, app.drafts) } else { "" }

  // A save that fails may still have replaced the file, so the next one can't be skipped.
  last_saved = replace(edit @on_disk, "")
  text = saved.encode(app.org, app.drafts)
  file = drafts_file(@folder)
  found = file_changes.snapshot(file)
  is_known = @known.has(found.bytes)
  if text != last_saved or not is_known {
    match found.bytes {
      none => io.make_folders(@folder)
      some(bytes) => if not is_known { @keep(bytes) }
    }

    @known = [found.bytes, copy text.bytes]
    found.replace_if_unchanged(file, text)
    @known = [copy text.bytes]
  }

  @on_disk = text
}

// Keeps what was put in the drafts file from outside, under the first name that's free.
fn Storage.keep(edit self, bytes: [u8]) {
  // If the file has become a link to the chart, it can't be replaced at all.
  file = drafts_file(@folder)
  if io.is_same_file(file, @chart_file) { fail io.error(file, :denied) }

  var number = 1
  while io.exists("{@folder}/{kept_name(number)}") { number += 1 }

  // A copy is never more open than its original, as a newly saved file could be.
  kept: Path = "{@folder}/{kept_name(number)}"
  file_details.copy_new(file, kept)
  @newly_kept = kept_name(number)

  // The file may have changed again since it was read, and then those bytes haven't been kept.
  if io.read(kept) != bytes { fail io.error(file, :changed) }
}

fn kept_name(number: Int) -> Text { "drafts-outside-{number}.json" }

// What to tell the user, if the last save kept a file. It may have, even if it failed.
pub fn Storage.take_news(edit self) -> Text? {
  "drafts.json was changed from outside, and is kept as {try @newly_kept.take()}."
}

// Runs as part of the view. Work goes on after a failure, and the save is tried again.
pub fn Storage.autosave(edit self, edit app: App) {
  if saved.encode(app.org, app.drafts) != @on_disk and ui.every("save", save_interval) {
    app.save_problem = none
    @save_changes(app) catch e { app.save_problem = "Not saved: {e}" }
    if @take_news() is some(news) { app.outside_change = news }
  }
}
