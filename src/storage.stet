// Loads and saves the drafts file.
import file_changes { Snapshot }
import file_details
import io
import ./app { App }
import ./draft { Draft }
import ./flags { Limits }
import ./org { Org }
import ./outside_changes { Keeper }
import ./problem { Problem }
import ./saved

pub type Storage {
  chart_file: Path,
  folder: Path,
  // The drafts as they were last loaded or saved, or none if the last save failed. That may still
  // have replaced the file, so the next one can't be skipped.
  last_saved: Text?,
  // The file's exact bytes at that time, or none if there was no file. After a save that failed, it
  // may hold either what that found or what it tried to write. Anything else came from outside.
  known: List<List<u8>?>,
  keeper: Keeper,
}

fn drafts_file(folder: Path) -> Path { "{folder}/drafts.json" }

// Until the lock is dropped, no other copy of the program can overwrite these drafts.
pub fn reserve(folder: Path) -> io.Lock {
  claim never uses files except [io.make_folders, io.lock]

  io.make_folders(folder)
  io.lock("{folder}/", 0s)
}

pub fn load(chart_file: Path, folder: Path, org: Org, limits: Limits) -> (Storage, List<Draft>) {
  // It starts afresh only if there's no file, so the next save can't replace drafts that it missed.
  claim before io.read(file) { file == drafts_file(folder) }
  claim if succeeds {
    io.read failed io.Error { reason: :missing, .. } or any io.read(_) returned bytes {
      saved.decode(bytes, org, limits) returns drafts and identical(drafts, result.1)
    }
  }

  claim if succeeds {
    result.0.chart_file == chart_file and result.0.folder == folder
  }

  claim if fails { io.read failed _ or saved.decode failed _ }

  // A save may replace only the bytes that were read here without keeping them first.
  claim if succeeds {
    every contents in result.0.known {
      if contents is some(bytes) {
        any io.read(_) returned loaded { loaded == bytes }
      }
    }
  }

  file = drafts_file(folder)
  contents: List<u8>? = some(io.read(file)) catch e {
    if e.reason is not :missing { fail Problem { message: "can't read the drafts: {e}" } }
    none
  }

  drafts: List<Draft> = if contents is some(bytes) {
    saved.decode(bytes, org, limits) catch e {
      fail Problem { message: "{file.display()}: {e.message}" }
    }
  } else {
    [Draft.new("Draft 1", org, limits)]
  }

  last_saved = saved.encode(org, drafts)
  keeper = Keeper.new(folder)
  (Storage { chart_file, folder, last_saved, known: [contents], keeper }, drafts)
}

pub fn Storage.has_unsaved_changes(self, app: App) -> Bool {
  saved.encode(app.org, app.drafts) != @last_saved
}

// Saves the drafts if they've changed, or if the file has.
pub fn Storage.save_changes(edit self, app: App) {
  claim never uses files except [
    files.read,
    io.make_folders,
    file_details.copy_new,
    Snapshot.replace_if_unchanged,
  ]
  claim before Snapshot.replace_if_unchanged(_, file, text, _) {
    file == drafts_file(old @folder) and text == saved.encode(app.org, app.drafts)
  }

  // It only replaces bytes that it has read or written before, or has just kept in a new file.
  claim before Snapshot.replace_if_unchanged(replaced, _, _, _) {
    (old @known).has(replaced.bytes)
      or replaced.bytes is none
      or any file_details.copy_new(_, kept, _) returned _ {
        any io.read(path) returned copied { path == kept and replaced.bytes == copied }
      }
  }

  // Nor does anything else come to count as known, and so get replaced by a later save.
  claim every contents in @known {
    if contents is some(bytes) {
      (old @known).has(contents)
        or bytes == saved.encode(app.org, app.drafts).bytes
        or any file_details.copy_new(_, kept, _) returned _ {
          any io.read(path) returned copied { path == kept and bytes == copied }
        }
    }
  }

  // After a save, even an earlier version of its own counts as an outside change.
  claim if succeeds and Snapshot.replace_if_unchanged called {
    @known == [some(saved.encode(app.org, app.drafts).bytes)]
  }

  // It skips the save only if the drafts haven't changed, and it has seen that the file hasn't.
  claim if succeeds {
    Snapshot.replace_if_unchanged returned _
      or (old @last_saved == saved.encode(app.org, app.drafts)
        and any file_changes.snapshot(file, _) returned found {
          file == drafts_file(old @folder) and (old @known).has(found.bytes)
        })
  }

  claim if succeeds {
    @last_saved == saved.encode(app.org, app.drafts)
  } else {
    @last_saved is none
  }

  last_saved = @last_saved.take()
  text = saved.encode(app.org, app.drafts)
  file = drafts_file(@folder)
  found = file_changes.snapshot(file)
  is_known = @known.has(found.bytes)
  if text != last_saved or not is_known {
    match found.bytes {
      none => io.make_folders(@folder)
      some(bytes) => if not is_known {
        // If the file has become a link to the chart, it can't be replaced at all.
        if io.is_same_file(file, @chart_file) { fail io.error(file, :denied) }
        @keeper.keep(file, bytes)
      }
    }

    @known = [found.bytes, copy text.bytes]
    found.replace_if_unchanged(file, text)
    @known = [copy text.bytes]
  }

  @last_saved = text
}

// What to tell the user, if the last save kept a file. It may have, even if it failed.
pub fn Storage.take_news(edit self) -> Text? { @keeper.take_news() }
