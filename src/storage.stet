// The folder that holds the drafts and the exported conversation lists.
import io
import extra/term_ui as ui
import ./app { App }
import ./draft { Draft }
import ./draft_names
import ./flags { Limits }
import ./org { Org, Problem }
import ./report
import ./saved

const save_interval = 200ms

// `on_disk` is the drafts as they were last read or written.
pub type Storage { folder: Path, on_disk: Text }

fn drafts_file(folder: Path) -> Path { "{folder}/drafts.json" }

// Until the lock is dropped, no other copy of the program can overwrite these drafts.
pub fn reserve(folder: Path) -> io.Lock {
  io.make_folders(folder)
  io.lock("{folder}/", 0s)
}

pub fn load(folder: Path, org: Org, limits: Limits) -> (Storage, List<Draft>) {
  file = drafts_file(folder)
  contents: List<u8>? = some(io.read(file)) catch e {
    if e.reason is not :missing { fail Problem { message: "can't read the drafts: {e}" } }
    none
  }

  drafts: List<Draft> = if contents is some(bytes) {
    saved.decode(bytes, org, limits) catch e {
      fail Problem { message: "{file.display()}: {e.message}" }
    }
  } else {
    [Draft.new("Draft 1", org, limits)]
  }

  (Storage { folder, on_disk: saved.encode(org, drafts) }, drafts)
}

pub fn Storage.save_changes(edit self, app: App) {
  text = saved.encode(app.org, app.drafts)
  if text == @on_disk { return }

  // A save that fails may still have replaced the file.
  @on_disk = ""
  io.save(drafts_file(@folder), text)
  @on_disk = text
}

// Runs as part of the view. Work goes on after a failure, and the save is tried again.
pub fn Storage.autosave(edit self, edit app: App) {
  if saved.encode(app.org, app.drafts) != @on_disk and ui.every("save", save_interval) {
    app.save_problem = none
    @save_changes(app) catch e { app.save_problem = "Not saved: {e}" }
  }
}

// Runs as part of the view.
pub fn Storage.offer_export(self, edit app: App) {
  if app.page is :conversations and ui.is_pressed(:char('e'), help: "export") {
    file: Path = "{@folder}/conversations-{draft_names.file_stem(app.draft().name)}.txt"
    io.save(file, report.document(app.org, app.draft())) catch e {
      return app.refuse("Not exported: {e}")
    }

    app.notice = :done("Wrote {file.display()}")
  }
}
