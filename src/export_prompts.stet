// The key that asks for an export, and the question before one replaces a file.
import extra/term_ui as ui
import ./app { App, Export, Page }
import ./exports { Request }
import ./styles

pub fn handle_key(page: Page) -> Request? {
  claim if result is some(request) { not request.has_yes }

  list: Export = match page {
    :conversations => :conversations
    :managers => :managers
    :chart | :flags | :drafts => return none
  }

  if ui.is_pressed(:char('e'), help: "export") { Request { list, has_yes: false } } else { none }
}

// Returns true at a yes. It takes all keys, so the draft and the base can't change before that.
pub fn replace_dialog(edit app: App, list: Export) -> Bool {
  // Nothing but a y counts as a yes.
  claim if result { ui.is_pressed(:char('y'), _, _) returned true }

  var is_yes = false
  ui.dialog("replace", "Replace the file?", width: :fixed(70), gap: 1, () => {
    ui.text(list.file_name(app.draft().name), style: styles.strong)
    ui.text("It differs from this list. Any notes that you wrote in it would be lost.")
    is_yes = ui.is_pressed(:char('y'), help: "replace")
    if is_yes or ui.is_pressed(:escape, help: "leave it") { app.dialog = none }
    ui.key_help()
  })

  is_yes
}
