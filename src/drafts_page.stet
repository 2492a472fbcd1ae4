// The drafts side by side, above the moves in the one that's selected.
import extra/term_ui as ui
import ./app { App }
import ./draft { Draft }
import ./flags { Kind }
import ./styles
import ./widgets
import ./wording

const columns = [
  ui.TableColumn { title: "Draft" },
  ui.TableColumn { title: "Moves", width: :fit, align: :right },
  ui.TableColumn { title: " To tell", width: :fit, align: :right },
  ui.TableColumn { title: " Overloaded", width: :fit, align: :right },
  ui.TableColumn { title: " Long chains", width: :fit, align: :right },
  ui.TableColumn { title: " Vacant leads", width: :fit, align: :right },
]

pub fn show(edit app: App) {
  chosen = ui.table_list("drafts", columns, app.drafts.size, app.current, (row, column) => {
    ui.label(cell(app.drafts[row], column), align: columns[column].align)
  })

  if chosen != app.current { app.switch_to(chosen) }

  steps = app.draft().steps
  ui.panel("Moves in {app.draft().name}", height: :fill, () => {
    explain_misfit(app.draft())
    if app.draft().move_count() == 0 { return ui.label("None yet.", style: styles.muted) }
    ui.scroll_list(
      "moves",
      steps.size,
      follows_end: true,
      index => ui.text(numbered_move(app, index)),
    )
  })

  if ui.is_pressed(:enter) { app.open(:chart) }
  if ui.is_pressed(:char('n'), help: "new") { app.add_draft(is_copy: false) }
  if ui.is_pressed(:char('c'), help: "copy") { app.add_draft(is_copy: true) }
  if ui.is_pressed(:char('m'), help: "rename") { app.ask_to_rename() }
  if ui.is_pressed(:char('d'), help: "delete") { app.ask_to_delete() }
  if ui.is_pressed(:char('x'), help: "drop a move") { app.ask_to_drop() }
}

fn numbered_move(app: App, index: Size) -> Text {
  "{index + 1}. {wording.step(app.org, app.draft().steps[index])}"
}

// Stands in for the other four pages.
pub fn show_outdated(draft: Draft) {
  ui.text("{draft.name} is outdated, so it has no chart, flags or conversations.")
  explain_misfit(draft)
  ui.text("Press ] for another draft, or 4 and then c to copy the moves that still fit.")
  ui.spacer()
}

fn explain_misfit(draft: Draft) {
  misfit = draft.misfit else return
  ui.text(
    "Move {draft.steps.size + 1} doesn't fit the chart: {misfit.reason.trim_suffix(".")}.",
    style: styles.warning,
  )
}

fn cell(draft: Draft, column: Size) -> Text {
  match column {
    0 => draft.name
    1 => "{draft.move_count()}"
    2 if draft.is_outdated() => " outdated"
    _ if draft.is_outdated() => ""
    2 => "{draft.conversations.size}"
    else => "{draft.flags.count(flag => flag.kind == Kind.all[column - 3])}"
  }
}

pub fn rename_dialog(edit app: App) {
  ui.dialog("rename", "Rename the draft", () => {
    if ui.text_input("name", edit app.new_name) { app.rename() }
    if ui.is_pressed(:escape, help: "cancel") { app.dialog = none }
    ui.key_help()
  })
}

pub fn delete_dialog(edit app: App) {
  ui.dialog("delete", "Delete the draft?", gap: 1, () => {
    ui.text(
      "{app.draft().name} has {app.draft().move_count().with_noun("move", "moves")}. This can't be undone."
    )

    // allow(slow-guard): it counts the drafts once for each deletion.
    if ui.is_pressed(:char('y'), help: "delete") { app.delete_draft() }
    if ui.is_pressed(:escape, help: "keep") { app.dialog = none }
    ui.key_help()
  })
}

pub fn drop_dialog(edit app: App) {
  ui.dialog("drop", "Drop which move?", width: :percent(100), height: :fixed(14), () => {
    ui.with_size((width, height) => {
      selected = app.move_to_drop
      app.move_to_drop = ui.list("moves to drop", app.draft().steps.size, selected, index => {
        text = numbered_move(app, index)
        widgets.long_item(text, index == selected, width, height, () => ui.text(text))
      })
    })

    ui.separator()
    ui.text("A drop can't be undone.")
    if ui.is_pressed(:enter, help: "drop") { app.drop_move() }
    if ui.is_pressed(:escape, help: "cancel") { app.dialog = none }
    ui.key_help()
  })
}
