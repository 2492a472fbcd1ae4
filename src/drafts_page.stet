// The drafts side by side, above the moves in the one that's selected.
import extra/term_ui as ui
import ./app { App }
import ./draft { Draft }
import ./flags { Kind }
import ./styles
import ./widgets
import ./wording

table Column   | title: Str     | is_set_off: Bool {
  draft        | "Draft"        | false
  moves        | "Moves"        | false
  to_tell      | "To tell"      | true
  overloaded   | "Overloaded"   | true
  long_chains  | "Long chains"  | true
  vacant_leads | "Vacant leads" | true
}

// A table leaves one space between its columns, and has no setting for more. Titles of two words
// would run together, so words in a column that's set off get a second space before them.
fn Column.spaced(self, words: Str) -> Text {
  if @is_set_off { " {words}" } else { words }
}

const titles: List<Text> = Column.all.map(column => column.spaced(column.title))

fn Column.layout(self) -> ui.TableColumn {
  title = titles[Int(self)]
  if self is :draft {
    ui.TableColumn { title }
  } else {
    ui.TableColumn { title, width: :fit, align: :right }
  }
}

pub fn show(edit app: App) {
  columns = Column.all.map(column => column.layout())
  chosen = ui.table_list("drafts", columns, app.drafts.size, app.current, (row, at) => {
    ui.label(cell(app.drafts[row], Column.all[at]), align: columns[at].align)
  })

  if chosen != app.current { app.switch_to(chosen) }

  steps = app.draft().steps
  ui.panel("Moves in {app.draft().name}", height: :fill, () => {
    explain_misfit(app.draft())
    if app.draft().move_count() == 0 { return ui.label("None yet.", style: styles.muted) }
    ui.scroll_list(
      "moves",
      steps.size,
      follows_end: true,
      index => ui.text(numbered_move(app, index)),
    )
  })

  if ui.is_pressed(:enter) { app.open(:chart) }
  if ui.is_pressed(:char('n'), help: "new") { app.add_draft(is_copy: false) }
  if ui.is_pressed(:char('c'), help: "copy") { app.add_draft(is_copy: true) }
  if ui.is_pressed(:char('m'), help: "rename") { app.ask_to_rename() }
  if ui.is_pressed(:char('d'), help: "delete") { app.ask_to_delete() }
  if ui.is_pressed(:char('x'), help: "drop a move") { app.ask_to_drop() }
}

fn numbered_move(app: App, index: Size) -> Text {
  "{index + 1}. {wording.step(app.org, app.draft().steps[index])}"
}

// Stands in for the other four pages.
pub fn show_outdated(draft: Draft) {
  ui.text("{draft.name} is outdated, so it has no chart, flags or conversations.")
  explain_misfit(draft)
  ui.text("Press ] for another draft, or 4 and then c to copy the moves that still fit.")
  ui.spacer()
}

fn explain_misfit(draft: Draft) {
  misfit = draft.misfit else return
  ui.text(
    "Move {draft.steps.size + 1} doesn't fit the chart: {misfit.reason.trim_suffix(".")}.",
    style: styles.warning,
  )
}

fn cell(draft: Draft, column: Column) -> Text {
  match column {
    :draft => draft.name
    :moves => "{draft.move_count()}"
    :to_tell if draft.is_outdated() => column.spaced("outdated")
    _ if draft.is_outdated() => ""
    :to_tell => "{draft.conversations.size}"
    :overloaded => flag_count(draft, :overloaded)
    :long_chains => flag_count(draft, :long_chain)
    :vacant_leads => flag_count(draft, :vacancy_with_staff)
  }
}

fn flag_count(draft: Draft, kind: Kind) -> Text { "{draft.flags.count(flag => flag.kind == kind)}" }

pub fn rename_dialog(edit app: App) {
  ui.dialog("rename", "Rename the draft", () => {
    if ui.text_input("name", edit app.new_name) { app.rename() }
    if ui.is_pressed(:escape, help: "cancel") { app.dialog = none }
    ui.key_help()
  })
}

pub fn delete_dialog(edit app: App) {
  ui.dialog("delete", "Delete the draft?", gap: 1, () => {
    ui.text(
      "{app.draft().name} has {app.draft().move_count().with_noun("move", "moves")}. This can't be undone."
    )

    // allow(slow-guard): it counts the drafts once for each deletion.
    if ui.is_pressed(:char('y'), help: "delete") { app.delete_draft() }
    if ui.is_pressed(:escape, help: "keep") { app.dialog = none }
    ui.key_help()
  })
}

pub fn drop_dialog(edit app: App) {
  ui.dialog("drop", "Drop which move?", width: :percent(100), height: :fixed(14), () => {
    ui.with_size((width, height) => {
      selected = app.move_to_drop
      app.move_to_drop = ui.list("moves to drop", app.draft().steps.size, selected, index => {
        text = numbered_move(app, index)
        widgets.long_item(text, index == selected, width, height, () => ui.text(text))
      })
    })

    ui.separator()
    ui.text("A drop can't be undone.")
    if ui.is_pressed(:enter, help: "drop") { app.drop_move() }
    if ui.is_pressed(:escape, help: "cancel") { app.dialog = none }
    ui.key_help()
  })
}
