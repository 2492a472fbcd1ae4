// The pages that list a draft's flags and its conversations. Enter shows an item on the chart.
import extra/term_ui as ui
import extra/tui { Style }
import ./app { App }
import ./report
import ./wording

pub fn show_flags(edit app: App) {
  flags = app.draft().flags
  if flags.is_empty() { return empty_page("Nothing is flagged in this draft.") }

  app.row = ui.list("flags", flags.size, app.row, row => {
    at = flags[row].position
    holder = wording.holder(app.org, app.draft().chart.holders[at])
    ui.label("{holder} · {wording.position(app.org, at)}", style: Style { bold: true })
    indented(wording.flag(app.org, app.draft(), at, flags[row].kind))
  })

  if ui.is_pressed(:enter, help: "show on the chart") { app.show_on_chart(flags[app.row].position) }
}

pub fn show_conversations(edit app: App) {
  entries = report.entries(app.draft())
  if entries.is_empty() { return empty_page(report.nobody_to_tell) }

  app.row = ui.list("conversations", entries.size, app.row, row => {
    text = entries[row].describe(app.org)
    match entries[row] {
      :heading(_, _) => ui.text(text, style: Style { bold: true, color: :cyan })
      :talk(_) => indented(text)
    }
  })

  if ui.is_pressed(:enter, help: "show on the chart") {
    app.show_on_chart(entries[app.row].conversation().new_position)
  }
}

pub fn indented(text: Str) { ui.column(padding: (2, 0), () => ui.text(text)) }

pub fn empty_page(message: Str) {
  ui.text(message, style: Style { dim: true })
  ui.spacer()
}
