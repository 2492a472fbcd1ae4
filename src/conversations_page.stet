// The page that lists a draft's conversations. Enter shows one's person on the chart.
import extra/term_ui as ui
import ./app { App }
import ./conversations_report
import ./styles
import ./widgets

pub fn show(edit app: App) {
  entries = conversations_report.entries(app.draft())
  if entries.is_empty() {
    return widgets.empty_page(conversations_report.nobody_to_tell)
  }

  selected = app.selected.conversations
  app.selected.conversations = ui.list("conversations", entries.size, selected, row => {
    text = entries[row].describe(app.org)
    match entries[row] {
      :heading(_, _) => ui.text(text, style: styles.heading)
      :item(_) => widgets.indented(text)
    }
  })

  if ui.is_pressed(:enter, help: "show on the chart") {
    app.show_on_chart(entries[app.selected.conversations].conversation().new_position)
  }
}
