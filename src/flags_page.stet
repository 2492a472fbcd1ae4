// The page that lists a draft's flags. Enter shows one on the chart.
import extra/term_ui as ui
import ./app { App }
import ./styles
import ./widgets
import ./wording

pub fn show(edit app: App) {
  flags = app.draft().flags
  if flags.is_empty() {
    return widgets.empty_page("Nothing is flagged in this draft.")
  }

  app.selected.flags = ui.list("flags", flags.size, app.selected.flags, row => {
    at = flags[row].position
    ui.label(wording.holder_and_position(app.org, app.draft().chart, at), style: styles.strong)
    widgets.indented(wording.flag(app.org, app.draft(), at, flags[row].kind))
  })

  if ui.is_pressed(:enter, help: "show on the chart") {
    app.show_on_chart(flags[app.selected.flags].position)
  }
}
