// The frame around every page, and the keys that work on all of them.
import extra/term_ui as ui
import extra/tui { Style }
import ./app { App }
import ./chart_page
import ./wording

// This runs several times for each key, so it changes the state only inside a handler.
pub fn show(edit app: App) {
  heading(app)
  chart_page.show(edit app)
  if ui.is_pressed(:char('q'), help: "quit") { ui.quit() }
  ui.key_help()
}

fn heading(app: App) {
  draft = app.draft()
  heads = draft.chart.head_count()
  budget = wording.money(draft.chart.total_budget())
  ui.row(gap: 2, () => {
    ui.label(draft.name, style: Style { bold: true }, width: :fill)
    ui.label("{wording.people(heads)} · {draft.chart.size() - heads} vacant · budget {budget}")
  })
}
