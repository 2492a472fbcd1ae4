// The frame around every page, and the keys that work on all of them.
import extra/term_ui as ui
import extra/tui { Style }
import ./app { App }
import ./chart_page
import ./move_prompts
import ./wording

// This runs several times for each key, so it changes the state only inside a handler.
pub fn show(edit app: App) {
  ui.intercept_keys(_ => {
    app.notice = none
    false
  })

  heading(app)
  chart_page.show(edit app)
  if app.question is none {
    if ui.is_pressed(:char('u'), help: "undo") { app.undo() }
    if ui.is_pressed(:char('r'), help: "redo") { app.redo() }
    if ui.is_pressed(:char('q'), help: "quit") { ui.quit() }
  }

  status(app)
  ui.key_help()
}

fn heading(app: App) {
  draft = app.draft()
  heads = draft.chart.head_count()
  budget = wording.money(draft.chart.total_budget())
  ui.row(gap: 2, () => {
    ui.label(draft.name, style: Style { bold: true }, width: :fill)
    ui.label("{wording.people(heads)} · {draft.chart.size() - heads} vacant · budget {budget}")
  })
}

fn status(app: App) {
  match app.notice {
    some(:done(text)) => ui.text(text, style: Style { color: :green })
    some(:refused(text)) => ui.text(text, style: Style { color: :red, bold: true })
    none => {
      prompt = if app.question is some(question) { move_prompts.prompt(app, question) } else { "" }
      ui.label(prompt, style: Style { color: :magenta, bold: true })
    }
  }
}
