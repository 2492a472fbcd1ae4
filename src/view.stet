// The frame around every page, and the keys that work on all of them.
import extra/term_ui as ui
import extra/tui { Style }
import ./app { App, Page }
import ./chart_page
import ./conversations_page
import ./drafts_page
import ./export_prompts
import ./exports { Request }
import ./flags_page
import ./help
import ./managers_page
import ./move_prompts
import ./search
import ./styles
import ./wording

const alarm = Style { color: :red, bold: true }

// This runs several times for each key, so it changes the state only inside a handler. It uses
// no files, so it returns any export that the user has asked for.
pub fn show(edit app: App) -> Request? {
  claim if result is some(asked) and asked.has_yes { export_prompts.replace_dialog returned true }

  ui.intercept_keys(_ => {
    app.notice = none
    false
  })

  // The key line goes in the order that keys are handled, and e comes first.
  var export = export_prompts.handle_key(app.page)
  heading(app)
  tabs(edit app)
  match app.page {
    :chart | :flags | :conversations | :managers if app.draft().is_outdated() =>
      drafts_page.show_outdated(app.draft())
    :chart => chart_page.show(edit app)
    :flags => flags_page.show(edit app)
    :conversations => conversations_page.show(edit app)
    :drafts => drafts_page.show(edit app)
    :managers => managers_page.show(edit app)
  }

  if app.question is none {
    if ui.is_pressed(:char('u'), help: "undo") { app.undo() }
    if ui.is_pressed(:char('r'), help: "redo") { app.redo() }
    if ui.is_pressed(:char('[')) { app.switch_by(-1) }
    if ui.is_pressed(:char(']')) { app.switch_by(1) }
    if ui.is_pressed(:char('?'), help: "help") { app.open_dialog(:help) }
    if ui.is_pressed(:char('q'), help: "quit") { ui.quit() }
  }

  status(app)
  ui.key_help()
  match app.dialog {
    some(:rename) => drafts_page.rename_dialog(edit app)
    some(:delete) => drafts_page.delete_dialog(edit app)
    some(:drop) => drafts_page.drop_dialog(edit app)
    some(:search) => search.dialog(edit app)
    some(:help) => help.dialog(edit app)
    some(:replace(list)) => if export_prompts.replace_dialog(edit app, list) {
      export = Request { list, has_yes: true }
    }
    none => {}
  }

  export
}

fn heading(app: App) {
  draft = app.draft()
  heads = draft.chart.head_count()
  budget = wording.money(draft.chart.total_budget())
  totals = "{wording.people(heads)} · {draft.chart.size() - heads} vacant · budget {budget}"
  ui.row(gap: 2, () => {
    ui.label(draft.name, style: styles.strong, width: :fill)
    ui.label(if draft.is_outdated() { "outdated" } else { totals })
  })
}

fn tabs(edit app: App) {
  labels = Page.all.map(page => "{tab_key(page)} {tab_title(app, page)}")
  ui.with_size(height: :fixed(1), (width, _) => {
    // They close up when large counts would push the last one off the screen.
    gap = if labels.join("   ").size <= width { 3 } else { 1 }
    ui.row(gap: gap, () => for index, page in Page.all { tab(edit app, page, labels[index]) })
  })

  ui.separator()
}

fn tab(edit app: App, page: Page, label: Str) {
  is_open = page == app.page
  ui.row(() => {
    ui.label(label, style: Style { bold: is_open, underline: is_open, dim: not is_open })
    if app.question is none and (ui.is_pressed(:char(tab_key(page))) or ui.is_clicked()) {
      app.open(page)
    }
  })
}

fn tab_key(page: Page) -> Char { "12345".char_list()[Int(page)] }

fn tab_title(app: App, page: Page) -> Text {
  match page {
    :chart => "Chart"
    :flags if app.draft().is_outdated() => "Flags"
    :conversations if app.draft().is_outdated() => "Conversations"
    :managers if app.draft().is_outdated() => "Managers"
    :flags => "Flags ({app.draft().flags.size})"
    :conversations => "Conversations ({app.draft().conversations.size})"
    :drafts => "Drafts ({app.drafts.size})"
    :managers => "Managers ({app.briefings.size})"
  }
}

fn status(app: App) {
  if app.save_problem is some(problem) { ui.label(problem, style: alarm) }
  if app.outside_change is some(news) { ui.text(news, style: styles.warning) }
  match app.notice {
    some(:done(text)) => ui.text(text, style: Style { color: :green })
    some(:warning(text)) => ui.text(text, style: styles.warning)
    some(:refused(text)) => ui.text(text, style: alarm)
    none => {
      prompt = if app.question is some(question) { move_prompts.prompt(app, question) } else { "" }
      ui.label(prompt, style: Style { color: :magenta, bold: true })
    }
  }
}
