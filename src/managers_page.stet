// The page that lists the managers who gain or lose. Enter shows a line's subject on the chart.
import extra/term_ui as ui
import extra/tui { Style }
import ./app { App }
import ./list_pages
import ./managers_report

pub fn show(edit app: App) {
  if ui.is_pressed(:char('b'), help: "next base") { app.next_base() }
  ui.label("Compared with {app.base_name()}", style: Style { bold: true })

  briefings = app.briefings
  lines = managers_report.lines(briefings)
  if lines.is_empty() { return list_pages.empty_page(managers_report.nobody_listed) }

  // Each line is an item, so that an entry can be longer than the screen.
  app.row = ui.list("managers", lines.size, app.row, row => {
    text = lines[row].describe(app.org)
    if lines[row] is :heading(_) {
      ui.text(text, style: Style { bold: true, color: :cyan })
    } else {
      list_pages.indented(text)
    }
  })

  if ui.is_pressed(:enter, help: "show on the chart") {
    app.show_on_chart(lines[app.row].position())
  }
}
