// The page that lists the managers who gain or lose. Enter shows a line's subject on the chart.
import extra/term_ui as ui
import ./app { App }
import ./managers_report { Line }
import ./styles
import ./widgets

pub fn show(edit app: App) {
  if ui.is_pressed(:char('b'), help: "next base") { app.next_base() }
  ui.column(height: :at_most(3), () => {
    ui.text("Compared with {app.base_name()}", style: styles.strong)
  })

  briefings = app.briefings
  lines = managers_report.lines(briefings)
  if lines.is_empty() { return widgets.empty_page(managers_report.nobody_listed) }

  // Each line is an item, so that an entry can be longer than the screen.
  ui.with_size((width, height) => {
    selected = app.selected.managers
    app.selected.managers = ui.list("managers", lines.size, selected, row => {
      (line, text) = (lines[row], lines[row].describe(app.org))
      widgets.long_item(text, row == selected, width, height, () => show_line(line, text))
    })
  })

  if ui.is_pressed(:enter, help: "show on the chart") {
    app.show_on_chart(lines[app.selected.managers].position())
  }
}

fn show_line(line: Line, text: Str) {
  if line is :heading(_) { ui.text(text, style: styles.heading) } else { widgets.indented(text) }
}
