// Finds a position by its id, its title or its holder's name.
import text_search
import extra/term_ui as ui
import ./app { App }
import ./lines { Position }
import ./wording

// The positions whose descriptions have every word, whatever its case or accents.
fn find(app: App, query: Str) -> List<Position> {
  words = text_search.fold(query).words().map(word => Text(word))
  if words.is_empty() { return [] }
  app.draft().outline.order.filter(at => {
    description = text_search.fold(wording.holder_and_position(app.org, app.draft().chart, at))
    words.all(word => description.contains(word))
  })
}

pub fn dialog(edit app: App) {
  ui.dialog("search", "Find", width: :fixed(64), height: :fixed(14), () => {
    is_entered =
      ui.text_input("query", edit app.search.query, placeholder: "A name, a title or an id")
    if ui.has_changed("query", app.search.query) {
      app.search.found = find(app, app.search.query)
      app.search.selected = 0
    }

    ui.separator()
    found = app.search.found
    selected = app.search.selected
    app.search.selected = ui.list("found", found.size, selected, takes_focus: false, row => {
      ui.label(wording.holder_and_position(app.org, app.draft().chart, found[row]))
    })

    if is_entered and found.get(app.search.selected) is some(position) {
      app.dialog = none
      app.show_on_chart(position)
    }

    if ui.is_pressed(:escape, help: "cancel") { app.dialog = none }
    ui.key_help()
  })
}
