// The pages that list a draft's flags and its conversations. Enter shows an item on the chart.
import extra/term_ui as ui
import extra/tui { Run, Style }
import ./app { App }
import ./conversations_report
import ./wording

pub fn show_flags(edit app: App) {
  flags = app.draft().flags
  if flags.is_empty() { return empty_page("Nothing is flagged in this draft.") }

  app.selected.flags = ui.list("flags", flags.size, app.selected.flags, row => {
    at = flags[row].position
    holder = wording.holder(app.org, app.draft().chart.holders[at])
    ui.label("{holder} · {wording.position(app.org, at)}", style: Style { bold: true })
    indented(wording.flag(app.org, app.draft(), at, flags[row].kind))
  })

  if ui.is_pressed(:enter, help: "show on the chart") {
    app.show_on_chart(flags[app.selected.flags].position)
  }
}

pub fn show_conversations(edit app: App) {
  entries = conversations_report.entries(app.draft())
  if entries.is_empty() { return empty_page(conversations_report.nobody_to_tell) }

  selected = app.selected.conversations
  app.selected.conversations = ui.list("conversations", entries.size, selected, row => {
    text = entries[row].describe(app.org)
    match entries[row] {
      :heading(_, _) => ui.text(text, style: Style { bold: true, color: :cyan })
      :item(_) => indented(text)
    }
  })

  if ui.is_pressed(:enter, help: "show on the chart") {
    app.show_on_chart(entries[app.selected.conversations].conversation().new_position)
  }
}

pub fn indented(text: Str) { ui.column(padding: (2, 0), () => ui.text(text)) }

pub fn empty_page(message: Str) {
  ui.text(message, style: Style { dim: true })
  ui.spacer()
}

// The most that an item's padding and the scroll bars take from its width.
const margins = 6

fn rows_needed(text: Str, width: Size) -> Size {
  tui.wrap([Run { text, style: Style {} }], max(width - margins, 1)).size
}

// A list shows only the top of an item that's taller than itself, as a very long title can make it.
// So such an item scrolls while it's selected. `width` and `height` are the list's.
pub fn long_item(text: Str, is_selected: Bool, width: Size, height: Size, draw: fn()) {
  if not is_selected or rows_needed(text, width) <= height { return draw() }

  ui.scroll("line", takes_focus: false, height: :at_most(height), draw)
  if ui.is_pressed(:right, help: "read on") { ui.scroll_by("line", 1) }
  if ui.is_pressed(:left) { ui.scroll_by("line", -1) }
}
