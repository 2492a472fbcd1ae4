// The pieces that the pages' lists share.
import extra/term_ui as ui
import extra/tui { Run, Style }
import ./styles

pub fn indented(text: Str) { ui.column(padding: (2, 0), () => ui.text(text)) }

pub fn empty_page(message: Str) {
  ui.text(message, style: styles.muted)
  ui.spacer()
}

// The most that an item's padding and the scroll bars take from its width.
const margins = 6

fn rows_needed(text: Str, width: Size) -> Size {
  tui.wrap([Run { text, style: Style {} }], max(width - margins, 1)).size
}

// A list shows only the top of an item that's taller than itself, as a very long title can make it.
// So such an item scrolls while it's selected. `width` and `height` are the list's.
pub fn long_item(text: Str, is_selected: Bool, width: Size, height: Size, draw: fn()) {
  if not is_selected or rows_needed(text, width) <= height { return draw() }

  ui.scroll("line", takes_focus: false, height: :at_most(height), draw)
  if ui.is_pressed(:right, help: "read on") { ui.scroll_by("line", 1) }
  if ui.is_pressed(:left) { ui.scroll_by("line", -1) }
}
