// The list of keys.
import extra/term_ui as ui
import ./app { App }
import ./styles

const keys = [
  ("1 to 5", "Open the chart, flags, conversations, drafts or managers"),
  ("↑ ↓ ← →", "Move the cursor, and fold or unfold a team"),
  ("/", "Find a name, a title or an id, even during a move"),
  ("p", "Move a person to another position"),
  ("o", "Move a position and its holder, without its reports"),
  ("t", "Move a position with its whole team"),
  ("Enter ^", "During a move, choose this position, or the chart's top"),
  ("u r x", "Undo or redo a move, or on page 4 drop any one move"),
  ("[ ] b", "Go to the previous or next draft, or to page 5's next base"),
  ("e", "On page 3 or 5, export the conversations or the managers"),
  ("n c m d", "On page 4, add, copy, rename or delete a draft"),
  ("q", "Quit. Drafts are saved as you go"),
]

pub fn dialog(edit app: App) {
  ui.dialog("help", "Keys", width: :fixed(74), gap: 1, () => {
    ui.column(
      () => for (key, meaning) in keys {
        ui.row(() => {
          ui.label(key, style: styles.strong, width: :fixed(9))
          ui.text(meaning, width: :fill)
        })
      }
    )

    ui.text("On the chart, * marks someone who has to be told, and ! marks a flag.")
    if ui.is_pressed(:escape, help: "close") or ui.is_pressed(:char('?')) { app.dialog = none }
    ui.key_help()
  })
}
