// The chart as a tree, above the details of the position at the cursor.
import extra/term_ui as ui
import extra/tui { Run, Style }
import ./app { App }
import ./conversations_report
import ./lines { Position }
import ./move_prompts
import ./styles
import ./wording

const changed = Style { color: :cyan }

// The details always take this many rows, so that the chart seldom changes height.
const min_detail_rows = 4

// However long the details are, they leave the headings, the selected row and the rule below it.
const min_chart_rows = 3

pub fn show(edit app: App) {
  rows = app.rows()
  selected = rows.find(app.cursor) else panic("the cursor is never inside a folded team")
  ui.with_size((width, height) => {
    layout = app.column_needs.layout(width, app.draft().outline)
    chosen = ui.table_list("chart", layout.columns, rows.size, selected, (row, column) => {
      cell(app, rows[row], column, layout.max_levels)
    })

    app.cursor = rows[chosen]
    ui.separator()

    runs = details(app, app.cursor)
    needed = min(tui.wrap(runs, width).size, height - min_chart_rows)
    ui.column(height: :fixed(max(needed, min_detail_rows)), () => ui.styled_text(runs))
  })

  if ui.is_pressed(:left) { app.fold() }
  if ui.is_pressed(:right) { app.unfold() }
  move_prompts.handle_keys(edit app)
  if ui.is_pressed(:char('/'), help: "find") { app.open_dialog(:search) }
}

fn cell(app: App, at: Position, column: Size, max_levels: Size) {
  draft = app.draft()
  holder = draft.chart.holders[at]
  standing = draft.outline.standings[at]
  match column {
    0 => ui.styled_text(title_in_tree(app, at, max_levels), wraps: false)
    1 if draft.conversation_at(at) is not none => {
      ui.label("*{wording.holder(app.org, holder)}", style: changed)
    }
    1 => ui.label(wording.holder(app.org, holder), style: Style { dim: holder is none })
    2 => {
      badges = draft.flags_at(at).map(kind => wording.flag_badge(draft, at, kind))
      ui.label(if badges.is_empty() { "" } else { "! {badges.join(", ")}" }, style: styles.warning)
    }
    3 => ui.label("{standing.team_size(holder)}", align: :right)
    else => ui.label(wording.money(standing.team_budget), align: :right)
  }
}

// Only the nearest `max_levels` levels are drawn, so that a deep chart leaves room for its titles.
fn title_in_tree(app: App, position: Position, max_levels: Size) -> List<Run> {
  draft = app.draft()
  var guides = List<Str>(), at = position
  while draft.chart.boss(at) is some(boss) {
    if guides.size == max_levels {
      guides.push("…")
      break
    }

    guides.push(guide(at == position, draft.outline.standings[at].is_last_sibling))
    at = boss
  }

  is_folded = app.folded.has(position) and app.has_team(position)
  hidden = draft.outline.standings[position].positions_beneath
  is_moving = app.question?.source() == position
  title = Style { bold: app.has_team(position), color: if is_moving { :magenta } else { :usual } }
  [
    Run { text: guides.reversed().join(""), style: styles.muted },
    Run { text: app.org.title(position), style: title },
    Run { text: if is_folded { " +{hidden}" } else { "" }, style: styles.muted },
  ]
}

table guide(is_own_row: Bool, is_last_sibling: Bool) -> Str {
  true  | false => "├ "
  true  | true  => "└ "
  false | false => "│ "
  false | true  => "  "
}

fn details(app: App, at: Position) -> List<Run> {
  draft = app.draft()
  holder = draft.chart.holders[at]
  budget = wording.money(draft.chart.budgets[at])
  who = "{wording.holder_and_position(app.org, draft.chart, at)} · budget {budget}"

  manager = wording.manager(app.org, draft.chart.manager(at))
  reports = wording.people(draft.outline.standings[at].reports)
  line = if holder is none {
    "Under {manager}."
  } else {
    "Reports to {manager}. Manages {reports}."
  }

  var runs: List<Run> = [Run { text: "{who}\n{line}", style: Style {} }]

  flags = draft.flags_at(at).map(kind => wording.flag(app.org, draft, at, kind))
  if not flags.is_empty() {
    runs.push(Run { text: "\n{flags.join(" ")}", style: styles.warning })
  }

  if draft.conversation_at(at) is some(conversation) {
    host = wording.host(app.org, conversation.host)
    runs.push(Run {
      text: "\n*To be told by {host}: {conversations_report.news(app.org, conversation)}.",
      style: changed,
    })
  }

  runs
}
