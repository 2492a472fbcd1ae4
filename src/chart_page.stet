// The chart as a tree, above the details of the position at the cursor.
import extra/term_ui as ui
import extra/tui { Run, Style }
import ./app { App }
import ./lines { Position }
import ./move_prompts
import ./report
import ./wording

const muted = Style { dim: true }
const warning = Style { color: :yellow }
const changed = Style { color: :cyan }

const columns = [
  ui.TableColumn { title: "Position" },
  ui.TableColumn { title: "Holder", width: :at_most(20) },
  ui.TableColumn { title: "Flags", width: :at_most(24) },
  ui.TableColumn { title: "Team", width: :fit, align: :right },
  ui.TableColumn { title: "Team budget", width: :fit, align: :right },
]

pub fn show(edit app: App) {
  rows = app.rows()
  selected = rows.find(app.cursor) else panic("the cursor is never inside a folded team")
  ui.with_size((width, _) => {
    chosen = ui.table_list("chart", columns, rows.size, selected, (row, column) => {
      cell(app, rows[row], column, width)
    })

    app.cursor = rows[chosen]
  })

  ui.separator()
  ui.column(height: :fixed(4), () => details(app, app.cursor))

  if ui.is_pressed(:left) { app.fold() }
  if ui.is_pressed(:right) { app.unfold() }
  move_prompts.handle_keys(edit app)
  if ui.is_pressed(:char('/'), help: "find") { app.open_dialog(:search) }
}

fn cell(app: App, at: Position, column: Size, screen_width: Size) {
  draft = app.draft()
  holder = draft.chart.holders[at]
  standing = draft.outline.standings[at]
  match column {
    0 => ui.styled_text(title_in_tree(app, at, screen_width / 12), wraps: false)
    1 if draft.talk_at(at) is not none => {
      ui.label("*{wording.holder(app.org, holder)}", style: changed)
    }
    1 => ui.label(wording.holder(app.org, holder), style: Style { dim: holder is none })
    2 => {
      badges = draft.flags_at(at).map(kind => wording.flag_badge(draft, at, kind))
      ui.label(if badges.is_empty() { "" } else { "! {badges.join(", ")}" }, style: warning)
    }
    3 => ui.label("{standing.team_size(holder)}", align: :right)
    else => ui.label(wording.money(standing.team_budget), align: :right)
  }
}

// Only the nearest `max_levels` levels are drawn, so that a deep chart leaves room for its titles.
fn title_in_tree(app: App, position: Position, max_levels: Size) -> List<Run> {
  draft = app.draft()
  var guides = List<Str>(), at = position
  while draft.chart.boss(at) is some(boss) {
    if guides.size == max_levels {
      guides.push("…")
      break
    }

    guides.push(guide(at == position, draft.outline.standings[at].is_last_sibling))
    at = boss
  }

  is_folded = app.folded.has(position) and app.has_team(position)
  hidden = draft.outline.standings[position].positions_beneath
  is_moving = app.question?.source() == position
  title = Style { bold: app.has_team(position), color: if is_moving { :magenta } else { :usual } }
  [
    Run { text: guides.reversed().join(""), style: muted },
    Run { text: app.org.title(position), style: title },
    Run { text: if is_folded { " +{hidden}" } else { "" }, style: muted },
  ]
}

table guide(is_own_row: Bool, is_last_sibling: Bool) -> Str {
  true  | false => "├ "
  true  | true  => "└ "
  false | false => "│ "
  false | true  => "  "
}

fn details(app: App, at: Position) {
  draft = app.draft()
  holder = draft.chart.holders[at]
  budget = wording.money(draft.chart.budgets[at])
  ui.label("{wording.holder(app.org, holder)} · {wording.position(app.org, at)} · budget {budget}")

  manager = wording.manager(app.org, draft.chart.manager(at))
  reports = wording.people(draft.outline.standings[at].reports)
  ui.label(
    if holder is none { "Under {manager}." } else { "Reports to {manager}. Manages {reports}." }
  )

  flags = draft.flags_at(at).map(kind => wording.flag(app.org, draft, at, kind))
  if not flags.is_empty() { ui.text(flags.join(" "), style: warning) }

  if draft.talk_at(at) is some(talk) {
    host = if talk.host is some(person) { app.org.name(person) } else { "you" }
    ui.text("*To be told by {host}: {report.news(app.org, talk)}.", style: changed)
  }
}
