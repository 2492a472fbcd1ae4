// The managers' entries, in words.
import ./lines { Position }
import ./managers { Briefing, Figures, Transfer }
import ./org { Org }
import ./wording

// One line of an entry.
pub type Line =
  | heading(read Briefing)
  | figures(read Briefing)
  | joins(read Transfer)
  | leaves(read Transfer)
  | gains(Position)
  | loses(Position)

pub const nobody_listed = "No manager gains or loses people, vacancies or budget."

pub fn lines(briefings: [Briefing]) -> List<Line> {
  briefings.flat_map(briefing => {
    [Line.heading(briefing), Line.figures(briefing)]
      + briefing.joining.map(transfer => Line.joins(transfer))
      + briefing.leaving.map(transfer => Line.leaves(transfer))
      + briefing.gained.map(handover => Line.gains(handover.position))
      + briefing.lost.map(handover => Line.loses(handover.position))
  })
}

pub fn Line.describe(self, org: Org) -> Text {
  match self {
    :heading(briefing) => introduce(org, briefing)
    :figures(briefing) => compare(briefing.before, briefing.after)
    :joins(each) => "+ {org.name(each.person)}, from {wording.manager(org, each.from)}"
    :leaves(each) => "- {org.name(each.person)}, to {wording.manager(org, each.to)}"
    :gains(position) => "+ vacancy {wording.position(org, position)}"
    :loses(position) => "- vacancy {wording.position(org, position)}"
  }
}

// Where this line's person or vacancy is in the draft.
pub fn Line.position(self) -> Position {
  match self {
    :heading(briefing) | :figures(briefing) => briefing.after.position
    :joins(each) | :leaves(each) => each.position
    :gains(position) | :loses(position) => position
  }
}

fn introduce(org: Org, briefing: Briefing) -> Text {
  (was, now) = (briefing.before.position, briefing.after.position)
  titles = org.distinct_title(was) + if now == was { "" } else { " → {org.distinct_title(now)}" }
  host = if briefing.host is some(person) { org.name(person) } else { "you" }
  "{org.name(briefing.manager)} ({titles}), briefed by {host}"
}

fn compare(before: Figures, after: Figures) -> Text {
  change = after.budget - before.budget
  sign = if change > 0 { "+" } else { "" }
  "Reports {before.reports} → {after.reports}. Team {before.team} → {after.team}. "
    + "Budget {wording.money(before.budget)} → {wording.money(after.budget)}"
    + if change == 0 { "." } else { " ({sign}{wording.money(change)})." }
}

// Every entry, as a text file.
pub fn document(org: Org, draft_name: Str, base_name: Str, briefings: [Briefing]) -> Text {
  var text = "Managers for {draft_name}, compared with {base_name}\n"
  if briefings.is_empty() { text.add("\n{nobody_listed}\n") }
  for line in lines(briefings) {
    text.add("{if line is :heading(_) { "\n" } else { "  " }}{line.describe(org)}\n")
  }

  text
}
