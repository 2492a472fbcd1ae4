// The managers' entries, in words.
import ./lines { Position }
import ./managers { Briefing, Figures, Transfer }
import ./org { Org }
import ./wording

// One line of an entry.
pub type Line =
  | heading(read Briefing)
  | figures(read Briefing)
  | joins(read Transfer)
  | leaves(read Transfer)
  | gains(Position)
  | loses(Position)

pub const nobody_listed = "No manager gains or loses people, vacancies or budget."

pub fn lines(briefings: [Briefing]) -> List<Line> {
  // Nobody who joins or leaves is dropped, added or repeated.
  claim joining_in(result) == briefings.flat_map(briefing => briefing.joining)
  claim leaving_in(result) == briefings.flat_map(briefing => briefing.leaving)

  var all = List<Line>()
  for at, briefing in briefings {
    invariant joining_in(all) == briefings[..at].flat_map(done => done.joining)
    invariant leaving_in(all) == briefings[..at].flat_map(done => done.leaving)

    all.append(entry(briefing))
  }

  all
}

fn entry(briefing: Briefing) -> List<Line> {
  claim joining_in(result) == briefing.joining and leaving_in(result) == briefing.leaving

  var all: List<Line> = [:heading(briefing), :figures(briefing)]
  for transfer in briefing.joining { all.push(:joins(transfer)) }

  for at, transfer in briefing.leaving {
    invariant joining_in(all) == briefing.joining and leaving_in(all) == briefing.leaving[..at]

    all.push(:leaves(transfer))
  }

  for change in briefing.gained { all.push(:gains(change.position)) }
  for change in briefing.lost { all.push(:loses(change.position)) }
  all
}

spec fn joining_in(listed: [Line]) -> List<Transfer> {
  listed.filter_map(line => if line is :joins(each) { some(each) } else { none })
}

spec fn leaving_in(listed: [Line]) -> List<Transfer> {
  listed.filter_map(line => if line is :leaves(each) { some(each) } else { none })
}

pub fn Line.describe(self, org: Org) -> Text {
  match self {
    :heading(briefing) => introduce(org, briefing)
    :figures(briefing) => compare(briefing.before, briefing.after)
    :joins(each) => "+ {org.name(each.person)}, from {wording.manager(org, each.from)}"
    :leaves(each) => "- {org.name(each.person)}, to {wording.manager(org, each.to)}"
    :gains(position) => "+ vacancy {wording.position(org, position)}"
    :loses(position) => "- vacancy {wording.position(org, position)}"
  }
}

// Where this line's person or vacancy is in the draft.
pub fn Line.position(self) -> Position {
  match self {
    :heading(briefing) | :figures(briefing) => briefing.after.position
    :joins(each) | :leaves(each) => each.position
    :gains(position) | :loses(position) => position
  }
}

fn introduce(org: Org, briefing: Briefing) -> Text {
  (was, now) = (briefing.before.position, briefing.after.position)
  titles = org.distinct_title(was) + if now == was { "" } else { " → {org.distinct_title(now)}" }
  "{org.name(briefing.manager)} ({titles}), briefed by {wording.host(org, briefing.host)}"
}

fn compare(before: Figures, after: Figures) -> Text {
  change = after.budget - before.budget
  sign = if change > 0 { "+" } else { "" }
  "Reports {before.reports} → {after.reports}. Team {before.team} → {after.team}. "
    + "Budget {wording.money(before.budget)} → {wording.money(after.budget)}"
    + if change == 0 { "." } else { " ({sign}{wording.money(change)})." }
}

// Every entry, as a text file.
pub fn document(org: Org, draft_name: Str, base_name: Str, briefings: [Briefing]) -> Text {
  // No line is left out.
  claim every line in lines(briefings) { result.contains(line.describe(org)) }

  var text = "Managers for {draft_name}, compared with {base_name}\n"
  if briefings.is_empty() { text.add("\n{nobody_listed}\n") }
  for at, line in lines(briefings) {
    invariant every done in lines(briefings)[..at] { text.contains(done.describe(org)) }

    text.add(if line is :heading(_) { "\n" } else { "  " })
    text.add("{line.describe(org)}\n")
  }

  text
}
