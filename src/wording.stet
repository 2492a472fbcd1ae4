// How people, positions and figures are put into words, on the screen and in files.
import ./chart { Chart, Money, Person }
import ./draft { Dependent, Draft, Step }
import ./flags { Kind }
import ./lines { Position }
import ./moves { Rise }
import ./org { Org }

pub fn money(amount: Money) -> Text { amount.text().with_commas().trim_suffix(".00") }

pub fn people(count: Size) -> Text { count.with_noun("person", "people") }

// Titles and names can repeat, so this has the position's id.
pub fn position(org: Org, at: Position) -> Text { "{org.title(at)} [{org.id(at)}]" }

pub fn holder(org: Org, person: Person?) -> Text {
  if person is some(known) { org.name(known) } else { "(vacant)" }
}

pub fn holder_and_position(org: Org, chart: Chart, at: Position) -> Text {
  "{holder(org, chart.holders[at])} · {position(org, at)}"
}

pub fn manager(org: Org, person: Person?) -> Text {
  if person is some(known) { org.name(known) } else { "nobody" }
}

// Who tells or briefs someone. If they have no manager, that falls to the user.
pub fn host(org: Org, person: Person?) -> Text {
  if person is some(known) { org.name(known) } else { "you" }
}

pub fn place(org: Org, boss: Position?) -> Text {
  if boss is some(at) { org.distinct_title(at) } else { "the top of the chart" }
}

pub fn step(org: Org, made: Step) -> Text {
  // Whatever kind of move it is, it ends by naming a position that moves up.
  claim result.ends_with(rise(org, made.rise) + ".")

  "{what_was_asked(org, made)}{rise(org, made.rise)}."
}

// A clause to add to a move's words, which is empty if no position moves up.
pub fn rise(org: Org, rising: Rise?) -> Text {
  Rise { position: at, boss } = rising else return ""
  "; the position {org.distinct_title(at)} moves up {destination(org, boss)}"
}

fn what_was_asked(org: Org, made: Step) -> Text {
  match made.move {
    :person(from, to, left_behind) => {
      mover = holder(org, made.holder(from))
      rest = match left_behind {
        :stay => if made.holder(to) is some(other) {
          ", swapping with {org.name(other)}"
        } else {
          ""
        }
        :report_to(heir) if heir == to => "{displaced(org, made, to, from)}; the reports follow"
        :report_to(heir) =>
          "{displaced(org, made, to, from)}; the reports go to {org.distinct_title(heir)}"
        :led_by(successor) =>
          "{displaced(org, made, to, successor)}; {holder(org, made.holder(successor))} steps in"
      }

      "{mover} moves from {org.distinct_title(from)} to {org.distinct_title(to)}{rest}"
    }
    :position(moved, boss, heir) => {
      rest = if heir is some(at) { "; its reports go to {org.distinct_title(at)}" } else { "" }
      "The position {org.distinct_title(moved)} moves {destination(org, boss)}{rest}"
    }
    :team(head, boss) => "{org.distinct_title(head)} and its team move {destination(org, boss)}"
  }
}

fn displaced(org: Org, made: Step, from: Position, to: Position) -> Text {
  if made.holder(from) is some(person) {
    "; {org.name(person)} becomes {org.distinct_title(to)}"
  } else {
    ""
  }
}

fn destination(org: Org, boss: Position?) -> Text {
  "{if boss is none { "to" } else { "under" }} {place(org, boss)}"
}

// It names the moves by number, so that it fits on one row below their list.
pub fn refused_drop(dropped: Size, later: Dependent) -> Text {
  harm = match later.harm {
    :moves_others => "wouldn't move the same people"
    :makes_loop => "would make a reporting loop"
  }

  "Move {dropped + 1} can't be dropped. Without it, move {later.index + 1} {harm}."
}

pub fn flag_badge(draft: Draft, at: Position, kind: Kind) -> Text {
  standing = draft.outline.standings[at]
  match kind {
    :overloaded => standing.reports.with_noun("report", "reports")
    :long_chain => "chain of {standing.chain}"
    :vacancy_with_staff => "{standing.people_beneath} beneath"
  }
}

pub fn flag(org: Org, draft: Draft, at: Position, kind: Kind) -> Text {
  standing = draft.outline.standings[at]
  match kind {
    :overloaded =>
      "Overloaded: {flag_badge(draft, at, kind)}, and the limit is {draft.limits.max_reports}."
    :long_chain => "Long chain: {standing.chain.with_noun("manager", "managers")} above, and the limit is {draft.limits.max_chain}."
    :vacancy_with_staff => "Vacancy: {people(standing.people_beneath)} beneath, covered by {manager(org, draft.chart.manager(at))}."
  }
}
