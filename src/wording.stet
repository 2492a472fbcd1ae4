// How people, positions and figures are put into words, on the screen and in files.
import ./chart { Money, Person }
import ./draft { Draft }
import ./flags { Kind }
import ./lines { Position }
import ./org { Org }

pub fn money(amount: Money) -> Text { amount.text().with_commas().trim_suffix(".00") }

pub fn people(count: Size) -> Text { count.with_noun("person", "people") }

// Titles and names can repeat, so this has the position's id.
pub fn position(org: Org, at: Position) -> Text { "{org.title(at)} [{org.listings[at].id}]" }

pub fn holder(org: Org, person: Person?) -> Text {
  if person is some(known) { org.name(known) } else { "(vacant)" }
}

pub fn manager(org: Org, person: Person?) -> Text {
  if person is some(known) { org.name(known) } else { "nobody" }
}

pub fn flag_badge(draft: Draft, at: Position, kind: Kind) -> Text {
  standing = draft.outline.standings[at]
  match kind {
    :overloaded => standing.reports.with_noun("report", "reports")
    :long_chain => "chain of {standing.chain}"
    :vacancy_with_staff => "{standing.people_beneath} beneath"
  }
}

pub fn flag(org: Org, draft: Draft, at: Position, kind: Kind) -> Text {
  standing = draft.outline.standings[at]
  match kind {
    :overloaded =>
      "Overloaded: {flag_badge(draft, at, kind)}, and the limit is {draft.limits.max_reports}."
    :long_chain => "Long chain: {standing.chain.with_noun("manager", "managers")} above, and the limit is {draft.limits.max_chain}."
    :vacancy_with_staff => "Vacancy: {people(standing.people_beneath)} beneath, covered by {manager(org, draft.chart.manager(at))}."
  }
}
