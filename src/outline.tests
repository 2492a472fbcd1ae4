import ./samples { Seed, chart_from, chart_of, path_up }

test "a team comes straight after its head" {
  outline = Outline.of(chart_of([2, 4, none, 2, 0, none]))
  expect outline.order == [2, 0, 4, 1, 3, 5]
  expect outline.standings[3].is_last_sibling and not outline.standings[0].is_last_sibling
}

test "the figures match a count made one position at a time" (first: Seed, rest: List<Seed>) {
  chart = chart_from(first, rest)
  outline = Outline.of(chart)
  all = List.filled_by(chart.size(), at => Position(at))
  filled = all.filter(at => chart.holders[at] is not none)
  expect outline.order.sorted() == all

  for position, standing in outline.standings {
    above = path_up(chart, position)
    beneath = all.filter(at => path_up(chart, at).has(position))
    expect standing.depth == above.size
    expect standing.chain == above.count(at => filled.has(at))
    expect standing.positions_beneath == beneath.size
    expect standing.people_beneath == beneath.count(at => filled.has(at))
    expect standing.team_budget == chart.budgets[position] + beneath.sum(at => chart.budgets[at])
    expect standing.reports
      == filled.count(at => path_up(chart, at).first_where(up => filled.has(up)) == position)
  }
}
