import ./samples { Seed, chart_from, chart_of, person }

test "a vacancy has a budget, but isn't a head" {
  chart = chart_of([none, 0, 0], vacant: [1])
  expect chart.head_count() == 2 and chart.total_budget() == 600
}

test "staff under vacancies report to the nearest filled position above" {
  chart = chart_of([none, 0, 1, 2, 3, 4], vacant: [2, 3])
  expect chart.manager(5) == person(4)
  expect chart.manager(4) == person(1)
  expect chart.manager(1) == person(0)
}

test "there's no manager at the top, or under vacancies that reach it" {
  expect chart_of([none, 0, 1], vacant: [0, 1]).manager(each(0..3)) is none
}

test "finding every manager at once matches finding each" (first: Seed, rest: List<Seed>) {
  chart = chart_from(first, rest)
  expect chart.managers() == List.filled_by(chart.size(), at => chart.manager(at))
}
