import ./samples { chart_of }

fn flags_of(bosses: [Position?], vacant: [Position] = []) -> List<(Position, Kind)> {
  chart = chart_of(bosses, vacant)
  find_all(chart, Outline.of(chart), Limits { max_reports: 2, max_chain: 2 })
    .map(flag => (flag.position, flag.kind))
}

test "a manager is overloaded above the limit, and not at it" {
  expect flags_of([none, 0, 0]).is_empty()
  expect flags_of([none, 0, 0, 0]) == [(0, :overloaded)]
}

test "staff under a vacancy add to the manager's load, and the vacancy doesn't" {
  expect flags_of([none, 0, 0, 0], vacant: [3]).is_empty()
  expect flags_of([none, 0, 0, 2, 2], vacant: [2]) == [(0, :overloaded), (2, :vacancy_with_staff)]
}

test "a chain is long above the limit, and counts only people" {
  expect flags_of([none, 0, 1]).is_empty()
  expect flags_of([none, 0, 1, 2, 3]) == [(3, :long_chain), (4, :long_chain)]
  expect flags_of([none, 0, 1, 2], vacant: [3]).is_empty()
  expect flags_of([none, 0, 1, 2], vacant: [1]) == [(1, :vacancy_with_staff)]
}

test "a vacancy is flagged for staff at any depth beneath it" {
  expect flags_of([none, 0, 1], vacant: [0, 1])
    == [(0, :vacancy_with_staff), (1, :vacancy_with_staff)]
  expect flags_of([none, 0, 1], vacant: [1, 2]).is_empty()
}
