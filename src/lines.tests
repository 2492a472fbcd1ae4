// 0 is above 1, which is above 2 and 3, and 3 is above 4. 5 is at the top too.
fn sample() -> Lines {
  var lines = Lines.new(6)
  for (position, boss) in [(1, 0), (2, 1), (3, 1), (4, 3)] { expect lines.set_boss(position, boss) }
  lines
}

test "a position can't report to itself or to its own team" {
  var lines = sample()
  expect not lines.set_boss(1, each(1, 2, 3, 4))
  expect lines.bosses == sample().bosses
}

test "a position moves with its team" {
  var lines = sample()
  expect lines.set_boss(3, 5) and lines.bosses == [none, 0, 1, 5, 3, none]
  expect lines.team_has(5, 4) and not lines.team_has(1, 4)
}

fn after_hand_over(from: Position, heir: Position?) -> List<Position?> {
  var lines = sample()
  lines.hand_over(from, heir)
  lines.bosses
}

test "reports go up a level if there's no heir" {
  expect after_hand_over(1, none) == [none, 0, 0, 0, 3, none]
  expect after_hand_over(0, none) == [none, none, 1, 1, 3, none]
}

test "reports go to an heir outside the team" {
  expect after_hand_over(1, 5) == [none, 0, 5, 5, 3, none]
}

test "an heir inside the team moves up to lead it" {
  expect after_hand_over(1, 2) == [none, 0, 0, 2, 3, none]
  expect after_hand_over(1, 4) == [none, 0, 4, 4, 0, none]
}
