import ./samples { chart_of, person }

// 0 is above 1 and 4. 1 is above 2 and 3. 4 is above 5, which is vacant.
fn start() -> Chart { chart_of([none, 0, 1, 1, 0, 4], vacant: [5]) }

fn after(move: Move) -> Chart {
  var chart = start()
  apply(edit chart, move)
  chart
}

fn holders(chart: Chart) -> List<Position?> { chart.holders.map(holder => holder?.started_in) }

test "a person leaves a vacancy, whose staff report to the manager above" {
  chart = after(:person(1, 5, :stay))
  expect holders(chart) == [0, none, 2, 3, 4, 1]
  expect chart.lines.bosses == start().lines.bosses and chart.manager(2) == person(0)
}

test "a person swaps with the holder of a filled position" {
  chart = after(:person(1, 4, :stay))
  expect holders(chart) == [0, 4, 2, 3, 1, none] and chart.manager(2) == person(4)
}

test "a person's reports can follow them" {
  chart = after(:person(1, 5, :report_to(5)))
  expect chart.lines.bosses == [none, 0, 5, 5, 0, 4] and chart.manager(2) == person(1)
}

test "a successor's own position is left vacant, or goes to whoever was displaced" {
  expect holders(after(:person(1, 5, :led_by(2)))) == [0, 2, none, 3, 4, 1]
  expect holders(after(:person(1, 4, :led_by(2)))) == [0, 2, 4, 3, 1, none]
}

test "a position moves without its reports" {
  expect after(:position(1, 4, none)).lines.bosses == [none, 4, 0, 0, 0, 4]
  expect after(:position(1, 4, 2)).lines.bosses == [none, 4, 0, 2, 0, 4]
  expect after(:position(1, none, 4)).lines.bosses == [none, none, 4, 4, 0, 4]
}

test "a position can move under one of its own reports" {
  expect after(:position(0, 1, 1)).lines.bosses == [1, none, 1, 1, 1, 4]
}

test "a team moves whole" {
  expect after(:team(1, 5)).lines.bosses == [none, 5, 1, 1, 0, 4]
  expect after(:team(1, none)).lines.bosses == [none, none, 1, 1, 0, 4]
}

test "a move that makes no sense is refused" {
  expect after(each(Move.person(5, 1, :stay), :person(1, 4, :led_by(5)))) fails :vacant
  expect after(each(Move.person(1, 1, :stay), :person(1, 4, :report_to(1)))) fails :same_position
  expect after(each(Move.position(1, 1, none), :position(1, 4, 1))) fails :same_position
  expect after(:person(1, 4, :led_by(each(1, 4)))) fails :already_in_move
  expect after(:team(0, each(0..6))) fails :under_own_team
}

test "no move among these positions panics or changes the totals" {
  (a, b, c) = (each(0..6), each(0..6), each(0..6))
  for move in [Move.person(a, b, :report_to(c)), :person(a, b, :led_by(c)), :position(a, b, c)] {
    chart = after(move) catch _ { continue }
    expect chart.head_count() == 5 and chart.total_budget() == 2100
  }
}
