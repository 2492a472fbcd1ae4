import ./moves { Move }
import ./samples { chart_of, org_of, person }

fn compare(start: Chart, made: [Move]) -> List<Briefing> {
  var proposed = copy start
  for move in made { moves.apply(edit proposed, move) }
  between(Start.of(org_of(start)), Version.of(start), Version.of(proposed))
}

// 0 is above 1 and 4. 1 is above 2 and 3. 4 is above 5, which is vacant, and 5 is above 6.
fn start() -> Chart { chart_of([none, 0, 1, 1, 0, 4, 5], vacant: [5]) }

fn listed(briefings: [Briefing]) -> List<Position> {
  briefings.map(each => each.manager.started_in)
}

test "a report leaves one manager and joins another" {
  transfer = Transfer { person: person(2), position: 2, from: person(1), to: person(4) }
  [first, second] = compare(start(), [:team(2, 5)]) else panic("two managers are listed")
  expect first.manager == person(1) and first.leaving == [transfer] and first.joining.is_empty()
  expect second == Briefing {
    manager: person(4),
    host: person(0),
    before: Figures { position: 4, reports: 1, team: 2, budget: 1800 },
    after: Figures { position: 4, reports: 2, team: 3, budget: 2100 },
    joining: [transfer],
    leaving: [],
    gained: [],
    lost: [],
  }
}

test "someone who manages nothing isn't listed for their own budget" {
  expect compare(start(), [:person(2, 3, :stay)]).is_empty()
}

test "a vacancy that's filled is lost, and the position that's left is gained" {
  briefings = compare(start(), [:person(6, 5, :stay)])
  expect listed(briefings) == [4, 6]
  expect briefings[0].lost.map(each => each.position) == [5]
  expect briefings[1].gained.map(each => each.position) == [6]
}

test "a team that grows lists a manager, even at the same budget" {
  var chart = chart_of([none, 0, 1, none])
  chart.budgets[2] = 0
  expect listed(compare(chart, [:team(2, 3)])) == [0, 1, 3]
}

test "managers and their lines go in the chart's order, and not the file's" {
  // The chart reads 3, 1, 5, 2, 0, 4.
  chart = chart_of([2, 3, 3, none, none, 1])
  briefings = compare(chart, [:team(0, 4), :team(5, 4)])
  expect listed(briefings) == [3, 1, 2, 4]
  expect briefings[3].joining.map(each => each.person) == [person(5), person(0)]
}

// Climbing from each vacancy in turn would take five billion steps.
test "a run of 100,000 vacancies is compared in time" {
  top = 100_000
  var chart =
    chart_of(List.filled_by(top + 1, at => if at == top { none } else { Position(at + 1) }))
  for at in 0..top { chart.holders[at] = none }
  [only] = compare(chart, [:team(top - 1, none)]) else panic("one manager is listed")
  expect only.lost.size == top
}
