import ./samples { MoveSeed, Seed, chart_from, chart_of, move_from, org_of, path_up }

fn draft_of(chart: Chart) -> Draft {
  Draft.new("Test", org_of(chart), Limits { max_reports: 2, max_chain: 2 })
}

test "the flags and the conversations follow each move and undo" {
  var draft = draft_of(chart_of([none, 0, 0, 1]))
  draft.make(:team(3, 0))
  expect draft.flags.size == 1 and draft.talks.size == 1
  expect draft.undo()?.move == Move.team(3, 0)
  expect draft.flags.is_empty() and draft.talks.is_empty() and draft.undo() is none
}

test "a new move ends the chance to redo, but a refused one doesn't" {
  var draft = draft_of(chart_of([none, 0, 0, 1]))
  draft.make(:team(3, 0))
  _ = draft.undo()
  expect draft.make(:team(0, 1)) fails :under_own_team
  expect draft.redo() is not none
  _ = draft.undo()
  draft.make(:team(3, 2))
  expect draft.redo() is none
}

test "undo and redo pass through the same charts" (
  first: Seed,
  rest: List<Seed>,
  seeds: List<MoveSeed>,
) {
  var draft = draft_of(chart_from(first, rest))
  var seen = List.filled(1, (draft.chart.lines.bosses, draft.chart.holders))
  for seed in seeds.first_items(12) {
    draft.make(move_from(seed, draft.chart.size())) catch _ { continue }
    seen.push((draft.chart.lines.bosses, draft.chart.holders))
  }

  for expected in reverse seen[..seen.size - 1] {
    expect draft.undo() is not none and (draft.chart.lines.bosses, draft.chart.holders) == expected
  }

  for expected in seen[1..] {
    expect draft.redo() is not none and (draft.chart.lines.bosses, draft.chart.holders) == expected
  }
}

// A person's position and actual manager, worked out from the spec's words.
fn situation(chart: Chart, person: Person) -> (Position, Person?) {
  position = chart.holders.find(person) else panic("nobody is lost")
  (position, path_up(chart, position).filter_map(above => chart.holders[above]).first())
}

test "just those whose situation differs are told, seniors first" (
  first: Seed,
  rest: List<Seed>,
  seeds: List<MoveSeed>,
) {
  start = chart_from(first, rest)
  var draft = draft_of(start)
  for seed in seeds.first_items(12) {
    draft.make(move_from(seed, start.size())) catch _ { continue }
    affected = start.holders
      .filter_map(holder => holder)
      .filter(person => situation(start, person) != situation(draft.chart, person))
    expect draft.talks.map(talk => talk.person).sorted_by(person => person.started_in) == affected

    for index, talk in draft.talks {
      expect talk.host == situation(start, talk.person).1
      expect not draft.talks[index..].any(later => talk.host == later.person)
    }
  }
}
