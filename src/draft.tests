import ./samples { MoveSeed, Seed, chart_from, chart_of, move_from, org_of, path_up, person }

fn draft_of(chart: Chart) -> Draft {
  Draft.new("Test", org_of(chart), Limits { max_reports: 2, max_chain: 2 })
}

fn Draft.try_move(edit self, move: Move) { @make(org_of(@start), move) }

test "the flags and the conversations follow each move and undo" {
  var draft = draft_of(chart_of([none, 0, 0, 1]))
  draft.try_move(:team(3, 0))
  expect draft.flags.size == 1 and draft.conversations.size == 1
  expect draft.undo()?.move == Move.team(3, 0)
  expect draft.flags.is_empty() and draft.conversations.is_empty() and draft.undo() is none
}

test "a new move ends the chance to redo, but a refused one doesn't" {
  var draft = draft_of(chart_of([none, 0, 0, 1]))
  draft.try_move(:team(3, 0))
  _ = draft.undo()
  expect draft.try_move(:team(0, 1)) fails :under_own_team
  expect draft.redo() is not none
  _ = draft.undo()
  draft.try_move(:team(3, 2))
  expect draft.redo() is none
}

test "undo and redo pass through the same charts" (
  first: Seed,
  rest: List<Seed>,
  seeds: List<MoveSeed>,
) {
  var draft = draft_of(chart_from(first, rest))
  var seen = List.filled(1, (draft.chart.lines.bosses, draft.chart.holders))
  for seed in seeds.first_items(12) {
    draft.try_move(move_from(seed, draft.chart.size())) catch _ { continue }
    seen.push((draft.chart.lines.bosses, draft.chart.holders))
  }

  for expected in reverse seen[..seen.size - 1] {
    expect draft.undo() is not none and (draft.chart.lines.bosses, draft.chart.holders) == expected
  }

  for expected in seen[1..] {
    expect draft.redo() is not none and (draft.chart.lines.bosses, draft.chart.holders) == expected
  }
}

// 0 is above all the others, of which 4 and 5 are vacant.
fn draft_with(made: [Move]) -> Draft {
  var draft = draft_of(chart_of([none, 0, 0, 0, 0, 0], vacant: [4, 5]))
  for move in made { draft.try_move(move) }
  draft
}

test "a drop leaves what the other moves would have made alone, and nothing to redo" {
  made: List<Move> = [:team(1, 2), :person(2, 4, :stay), :position(3, 2, none)]
  dropped = each(0..3)
  var draft = draft_with(made + [:team(5, 1)])
  _ = draft.undo()
  expect draft.drop_move(dropped).move == made[dropped]

  alone = draft_with(made[..dropped] + made[dropped + 1..])
  expect draft.steps == alone.steps
    and draft.conversations == alone.conversations
    and draft.flags == alone.flags
  expect draft.redo() is none
}

test "a drop is refused if a later move would fall on other people" {
  // Its start would be vacant or someone else's, its destination would be filled or vacant, or its
  // successor would be missing or someone else.
  (first, later): (Move, Move) = each(
    (:person(1, 4, :stay), :person(4, 5, :stay)),
    (:person(1, 2, :stay), :person(2, 5, :stay)),
    (:person(1, 4, :stay), :person(2, 1, :stay)),
    (:person(1, 4, :stay), :person(2, 4, :stay)),
    (:person(1, 4, :stay), :person(2, 5, :led_by(4))),
    (:person(1, 3, :stay), :person(2, 5, :led_by(3))),
  )
  var draft = draft_with([first, :team(3, none), later])
  expect draft.drop_move(0) fails Dependent { index: 2, harm: :moves_others }
  expect draft.steps.size == 3
}

test "a drop is refused if a later move would make a loop, and keeps what could be redone" {
  var draft = draft_with([:team(2, 1), :team(2, 0), :team(1, 2), :team(3, 2)])
  _ = draft.undo()
  expect draft.drop_move(1) fails Dependent { index: 2, harm: :makes_loop }
  expect draft.redo() is not none and draft.steps.size == 4
}

test "a position that moves, or takes over reports, may have another holder after a drop" {
  var draft = draft_with([:person(1, 2, :stay), :team(1, 3), :person(3, 4, :report_to(2))])
  _ = draft.drop_move(0)
  expect draft.chart.holders[1] == person(1) and draft.chart.manager(1) == person(2)
}

// A person's position and actual manager, worked out from the spec's words.
fn situation(chart: Chart, person: Person) -> (Position, Person?) {
  position = chart.holders.find(person) else panic("nobody is lost")
  (position, path_up(chart, position).filter_map(above => chart.holders[above]).first())
}

test "just those whose situation differs are told, seniors first" (
  first: Seed,
  rest: List<Seed>,
  seeds: List<MoveSeed>,
) {
  start = chart_from(first, rest)
  var draft = draft_of(start)
  for seed in seeds.first_items(12) {
    draft.try_move(move_from(seed, start.size())) catch _ { continue }
    affected = start.holders
      .filter_map(holder => holder)
      .filter(person => situation(start, person) != situation(draft.chart, person))
    expect draft.conversations
        .map(conversation => conversation.person)
        .sorted_by(person => person.started_in)
      == affected

    for index, conversation in draft.conversations {
      expect conversation.host == situation(start, conversation.person).1
      expect not draft.conversations[index..].any(later => conversation.host == later.person)
    }
  }
}
