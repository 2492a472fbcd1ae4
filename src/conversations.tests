import ./moves { Move }
import ./samples { chart_of, person }

// 0 is above 1 and 4. 1 is above 2 and 3. 4 is above 5, which is vacant, and 5 is above 6.
fn start() -> Chart { chart_of([none, 0, 1, 1, 0, 4, 5], vacant: [5]) }

fn conversations_after(made: [Move]) -> List<Conversation> {
  var proposed = start()
  for move in made { moves.apply(edit proposed, move) }
  between(start(), proposed)
}

// Each conversation's host and person.
fn pairs_after(made: [Move]) -> List<(Position?, Position)> {
  conversations_after(made)
    .map(conversation => (conversation.host?.started_in, conversation.person.started_in))
}

test "only the head of a team that moves whole is told" {
  expect conversations_after([:team(1, 4)]) == [
    Conversation { person: person(1), host: person(0), new_position: 1, new_manager: person(4) },
  ]
}

test "filling a vacancy affects the staff on both sides" {
  expect pairs_after([:person(1, 5, :stay)]) == [(0, 1), (1, 2), (1, 3), (4, 6)]
}

test "staff who follow their manager aren't told" {
  expect pairs_after([:person(1, 5, :report_to(5))]) == [(0, 1), (4, 6)]
}

test "a new line to the same actual manager isn't news" {
  expect pairs_after([:team(6, 4)]).is_empty()
}

test "a new position under the same manager is news" {
  expect pairs_after([:person(2, 3, :stay)]) == [(1, 3), (1, 2)]
}

test "someone who's moved and then moved back isn't told" {
  expect pairs_after([:person(1, 5, :stay), :person(5, 1, :stay)]).is_empty()
}

test "those with no manager come first, and then the groups from the top down" {
  expect pairs_after([:person(0, 2, :stay)]) == [(none, 0), (0, 1), (0, 4), (1, 2)]
}
