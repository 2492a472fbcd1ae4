// Who needs to be told about a proposed chart, and by whom.
import ./chart { Chart, Person }
import ./lines { Position }
import ./outline { Outline }

pub data Conversation {
  person: Person,
  // Their manager in the starting chart, who holds the conversation.
  host: Person?,
  new_position: Position,
  new_manager: Person?,
}

pub fn between(start: Chart, proposed: Chart) -> List<Conversation> {
  proved require start.is_starting() and is_permutation(proposed.holders, start.holders)

  // A person is listed just if their position or their actual manager differs.
  claim every was in 0..start.holders.size {
    every now in 0..proposed.holders.size {
      if start.holders[was] is some(person) and proposed.holders[now] == person {
        result.any(conversation => conversation.person == person)
          == (now != was or proposed.nearest_above(now) != start.nearest_above(was))
      }
    }
  }

  claim every conversation in result { is_accurate(conversation, start, proposed) }

  // Nobody is listed twice.
  claim every j in 0..result.size {
    every i in 0..j { result[i].person != result[j].person }
  }

  // Each manager's conversations are together.
  claim every k in 0..result.size {
    every j in 0..k {
      every i in 0..j {
        if result[i].host == result[k].host { result[j].host == result[k].host }
      }
    }
  }

  // The loop meets each person once, which is why nobody is listed twice.
  proof each_has_one_position(start, proposed)
  var conversations = List<Conversation>()
  for new_position, holder in proposed.holders {
    invariant every conversation in conversations {
      conversation.new_position < new_position
        and is_accurate(conversation, start, proposed)
        and is_news(conversation)
    }

    invariant every now in 0..new_position {
      if proposed.holders[now] is some(person)
          and (now != person.started_in
            or proposed.nearest_above(now) != start.nearest_above(person.started_in)) {
        conversations.any(conversation => conversation.person == person)
      }
    }

    person = holder else continue
    host = start.manager(person.started_in)
    new_manager = proposed.manager(new_position)
    if new_position != person.started_in or new_manager != host {
      conversations.push(Conversation { person, host, new_position, new_manager })
    }
  }

  // Senior managers go first, so that each has heard their own news before passing any on.
  standings = Outline.of(start).standings
  conversations.sorted_by(conversation => {
    host = conversation.host else return (-1, -1)
    (Int(standings[host.started_in].depth), Int(host.started_in))
  })
}

spec fn is_news(conversation: Conversation) -> Bool {
  conversation.new_position != conversation.person.started_in
    or conversation.new_manager != conversation.host
}

spec fn is_accurate(conversation: Conversation, start: Chart, proposed: Chart) -> Bool {
  start.holders.get(conversation.person.started_in) == some(some(conversation.person))
    and proposed.holders.get(conversation.new_position) == some(some(conversation.person))
    and conversation.host == start.nearest_above(conversation.person.started_in)
    and conversation.new_manager == proposed.nearest_above(conversation.new_position)
}

// Everyone in a proposed chart comes from the starting chart, and holds just one position.
pub proof fn each_has_one_position(start: Chart, proposed: Chart) {
  require start.is_starting() and is_permutation(proposed.holders, start.holders)

  claim every holder in proposed.holders {
    if holder is some(person) { start.holders.get(person.started_in) == some(holder) }
  }

  claim every j in 0..proposed.holders.size {
    every i in 0..j {
      proposed.holders[i] is none or proposed.holders[i] != proposed.holders[j]
    }
  }
}
