// A draft's conversation list, in words.
import ./chart { Person }
import ./conversations { Conversation }
import ./draft { Draft }
import ./org { Org }
import ./wording

// A heading holds its group's first conversation, and the number in the group.
pub type Entry = heading(Conversation, Size) | item(Conversation)

pub const nobody_to_tell = "Nobody's position or manager differs from the starting chart."

pub fn entries(draft: Draft) -> List<Entry> {
  // No conversation is dropped, added or put out of order.
  claim conversations_in(result) == draft.conversations
  claim are_under_their_hosts(result)

  var all = List<Entry>()
  groups = draft.conversations.chunks_by(conversation => conversation.host)
  for index, group in groups {
    invariant conversations_in(all) == groups[..index].flat_map(done => done)
    invariant are_under_their_hosts(all)

    spec before = conversations_in(all)
    prove every conversation in group { conversation.host == group[0].host }
    all.push(:heading(group[0], group.size))
    for at, conversation in group {
      invariant conversations_in(all) == before + group[..at]
      invariant all.size > 0 and all[all.size - 1].conversation().host == group[0].host

      all.push(:item(conversation))
    }
  }

  all
}

// The entries above each conversation, back to its heading, have the same host.
spec fn are_under_their_hosts(listed: [Entry]) -> Bool {
  every at in 0..listed.size {
    if listed[at] is :item(conversation) {
      at > 0 and listed[at - 1].conversation().host == conversation.host
    }
  }
}

spec fn conversations_in(listed: [Entry]) -> List<Conversation> {
  listed.filter_map(entry => if entry is :item(conversation) { some(conversation) } else { none })
}

pub fn Entry.conversation(self) -> Conversation {
  match self {
    :heading(conversation, _) | :item(conversation) => conversation
  }
}

pub fn Entry.describe(self, org: Org) -> Text {
  match self {
    :heading(first, count) => {
      host = if first.host is some(person) {
        introduce(org, person)
      } else {
        "You, for those with no manager"
      }

      "{host}: {count.with_noun("conversation", "conversations")}"
    }
    :item(conversation) => "{introduce(org, conversation.person)}: {news(org, conversation)}."
  }
}

fn introduce(org: Org, person: Person) -> Text {
  "{org.name(person)} ({org.title(person.started_in)})"
}

// What changes for this person.
pub fn news(org: Org, conversation: Conversation) -> Text {
  var changes = List<Text>()
  if conversation.new_position != conversation.person.started_in {
    changes.push("moves to {wording.position(org, conversation.new_position)}")
  }

  if conversation.new_manager != conversation.host {
    changes.push("will report to {wording.manager(org, conversation.new_manager)}")
  }

  changes.join(", and ")
}

// The whole list as a text file, followed by the moves that led to it.
pub fn document(org: Org, draft: Draft) -> Text {
  // No heading or conversation is left out.
  claim every entry in entries(draft) { result.contains(entry.describe(org)) }

  var text = "Conversations for {draft.name}\n"
  if draft.conversations.is_empty() { text.add("\n{nobody_to_tell}\n") }
  for at, entry in entries(draft) {
    invariant every done in entries(draft)[..at] { text.contains(done.describe(org)) }

    match entry {
      :heading(_, _) => text.add("\n{entry.describe(org)}\n")
      :item(_) => text.add("  - {entry.describe(org)}\n")
    }
  }

  if not draft.steps.is_empty() { text.add("\nMoves\n") }
  for index, step in draft.steps {
    invariant every entry in entries(draft) { text.contains(entry.describe(org)) }

    text.add("  {index + 1}. {wording.step(org, step)}\n")
  }

  text
}
