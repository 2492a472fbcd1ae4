// A draft's conversation list, in words.
import ./chart { Person }
import ./conversations { Conversation }
import ./draft { Draft }
import ./org { Org }
import ./wording

// A heading holds its group's first conversation, and the number in the group.
pub type Entry = heading(Conversation, Size) | talk(Conversation)

pub const nobody_to_tell = "Nobody's position or manager differs from the starting chart."

pub fn entries(draft: Draft) -> List<Entry> {
  var all = List<Entry>()
  for group in draft.talks.chunks_by(talk => talk.host) {
    all.push(:heading(group[0], group.size))
    for talk in group { all.push(:talk(talk)) }
  }

  all
}

pub fn Entry.conversation(self) -> Conversation {
  match self {
    :heading(talk, _) | :talk(talk) => talk
  }
}

pub fn Entry.describe(self, org: Org) -> Text {
  match self {
    :heading(first, count) => {
      host = if first.host is some(person) {
        introduce(org, person)
      } else {
        "You, for those with no manager"
      }

      "{host}: {count.with_noun("conversation", "conversations")}"
    }
    :talk(talk) => "{introduce(org, talk.person)}: {news(org, talk)}."
  }
}

fn introduce(org: Org, person: Person) -> Text {
  "{org.name(person)} ({org.title(person.started_in)})"
}

// What changes for this person.
pub fn news(org: Org, talk: Conversation) -> Text {
  var changes = List<Text>()
  if talk.new_position != talk.person.started_in {
    changes.push("moves to {wording.position(org, talk.new_position)}")
  }

  if talk.new_manager != talk.host {
    changes.push("will report to {wording.manager(org, talk.new_manager)}")
  }

  changes.join(", and ")
}

// The whole list as a text file, followed by the moves that led to it.
pub fn document(org: Org, draft: Draft) -> Text {
  var text = "Conversations for {draft.name}\n"
  if draft.talks.is_empty() { text.add("\n{nobody_to_tell}\n") }
  for entry in entries(draft) {
    match entry {
      :heading(_, _) => text.add("\n{entry.describe(org)}\n")
      :talk(_) => text.add("  - {entry.describe(org)}\n")
    }
  }

  if not draft.steps.is_empty() { text.add("\nMoves\n") }
  for index, step in draft.steps { text.add("  {index + 1}. {wording.step(org, step)}\n") }
  text
}
