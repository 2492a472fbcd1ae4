// The drafts as they're kept between runs: each one's name and moves. Positions go by their ids, so
// the drafts survive edits to the chart file that don't touch those moves.
import json { Json }
import ./chart { Chart, Person }
import ./draft { Draft, Misfit, Step }
import ./draft_names
import ./flags { Limits }
import ./lines { Position }
import ./moves { Move }
import ./org { Listing, Org, Problem }
import ./outline { Outline }

data File { drafts: List<SavedDraft> }
data SavedDraft { name: Text, moves: List<SavedMove> }
pub type SavedMove = person(PersonMove) | position(PositionMove) | team(TeamMove)
data PersonMove { from: Seat, to: Seat, left_behind: SavedLeftBehind, listings: List<Listing>? }
type SavedLeftBehind = stay | report_to(Text) | led_by(Seat)
data PositionMove { moved: Text, boss: Text?, heir: Text?, listings: List<Listing>? }
data TeamMove { head: Text, boss: Text?, listings: List<Listing>? }

// A position and who held it, so that a move never falls on someone who has been hired since.
data Seat { id: Text, holder: Text? }

File is Json { is_saved = true }
SavedMove is Json { tag = :member("move") }

// What the chart file said of the move's positions when it was made. Older files don't have that.
fn SavedMove.listings(self) -> List<Listing>? {
  match self {
    :person(person) => person.listings
    :position(position) => position.listings
    :team(team) => team.listings
  }
}

// An outdated draft is saved as it was read, since this chart may not be the one that it's about.
pub fn encode(org: Org, drafts: [Draft]) -> Text {
  json.encode(File {
    drafts: drafts.map(each => SavedDraft {
      name: each.name,
      moves: if each.misfit is some(misfit) {
        misfit.moves
      } else {
        each.steps.map(step => to_saved(org, step, step.listings.value))
      },
    }),
  })
}

fn to_saved(org: Org, step: Step, take listings: List<Listing>?) -> SavedMove {
  match step.move {
    :person(from, to, left_behind) => :person(PersonMove {
      from: seat(org, from, step.holder(from)),
      to: seat(org, to, step.holder(to)),
      left_behind: match left_behind {
        :stay => :stay
        :report_to(heir) => :report_to(org.id(heir))
        :led_by(successor) => :led_by(seat(org, successor, step.holder(successor)))
      },
      listings,
    })
    :position(moved, boss, heir) => :position(PositionMove {
      moved: org.id(moved),
      boss: boss.map(at => org.id(at)),
      heir: heir.map(at => org.id(at)),
      listings,
    })
    :team(head, boss) =>
      :team(TeamMove { head: org.id(head), boss: boss.map(at => org.id(at)), listings })
  }
}

fn seat(org: Org, at: Position, holder: Person?) -> Seat {
  Seat {
    id: org.id(at),
    holder: if holder is some(person) { org.listings[person.started_in].holder } else { none },
  }
}

// Makes each draft's moves again, on the chart as it is now, for as long as they fit.
pub fn decode(bytes: [u8], org: Org, limits: Limits) -> List<Draft> {
  // No draft or move is skipped or altered, so the next save can't lose any of them.
  claim if succeeds {
    json.decode_saved<File>(bytes) returns saved
      and result.size == saved.drafts.size
      and every at in 0..result.size { is_saved_as(org, result[at], saved.drafts[at]) }
  }

  // Whatever the chart is, only the file itself can keep the drafts closed.
  claim if json.decode_saved<File>(bytes) returns saved and not saved.drafts.is_empty() {
    succeeds or draft_names.objection returned some(_)
  }

  // The figures cover the whole chart, so they're worked out for each draft, and not each move.
  claim if succeeds { Outline.of.calls.size <= 2 * result.size }

  file = json.decode_saved<File>(bytes) catch e { fail Problem { message: "{e}" } }
  if file.drafts.is_empty() { fail Problem { message: "it has no drafts" } }

  var drafts = List<Draft>()
  for done, kept in file.drafts {
    invariant drafts.size == done and Outline.of.calls.size <= 2 * done

    // The drafts that are done match the file.
    invariant every at in 0..done { is_saved_as(org, drafts[at], file.drafts[at]) }

    if draft_names.objection(kept.name, drafts) is some(reason) { fail Problem { message: reason } }
    drafts.push(rebuild(org, limits, kept))
  }

  drafts
}

fn rebuild(org: Org, limits: Limits, kept: SavedDraft) -> Draft {
  claim succeeds and is_saved_as(org, result, kept)
  claim result.is_outdated() == replay failed _
  claim Outline.of.calls.size <= 2

  var steps = List<Step>(), chart = copy org.start
  for index, move in kept.moves {
    invariant steps.size == index and identical(draft.chart_after(org.start, steps), some(chart))

    step = replay(edit chart, org, move) catch e {
      misfit = Misfit { moves: kept.moves, reason: e.message }
      return Draft.after(kept.name, org, limits, steps, chart, misfit)
    }

    steps.push(step)
  }

  Draft.after(kept.name, org, limits, steps, chart)
}

spec fn is_saved_as(org: Org, made: Draft, kept: SavedDraft) -> Bool {
  made.name == kept.name
    and made.start == org.start
    and made.steps.size <= kept.moves.size
    and if made.misfit is some(misfit) {
      misfit.moves == kept.moves
    } else {
      made.steps.size == kept.moves.size
    }
    and every at in 0..made.steps.size { is_made_from(org, made.steps[at], kept.moves[at]) }
}

// The step names the same ids as the saved move, and moves the same people. Each of its positions
// keeps the listing that was saved for it, and still has that title or that holder.
spec fn is_made_from(org: Org, step: Step, kept: SavedMove) -> Bool {
  to_saved(org, step, kept.listings()) == kept
    and step.listings == step.move.positions().map(at => first_listing(org, kept, at))
    and every at in step.move.positions() {
      org.listings[at].is_still(first_listing(org, kept, at))
    }
}

fn replay(edit onto: Chart, org: Org, kept: SavedMove) -> Step {
  claim if succeeds {
    is_made_from(org, result, kept)
      and result == Step.of(old onto, result.move, result.listings)
      and identical(moves.applied(old onto, result.move), some(onto))
  }

  claim if fails { identical(onto, old onto) }

  move: Move = match kept {
    :person(person) => :person(
      find_seat(org, kept, onto, person.from),
      find_seat(org, kept, onto, person.to),
      match person.left_behind {
        :stay => :stay
        :report_to(heir) => :report_to(find(org, kept, heir))
        :led_by(successor) => :led_by(find_seat(org, kept, onto, successor))
      },
    )
    :position(position) => :position(
      find(org, kept, position.moved),
      find_if_given(org, kept, position.boss),
      find_if_given(org, kept, position.heir),
    )
    :team(team) => :team(find(org, kept, team.head), find_if_given(org, kept, team.boss))
  }

  step = Step.of(onto, move, Frozen.of(move.positions().map(at => first_listing(org, kept, at))))
  moves.apply(edit onto, move) catch refusal { fail Problem { message: refusal.message } }
  step
}

// A move that was saved without a position's listing takes today's, and is held to that from now
// on.
fn first_listing(org: Org, kept: SavedMove, at: Position) -> Listing {
  now = org.listings[at]
  kept.listings()?.first_where(was => was.id == now.id) else now
}

fn find(org: Org, kept: SavedMove, id: Str) -> Position {
  at = org.find(id) else fail Problem { message: "no position has the id {id}" }
  (was, now) = (first_listing(org, kept, at), org.listings[at])
  if not now.is_still(was) {
    fail Problem { message: "id {id} was {was.title} and is now {now.title}" }
  }

  at
}

fn find_if_given(org: Org, kept: SavedMove, id: Text?) -> Position? { find(org, kept, try id) }

fn find_seat(org: Org, kept: SavedMove, within: Chart, expected: Seat) -> Position {
  at = find(org, kept, expected.id)
  if seat(org, at, within.holders[at]) != expected {
    was = if expected.holder is some(name) { "held by {name}" } else { "vacant" }
    fail Problem { message: "{expected.id} is no longer {was}" }
  }

  at
}
