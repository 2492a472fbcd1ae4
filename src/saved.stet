// The drafts as they're saved between runs: each one's name and moves. Positions go by their ids,
// so the drafts survive edits to the chart file that don't touch those moves.
import json { Json }
import ./chart { Chart, Person }
import ./draft { Draft, Misfit, Step }
import ./draft_names
import ./flags { Limits }
import ./lines { Position }
import ./moves { Move }
import ./org { Listing, Org }
import ./outline { Outline }
import ./problem { Problem }

data File { drafts: List<SavedDraft> }
data SavedDraft { name: Text, moves: List<SavedMove> }
pub type SavedMove = person(PersonMove) | position(PositionMove) | team(TeamMove)
data PersonMove { from: Seat, to: Seat, left_behind: SavedLeftBehind, listings: List<Listing>? }
type SavedLeftBehind = stay | report_to(Text) | led_by(Seat)
data PositionMove { moved: Text, boss: Text?, heir: Text?, listings: List<Listing>? }
data TeamMove { head: Text, boss: Text?, listings: List<Listing>? }

// A position and who held it, so that a move never falls on someone who has been hired since.
data Seat { id: Text, holder: Text? }

File is Json { is_saved = true }
SavedMove is Json { tag = :member("move") }

// What the chart file said of this position when the move was made. Older files don't have that, so
// their moves take today's listing, and are held to it from now on.
fn SavedMove.listing_for(self, now: Listing) -> Listing {
  listings = match self {
    :person(person) => person.listings
    :position(position) => position.listings
    :team(team) => team.listings
  }

  listings?.first_where(was => was.id == now.id) else now
}

// An outdated draft is saved as it was read, since this chart may not be the one that it's about.
pub fn encode(org: Org, drafts: [Draft]) -> Text {
  json.encode(File {
    drafts: drafts.map(each => SavedDraft {
      name: each.name,
      moves: if each.misfit is some(misfit) {
        misfit.moves
      } else {
        each.steps.map(step => to_saved(org, step))
      },
    }),
  })
}

fn to_saved(org: Org, step: Step) -> SavedMove {
  listings: List<Listing>? = step.listings.value
  match step.move {
    :person(from, to, left_behind) => :person(PersonMove {
      from: seat(org, from, step.holder(from)),
      to: seat(org, to, step.holder(to)),
      left_behind: match left_behind {
        :stay => :stay
        :report_to(heir) => :report_to(org.id(heir))
        :led_by(successor) => :led_by(seat(org, successor, step.holder(successor)))
      },
      listings,
    })
    :position(moved, boss, heir) => :position(PositionMove {
      moved: org.id(moved),
      boss: boss.map(at => org.id(at)),
      heir: heir.map(at => org.id(at)),
      listings,
    })
    :team(head, boss) =>
      :team(TeamMove { head: org.id(head), boss: boss.map(at => org.id(at)), listings })
  }
}

fn seat(org: Org, at: Position, holder: Person?) -> Seat {
  Seat {
    id: org.id(at),
    holder: if holder is some(person) { org.listings[person.started_in].holder } else { none },
  }
}

// Makes each draft's moves again, on the chart as it is now, for as long as they fit.
pub fn decode(bytes: [u8], org: Org, limits: Limits) -> List<Draft> {
  // No draft or move is skipped or altered, so the next save can't lose any of them.
  claim if succeeds {
    json.decode_saved<File>(bytes) returns contents
      and result.size == contents.drafts.size
      and every at in 0..result.size { is_saved_as(org, result[at], contents.drafts[at]) }
  }

  // Whatever the chart is, only the file itself can keep the drafts closed.
  claim if json.decode_saved<File>(bytes) returns contents and not contents.drafts.is_empty() {
    succeeds or draft_names.objection returned some(_)
  }

  // The figures cover the whole chart, so they're worked out for each draft, and not each move.
  claim if succeeds { Outline.of.calls.size <= 2 * result.size }

  file = json.decode_saved<File>(bytes) catch e { fail Problem { message: "{e}" } }
  if file.drafts.is_empty() { fail Problem { message: "it has no drafts" } }

  var drafts = List<Draft>()
  for done, saved in file.drafts {
    invariant drafts.size == done and Outline.of.calls.size <= 2 * done

    // The drafts that are done match the file.
    invariant every at in 0..done { is_saved_as(org, drafts[at], file.drafts[at]) }

    if draft_names.objection(saved.name, drafts) is some(reason) {
      fail Problem { message: reason }
    }

    drafts.push(rebuild(org, limits, saved))
  }

  drafts
}

fn rebuild(org: Org, limits: Limits, saved: SavedDraft) -> Draft {
  claim succeeds and is_saved_as(org, result, saved)
  claim result.is_outdated() == replay failed _
  claim Outline.of.calls.size <= 2

  start = Frozen.of(org.start)
  var steps = List<Step>(), chart = copy org.start
  for index, move in saved.moves {
    invariant steps.size == index and identical(draft.chart_after(org.start, steps), some(chart))

    step = replay(edit chart, org, move) catch e {
      misfit = Misfit { moves: saved.moves, reason: e.message }
      return Draft.after(saved.name, start, limits, steps, chart, misfit)
    }

    steps.push(step)
  }

  Draft.after(saved.name, start, limits, steps, chart)
}

spec fn is_saved_as(org: Org, made: Draft, saved: SavedDraft) -> Bool {
  made.name == saved.name
    and made.start == org.start
    and made.steps.size <= saved.moves.size
    and if made.misfit is some(misfit) {
      misfit.moves == saved.moves
    } else {
      made.steps.size == saved.moves.size
    }
    and every at in 0..made.steps.size { is_made_from(org, made.steps[at], saved.moves[at]) }
}

// The step names the same ids as the saved move, and moves the same people. Each of its positions
// keeps the listing that was saved for it, and still has that title or that holder.
spec fn is_made_from(org: Org, step: Step, saved: SavedMove) -> Bool {
  is_same_move(org, step, saved)
    and (every at in step.move.positions() { at < org.listings.size })
    and step.listings == step.move.positions().map(at => saved.listing_for(org.listings[at]))
    and every at in step.move.positions() {
      org.listings[at].is_still(saved.listing_for(org.listings[at]))
    }
}

spec fn is_same_move(org: Org, step: Step, saved: SavedMove) -> Bool {
  if to_saved(org, step) returns again { without_listings(again) == without_listings(saved) }
}

// An older file's move gains listings when it's made again, so they're compared apart from the
// rest.
spec fn without_listings(saved: SavedMove) -> SavedMove {
  match saved {
    :person(person) => :person(PersonMove { ..person, listings: none })
    :position(position) => :position(PositionMove { ..position, listings: none })
    :team(team) => :team(TeamMove { ..team, listings: none })
  }
}

fn replay(edit onto: Chart, org: Org, saved: SavedMove) -> Step {
  claim if succeeds {
    is_made_from(org, result, saved)
      and result == Step.with_listings(old onto, result.move, result.listings)
      and identical(moves.applied(old onto, result.move), some(onto))
  }

  claim if fails { identical(onto, old onto) }

  check_fit(org, onto, saved)
  move = from_saved(org, saved)
  listings = move.positions().map(at => saved.listing_for(org.listings[at]))
  step = Step.with_listings(onto, move, Frozen.of(listings))
  proof fitting_move_is_made(org, onto, saved, step)
  moves.apply(edit onto, move) catch refusal { fail Problem { message: refusal.message } }
  step
}

// A position that a saved move names. It has a seat if the move changes who holds it.
data Mention { id: Str, seat: read Seat? = none }

// They're in the order that the user chose them, and the first that doesn't fit is the one
// reported.
fn SavedMove.mentions(self) -> List<Mention> {
  match self {
    :person(person) => match person.left_behind {
      :stay => [person.from.mention(), person.to.mention()]
      :report_to(heir) => [person.from.mention(), person.to.mention(), Mention { id: heir }]
      :led_by(successor) => [person.from.mention(), person.to.mention(), successor.mention()]
    }
    :position(position) => mention_ids([position.moved, position.boss, position.heir])
    :team(team) => mention_ids([team.head, team.boss])
  }
}

fn Seat.mention(self) -> Mention { Mention { id: @id, seat: self } }

fn mention_ids(ids: [Str?]) -> List<Mention> { ids.filter_map(id => some(Mention { id: try id })) }

// Fails, with the reason, unless each position is still the one that the move meant.
fn check_fit(org: Org, chart: Chart, saved: SavedMove) {
  claim if succeeds {
    every mention in saved.mentions() { fits(org, chart, saved, mention) }
  }

  for mention in saved.mentions() {
    at = find(org, mention.id)
    now = org.listings[at]
    was = saved.listing_for(now)
    if not now.is_still(was) {
      fail Problem { message: "id {mention.id} was {was.title} and is now {now.title}" }
    }

    if mention.seat is some(expected) and seat(org, at, chart.holders[at]) != expected {
      held = if expected.holder is some(name) { "held by {name}" } else { "vacant" }
      fail Problem { message: "{mention.id} is no longer {held}" }
    }
  }
}

spec fn fits(org: Org, chart: Chart, saved: SavedMove, mention: Mention) -> Bool {
  org.find(mention.id) is some(at)
    and org.listings[at].is_still(saved.listing_for(org.listings[at]))
    and if mention.seat is some(expected) {
      chart.holders.get(at) is some(holder) and seat(org, at, holder) == expected
    }
}

// A move whose every mention fits would be saved again as it was read.
proof fn fitting_move_is_made(org: Org, chart: Chart, saved: SavedMove, step: Step) {
  require every mention in saved.mentions() { fits(org, chart, saved, mention) }
  require from_saved(org, saved) returns move
    and step == Step.with_listings(chart, move, step.listings)

  claim is_same_move(org, step, saved)
  claim every at in step.move.positions() {
    org.listings[at].is_still(saved.listing_for(org.listings[at]))
  }
}

fn from_saved(org: Org, saved: SavedMove) -> Move {
  claim if succeeds {
    result.positions().size == saved.mentions().size and every at in 0..saved.mentions().size {
      org.find(saved.mentions()[at].id) == result.positions()[at]
    }
  }

  match saved {
    :person(person) => :person(
      find(org, person.from.id),
      find(org, person.to.id),
      match person.left_behind {
        :stay => :stay
        :report_to(heir) => :report_to(find(org, heir))
        :led_by(successor) => :led_by(find(org, successor.id))
      },
    )
    :position(position) => :position(
      find(org, position.moved),
      find_if_given(org, position.boss),
      find_if_given(org, position.heir),
    )
    :team(team) => :team(find(org, team.head), find_if_given(org, team.boss))
  }
}

fn find(org: Org, id: Str) -> Position {
  org.find(id) else fail Problem { message: "no position has the id {id}" }
}

fn find_if_given(org: Org, id: Text?) -> Position? { find(org, try id) }
