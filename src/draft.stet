// One version of the reorganization: the moves that were made, and where they lead.
import ./chart { Chart, Person }
import ./conversations { Conversation }
import ./flags { Flag, Kind, Limits }
import ./lines { Position }
import ./managers { Version }
import ./moves { Move, Rise }
import ./org { Listing, Org }
import ./outline { Outline }
import ./saved { SavedMove }

// A move that was made.
pub data Step {
  move: Move,
  // Who was in each of its positions just before.
  holders: List<(Position, Person?)>,
  // What the chart file said of those positions when the user made the move. They're never brought
  // up to date, or a position could lose its title one week and its holder the next, unnoticed.
  listings: Frozen<List<Listing>>,
  rise: Rise?,
}

// A move that's made again, after a drop or a restart, keeps the listings that it had.
pub fn Step.with_listings(before: Chart, move: Move, listings: Frozen<List<Listing>>) -> Step {
  claim result.rise == moves.rise(before, move)

  holders = move.positions().map(position => (position, before.holders[position]))
  Step { move, holders, listings, rise: moves.rise(before, move) }
}

// A move that the user makes now takes its listings from the chart file.
pub fn Step.with_current_listings(org: Org, before: Chart, move: Move) -> Step {
  Step.with_listings(
    before,
    move,
    Frozen.of(move.positions().map(position => org.listings[position])),
  )
}

pub fn Step.holder(self, position: Position) -> Person? {
  (_, holder) =
    @holders.first_where(pair => pair.0 == position) else panic("the position is part of the move")
  holder
}

// Who was in each position whose holder the move changes. Other moves take whoever is there.
pub fn Step.movers(self) -> List<Person?> {
  // It leaves out nobody whom the move sends anywhere.
  claim every at: Position {
    if moves.holder_source(@move, at) != at { result.has(@holder(at)) }
  }

  match @move {
    :person(from, to, :led_by(successor)) => [@holder(from), @holder(to), @holder(successor)]
    :person(from, to, _) => [@holder(from), @holder(to)]
    :position(_, _, _) | :team(_, _) => []
  }
}

// A later move that depends on the one that's to be dropped, and what it would do without that.
pub data Dependent { index: Size, harm: Harm }
pub type Harm = moves_others | makes_loop

// All of an outdated draft's moves, as they were saved, and why one no longer fits the chart.
pub data Misfit { moves: List<SavedMove>, reason: Text }

// The large fields are frozen because the screen copies its state at every key.
pub type Draft {
  pub name: Text,
  pub readonly start: Frozen<Chart>,
  pub readonly limits: Limits,
  pub readonly steps: List<Step>,
  // A draft that has one is outdated. Its steps stop short of that move, and its chart and the
  // figures below are only there for a copy to start from.
  pub readonly misfit: Misfit?,
  pub readonly undone: List<Step>,
  pub readonly chart: Frozen<Chart>,
  pub readonly outline: Frozen<Outline>,
  pub readonly flags: Frozen<List<Flag>>,
  pub readonly conversations: Frozen<List<Conversation>>,
}
  // Whatever has been moved, undone or redone, it has the starting chart's people and budgets.
  claim @start.is_starting() and is_permutation(@chart.holders, @start.holders)
  claim @chart.head_count() == @start.head_count() and @chart.budgets == @start.budgets
  // Its chart is where its moves lead, so what's saved and listed is what's shown.
  claim identical(chart_after(@start, @steps), some(@chart.value))
  // Its conversation list, its outline and its flags are never out of date.
  claim @conversations == conversations.between(@start, @chart)
  claim @outline == Outline.of(@chart) and @flags == flags.find_all(@chart, @outline, @limits)
  claim every method { identical(@start, old @start) and @limits == old @limits }
  claim every method { @misfit == old @misfit }

// The chart that these moves lead to, or none if one of them is refused.
pub spec fn chart_after(start: Chart, steps: [Step]) -> Chart? {
  last = steps.last() else return start
  moves.applied(try chart_after(start, steps[..steps.size - 1]), last.move)
}

pub fn Draft.new(name: Str, org: Org, limits: Limits) -> Draft {
  claim result.start == org.start and result.chart == org.start
  claim result.name == name and result.limits == limits and result.steps.is_empty()
  claim not result.is_outdated()

  Draft.after(name, Frozen.of(org.start), limits, [], org.start)
}

// A draft whose moves have been made already, and led to this chart. This is the one place where
// its outline, flags and conversations are worked out.
pub fn Draft.after(
  name: Str,
  start: Frozen<Chart>,
  limits: Limits,
  take steps: List<Step>,
  take chart: Chart,
  take misfit: Misfit? = none,
) -> Draft {
  proved require start.is_starting() and identical(chart_after(start, steps), some(chart))
  proved require is_permutation(chart.holders, start.holders)
  proved require chart.head_count() == start.head_count() and chart.budgets == start.budgets

  outline = Outline.of(chart)
  Draft {
    name,
    start,
    limits,
    steps,
    misfit,
    undone: [],
    flags: Frozen.of(flags.find_all(chart, outline, limits)),
    outline: Frozen.of(outline),
    conversations: Frozen.of(conversations.between(start, chart)),
    chart: Frozen.of(chart),
  }
}

pub fn Draft.is_outdated(self) -> Bool { @misfit is not none }

pub fn Draft.version(self) -> Version { Version { chart: @chart, outline: @outline } }

// It includes the saved moves that couldn't be made again.
pub fn Draft.move_count(self) -> Size {
  if @misfit is some(misfit) { misfit.moves.size } else { @steps.size }
}

// The copy has just the moves that fit, so it's never outdated.
pub fn Draft.copy_as(self, name: Str) -> Draft { Draft { ..self, name, misfit: none } }

// Gives the draft these moves, which lead to this chart, and leaves `undone` to be redone.
fn Draft.set_steps(edit self, take steps: List<Step>, take chart: Chart, take undone: List<Step>) {
  proved require identical(chart_after(@start, steps), some(chart))
  proved require is_permutation(chart.holders, @start.holders)
  proved require chart.head_count() == @start.head_count() and chart.budgets == @start.budgets

  self = Draft { ..Draft.after(@name, @start, @limits, steps, chart, @misfit), undone }
}

pub fn Draft.make(edit self, org: Org, move: Move) {
  require not @is_outdated()

  claim fails == (moves.refusal(old @chart, move) is not none)
  claim if fails { identical(self, old self) }
  claim if succeeds {
    identical(moves.applied(old @chart, move), some(@chart.value))
      and @steps == old @steps + [Step.with_current_listings(org, old @chart, move)]
      and @undone.is_empty()
  }

  var chart: Chart = @chart
  moves.apply(edit chart, move)
  @set_steps(@steps + [Step.with_current_listings(org, @chart, move)], chart, undone: [])
}

// Takes back the last move and returns it. The rest are made again, so no old charts are kept.
pub fn Draft.undo(edit self) -> Step? {
  require not @is_outdated()

  claim result == (old @steps).last()
  claim if result is some(last) {
    old @steps == @steps + [last] and @undone == old @undone + [last]
  } else {
    identical(self, old self)
  }

  var steps = copy @steps, chart: Chart = @start
  last = try steps.pop()
  for index, step in steps {
    invariant identical(chart_after(@start, steps[..index]), some(chart))

    moves.apply(edit chart, step.move) catch _ { panic("the move was accepted before") }
  }

  @set_steps(steps, chart, undone: @undone + [last])
  last
}

pub fn Draft.redo(edit self) -> Step? {
  require not @is_outdated()

  claim result == (old @undone).last()
  claim if result is some(step) {
    @steps == old @steps + [step] and old @undone == @undone + [step]
  } else {
    identical(self, old self)
  }

  step = try @undone.pop()
  var chart: Chart = @chart
  moves.apply(edit chart, step.move) catch _ { panic("the move was accepted before") }
  @set_steps(@steps + [step], chart, undone: @undone)
  step
}

// Takes out one move and returns it. The others are made again, and have to move the same people
// as before, or else they wouldn't be the moves that the user chose.
pub fn Draft.drop_move(edit self, dropped: Size) -> Step {
  require not @is_outdated() and dropped < @steps.size

  // The draft has all of its other moves, in their old order, and no more.
  claim if succeeds {
    result == (old @steps)[dropped]
      and are_same_moves(@steps, (old @steps).without(dropped))
      and @undone.is_empty()
  }

  // Each records who is really in its positions, which is what a restart checks.
  claim if succeeds { has_true_holders(@start, @steps) }

  claim fails == (chart_after_repeating(@start, (old @steps).without(dropped)) is none)
  claim if fails { identical(self, old self) }

  spec others = @steps.without(dropped)
  var steps = List<Step>(), chart: Chart = @start
  for index, was in @steps {
    invariant steps.size == if index > dropped { index - 1 } else { index }
    invariant are_same_moves(steps, others[..steps.size]) and has_true_holders(@start, steps)
    invariant identical(chart_after(@start, steps), some(chart))
    invariant identical(chart_after_repeating(@start, others[..steps.size]), some(chart))

    if index == dropped { continue }
    proof stays_refused(@start, others, steps.size + 1)
    step = Step.with_listings(chart, was.move, was.listings)
    if step.movers() != was.movers() { fail Dependent { index, harm: :moves_others } }

    // With the same people in place, a loop is the only reason left to refuse it.
    moves.apply(edit chart, step.move) catch _ { fail Dependent { index, harm: :makes_loop } }
    steps.push(step)
  }

  gone = @steps[dropped]
  @set_steps(steps, chart, undone: [])
  gone
}

// The same moves, of the same people, and checked against the same listings at a restart.
pub spec fn are_same_moves(these: [Step], those: [Step]) -> Bool {
  these.size == those.size and every at in 0..these.size {
    these[at].move == those[at].move
      and these[at].movers() == those[at].movers()
      and these[at].listings == those[at].listings
  }
}

spec fn has_true_holders(start: Chart, steps: [Step]) -> Bool {
  last = steps.last() else return true
  earlier = steps[..steps.size - 1]
  has_true_holders(start, earlier)
    and chart_after(start, earlier) is some(before)
    and last == Step.with_listings(before, last.move, last.listings)
}

// As `chart_after`, but also none if a move would fall on other people than it first did.
pub spec fn chart_after_repeating(start: Chart, steps: [Step]) -> Chart? {
  last = steps.last() else return start
  before = try chart_after_repeating(start, steps[..steps.size - 1])
  if Step.with_listings(before, last.move, last.listings).movers() != last.movers() { return none }
  moves.applied(before, last.move)
}

proof fn stays_refused(start: Chart, steps: [Step], count: Size) {
  require count <= steps.size
  decreases steps.size

  claim if chart_after_repeating(start, steps[..count]) is none {
    chart_after_repeating(start, steps) is none
  }

  if count < steps.size { stays_refused(start, steps[..steps.size - 1], count) }
}

pub fn Draft.flags_at(self, position: Position) -> List<Kind> {
  is_filled = @chart.holders[position] is not none
  Kind.all.filter(kind => flags.is_flagged(kind, is_filled, @outline.standings[position], @limits))
}

// The conversation that this position's holder is owed, if any.
pub fn Draft.conversation_at(self, position: Position) -> Conversation? {
  @conversations.first_where(conversation => conversation.new_position == position)
}
