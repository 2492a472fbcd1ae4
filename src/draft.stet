// One version of the reorganization: the moves that were made, and where they lead.
import ./chart { Chart, Person }
import ./conversations { Conversation }
import ./flags { Flag, Kind, Limits }
import ./lines { Position }
import ./moves { Move }
import ./org { Org }
import ./outline { Outline }

// A move that was made. `holders` has who was in each of its positions just before.
pub data Step { move: Move, holders: List<(Position, Person?)> }

pub fn Step.holder(self, position: Position) -> Person? {
  (_, holder) =
    @holders.first_where(pair => pair.0 == position) else panic("the position is part of the move")
  holder
}

// The large fields are frozen because the screen copies its state at every key.
pub type Draft {
  pub name: Text,
  pub readonly start: Frozen<Chart>,
  pub readonly limits: Limits,
  pub readonly steps: List<Step>,
  undone: List<Move>,
  pub readonly chart: Frozen<Chart>,
  pub readonly outline: Frozen<Outline>,
  pub readonly flags: Frozen<List<Flag>>,
  pub readonly talks: Frozen<List<Conversation>>,
}
  // Whatever has been moved, undone or redone, it has the starting chart's people and budgets.
  claim @start.is_starting() and is_permutation(@chart.holders, @start.holders)
  claim @chart.head_count() == @start.head_count() and @chart.budgets == @start.budgets
  // Its conversation list is never out of date.
  claim @talks == conversations.between(@start, @chart)
  claim every method { identical(@start, old @start) }

pub fn Draft.new(name: Str, org: Org, limits: Limits) -> Draft {
  claim result.start == org.start and result.chart == org.start

  outline = Outline.of(org.start)
  Draft {
    name,
    start: Frozen.of(org.start),
    limits,
    steps: [],
    undone: [],
    chart: Frozen.of(org.start),
    flags: Frozen.of(flags.find_all(org.start, outline, limits)),
    outline: Frozen.of(outline),
    talks: Frozen.of(conversations.between(org.start, org.start)),
  }
}

fn Draft.show(edit self, take chart: Chart) {
  proved require is_permutation(chart.holders, @start.holders)
  proved require chart.head_count() == @start.head_count() and chart.budgets == @start.budgets

  @outline = Frozen.of(Outline.of(chart))
  @flags = Frozen.of(flags.find_all(chart, @outline, @limits))
  @talks = Frozen.of(conversations.between(@start, chart))
  @chart = Frozen.of(chart)
}

pub fn Draft.make(edit self, move: Move) {
  claim if fails { identical(self, old self) }

  var chart: Chart = @chart
  holders = move.positions().map(position => (position, chart.holders[position]))
  moves.apply(edit chart, move)
  @show(chart)
  @steps.push(Step { move, holders })
  @undone.clear()
}

// Takes back the last move and returns it. The rest are made again, so no old charts are kept.
pub fn Draft.undo(edit self) -> Step? {
  last = try @steps.pop()
  var chart: Chart = @start
  for step in @steps {
    moves.apply(edit chart, step.move) catch _ { panic("the move was accepted before") }
  }

  @show(chart)
  @undone.push(last.move)
  last
}

pub fn Draft.redo(edit self) -> Step? {
  move = try @undone.pop()
  later = replace(edit @undone, [])
  @make(move) catch _ { panic("the move was accepted before") }
  @undone = later
  @steps.last()
}

pub fn Draft.flags_at(self, position: Position) -> List<Kind> {
  is_filled = @chart.holders[position] is not none
  Kind.all.filter(kind => flags.is_flagged(kind, is_filled, @outline.standings[position], @limits))
}

// The conversation that this position's holder is owed, if any.
pub fn Draft.talk_at(self, position: Position) -> Conversation? {
  @talks.first_where(talk => talk.new_position == position)
}
