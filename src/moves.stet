// The three kinds of move, and what each does to a chart.
import ./chart { Chart }
import ./lines { Position }

// A `boss` of none is the top of the chart.
pub type Move =
  // A person goes to another position. If it's filled, the two people swap.
  | person(from: Position, to: Position, left_behind: LeftBehind)
  // A position moves with its holder. Its reports go to `heir`, or else up to its old boss.
  | position(moved: Position, boss: Position?, heir: Position?)
  // A position moves with all that's beneath it, so nobody is left behind.
  | team(head: Position, boss: Position?)

// What happens to the reports of a person who moves.
pub type LeftBehind =
  // They stay under the same position.
  | stay
  // They go to this position.
  | report_to(Position)
  // They stay, and the holder of this position steps in to lead them.
  | led_by(Position)

pub table Refusal | message: Str {
  vacant          | "Nobody holds that position."
  same_position   | "That's the position that the move starts from."
  already_in_move | "That person is already part of this move."
  under_own_team  | "A team can't report to a position inside it."
}

// The position that moves, or whose holder does.
pub fn Move.source(self) -> Position {
  match self {
    :person(source, _, _) | :position(source, _, _) | :team(source, _) => source
  }
}

// The position that takes over the reports, if one was chosen.
fn Move.heir(self) -> Position? {
  match self {
    :person(_, _, :report_to(heir)) | :position(_, _, some(heir)) => heir
    else => none
  }
}

pub fn Move.positions(self) -> List<Position> {
  match self {
    :person(from, to, :stay) => [from, to]
    :person(from, to, :report_to(third) | :led_by(third)) => [from, to, third]
    :position(moved, boss, heir) => [some(moved), boss, heir].filter_map(position => position)
    :team(head, boss) => [some(head), boss].filter_map(position => position)
  }
}

pub fn refusal(chart: Chart, move: Move) -> Refusal? {
  // A move that makes sense is always allowed.
  claim match move {
    :person(from, to, left_behind) => (result is none)
      == (chart.holders[from] is not none and to != from and match left_behind {
        :stay => true
        :report_to(heir) => heir != from
        :led_by(successor) =>
          successor != from and successor != to and chart.holders[successor] is not none
      })
    :position(moved, boss, heir) => (result is none) == (boss != moved and heir != moved)
    :team(head, boss) =>
      (result is none) == not (boss is some(at) and chart.lines.is_in_team(at, head))
  }

  match move {
    :person(from, _, _) if chart.holders[from] is none => :vacant
    :person(from, to, _) if to == from => :same_position
    :person(from, _, :report_to(heir)) if heir == from => :same_position
    :person(from, to, :led_by(successor)) if successor == from or successor == to =>
      :already_in_move
    :person(_, _, :led_by(successor)) if chart.holders[successor] is none => :vacant
    :position(moved, boss, heir) if boss == moved or heir == moved => :same_position
    :team(head, some(boss)) if chart.lines.team_has(head, boss) => :under_own_team
    else => none
  }
}

pub fn apply(edit chart: Chart, move: Move) {
  // Nobody is lost or put in two positions, and the totals stay as they were.
  claim is_permutation(chart.holders, old chart.holders)
  claim chart.head_count() == (old chart).head_count()
  claim chart.budgets == old chart.budgets

  claim fails == (refusal(old chart, move) is not none)
  claim if fails { identical(chart, old chart) }
  claim if succeeds {
    every at in 0..chart.holders.size {
      chart.holders[at] == (old chart.holders)[holder_source(move, at)]
        and chart.lines.bosses[at] == boss_after(old chart, move, at)
    }
  }

  if refusal(chart, move) is some(reason) { fail reason }
  match move {
    :person(from, to, left_behind) => {
      chart.holders.swap(from, to)
      match left_behind {
        :stay => {}
        :report_to(heir) => chart.lines.hand_over(from, heir)
        :led_by(successor) => chart.holders.swap(from, successor)
      }
    }
    :position(moved, boss, heir) => {
      chart.lines.hand_over(moved, heir)
      if not chart.lines.set_boss(moved, boss) { panic("a position with no reports makes no loop") }
    }
    :team(head, boss) => {
      if not chart.lines.set_boss(head, boss) { panic("a loop has been refused") }
    }
  }
}

// A position that moves up to take over the reports of its own team's head, and its new boss.
pub data Rise { position: Position, boss: Position? }

pub fn rise(chart: Chart, move: Move) -> Rise? {
  // It names any position that gets a new boss, other than the one that the move starts from and
  // the reports that are handed over or up.
  claim every at in 0..chart.holders.size {
    if refusal(chart, move) is none
        and at != move.source()
        and boss_after(chart, move, at) != chart.lines.bosses[at] {
      result == Rise { position: at, boss: boss_after(chart, move, at) }
        or (chart.lines.bosses[at] == move.source()
          and not (move is :person(_, _, :report_to(heir)) | :position(_, _, some(heir))
            and heir == at))
    }
  }

  (from, heir) = (move.source(), try move.heir())
  if chart.lines.team_has(from, heir) {
    Rise { position: heir, boss: chart.boss(from) }
  } else {
    none
  }
}

// The chart that `apply` leaves, or none if it refuses the move. Claims can't call `apply` itself.
pub fn applied(chart: Chart, move: Move) -> Chart? {
  var moved = copy chart
  apply(edit moved, move) catch _ { return none }
  moved
}

// The position whose holder, or vacancy, ends up at `at`.
pub spec fn holder_source(move: Move, at: Position) -> Position {
  match move {
    :person(from, to, _) if at == to => from
    :person(from, _, :led_by(successor)) if at == from => successor
    :person(_, to, :led_by(successor)) if at == successor => to
    :person(from, to, _) if at == from => to
    else => at
  }
}

pub spec fn boss_after(chart: Chart, move: Move, at: Position) -> Position? {
  require at < chart.holders.size

  match move {
    :position(moved, boss, _) | :team(moved, boss) if at == moved => boss
    :position(from, _, heir) => chart.lines.boss_after_hand_over(at, from, heir)
    :person(from, _, :report_to(heir)) => chart.lines.boss_after_hand_over(at, from, heir)
    else => chart.lines.bosses[at]
  }
}
