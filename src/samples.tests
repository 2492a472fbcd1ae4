// Charts for other modules' tests.
import ./chart { Chart, Money, Person }
import ./lines { Lines, Position }

pub fn person(started_in: Position) -> Person { Person { started_in } }

// A starting chart, in which position n has a budget of 100 times n + 1.
pub fn chart_of(bosses: [Position?], vacant: [Position] = []) -> Chart {
  var lines = Lines.new(bosses.size)
  for position, boss in bosses { expect lines.set_boss(position, boss) }
  Chart {
    lines,
    holders: List.filled_by(bosses.size, at => if vacant.has(at) { none } else { person(at) }),
    budgets: List.filled_by(bosses.size, at => Money.units(10_000 * (at + 1))),
  }
}
