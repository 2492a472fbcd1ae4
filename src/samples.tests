// Charts for other modules' tests.
import ./chart { Chart, Money, Person }
import ./lines { Lines, Position }

pub fn person(started_in: Position) -> Person { Person { started_in } }

// A starting chart, in which position n has a budget of 100 times n + 1.
pub fn chart_of(bosses: [Position?], vacant: [Position] = []) -> Chart {
  var lines = Lines.new(bosses.size)
  for position, boss in bosses { expect lines.set_boss(position, boss) }
  Chart {
    lines,
    holders: List.filled_by(bosses.size, at => if vacant.has(at) { none } else { person(at) }),
    budgets: List.filled_by(bosses.size, at => Money.units(10_000 * (at + 1))),
  }
}

pub type Small = Size where it < 12

pub data Seed { boss: Small?, is_vacant: Bool }

// A starting chart of any shape. A boss that doesn't exist or makes a loop is left out.
pub fn chart_from(first: Seed, rest: [Seed]) -> Chart {
  seeds = [first] + rest.first_items(11)
  var lines = Lines.new(seeds.size)
  for position, seed in seeds {
    _ = lines.set_boss(position, seed.boss.map(at => at % seeds.size))
  }

  chart_of(
    lines.bosses,
    List.filled_by(seeds.size, at => Position(at)).filter(at => seeds[at].is_vacant),
  )
}

// The positions above this one, the nearest first.
pub fn path_up(chart: Chart, position: Position) -> List<Position> {
  boss = chart.lines.bosses[position] else return []
  [boss] + path_up(chart, boss)
}
