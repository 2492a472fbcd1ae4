// Charts for other modules' tests.
import ./chart { Chart, Money, Person }
import ./lines { Lines, Position }
import ./moves { Move }
import ./org { Org }

pub fn person(started_in: Position) -> Person { Person { started_in } }

// A starting chart, in which position n has a budget of 100 times n + 1.
pub fn chart_of(bosses: [Position?], vacant: [Position] = []) -> Chart {
  var lines = Lines.new(bosses.size)
  for position, boss in bosses { expect lines.set_boss(position, boss) }
  Chart {
    lines,
    holders: List.filled_by(bosses.size, at => if vacant.has(at) { none } else { person(at) }),
    budgets: List.filled_by(bosses.size, at => Money.units(10_000 * (at + 1))),
  }
}

pub type Small = Size where it < 12

pub data Seed { boss: Small?, is_vacant: Bool }

// A starting chart of any shape. A boss that doesn't exist or makes a loop is left out.
pub fn chart_from(first: Seed, rest: [Seed]) -> Chart {
  seeds = [first] + rest.first_items(11)
  var lines = Lines.new(seeds.size)
  for position, seed in seeds {
    _ = lines.set_boss(position, seed.boss.map(at => at % seeds.size))
  }

  chart_of(
    lines.bosses,
    List.filled_by(seeds.size, at => Position(at)).filter(at => seeds[at].is_vacant),
  )
}

// The positions above this one, the nearest first.
pub fn path_up(chart: Chart, position: Position) -> List<Position> {
  boss = chart.lines.bosses[position] else return []
  [boss] + path_up(chart, boss)
}

// The same chart with ids and names. Position 3 is p3, has the title T3, and is held by N3,
// or by M3 if it's in `renamed`. Its title is U3 if it's in `retitled`.
pub fn org_of(chart: Chart, renamed: [Position] = [], retitled: [Position] = []) -> Org {
  var text = "id,title,reports_to,holder,budget\n"
  for at, holder in chart.holders {
    boss = if chart.boss(at) is some(above) { "p{above}" } else { "" }
    name = if renamed.has(at) { "M{at}" } else { "N{at}" }
    title = if retitled.has(at) { "U{at}" } else { "T{at}" }
    text.add("p{at},{title},{boss},{if holder is none { "" } else { name }},{chart.budgets[at]}\n")
  }

  Org.read(text)
}

pub data MoveSeed { kind: u8, first: Small, second: Small, third: Small }

// Any move among this many positions, including those that are refused.
pub fn move_from(seed: MoveSeed, count: Size) -> Move {
  (a, b, c) = (seed.first % count, seed.second % count, seed.third % count)
  match seed.kind % 8 {
    0 => :person(a, b, :stay)
    1 => :person(a, b, :report_to(c))
    2 => :person(a, b, :led_by(c))
    3 => :position(a, b, none)
    4 => :position(a, b, c)
    5 => :position(a, none, c)
    6 => :team(a, b)
    else => :team(a, none)
  }
}
