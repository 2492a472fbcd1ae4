// One version of the organization: its reporting lines, and each position's holder and budget.
// It has no names or titles, since those are the same in every draft.
import ./lines { Lines, Position }

pub type Money = Decimal(2)

// A person is known by their position in the starting chart, since two people may share a name.
pub data Person { started_in: Position }

pub data Chart { lines: Lines, holders: List<Person?>, budgets: List<Money> }
  where holders.size == lines.bosses.size and budgets.size == holders.size

// In a starting chart, everyone is in the position that they're known by.
pub spec fn Chart.is_starting(self) -> Bool {
  every position, holder in @holders {
    if holder is some(person) { person.started_in == position }
  }
}

pub fn Chart.size(self) -> Size { @holders.size }

pub fn Chart.boss(self, position: Position) -> Position? { @lines.bosses[position] }

pub fn Chart.head_count(self) -> Size { @holders.count(holder => holder is not none) }

pub fn Chart.total_budget(self) -> Money { @budgets.sum() }

// The holder of the nearest filled position above this one.
pub spec fn Chart.nearest_above(self, position: Position) -> Person? {
  decreases @lines.rank(position)

  claim result is none or @holders.has(result)

  some(some(boss)) = @lines.bosses.get(position) else return none
  if @holders[boss] is some(person) { person } else { @nearest_above(boss) }
}

// A person's actual manager, wherever they are in this chart.
pub spec fn Chart.manager_of(self, person: Person) -> Person? {
  @nearest_above(try @holders.find(person))
}

// The person to whom this position's holder actually reports.
pub fn Chart.manager(self, position: Position) -> Person? {
  require position < @size()

  claim result == @nearest_above(position)
  claim terminates

  var at = position
  while @boss(at) is some(boss) {
    decreases @lines.rank(at)

    if @holders[boss] is some(person) { return person }
    at = boss
  }

  none
}

// The same for every position. A run of vacancies is climbed only once, however long it is.
pub fn Chart.managers(self) -> List<Person?> {
  claim result.size == @size() and every at, manager in result { manager == @nearest_above(at) }

  var found: List<Person?> = List.filled(@size(), none), is_known = List.filled(@size(), false)
  var passed = List<Position>()
  for position in 0..@size() {
    invariant every at in 0..@size() {
      if is_known[at] { found[at] == @nearest_above(at) }
    }

    var at = position
    while not is_known[at] and @boss(at) is some(boss) and @holders[boss] is none {
      invariant (passed + [at]).has(position)
      invariant every below in passed { @nearest_above(below) == @nearest_above(at) }

      passed.push(at)
      at = boss
    }

    manager = if is_known[at] { found[at] } else { @manager(at) }
    passed.push(at)
    for below in passed { (found[below], is_known[below]) = (manager, true) }
    passed.clear()
  }

  found
}

// Vacancies never leave someone without a manager while there's anyone at all above them.
pub proof fn nobody_is_stranded(chart: Chart, position: Position, above: Position) {
  require position < chart.holders.size and above < chart.holders.size
  require above != position and chart.lines.is_in_team(position, above)
  require chart.holders[above] is not none
  decreases chart.lines.rank(position)

  claim chart.nearest_above(position) is not none

  if chart.lines.bosses[position] is some(boss) and boss != above {
    nobody_is_stranded(chart, boss, above)
  }
}
