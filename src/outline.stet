// A chart in the order that it's read, from the top down, with the figures for each position.
import ./chart { Chart, Money, Person }
import ./lines { Position }

pub data Standing {
  // How many positions are above it.
  depth: Size = 0,
  // How many people are above it, which leaves out the vacancies.
  chain: Size = 0,
  // How many people actually report to its holder, including those under vacancies.
  reports: Size = 0,
  people_beneath: Size = 0,
  positions_beneath: Size = 0,
  // Its own budget and all those beneath it.
  team_budget: Money = 0,
  is_last_sibling: Bool = false,
}

// In `order`, each position comes straight before those beneath it, and siblings are in the order
// of the file. `standings` is indexed by position.
pub data Outline { order: List<Position>, standings: List<Standing> }

pub fn Outline.of(chart: Chart) -> Outline {
  var standings = chart.budgets.map(budget => Standing { team_budget: budget })
  order = top_down(chart)

  for position in order {
    boss = chart.boss(position) else continue
    standings[position].depth = standings[boss].depth + 1
    standings[position].chain = standings[boss].chain + heads(chart.holders[boss])
  }

  for position in reverse order {
    boss = chart.boss(position) else continue
    below = standings[position]
    edit above = standings[boss]
    is_last = above.positions_beneath == 0
    above.positions_beneath += below.positions_beneath + 1
    above.people_beneath += below.people_beneath + heads(chart.holders[position])
    above.team_budget += below.team_budget
    standings[position].is_last_sibling = is_last
  }

  var reports = Map<Person, Int>()
  for position, holder in chart.holders {
    if holder is not none and chart.manager(position) is some(manager) {
      reports.increment(manager)
    }
  }

  for position, holder in chart.holders {
    if holder is some(person) { standings[position].reports = reports.get(person) else 0 }
  }

  Outline { order, standings }
}

// The people in a position's team, including its holder.
pub fn Standing.team_size(self, holder: Person?) -> Size { @people_beneath + heads(holder) }

fn heads(holder: Person?) -> Size {
  if holder is none { 0 } else { 1 }
}

// This keeps a stack of its own, since the file decides how deep the chart goes.
fn top_down(chart: Chart) -> List<Position> {
  var beneath = List.filled(chart.size(), List<Position>()), waiting = List<Position>()
  for position in reverse 0..chart.size() {
    if chart.boss(position) is some(boss) {
      beneath[boss].push(position)
    } else {
      waiting.push(position)
    }
  }

  var order = List<Position>()
  while waiting.pop() is some(position) {
    order.push(position)
    waiting.extend(beneath[position])
  }

  order
}
