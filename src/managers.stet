// Which managers gain or lose people, vacancies or budget between two versions of the chart.
import ./chart { Chart, Money, Person }
import ./lines { Position }
import ./outline { Outline }

pub data Version { chart: Frozen<Chart>, outline: Frozen<Outline> }

pub fn Version.of(chart: Chart) -> Version {
  Version { chart: Frozen.of(chart), outline: Frozen.of(Outline.of(chart)) }
}

// A person whose actual manager differs. `position` is theirs in the draft.
pub data Transfer { person: Person, position: Position, from: Person?, to: Person? }

// A position that one person covers as a vacancy in one version, but not in the other.
pub data Handover { position: Position, from: Person?, to: Person? }

// Where a manager is in one version, and what they have there.
pub data Figures { position: Position, reports: Size, team: Size, budget: Money }

// What one manager has to hear.
pub data Briefing {
  manager: Person,
  // Their manager in the starting chart, whatever the base is.
  host: Person?,
  before: Figures,
  after: Figures,
  joining: List<Transfer>,
  leaving: List<Transfer>,
  gained: List<Handover>,
  lost: List<Handover>,
}

// Who is where in one chart. `above` is indexed by position, and the others by `started_in`.
data Roster { above: List<Person?>, positions: List<Position?>, reports: List<Size> }

fn Roster.of(chart: Chart) -> Roster {
  above = chart.managers()
  var positions: List<Position?> = List.filled(chart.size(), none)
  var reports: List<Size> = List.filled(chart.size(), 0)
  for position, holder in chart.holders {
    person = holder else continue
    positions[person.started_in] = position
    if above[position] is some(manager) { reports[manager.started_in] += 1 }
  }

  Roster { above, positions, reports }
}

fn Roster.position(self, person: Person) -> Position {
  @positions[person.started_in] else panic("every version has the same people")
}

fn Roster.manager(self, person: Person) -> Person? { @above[@position(person)] }

// Who covers this position, if it's a vacancy.
fn Roster.cover(self, chart: Chart, position: Position) -> Person? {
  if chart.holders[position] is none { @above[position] } else { none }
}

fn Roster.figures(self, outline: Outline, person: Person) -> Figures {
  position = @position(person)
  standing = outline.standings[position]
  Figures {
    position,
    reports: @reports[person.started_in],
    team: standing.team_size(person),
    budget: standing.team_budget,
  }
}

// The managers, and the lines of each kind, are in the order of the starting chart's outline.
pub fn between(start: Version, base: Version, draft: Version) -> List<Briefing> {
  (was, now) = (Roster.of(base.chart), Roster.of(draft.chart))
  people = start.outline.order.filter_map(at => start.chart.holders[at])
  transfers = people.filter_map(person => {
    (from, to) = (was.manager(person), now.manager(person))
    if from == to { return none }
    some(Transfer { person, position: now.position(person), from, to })
  })

  handovers = start.outline.order.filter_map(position => {
    (from, to) = (was.cover(base.chart, position), now.cover(draft.chart, position))
    if from == to { return none }
    some(Handover { position, from, to })
  })

  (joining, leaving) = (transfers.group_by(each => each.to), transfers.group_by(each => each.from))
  (gained, lost) = (handovers.group_by(each => each.to), handovers.group_by(each => each.from))
  hosts = start.chart.managers()
  var briefings = List<Briefing>()
  for manager in people {
    briefing = Briefing {
      manager,
      host: hosts[manager.started_in],
      before: was.figures(base.outline, manager),
      after: now.figures(draft.outline, manager),
      joining: joining.get(manager) else [],
      leaving: leaving.get(manager) else [],
      gained: gained.get(manager) else [],
      lost: lost.get(manager) else [],
    }

    if briefing.is_news(base.outline, draft.outline) { briefings.push(briefing) }
  }

  briefings
}

// Someone who manages nothing in either version has no news, even if their own budget differs.
fn Briefing.is_news(self, base: Outline, draft: Outline) -> Bool {
  is_manager = base.standings[@before.position].positions_beneath > 0
    or draft.standings[@after.position].positions_beneath > 0

  @joining.size + @leaving.size + @gained.size + @lost.size > 0
    or (is_manager and (@before.team != @after.team or @before.budget != @after.budget))
}
