// Which managers gain or lose people, vacancies or budget between two versions of the chart.
import ./chart { Chart, Money, Person }
import ./lines { Position }
import ./org { Org }
import ./outline { Outline }

pub data Version { chart: Frozen<Chart>, outline: Frozen<Outline> }

pub fn Version.of(chart: Chart) -> Version {
  Version { chart: Frozen.of(chart), outline: Frozen.of(Outline.of(chart)) }
}

// The starting chart, which sets the order and says who briefs whom, whatever the base is.
pub type Start { pub readonly version: Version, pub readonly people: Frozen<List<Person>> }
  // Everyone is there once.
  claim every person: Person { @people.has(person) == @version.chart.holders.has(person) }
  claim every j in 0..@people.size {
    every i in 0..j { @people[i] != @people[j] }
  }

pub fn Start.of(org: Org) -> Start {
  claim result.version.chart == org.start

  version = Version.of(org.start)
  var rows = List.filled(org.start.size(), 0), people = List<Person>()
  for row, position in version.outline.order { rows[position] = row }
  for holder in org.start.holders {
    if holder is some(person) { people.push(person) }
  }

  Start { version, people: Frozen.of(people.sorted_by(person => rows[person.started_in])) }
}

// A person whose actual manager differs. `position` is theirs in the proposed version.
pub data Transfer { person: Person, position: Position, from: Person?, to: Person? }

// A position that one person covers as a vacancy in one version, but not in the other.
pub data CoverChange { position: Position, from: Person?, to: Person? }

// Where a manager is in one version, and what they have there.
pub data Figures { position: Position, reports: Size, team: Size, budget: Money }

// What one manager has to hear.
pub data Briefing {
  manager: Person,
  // Their manager in the starting chart, whatever the base is.
  host: Person?,
  before: Figures,
  after: Figures,
  joining: List<Transfer>,
  leaving: List<Transfer>,
  gained: List<CoverChange>,
  lost: List<CoverChange>,
}

// Who is where in one chart. `above` is indexed by position, and the others by `started_in`.
type Roster {
  chart: Frozen<Chart>,
  above: List<Person?>,
  positions: List<Position?>,
  reports: List<Size>,
}
  claim every at, manager in @above { manager == @chart.nearest_above(at) }
  claim every at, found in @positions { found == @chart.holders.find(Person { started_in: at }) }

fn Roster.of(chart: Frozen<Chart>, people: [Person]) -> Roster {
  claim identical(result.chart, chart)
  claim every at, count in result.reports {
    count == reports_of(Person { started_in: at }, people, chart)
  }

  var positions: List<Position?> = List.filled(chart.size(), none)
  for position, holder in chart.holders {
    invariant every at, found in positions {
      found == chart.holders[..position].find(Person { started_in: at })
    }

    if holder is some(person) and positions[person.started_in] is none {
      positions[person.started_in] = position
    }
  }

  above = chart.managers()
  var reports: List<Size> = List.filled(chart.size(), 0)
  for index, person in people {
    invariant every at, count in reports {
      count == reports_of(Person { started_in: at }, people[..index], chart)
    }

    position = positions[person.started_in] else panic("every version has the same people")
    if above[position] is some(manager) { reports[manager.started_in] += 1 }
  }

  Roster { chart, above, positions, reports }
}

spec fn reports_of(manager: Person, people: [Person], chart: Chart) -> Int {
  people.count(person => chart.manager_of(person) == manager)
}

fn Roster.position(self, person: Person) -> Position {
  @positions[person.started_in] else panic("every version has the same people")
}

fn Roster.manager(self, person: Person) -> Person? { @above[@position(person)] }

// Who covers this position, if it's a vacancy.
fn Roster.cover(self, position: Position) -> Person? {
  if @chart.holders[position] is none { @above[position] } else { none }
}

fn Roster.figures(self, outline: Outline, person: Person) -> Figures {
  position = @position(person)
  standing = outline.standings[position]
  Figures {
    position,
    reports: @reports[person.started_in],
    team: standing.team_size(person),
    budget: standing.team_budget,
  }
}

// The managers, and the lines of each kind, are in the order of the starting chart's outline.
pub fn between(start: Start, base: Version, proposed: Version) -> List<Briefing> {
  proved require is_permutation(base.chart.holders, start.version.chart.holders)
  proved require is_permutation(proposed.chart.holders, start.version.chart.holders)

  // Everyone whose actual manager differs leaves the old one and joins the new, where there is one.
  claim every person in start.people {
    spec was = base.chart.manager_of(person)
    spec now = proposed.chart.manager_of(person)
    if was != now {
      (was is none
          or result.any(
            each => each.manager == was and each.leaving.any(transfer => transfer.person == person)
          ))
        and (now is none
          or result.any(
            each => each.manager == now and each.joining.any(transfer => transfer.person == person)
          ))
    }
  }

  // Nobody else does, and nobody does so twice.
  claim every each in result {
    are_accurate(each.joining, base.chart, proposed.chart)
      and are_accurate(each.leaving, base.chart, proposed.chart)
      and (every transfer in each.joining { transfer.to == each.manager })
      and every transfer in each.leaving { transfer.from == each.manager }
  }

  // No manager has two entries.
  claim every j in 0..result.size {
    every i in 0..j { result[i].manager != result[j].manager }
  }

  // The counts of reports are right, and the lines account for the difference.
  claim every each in result {
    each.before.reports == reports_of(each.manager, start.people, base.chart)
      and each.after.reports == reports_of(each.manager, start.people, proposed.chart)
      and each.before.reports + each.joining.size - each.leaving.size == each.after.reports
  }

  claim every each in result {
    each.host == start.version.chart.nearest_above(each.manager.started_in)
  }

  (was, now) = (Roster.of(base.chart, start.people), Roster.of(proposed.chart, start.people))
  transfers = find_transfers(start.people, was, now)
  prove every each in transfers {
    (each.from is none or start.people.any(manager => each.from == manager))
      and (each.to is none or start.people.any(manager => each.to == manager))
  }

  cover_changes = start.version.outline.order.filter_map(position => {
    (from, to) = (was.cover(position), now.cover(position))
    if from == to { return none }
    some(CoverChange { position, from, to })
  })

  (joining, leaving) = (transfers.group_by(each => each.to), transfers.group_by(each => each.from))
  (gained, lost) =
    (cover_changes.group_by(each => each.to), cover_changes.group_by(each => each.from))
  hosts = start.version.chart.managers()
  var briefings = List<Briefing>()
  for index, manager in start.people {
    invariant every each in briefings { start.people[..index].has(each.manager) }
    invariant every j in 0..briefings.size {
      every i in 0..j { briefings[i].manager != briefings[j].manager }
    }

    invariant every each in briefings {
      each.joining == transfers.filter(transfer => transfer.to == each.manager)
        and each.leaving == transfers.filter(transfer => transfer.from == each.manager)
        and each.before.reports == reports_of(each.manager, start.people, base.chart)
        and each.after.reports == reports_of(each.manager, start.people, proposed.chart)
        and each.host == start.version.chart.nearest_above(each.manager.started_in)
    }

    invariant every transfer in transfers {
      every done in start.people[..index] {
        if transfer.to == done or transfer.from == done {
          briefings.any(each => each.manager == done)
        }
      }
    }

    briefing = Briefing {
      manager,
      host: hosts[manager.started_in],
      before: was.figures(base.outline, manager),
      after: now.figures(proposed.outline, manager),
      joining: joining.get(manager) else [],
      leaving: leaving.get(manager) else [],
      gained: gained.get(manager) else [],
      lost: lost.get(manager) else [],
    }

    if briefing.is_news(base.outline, proposed.outline) { briefings.push(briefing) }
  }

  prove every each in briefings {
    are_accurate(each.joining, base.chart, proposed.chart)
      and are_accurate(each.leaving, base.chart, proposed.chart)
      and each.joining.size == transfers.count(transfer => transfer.to == each.manager)
      and each.leaving.size == transfers.count(transfer => transfer.from == each.manager)
  } by {
    shares_are_accurate(transfers, each.manager, base.chart, proposed.chart)
  }

  prove every transfer in transfers {
    (transfer.from is none
        or briefings.any(each => each.manager == transfer.from and each.leaving.has(transfer)))
      and (transfer.to is none
        or briefings.any(each => each.manager == transfer.to and each.joining.has(transfer)))
  }

  briefings
}

proof fn shares_are_accurate(transfers: [Transfer], manager: Person, base: Chart, proposed: Chart) {
  require are_accurate(transfers, base, proposed)

  claim are_accurate(transfers.filter(transfer => transfer.to == manager), base, proposed)
  claim are_accurate(transfers.filter(transfer => transfer.from == manager), base, proposed)
  claim transfers.filter(transfer => transfer.to == manager).size
    == transfers.count(transfer => transfer.to == manager)
  claim transfers.filter(transfer => transfer.from == manager).size
    == transfers.count(transfer => transfer.from == manager)
}

spec fn are_accurate(transfers: [Transfer], base: Chart, proposed: Chart) -> Bool {
  (every each in transfers {
    each.from == base.manager_of(each.person)
      and each.to == proposed.manager_of(each.person)
      and each.from != each.to
      and proposed.holders.find(each.person) == each.position
  })
    and every j in 0..transfers.size {
      every i in 0..j { transfers[i].person != transfers[j].person }
    }
}

fn find_transfers(people: [Person], was: Roster, now: Roster) -> List<Transfer> {
  proved require every j in 0..people.size {
    every i in 0..j { people[i] != people[j] }
  }

  claim are_accurate(result, was.chart, now.chart)
  claim every person in people {
    if was.chart.manager_of(person) != now.chart.manager_of(person) {
      result.any(each => each.person == person)
    }
  }

  claim every manager: Person {
    reports_of(manager, people, was.chart) + result.count(each => each.to == manager)
      == reports_of(manager, people, now.chart) + result.count(each => each.from == manager)
  }

  var transfers = List<Transfer>()
  for index, person in people {
    invariant every each in transfers { people[..index].has(each.person) }

    // Nobody whose manager differs has been passed over.
    invariant every done in people[..index] {
      if was.chart.manager_of(done) != now.chart.manager_of(done) {
        transfers.any(each => each.person == done)
      }
    }

    // Each transfer takes one report from a manager and gives one to another, so the counts add up.
    invariant every manager: Person {
      reports_of(manager, people[..index], was.chart) + transfers.count(each => each.to == manager)
        == reports_of(manager, people[..index], now.chart)
          + transfers.count(each => each.from == manager)
    }

    (from, to) = (was.manager(person), now.manager(person))
    if from != to {
      transfers.push(Transfer { person, position: now.position(person), from, to })
    }
  }

  transfers
}

// Someone who manages nothing in either version has no news, even if their own budget differs.
fn Briefing.is_news(self, base: Outline, proposed: Outline) -> Bool {
  is_manager = base.standings[@before.position].positions_beneath > 0
    or proposed.standings[@after.position].positions_beneath > 0

  @joining.size + @leaving.size + @gained.size + @lost.size > 0
    or (is_manager and (@before.team != @after.team or @before.budget != @after.budget))
}
