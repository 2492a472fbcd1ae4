// The state of the interface, and what the user can do to it. It knows nothing about the screen.
import ./draft { Draft }
import ./flags { Limits }
import ./lines { Position }
import ./org { Org }

pub data App {
  org: Frozen<Org>,
  drafts: List<Draft>,
  current: Size = 0,
  // The cursor follows a position, wherever that moves. It's never inside a folded team.
  cursor: Position,
  folded: Set<Position> = Set(),
}

pub fn App.new(take org: Org, limits: Limits) -> App {
  first = Draft.new("Draft 1", org, limits)
  App { cursor: first.outline.order[0], org: Frozen.of(org), drafts: [first] }
}

pub fn App.draft(self) -> read Draft { @drafts[@current] }

// The chart's rows, without those inside folded teams.
pub fn App.rows(self) -> List<Position> {
  outline = @draft().outline
  var rows = List<Position>(), next = 0
  while outline.order.get(next) is some(position) {
    rows.push(position)
    next += 1
    if @folded.has(position) { next += outline.standings[position].positions_beneath }
  }

  rows
}

pub fn App.has_team(self, position: Position) -> Bool {
  @draft().outline.standings[position].positions_beneath > 0
}

// Folds the team at the cursor, or goes up to the boss if there's nothing left to fold.
pub fn App.fold(edit self) {
  if @has_team(@cursor) and not @folded.has(@cursor) {
    @folded.add(@cursor)
  } else if @draft().chart.boss(@cursor) is some(boss) {
    @cursor = boss
  }
}

pub fn App.unfold(edit self) { _ = @folded.swap_remove(@cursor) }
