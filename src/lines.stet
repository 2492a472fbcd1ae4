// The reporting lines between positions, with no regard to who holds them.

// A position's place in the starting chart's list, which no move changes.
pub type Position = Size

// Ranks exist only in proofs. Each position's is greater than its boss's, which rules out a loop.
spec data Ranks { of: List<Int> }

// A position's boss is the position directly above it, or none at the top of the chart.
pub type Lines { pub readonly bosses: List<Position?>, ranks: ProofOnly<Ranks> }
  claim is_ranked(@bosses, @ranks.of)

spec fn is_ranked(bosses: [Position?], ranks: [Int]) -> Bool {
  ranks.size == bosses.size and every at in 0..bosses.size {
    ranks[at] >= 0
      and if bosses[at] is some(boss) { boss < bosses.size and ranks[boss] < ranks[at] }
  }
}

// Gets smaller with each step up the chart, so a proof can show that a climb ends.
pub spec fn Lines.rank(self, position: Position) -> Int { @ranks.of.get(position) else 0 }

// A team is its head and every position beneath that, however far down.
pub spec fn Lines.is_in_team(self, position: Position, head: Position) -> Bool {
  decreases @rank(position)

  position == head or (@bosses.get(position) is some(some(boss)) and @is_in_team(boss, head))
}

// No position reports to itself, directly or through others.
pub proof fn has_no_loop(lines: Lines, position: Position) {
  require position < lines.bosses.size

  claim if lines.bosses[position] is some(boss) { not lines.is_in_team(boss, position) }

  if lines.bosses[position] is some(boss) { head_ranks_lowest(lines, boss, position) }
}

proof fn head_ranks_lowest(lines: Lines, position: Position, head: Position) {
  require position < lines.bosses.size and head < lines.bosses.size
  decreases lines.ranks.of[position]

  claim if lines.is_in_team(position, head) { lines.ranks.of[head] <= lines.ranks.of[position] }

  if lines.bosses[position] is some(boss) { head_ranks_lowest(lines, boss, head) }
}

// Ranks under which the whole of this team comes after `boss`.
spec fn Lines.ranks_after(self, head: Position, boss: Position?) -> Ranks {
  step = if boss is some(above) { @rank(above) + 1 } else { 0 }
  Ranks {
    of: range_list(0, @bosses.size)
      .map(at => @ranks.of[at] + if @is_in_team(at, head) { step } else { 0 }),
  }
}

// Every position starts at the top.
pub fn Lines.new(count: Size) -> Lines {
  claim result.bosses.size == count and every boss in result.bosses { boss is none }

  Lines {
    bosses: List.filled(count, none),
    ranks: proof_only(Ranks { of: range_list(0, count).map(_ => 0) }),
  }
}

pub fn Lines.team_has(self, head: Position, position: Position) -> Bool {
  require position < @bosses.size

  claim result == @is_in_team(position, head)
  claim terminates

  var at = position
  while at != head {
    invariant at < @bosses.size and @is_in_team(at, head) == @is_in_team(position, head)
    decreases @ranks.of[at]

    at = @bosses[at] else return false
  }

  true
}

// Moves a position, with all that's beneath it. Returns false if that would make a loop.
pub fn Lines.set_boss(edit self, head: Position, boss: Position?) -> Bool {
  require head < @bosses.size and if boss is some(above) { above < @bosses.size }

  claim result == not (boss is some(above) and (old self).is_in_team(above, head))
  claim if result { @bosses == (old @bosses).with_item_at(head, boss) }
  claim if not result { identical(self, old self) }

  if boss is some(above) and @team_has(head, above) { return false }
  @ranks = proof_only(@ranks_after(head, boss))
  @bosses[head] = boss
  true
}

// Takes all of its direct reports away from a position, and gives them to `heir`. If there's no
// heir, they go up to its boss. An heir from inside the team first moves up to that boss itself.
pub fn Lines.hand_over(edit self, from: Position, heir: Position?) {
  require from < @bosses.size and if heir is some(to) { to < @bosses.size and to != from }

  claim @bosses.size == old @bosses.size
  claim every at in 0..@bosses.size {
    @bosses[at] == (old self).boss_after_hand_over(at, from, heir)
  }

  above = @bosses[from]
  proof has_no_loop(self, from)
  if heir is some(to) and @team_has(from, to) {
    if not @set_boss(to, above) { panic("a position can always move further up") }
  }

  new_boss = heir else above
  @ranks = proof_only(@ranks_after(from, new_boss))
  @bosses = @bosses.map(boss => if boss == some(from) { new_boss } else { boss })
}

pub spec fn Lines.boss_after_hand_over(
  self,
  at: Position,
  from: Position,
  heir: Position?,
) -> Position? {
  require at < @bosses.size

  above = @bosses.get(from) else none
  if heir == some(at) and @is_in_team(at, from) { return above }
  if @bosses[at] != some(from) { return @bosses[at] }
  if heir is none { above } else { heir }
}
