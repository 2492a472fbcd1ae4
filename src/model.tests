// A slow, plain version of the rules, written from README.md and NOTES.md. It has to stay apart
// from the program's code, so that one slip can't change both. It names things as `org_of` does.
import ./samples { Small }

// A person is the number of the position that they started in.
pub data Model { bosses: List<Size?>, holders: List<Size?> }

// A move as the user thinks of it. A `boss` of none is the top.
pub type Wish =
  | person(from: Small, to: Small, reports: Reports)
  | position(moved: Small, boss: Small?, heir: Small?)
  | team(head: Small, boss: Small?)

pub type Reports = stay | follow | led_by(Small) | go_to(Small)

pub fn Model.positions(self) -> List<Size> { List.filled_by(@bosses.size, at => Size(at)) }

// The positions above this one, the nearest first.
fn Model.above(self, at: Size) -> List<Size> {
  boss = @bosses[at] else return []
  [boss] + @above(boss)
}

// The people above this position, the nearest first.
fn Model.managers(self, at: Size) -> List<Size> { @above(at).filter_map(up => @holders[up]) }

fn Model.manager(self, at: Size) -> Size? { @managers(at).first() }

fn Model.staff(self) -> List<Size> { @positions().filter(at => @holders[at] is not none) }

fn Model.hand_over(edit self, from: Size, heir: Size?) {
  if heir is some(to) and @above(to).has(from) { @bosses[to] = @bosses[from] }
  for at in @positions() {
    if @bosses[at] == from { @bosses[at] = heir else @bosses[from] }
  }
}

// Whether the user is asked about those left behind.
pub fn Model.asks(self, wish: Wish) -> Bool {
  match wish {
    :person(from, to, _) => @holders[from] is not none and to != from and @bosses.has(from)
    :position(moved, boss, _) => boss != moved and @bosses.has(moved)
    :team(_, _) => false
  }
}

// The wish without any answer to a question that isn't asked.
fn Model.as_typed(self, wish: Wish) -> Wish {
  match wish {
    :person(from, to, _) if not @asks(wish) => :person(from, to, :stay)
    :position(moved, boss, _) if not @asks(wish) => :position(moved, boss, none)
    else => wish
  }
}

// Returns none if the move is refused.
pub fn Model.after(self, wish: Wish) -> Model? {
  next = try @carry_out(@as_typed(wish))
  if next == self { none } else { next }
}

// Returns none if the move makes no sense. It may change nothing.
fn Model.carry_out(self, wish: Wish) -> Model? {
  var next = copy self
  match wish {
    :person(from, to, reports) => {
      if @holders[from] is none or to == from { return none }
      (next.holders[to], next.holders[from]) = (@holders[from], @holders[to])
      match reports {
        :stay => {}
        :follow => next.hand_over(from, to)
        :go_to(heir) if heir == from => return none
        :go_to(heir) => next.hand_over(from, heir)
        :led_by(at) if at == from or at == to or @holders[at] is none => return none
        :led_by(at) => (next.holders[from], next.holders[at]) = (@holders[at], @holders[to])
      }
    }
    :position(moved, boss, heir) => {
      if boss == moved or heir == moved { return none }
      next.hand_over(moved, heir)
      next.bosses[moved] = boss
    }
    :team(head, boss) => {
      if boss is some(at) and (at == head or @above(at).has(head)) { return none }
      next.bosses[head] = boss
    }
  }

  next
}

// How this move's words end, if its reports go to a position inside their own team.
pub fn Model.moving_up(self, wish: Wish) -> Text? {
  (from, heir) = match wish {
    :person(source, at, :follow)
      | :person(source, _, :go_to(at))
      | :position(source, _, some(at)) => (source, at)
    else => return none
  }

  if not @above(heir).has(from) { return none }
  place = if @bosses[from] is some(boss) { "under T{boss}" } else { "to the top of the chart" }
  "; the position T{heir} moves up {place}."
}

fn name(person: Size?, otherwise: Str) -> Text {
  if person is some(number) { "N{number}" } else { otherwise }
}

// What this position's holder has to be told, if anything.
fn Model.news(self, start: Model, at: Size) -> Text? {
  person = try @holders[at]
  (moves, reports) = ("moves to T{at} [p{at}]", "will report to {name(@manager(at), "nobody")}")
  match (at != person, @manager(at) != start.manager(person)) {
    (true, true) => "{moves}, and {reports}."
    (true, false) => "{moves}."
    (false, true) => "{reports}."
    (false, false) => none
  }
}

// Each conversation's heading and line, sorted.
pub fn Model.conversations(self, start: Model) -> List<(Text, Text)> {
  told = @positions().filter_map(at => some((try @holders[at], try @news(start, at))))
  told
    .map(((person, news)) => {
      host = start.manager(person)
      count = told.count(other => start.manager(other.0) == host)
      who = if host is some(number) {
        "N{number} (T{number})"
      } else {
        "You, for those with no manager"
      }

      ("{who}: {count.with_noun("conversation", "conversations")}", "N{person} (T{person}): {news}")
    })
    .sorted()
}

fn Model.load(self, at: Size) -> Size {
  @staff().count(other => @holders[at] is not none and @manager(other) == @holders[at])
}

// The sentences that explain this position's flags, when both limits are 2.
pub fn Model.flags(self, at: Size) -> List<Text> {
  var flags = List<Text>()
  (chain, beneath) = (@managers(at).size, @staff().count(other => @above(other).has(at)))
  if @load(at) > 2 {
    flags.push("Overloaded: {@load(at)} reports, and the limit is 2.")
  }

  if @holders[at] is not none and chain > 2 {
    flags.push("Long chain: {chain} managers above, and the limit is 2.")
  }

  if @holders[at] is none and beneath > 0 {
    cover = name(@manager(at), "nobody")
    flags.push("Vacancy: {beneath.with_noun("person", "people")} beneath, covered by {cover}.")
  }

  flags
}

pub fn Model.describe(self, at: Size) -> Text { "{name(@holders[at], "(vacant)")} · T{at} [p{at}]" }

// The title and the holder in this position's row of the chart.
pub fn Model.row(self, start: Model, at: Size) -> Text {
  "T{at} {if @news(start, at) is none { "" } else { "*" }}{name(@holders[at], "(vacant)")} "
}

// The lines under the chart, when the cursor is on this position.
pub fn Model.details(self, start: Model, at: Size) -> List<Text> {
  manager = name(@manager(at), "nobody")
  var lines: List<Text> = ["{@describe(at)} · budget {(100 * (at + 1)).with_commas()}"]
  lines.push(
    if @holders[at] is none {
      "Under {manager}."
    } else {
      "Reports to {manager}. Manages {@load(at).with_noun("person", "people")}."
    }
  )

  if not @flags(at).is_empty() { lines.push(@flags(at).join(" ")) }
  if @holders[at] is some(person) and @news(start, at) is some(news) {
    lines.push("*To be told by {name(start.manager(person), "you")}: {news}")
  }

  lines
}

// Page 1's order: by the path down to each position.
fn Model.reading_order(self) -> List<Size> {
  @positions().sorted_by(at => @above(at).reversed() + [at])
}

fn Model.seat(self, person: Size) -> Size { @holders.find(person) else panic("nobody is lost") }

// A person's position, and all those beneath it.
fn Model.team(self, person: Size) -> List<Size> {
  @positions().filter(at => at == @seat(person) or @above(at).has(@seat(person)))
}

fn Model.manager_of(self, person: Size) -> Size? { @manager(@seat(person)) }

fn Model.covers(self, person: Size, at: Size) -> Bool {
  @holders[at] is none and @manager(at) == person
}

// A person's reports, team and budget.
fn Model.figures(self, person: Size) -> (Size, Size, Int) {
  team = @team(person)
  (@load(@seat(person)), team.count(at => @staff().has(at)), team.sum(at => 100 * (at + 1)))
}

fn current_name(person: Size?, otherwise: Str, renamed: [Size]) -> Text {
  if person is some(number) and renamed.has(number) { "M{number}" } else { name(person, otherwise) }
}

// One person's entry on page 5, or no lines if they aren't listed.
fn Model.entry(self, start: Model, base: Model, renamed: [Size], person: Size) -> List<Text> {
  order = start.reading_order()
  people = order.filter(at => start.staff().has(at))
  var changes = List<Text>()
  for (sign, word, has, lacks) in [("+", "from", self, base), ("-", "to", base, self)] {
    for other in people {
      if has.manager_of(other) == person and lacks.manager_of(other) != person {
        manager = current_name(lacks.manager_of(other), "nobody", renamed)
        changes.push("  {sign} {current_name(other, "", renamed)}, {word} {manager}")
      }
    }
  }

  for (sign, has, lacks) in [("+", self, base), ("-", base, self)] {
    for at in order.filter(each => has.covers(person, each) and not lacks.covers(person, each)) {
      changes.push("  {sign} vacancy T{at} [p{at}]")
    }
  }

  (was, now) = (base.figures(person), @figures(person))
  if base.team(person).size == 1 and @team(person).size == 1 { return [] }
  if changes.is_empty() and was == now { return [] }

  host = current_name(start.manager_of(person), "you", renamed)
  titles = [base.seat(person), @seat(person)].map(at => "T{at}")
  shown = if titles[0] == titles[1] { titles[0] } else { titles.join(" → ") }
  change = "{if now.2 < was.2 { "-" } else { "+" }}{(now.2 - was.2).abs().with_commas()}"
  budget = "Budget {was.2.with_commas()} → {now.2.with_commas()}"
    + if now.2 == was.2 { "" } else { " ({change})" }
  [
    "{current_name(person, "", renamed)} ({shown}), briefed by {host}",
    "  Reports {was.0} → {now.0}. Team {was.1} → {now.1}. {budget}.",
  ] + changes
}

// The lines of each entry on page 5.
pub fn Model.entries(self, start: Model, base: Model, renamed: [Size]) -> List<List<Text>> {
  start.reading_order()
    .filter(at => start.staff().has(at))
    .map(person => @entry(start, base, renamed, person))
    .filter(lines => not lines.is_empty())
}

// The people who change position between two charts.
fn movers(before: Model, after: Model) -> List<Size> {
  before.positions()
    .filter(at => before.holders[at] != after.holders[at])
    .filter_map(at => before.holders[at])
}

// Who goes where between two charts.
fn journeys(before: Model, after: Model) -> List<(Size, Size, Size)> {
  movers(before, after).map(person => (person, before.seat(person), after.seat(person)))
}

// The positions that the user points at for this move.
fn named_by(wish: Wish) -> List<Size> {
  named: List<Size?> = match wish {
    :person(from, to, :led_by(third) | :go_to(third)) => [from, to, third]
    :person(from, to, _) => [from, to]
    :position(moved, boss, heir) => [moved, boss, heir]
    :team(head, boss) => [head, boss]
  }

  named.filter_map(at => at)
}

// A chart that a draft has passed through, whose names and titles were changed when it got there,
// and the move that led to it.
pub data Stage {
  chart: Model,
  renamed: List<Size> = [],
  retitled: List<Size> = [],
  wish: Wish? = none,
}

// A draft keeps every stage, the starting one first.
pub data ModelDraft { stages: List<Stage>, undone: List<Stage> = [], is_base: Bool = false }

pub fn ModelDraft.now(self) -> Model { @stages[@stages.size - 1].chart }

// The draft without the move of this number, or none if another would then make no sense, or send
// anyone anywhere that it didn't before.
pub fn ModelDraft.without_move(self, number: Size) -> ModelDraft? {
  var rest = ModelDraft { stages: @stages[..number] }
  for later in number + 1..@stages.size {
    stage = @stages[later]
    chart = try rest.now().carry_out(stage.wish else panic("only the start has no move"))
    if journeys(rest.now(), chart) != journeys(@stages[later - 1].chart, stage.chart) {
      return none
    }

    rest.stages.push(Stage { ..stage, chart })
  }

  rest
}

// `renamed` has the people whose names in the chart file aren't the ones that they began with, and
// `retitled` has the positions whose titles aren't.
pub data ModelDrafts {
  all: List<ModelDraft>,
  open: Size = 0,
  renamed: List<Size> = [],
  retitled: List<Size> = [],
}

// The draft as far as its first move of someone whose name has changed since, or its first that
// names a position which has kept neither its title nor a holder in the chart file.
pub fn ModelDrafts.part_that_fits(self, draft: ModelDraft) -> ModelDraft {
  for number in 1..draft.stages.size {
    stage = draft.stages[number]
    moved = movers(draft.stages[number - 1].chart, stage.chart)
    named = named_by(stage.wish else panic("only the start has no move"))
    strangers = named
      .filter(at => stage.retitled.has(at) != @retitled.has(at))
      .filter(
        at => not draft.stages[0].chart.staff().has(at) or stage.renamed.has(at) != @renamed.has(at)
      )
    if moved.any(person => stage.renamed.has(person) != @renamed.has(person))
        or not strangers.is_empty() {
      return ModelDraft { stages: draft.stages[..number] }
    }
  }

  draft
}

// The places of the drafts that aren't outdated.
pub fn ModelDrafts.usable(self) -> List<Size> {
  List.filled_by(@all.size, at => Size(at)).filter(at => @part_that_fits(@all[at]) == @all[at])
}

pub type Action =
  | move(Wish)
  | undo
  | redo
  // The move that's this far above the last one, or else the first.
  | drop(Small)
  | next
  | previous
  | add
  | duplicate
  | delete
  | restart
  | next_base

pub fn ModelDrafts.act(edit self, action: Action) {
  var draft = copy @all[@open]
  usable = @usable()
  empty = ModelDraft { stages: [draft.stages[0]] }
  match action {
    :move(_) | :undo | :redo | :drop(_) | :next_base if not usable.has(@open) => {}
    :move(wish) => if draft.now().after(wish) is some(next) {
      stage = Stage {
        chart: next,
        renamed: @renamed,
        retitled: @retitled,
        wish: draft.now().as_typed(wish),
      }

      @all[@open] = ModelDraft { stages: draft.stages + [stage] }
    }
    :undo => if draft.stages.size > 1 {
      draft.undone.push(draft.stages.remove(draft.stages.size - 1))
      @all[@open] = draft
    }
    :redo => if draft.undone.pop() is some(next) {
      draft.stages.push(next)
      @all[@open] = draft
    }
    :drop(above) => if draft.stages.size > 1 {
      @all[@open] = draft.without_move(max(draft.stages.size - 1 - above, 1)) else draft
    }
    :next => @open = usable.first_where(at => at > @open) else usable[0]
    :previous => @open = usable.last_where(at => at < @open) else usable[usable.size - 1]
    :add | :duplicate => {
      @all.push(if action is :add { empty } else { @part_that_fits(draft) })
      @open = @all.size - 1
    }
    :delete => if usable != [@open] {
      _ = @all.remove(@open)
      @open = min(@open, @all.size - 1)
    }
    :restart => {
      for edit each in @all { (each.undone, each.is_base) = ([], false) }
      if usable.is_empty() { @all.push(empty) }
      @open = @usable()[0]
    }
    :next_base => {
      cycle = [none] + usable.filter(at => at != @open).map(at => some(at))
      place = cycle.find(@base()) else panic("the base is another usable draft")
      for at in 0..@all.size { @all[at].is_base = cycle[(place + 1) % cycle.size] == at }
    }
  }

  @all[@open].is_base = false
}

pub fn ModelDrafts.base(self) -> Size? { @all.find_where(draft => draft.is_base) }
