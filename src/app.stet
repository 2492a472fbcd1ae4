// The state of the interface, and what the user can do to it. It knows nothing about the screen.
import unicode
import ./chart { Chart }
import ./chart_columns { Needs }
import ./draft { Draft, Step }
import ./draft_names
import ./interview { Choice, Next, Question, Subject }
import ./lines { Position }
import ./managers { Briefing, Start }
import ./moves { Move }
import ./org { Org }
import ./wording

// A line that's shown until the next key.
pub type Notice = done(Text) | warning(Text) | refused(Text)

pub type Page = chart | flags | conversations | drafts | managers

// The lists that can be exported.
pub type Export = conversations | managers

pub fn Export.file_name(self, draft_name: Str) -> Text {
  "{@name}-{draft_names.file_stem(draft_name)}.txt"
}

// `replace` asks whether an export may replace a file that holds something else.
pub type Dialog = rename | delete | drop | search | help | replace(Export)

// The selected row of each page that's a list.
pub data Selections { flags: Size = 0, conversations: Size = 0, managers: Size = 0 }

// What has been typed in the search, what that has found, and which of those is selected.
pub data Search { query: Text = "", found: List<Position> = [], selected: Size = 0 }

pub type App {
  pub readonly org: Frozen<Org>,
  pub readonly drafts: List<Draft>,
  // The open draft, which every key acts on. It may be outdated, if it was selected on page 4.
  pub readonly current: Size,
  start: Start,
  pub readonly column_needs: Needs,
  // The draft that page 5 compares the open one with, or none for the starting chart.
  pub readonly base: Size? = none,
  // What page 5 lists. It's stored, since its tab has a count on every page.
  pub readonly briefings: Frozen<List<Briefing>>,
  pub page: Page = :chart,
  pub selected: Selections = Selections {},
  // The cursor follows a position, wherever that moves. It's never inside a folded team.
  pub cursor: Position,
  pub folded: Set<Position> = Set(),
  // What's being asked, while a move is put together.
  pub question: Question? = none,
  pub dialog: Dialog? = none,
  // Each of these three belongs to one dialog.
  pub search: Search = Search {},
  pub new_name: Text = "",
  pub move_to_drop: Size = 0,
  pub notice: Notice? = none,
  // Shown for as long as the drafts can't be saved.
  pub save_problem: Text? = none,
  // Names the latest file that was kept. It stays, since a quick key would clear a notice unread.
  pub outside_change: Text? = none,
}
  claim @current < @drafts.size
  // There's always a draft to work on.
  claim @drafts.any(each => not each.is_outdated())
  claim @start.version.chart == @org.start and are_drafts_of(@drafts, @org.start)
  // The base is another draft, and isn't outdated.
  claim if @base is some(at) {
    at < @drafts.size and at != @current and not @drafts[at].is_outdated()
  }
  // Page 5's list is never out of date.
  claim @briefings == compare(@start, @drafts, @base, @current)
  // The base stays until it's opened.
  claim every method except [select, next_base, delete_draft] {
    @base == if old @base == @current { none } else { old @base }
  }
  // One draft never affects another: only the open one can change.
  claim every method except [delete_draft] {
    @drafts.size >= (old @drafts).size and every at in 0..(old @drafts).size {
      at == old @current or identical(@drafts[at], (old @drafts)[at])
    }
  }
  // An outdated draft keeps all its moves until it's deleted, even while it's the open one.
  claim every method except [delete_draft] {
    every at, was in old @drafts {
      if was.is_outdated() {
        at < @drafts.size and @drafts[at].steps == was.steps and @drafts[at].misfit == was.misfit
      }
    }
  }
  // The open draft doesn't change while the user looks around, begins a move or cancels it.
  claim every method except [
    pick,
    pick_top,
    choose,
    go_on,
    make,
    undo,
    redo,
    drop_move,
    finish_change,
    rename,
    delete_draft,
  ] {
    identical(@drafts.get(old @current), (old @drafts).get(old @current))
  }

pub spec fn are_drafts_of(drafts: [Draft], start: Chart) -> Bool {
  every each in drafts { each.start.holders == start.holders }
}

// Opens the first draft that isn't outdated, and adds an empty one if they all are.
pub fn App.new(take org: Org, take drafts: List<Draft>) -> App {
  proved require are_drafts_of(drafts, org.start)

  claim result.base is none
  claim result.drafts.find_where(each => not each.is_outdated()) == result.current

  outdated = drafts.count(each => each.is_outdated())
  current = drafts.find_where(each => not each.is_outdated()) else drafts.size
  if current == drafts.size {
    drafts.push(Draft.new(draft_names.unused(drafts), org, drafts[0].limits))
  }

  warning = "{outdated.with_noun("draft is", "drafts are")} outdated. Page 4 says why."
  start = Start.of(org)
  App {
    current,
    briefings: compare(start, drafts, none, current),
    start,
    column_needs: Needs.of(org),
    cursor: drafts[current].outline.order[0],
    notice: if outdated > 0 { Notice.warning(warning) } else { none },
    org: Frozen.of(org),
    drafts,
  }
}

fn compare(start: Start, drafts: [Draft], base: Size?, open: Size) -> Frozen<List<Briefing>> {
  proved require are_drafts_of(drafts, start.version.chart)

  if drafts[open].is_outdated() { return Frozen.of([]) }
  before = if base is some(at) { drafts[at].version() } else { start.version }
  Frozen.of(managers.between(start, before, drafts[open].version()))
}

pub fn App.draft(self) -> read Draft { @drafts[@current] }

// The chart's rows, without those inside folded teams.
pub fn App.rows(self) -> List<Position> {
  outline = @draft().outline
  var rows = List<Position>(), next = 0
  while outline.order.get(next) is some(position) {
    rows.push(position)
    next += 1
    if @folded.has(position) { next += outline.standings[position].positions_beneath }
  }

  rows
}

pub fn App.has_team(self, position: Position) -> Bool {
  @draft().outline.standings[position].positions_beneath > 0
}

// Folds the team at the cursor, or goes up to the boss if there's nothing left to fold.
pub fn App.fold(edit self) {
  if @has_team(@cursor) and not @folded.has(@cursor) {
    @folded.add(@cursor)
  } else if @draft().chart.boss(@cursor) is some(boss) {
    @cursor = boss
  }
}

pub fn App.unfold(edit self) { _ = @folded.swap_remove(@cursor) }

// Puts the cursor on a position, and unfolds the teams that hide it.
pub fn App.go_to(edit self, position: Position) {
  @cursor = position
  var at = position
  while @draft().chart.boss(at) is some(boss) {
    _ = @folded.swap_remove(boss)
    at = boss
  }
}

// A list opens at its first row.
pub fn App.open(edit self, page: Page) { (@page, @selected) = (page, Selections {}) }

pub fn App.show_on_chart(edit self, position: Position) {
  @open(:chart)
  @go_to(position)
}

pub fn App.refuse(edit self, reason: Str) { @notice = :refused(reason) }

pub fn App.begin_move(edit self, subject: Subject) {
  // The move is of the kind that was asked for, and starts at the cursor.
  claim @question
    == if subject is :person and (old self).draft().chart.holders[old @cursor] is none {
      old @question
    } else {
      some(Question.destination(subject, old @cursor))
    }

  @question = interview.begin(@draft().chart, subject, @cursor) catch e {
    return @refuse(e.message)
  }
}

pub fn App.cancel_move(edit self) {
  claim @question is none

  if @question.take() is some(question) { @go_to(question.source()) }
}

// After a refusal the question stays open, so that another position can be picked.
pub fn App.pick(edit self) {
  claim if old @question is some(asked)
      and interview.pick((old self).draft().chart, asked, old @cursor) returns next {
    @has_gone_on(old self, next)
  } else {
    identical(@drafts, old @drafts)
  }

  question = @question else return
  @go_on(interview.pick(@draft().chart, question, @cursor) catch e { return @refuse(e.message) })
}

pub fn App.pick_top(edit self) {
  claim if old @question is some(asked)
      and interview.pick_top((old self).draft().chart, asked) returns next {
    @has_gone_on(old self, next)
  } else {
    identical(@drafts, old @drafts)
  }

  question = @question else return
  @go_on(interview.pick_top(@draft().chart, question) catch e { return @refuse(e.message) })
}

pub fn App.choose(edit self, move: Move, choice: Choice) {
  claim @has_gone_on(old self, interview.choose(move, choice))

  @go_on(interview.choose(move, choice))
}

// Whether the next question is being asked, or else the move was made in the open draft. A move
// that's refused, or that would change nothing, leaves every draft as it was.
spec fn App.has_gone_on(self, before: App, next: Next) -> Bool {
  was = before.draft()
  @current == before.current and match next {
    :ask(question) => @question == question and identical(@drafts, before.drafts)
    :make(move) => if moves.applied(was.chart, move) is some(moved)
        and (moved.lines.bosses != was.chart.lines.bosses or moved.holders != was.chart.holders) {
      @draft().steps == was.steps + [Step.with_current_listings(@org, was.chart, move)]
        and @question is none
    } else {
      identical(@drafts, before.drafts) and @notice is some(:refused(_))
    }
  }
}

fn App.go_on(edit self, next: Next) {
  claim @has_gone_on(old self, next)

  match next {
    :ask(question) => {
      @question = question
      @go_to(question.source())
    }
    :make(move) => @make(move)
  }
}

fn App.make(edit self, move: Move) {
  var changed = copy @draft()
  changed.make(@org, move) catch e { return @refuse(e.message) }
  if changed.chart.lines.bosses == @draft().chart.lines.bosses
      and changed.chart.holders == @draft().chart.holders {
    return @refuse("It's already there.")
  }

  @question = none
  words = wording.step(@org, changed.steps[changed.steps.size - 1])
  @finish_change(changed, words, cursor: if move is :person(_, to, _) { to } else { move.source() })
}

// Ends a move, an undo, a redo or a drop. `changed` takes the open draft's place.
fn App.finish_change(edit self, take changed: Draft, words: Str, cursor: Position) {
  proved require not @draft().is_outdated() and not changed.is_outdated()
  proved require changed.start.holders == @org.start.holders

  claim @current == old @current and identical(@draft(), changed) and @question == old @question

  @drafts[@current] = changed
  @briefings = compare(@start, @drafts, @base, @current)
  @notice = :done(words)
  @go_to(cursor)
}

pub fn App.undo(edit self) {
  claim @current == old @current
  claim if not (old self).draft().is_outdated() {
    @draft().steps
      == (old self).draft().steps.first_items(max((old self).draft().steps.size - 1, 0))
  }

  if @draft().is_outdated() { return @refuse("An outdated draft's moves can't be undone.") }
  var changed = copy @draft()
  step = changed.undo() else return @refuse("There's no move to undo.")
  @finish_change(changed, "Undone: {wording.step(@org, step)}", cursor: step.move.source())
}

pub fn App.redo(edit self) {
  claim @current == old @current
  claim if not (old self).draft().is_outdated() {
    @draft().steps == (old self).draft().steps + (old self).draft().undone.last_items(1)
  }

  if @draft().is_outdated() { return @refuse("An outdated draft's moves can't be redone.") }
  var changed = copy @draft()
  step = changed.redo() else return @refuse("There's no move to redo.")
  @finish_change(changed, "Redone: {wording.step(@org, step)}", cursor: step.move.source())
}

pub fn App.ask_to_drop(edit self) {
  if @draft().is_outdated() {
    return @refuse("An outdated draft's moves can't be dropped.")
  }

  if @draft().steps.is_empty() { return @refuse("There's no move to drop.") }
  @open_dialog(:drop)
  @move_to_drop = @draft().steps.size - 1
}

// After a refusal the list stays open, so that the move that's in the way can be read or dropped.
pub fn App.drop_move(edit self) {
  // It's the selected move that goes, from the open draft. A refusal leaves every draft as it was.
  claim @current == old @current
  claim if draft.chart_after_repeating(
    @draft().start,
    (old self).draft().steps.without(old @move_to_drop),
  ) is none {
    identical(@drafts, old @drafts) and @notice is some(:refused(_))
  } else {
    draft.are_same_moves(@draft().steps, (old self).draft().steps.without(old @move_to_drop))
      and @draft().undone.is_empty()
  }

  var changed = copy @draft()
  step = changed.drop_move(@move_to_drop) catch later {
    return @refuse(wording.refused_drop(@move_to_drop, later))
  }

  @dialog = none
  @finish_change(changed, "Dropped: {wording.step(@org, step)}", cursor: step.move.source())
}

pub fn App.open_dialog(edit self, dialog: Dialog) { (@dialog, @search) = (dialog, Search {}) }

// Sets the open draft and the base. A base that's opened gives way to the starting chart.
fn App.select(edit self, open: Size, base: Size?) {
  proved require open < @drafts.size
  proved require if base is some(at) { at < @drafts.size and not @drafts[at].is_outdated() }

  @current = open
  @base = if base == open { none } else { base }
  @briefings = compare(@start, @drafts, @base, @current)
}

pub fn App.switch_to(edit self, index: Size) {
  require index < @drafts.size

  @select(index, @base)
  @go_to(@cursor)
}

// Skips the outdated drafts.
pub fn App.switch_by(edit self, offset: Int) {
  claim not @draft().is_outdated()

  var at = (@current + offset).floor_mod(@drafts.size)
  while @drafts[at].is_outdated() { at = (at + offset).floor_mod(@drafts.size) }
  @switch_to(at)
}

pub fn App.base_name(self) -> Str {
  if @base is some(at) { @drafts[at].name } else { "the starting chart" }
}

// Goes through the other drafts that aren't outdated, and then back to the starting chart.
pub fn App.next_base(edit self) {
  first = if @base is some(at) { at + 1 } else { 0 }
  var next: Size? = none
  for at in first..@drafts.size {
    if at != @current and not @drafts[at].is_outdated() {
      next = at
      break
    }
  }

  if next == @base { return @refuse("There's no other draft to compare with.") }
  @select(@current, next)
  @selected.managers = 0
}

pub fn App.add_draft(edit self, is_copy: Bool) {
  claim @drafts.size == (old @drafts).size + 1 and @current == (old @drafts).size
  claim if is_copy { @draft().steps == (old self).draft().steps } else { @draft().steps.is_empty() }
  claim not @draft().is_outdated()

  name = draft_names.unused(@drafts)
  if is_copy and @draft().is_outdated() {
    left_out = (@draft().move_count() - @draft().steps.size).with_noun("move was", "moves were")
    @notice = :warning("Copied to {name}. {left_out} left out.")
  }

  @drafts.push(
    if is_copy { @draft().copy_as(name) } else { Draft.new(name, @org, @draft().limits) }
  )
  @switch_to(@drafts.size - 1)
}

pub fn App.ask_to_rename(edit self) {
  @open_dialog(:rename)
  @new_name = @draft().name
}

pub fn App.rename(edit self) {
  claim @current == old @current and @draft().steps == (old self).draft().steps

  name = unicode.words(@new_name).join(" ")
  if draft_names.objection(name, @drafts, @current) is some(reason) { return @refuse(reason) }
  @drafts[@current].name = name
  @dialog = none
}

pub fn App.can_delete(self) -> Bool {
  @draft().is_outdated() or @drafts.count(each => not each.is_outdated()) > 1
}

pub fn App.ask_to_delete(edit self) {
  if @can_delete() {
    @open_dialog(:delete)
  } else if @drafts.size == 1 {
    @refuse("The only draft can't be deleted.")
  } else {
    @refuse("The last draft that isn't outdated can't be deleted.")
  }
}

pub fn App.delete_draft(edit self) {
  require @can_delete()

  claim identical(@drafts, (old @drafts).without(old @current))

  // The base is still the same draft, unless that's now the open one.
  claim if old @base is some(was) {
    identical(@drafts[@base else @current], (old @drafts)[was])
  } else {
    @base is none
  }

  // The draft after it is opened first, or the one before if it's the last.
  deleted = @current
  @switch_to(if deleted + 1 < @drafts.size { deleted + 1 } else { deleted - 1 })
  _ = @drafts.remove(deleted)
  if @current > deleted { @current -= 1 }
  if @base is some(at) and at > deleted { @base = at - 1 }
  @dialog = none
}
