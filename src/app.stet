// The state of the interface, and what the user can do to it. It knows nothing about the screen.
import unicode
import ./draft { Draft }
import ./draft_names
import ./interview { Choice, Next, Question, Subject }
import ./lines { Position }
import ./moves { Move }
import ./org { Org }
import ./wording

// A line that's shown until the next key.
pub type Notice = done(Text) | refused(Text)

pub type Page = chart | flags | conversations | drafts

pub type Dialog = rename | delete | search | help

pub data App {
  org: Frozen<Org>,
  drafts: List<Draft>,
  current: Size = 0,
  page: Page = :chart,
  // The selected row, on a page that's a list or in the search.
  row: Size = 0,
  // The cursor follows a position, wherever that moves. It's never inside a folded team.
  cursor: Position,
  folded: Set<Position> = Set(),
  // What's being asked, while a move is put together.
  question: Question? = none,
  dialog: Dialog? = none,
  // The text in the dialog's input.
  typed: Text = "",
  // What the search for that text has found.
  found: List<Position> = [],
  notice: Notice? = none,
  // Shown for as long as the drafts can't be saved.
  save_problem: Text? = none,
}

pub fn App.new(take org: Org, take drafts: List<Draft>) -> App {
  App { cursor: drafts[0].outline.order[0], org: Frozen.of(org), drafts }
}

pub fn App.draft(self) -> read Draft { @drafts[@current] }

// The chart's rows, without those inside folded teams.
pub fn App.rows(self) -> List<Position> {
  outline = @draft().outline
  var rows = List<Position>(), next = 0
  while outline.order.get(next) is some(position) {
    rows.push(position)
    next += 1
    if @folded.has(position) { next += outline.standings[position].positions_beneath }
  }

  rows
}

pub fn App.has_team(self, position: Position) -> Bool {
  @draft().outline.standings[position].positions_beneath > 0
}

// Folds the team at the cursor, or goes up to the boss if there's nothing left to fold.
pub fn App.fold(edit self) {
  if @has_team(@cursor) and not @folded.has(@cursor) {
    @folded.add(@cursor)
  } else if @draft().chart.boss(@cursor) is some(boss) {
    @cursor = boss
  }
}

pub fn App.unfold(edit self) { _ = @folded.swap_remove(@cursor) }

// Puts the cursor on a position, and unfolds the teams that hide it.
pub fn App.go_to(edit self, position: Position) {
  @cursor = position
  var at = position
  while @draft().chart.boss(at) is some(boss) {
    _ = @folded.swap_remove(boss)
    at = boss
  }
}

pub fn App.open(edit self, page: Page) { (@page, @row) = (page, 0) }

pub fn App.show_on_chart(edit self, position: Position) {
  @open(:chart)
  @go_to(position)
}

pub fn App.refuse(edit self, reason: Str) { @notice = :refused(reason) }

pub fn App.begin_move(edit self, subject: Subject) {
  @question = interview.begin(@draft().chart, subject, @cursor) catch e {
    return @refuse(e.message)
  }
}

pub fn App.cancel_move(edit self) {
  if @question.take() is some(question) { @go_to(question.source()) }
}

// After a refusal the question stays open, so that another position can be picked.
pub fn App.pick(edit self) {
  question = @question else return
  @go_on(interview.pick(@draft().chart, question, @cursor) catch e { return @refuse(e.message) })
}

pub fn App.pick_top(edit self) {
  question = @question else return
  @go_on(interview.pick_top(@draft().chart, question) catch e { return @refuse(e.message) })
}

pub fn App.choose(edit self, move: Move, choice: Choice) { @go_on(interview.choose(move, choice)) }

fn App.go_on(edit self, next: Next) {
  match next {
    :ask(question) => {
      @question = question
      @go_to(question.source())
    }
    :make(move) => @make(move)
  }
}

fn App.make(edit self, move: Move) {
  var moved = copy @draft()
  moved.make(move) catch e { return @refuse(e.message) }
  if moved.chart.lines.bosses == @draft().chart.lines.bosses
      and moved.chart.holders == @draft().chart.holders {
    return @refuse("It's already there.")
  }

  @notice = :done(wording.step(@org, moved.steps[moved.steps.size - 1]))
  @drafts[@current] = moved
  @question = none
  @go_to(if move is :person(_, to, _) { to } else { move.source() })
}

pub fn App.undo(edit self) {
  step = @drafts[@current].undo() else return @refuse("There's no move to undo.")
  @notice = :done("Undone: {wording.step(@org, step)}")
  @go_to(step.move.source())
}

pub fn App.redo(edit self) {
  step = @drafts[@current].redo() else return @refuse("There's no move to redo.")
  @notice = :done("Redone: {wording.step(@org, step)}")
  @go_to(step.move.source())
}

pub fn App.open_dialog(edit self, dialog: Dialog, typed: Str = "") {
  @dialog = dialog
  @typed = typed
  @found.clear()
}

pub fn App.switch_to(edit self, index: Size) {
  @current = index
  @go_to(@cursor)
}

pub fn App.switch_by(edit self, offset: Int) {
  @switch_to((@current + offset).floor_mod(@drafts.size))
}

pub fn App.add_draft(edit self, is_copy: Bool) {
  name = draft_names.unused(@drafts)
  var added = if is_copy { copy @draft() } else { Draft.new(name, @org, @draft().limits) }
  added.name = name
  @drafts.push(added)
  @switch_to(@drafts.size - 1)
}

pub fn App.rename(edit self) {
  name = unicode.words(@typed).join(" ")
  if draft_names.objection(name, @drafts, @current) is some(reason) { return @refuse(reason) }
  @drafts[@current].name = name
  @dialog = none
}

pub fn App.ask_to_delete(edit self) {
  if @drafts.size == 1 {
    @refuse("The only draft can't be deleted.")
  } else {
    @open_dialog(:delete)
  }
}

pub fn App.delete_draft(edit self) {
  _ = @drafts.remove(@current)
  @dialog = none
  @switch_to(min(@current, @drafts.size - 1))
}
