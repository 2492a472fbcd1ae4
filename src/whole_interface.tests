// Types generated moves, and compares what the user then reads with the plain model.
import ./app { App }
import ./chart { Chart }
import ./conversations_report
import ./driver { Driver, down, escape, has_row, home, limits, single_spaced, up }
import ./managers_report
import ./model { Action, Model, ModelDraft, ModelDrafts, Stage, Wish }
import ./moves { Move }
import ./org { Org }
import ./samples { Seed, Small, chart_from, org_of }
import ./saved

// There's a position for every number that a Wish can hold.
type Seeds = [Seed; 12]

fn model_of(chart: Chart) -> Model {
  Model { bosses: chart.lines.bosses, holders: chart.holders.map(holder => holder?.started_in) }
}

// The screen is large enough that nothing wraps or scrolls.
fn open(chart: Chart) -> Driver { Driver.of(org_of(chart), size: (130, 60)) }

fn pick(edit driver: Driver, at: Size?) -> Text {
  if at is some(position) { driver.press_at("p{position}", "\r") } else { driver.press("^") }
}

// Answers each question as the wish says, and then cancels the move if it was refused.
fn type_move(edit driver: Driver, now: Model, wish: Wish) {
  (key, source, destination): (Str, Size, Size?) = match wish {
    :person(from, to, _) => ("p", from, to)
    :position(moved, boss, _) => ("o", moved, boss)
    :team(head, boss) => ("t", head, boss)
  }

  _ = driver.press_at("p{source}", "1" + key)
  expect pick(edit driver, destination).contains("Those left behind") == now.asks(wish)
  if now.asks(wish) {
    (choice, third): (Str, Size?) = match wish {
      :person(_, _, :stay) | :position(_, _, none) | :team(_, _) => ("1", none)
      :person(_, _, :follow) => ("2", none)
      :person(_, _, :led_by(at)) => ("3", at)
      :person(_, _, :go_to(at)) => ("4", at)
      :position(_, _, some(at)) => ("2", at)
    }

    _ = driver.press(choice)
    if third is not none { _ = pick(edit driver, third) }
  }

  _ = driver.press(escape)
}

fn type_action(edit driver: Driver, now: Model, action: Action) {
  keys = match action {
    // It has no chart to point at, so this just tries the keys.
    :move(_) if driver.app.draft().is_outdated() => "1t^o^1p{down}\r1"
    :move(wish) => return type_move(edit driver, now, wish)
    :restart => return restart(edit driver, driver.app.org)
    :undo => "u"
    :redo => "r"
    :drop(above) => return type_drop(edit driver, above)
    :next => "]"
    :previous => "["
    :add => "4n"
    :duplicate => "4c"
    :delete => "4dy"
    :next_base => "5b"
  }

  _ = driver.press(keys)
}

// Closes the list if the drop was refused.
fn type_drop(edit driver: Driver, above: Size) {
  has_list = not driver.app.draft().is_outdated() and driver.app.draft().move_count() > 0
  expect driver.press("4x").contains("Drop which move?") == has_list
  if has_list { _ = driver.press(up.repeat(above) + "\r" + escape) }
}

fn restart(edit driver: Driver, org: Org) {
  names = driver.app.drafts.map(draft => draft.name)
  drafts = saved.decode(saved.encode(driver.app.org, driver.app.drafts), org, limits)
  expect drafts.map(draft => draft.name) == names
  driver.app = App.new(org, drafts)
}

// The program and the model side by side. Both begin with one empty draft of the same chart.
data Trial { chart: Chart, driver: Driver, expected: ModelDrafts }

fn Trial.new(seeds: Seeds) -> Trial {
  chart = chart_from(seeds[0], seeds[1..])
  first = ModelDraft { stages: [Stage { chart: model_of(chart) }] }
  Trial { chart, driver: open(chart), expected: ModelDrafts { all: [first] } }
}

fn Trial.start(self) -> Model { model_of(@chart) }

// The model's open draft.
fn Trial.draft(self) -> read ModelDraft { @expected.all[@expected.open] }

// Types the action's keys, and has the model do the same.
fn Trial.act(edit self, action: Action) {
  type_action(edit @driver, @draft().now(), action)
  @expected.act(action)
}

// Restarts both, on a chart file with the names and titles that the model has been given.
fn Trial.restart_on_edited_chart(edit self) {
  restart(edit @driver, org_of(@chart, @expected.renamed, @expected.retitled))
  @expected.act(:restart)
}

// The lines from `first` up to the next blank one.
fn paragraph(lines: [Str], first: Size) -> List<Text> {
  rest = lines[first..].map(line => Text(line.trim_end()))
  rest[..rest.find("") else rest.size]
}

// Pairs each indented line with the heading above it, and sorts the pairs.
fn under_headings(lines: [Text], indent: Str) -> List<(Text, Text)> {
  var pairs = List<(Text, Text)>(), heading = ""
  for line in lines {
    if line.strip_prefix(indent) is some(item) {
      pairs.push((heading, item))
    } else {
      heading = line
    }
  }

  pairs.sorted()
}

// Checks all that can be read about the open draft, which should have this chart.
fn check_pages(edit driver: Driver, start: Model, now: Model) {
  for at in now.positions() {
    shown = driver.press_at("p{at}", "1")
    expect single_spaced(shown).contains(now.row(start, at))
    lines = shown.lines()
    rule = lines.find_last_where(line => line.starts_with("───")) else panic("there's no rule")
    expect paragraph(lines, rule + 1) == now.details(start, at)
  }

  flags = now.positions().flat_map(at => now.flags(at).map(flag => (now.describe(at), flag)))
  expect under_headings(paragraph(driver.press("2").lines(), 3), "  ") == flags.sorted()

  conversations = now.conversations(start)
  screen = driver.press("3")
  expect screen.contains("2 Flags ({flags.size})   3 Conversations ({conversations.size})")
  expect under_headings(paragraph(screen.lines(), 3), "  ") == conversations

  document = conversations_report.document(driver.app.org, driver.app.draft())
  expect under_headings(document.lines().map(line => Text(line)), "  - ") == conversations
}

// Checks page 5, its tab and its export.
fn check_managers(
  edit driver: Driver,
  start: Model,
  base: Model,
  now: Model,
  renamed: [Size] = [],
) {
  entries = now.entries(start, base, renamed)
  screen = driver.press("5")
  expect screen.contains("5 Managers ({entries.size})")

  listed: List<List<Text>> = if entries.is_empty() {
    [[managers_report.nobody_listed]]
  } else {
    entries
  }

  expect paragraph(screen.lines(), 4) == listed.flat_map(lines => lines)
  expect managers_report.document(driver.app.org, "A", "B", driver.app.briefings)
    == "Managers for A, compared with B\n\n{listed.map(lines => lines.join("\n")).join("\n\n")}\n"
}

// Checks which the base is, and what page 5 then lists.
fn Trial.check_base(edit self) {
  if not @expected.usable().has(@expected.open) {
    screen = @driver.press("5")
    expect screen.contains("is outdated, so") and not screen.contains("Managers (")
    return
  }

  (name, base): (Text, Model) = match @expected.base() {
    some(at) => (@driver.app.drafts[at].name, @expected.all[at].now())
    none => ("the starting chart", @start())
  }

  expect has_row(@driver.press("5"), "Compared with {name}")
  check_managers(edit @driver, @start(), base, @draft().now(), @expected.renamed)
}

test "typed moves give the model's chart, details, flags, conversations and managers" (
  seeds: Seeds,
  wishes: [Wish; 6],
) {
  chart = chart_from(seeds[0], seeds[1..])
  var driver = open(chart), now = model_of(chart), made = 0
  for wish in wishes {
    type_move(edit driver, now, wish)
    if now.after(wish) is some(next) { (now, made) = (next, made + 1) }
    expect model_of(driver.app.draft().chart) == now and driver.app.draft().steps.size == made
  }

  check_pages(edit driver, model_of(chart), now)
  check_managers(edit driver, model_of(chart), model_of(chart), now)
}

// Each round has a move, or most drafts would have nothing to undo, copy or save.
test "every draft matches the model's through undos, copies, deletions and restarts" (
  seeds: Seeds,
  rounds: [(Wish, Action, Action); 8],
) {
  set_time_limit(120s)
  var trial = Trial.new(seeds)
  for (wish, first, second) in rounds {
    for action in [Action.move(wish), first, second] {
      trial.act(action)
      expect trial.driver.app.current == trial.expected.open
      expect trial.driver.app.drafts.map(draft => (model_of(draft.chart), draft.steps.size + 1))
        == trial.expected.all.map(draft => (draft.now(), draft.stages.size))
    }
  }

  check_pages(edit trial.driver, trial.start(), trial.draft().now())
}

// All that can be read of the open draft without moving the cursor, and its exported list.
fn pages(edit driver: Driver) -> List<Text> {
  // A key that does nothing clears the status line.
  _ = driver.press_at("p0", "z")
  ["1", "2", "3", "4", "5"].map(key => driver.press(key))
    + [conversations_report.document(driver.app.org, driver.app.draft())]
}

// A draft's moves, without who was in the positions that they name.
fn moves_of(app: App) -> List<Move> { app.draft().steps.map(step => step.move) }

// Checks which of the exported moves say that a position moves up.
fn check_moving_up(app: App, expected: ModelDraft) {
  lines =
    conversations_report.document(app.org, app.draft()).lines().last_items(expected.stages.size - 1)
  for at, line in lines {
    wish = expected.stages[at + 1].wish else panic("only the start has no move")
    ending = expected.stages[at].chart.moving_up(wish)
    expect if ending is some(words) { line.ends_with(words) } else { not line.contains("moves up") }
  }
}

test "a drop keeps the other moves, matches the model, and looks the same after a restart" (
  seeds: Seeds,
  wishes: [Wish; 12],
  drops: [Small; 4],
) {
  set_time_limit(120s)
  var trial = Trial.new(seeds)
  for wish in wishes { trial.act(:move(wish)) }

  for choice in drops {
    var remaining = moves_of(trial.driver.app)
    if remaining.is_empty() { break }
    above = choice % remaining.size
    trial.act(:drop(above))
    if trial.draft().stages.size == remaining.size {
      _ = remaining.remove(remaining.size - 1 - above)
    }

    expect moves_of(trial.driver.app) == remaining
    expect model_of(trial.driver.app.draft().chart) == trial.draft().now()
    check_moving_up(trial.driver.app, trial.draft())

    var restarted = copy trial.driver
    restart(edit restarted, trial.driver.app.org)
    expect restarted.app.draft().steps == trial.driver.app.draft().steps
    expect pages(edit restarted) == pages(edit trial.driver)
  }

  check_pages(edit trial.driver, trial.start(), trial.draft().now())
  trial.check_base()
}

// Each round makes a move in a new draft or a copy, takes another base, and then does anything.
test "page 5 matches the model's, whatever the base is and whatever happens to it" (
  seeds: Seeds,
  rounds: [(Bool, Wish, Small, [Action; 2]); 5],
) {
  set_time_limit(120s)
  var trial = Trial.new(seeds)
  for (is_copy, wish, presses, actions) in rounds {
    added: List<Action> = [if is_copy { :duplicate } else { :add }, :move(wish)]
    for action in added + List.filled(presses % 4, Action.next_base) + actions {
      trial.act(action)
      trial.check_base()
    }
  }
}

// Checks which drafts are outdated and from which move, and that the screen names the open one.
fn Trial.check_drafts(edit self) {
  expect @driver.app.current == @expected.open and @driver.app.drafts.size == @expected.all.size
  screen = @driver.press("4")
  expect screen.starts_with(@driver.app.draft().name + " ")
  for at, draft in @driver.app.drafts {
    (moves, fitting) =
      (@expected.all[at].stages.size - 1, @expected.part_that_fits(@expected.all[at]))
    expect model_of(draft.chart) == fitting.now() and draft.move_count() == moves

    is_outdated = not @expected.usable().has(at)
    expect has_row(screen, "{draft.name} {moves} outdated") == is_outdated
    if at == @expected.open {
      expect screen.contains("Move {fitting.stages.size} doesn't fit") == is_outdated
    }
  }
}

// Each round makes a move in a new draft or a copy, restarts with other names, and acts on any
// draft.
test "outdated drafts match the model's, as names in the chart are changed and put back" (
  seeds: Seeds,
  rounds: [(Bool, Wish, [Small; 3], Small, [Action; 2]); 6],
) {
  set_time_limit(120s)
  var trial = Trial.new(seeds)
  for (is_copy, wish, renamed, selected, actions) in rounds {
    for action in [if is_copy { Action.duplicate } else { Action.add }, :move(wish)] {
      trial.act(action)
    }

    trial.expected.renamed = renamed.map(person => Size(person))
    trial.restart_on_edited_chart()
    trial.check_drafts()

    trial.expected.open = selected % trial.expected.all.size
    _ = trial.driver.press("4{home}" + down.repeat(trial.expected.open))
    for action in actions {
      trial.act(action)
      trial.check_drafts()
    }

    trial.check_base()
  }
}

// Each round makes moves, restarts after more edits to the chart file, and works on the drafts. The
// edits add up, so a position may lose its title in one round and its holder in a later one.
test "a move fits only while its positions keep the title or the holder that they had for it" (
  seeds: Seeds,
  rounds: [([Wish; 2], [Small; 3], [Small; 3], Action); 6],
) {
  set_time_limit(120s)
  var trial = Trial.new(seeds)
  for (wishes, renamed, retitled, last) in rounds {
    for action in wishes.map(wish => Action.move(wish)) + [:undo, :redo, last] { trial.act(action) }

    for at in renamed { toggle(edit trial.expected.renamed, at) }
    for at in retitled { toggle(edit trial.expected.retitled, at) }
    trial.restart_on_edited_chart()
    trial.check_drafts()
  }
}

fn toggle(edit edited: List<Size>, at: Size) {
  if edited.has(at) { edited.retain(each => each != at) } else { edited.push(at) }
}
