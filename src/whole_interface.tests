// Types generated moves, and compares what the user then reads with the plain model.
import ./app { App }
import ./chart { Chart }
import ./driver { Driver, escape, limits }
import ./model { Action, Model, ModelDraft, ModelDrafts, Wish }
import ./report
import ./samples { Seed, chart_from, org_of }
import ./saved

// There's a position for every number that a Wish can hold.
type Seeds = [Seed; 12]

fn model_of(chart: Chart) -> Model {
  Model { bosses: chart.lines.bosses, holders: chart.holders.map(holder => holder?.started_in) }
}

// The screen is large enough that nothing wraps or scrolls.
fn open(chart: Chart) -> Driver { Driver.of(org_of(chart), size: (130, 60)) }

fn pick(edit driver: Driver, at: Size?) -> Text {
  if at is some(position) { driver.press_at("p{position}", "\r") } else { driver.press("^") }
}

// Answers each question as the wish says, and then cancels the move if it was refused.
fn type_move(edit driver: Driver, now: Model, wish: Wish) {
  (key, source, destination): (Str, Size, Size?) = match wish {
    :person(from, to, _) => ("p", from, to)
    :position(moved, boss, _) => ("o", moved, boss)
    :team(head, boss) => ("t", head, boss)
  }

  _ = driver.press_at("p{source}", "1" + key)
  expect pick(edit driver, destination).contains("Those left behind") == now.asks(wish)
  if now.asks(wish) {
    (choice, third): (Str, Size?) = match wish {
      :person(_, _, :stay) | :position(_, _, none) | :team(_, _) => ("1", none)
      :person(_, _, :follow) => ("2", none)
      :person(_, _, :led_by(at)) => ("3", at)
      :person(_, _, :go_to(at)) => ("4", at)
      :position(_, _, some(at)) => ("2", at)
    }

    _ = driver.press(choice)
    if third is not none { _ = pick(edit driver, third) }
  }

  _ = driver.press(escape)
}

// The lines from `first` up to the next blank one.
fn paragraph(lines: [Str], first: Size) -> List<Text> {
  rest = lines[first..].map(line => Text(line.trim_end()))
  rest[..rest.find("") else rest.size]
}

// Pairs each indented line with the heading above it, and sorts the pairs.
fn under_headings(lines: [Text], indent: Str) -> List<(Text, Text)> {
  var pairs = List<(Text, Text)>(), heading = ""
  for line in lines {
    if line.strip_prefix(indent) is some(item) {
      pairs.push((heading, item))
    } else {
      heading = line
    }
  }

  pairs.sorted()
}

// Checks all that can be read about the open draft, which should have this chart.
fn check_pages(edit driver: Driver, start: Model, now: Model) {
  for at in now.positions() {
    shown = driver.press_at("p{at}", "1")
    expect shown.words().list().join(" ").contains(now.row(start, at))
    lines = shown.lines()
    rule = lines.find_last_where(line => line.starts_with("───")) else panic("there's no rule")
    expect paragraph(lines, rule + 1) == now.details(start, at)
  }

  flags = now.positions().flat_map(at => now.flags(at).map(flag => (now.describe(at), flag)))
  expect under_headings(paragraph(driver.press("2").lines(), 3), "  ") == flags.sorted()

  talks = now.conversations(start)
  screen = driver.press("3")
  expect screen.contains("2 Flags ({flags.size})   3 Conversations ({talks.size})")
  expect under_headings(paragraph(screen.lines(), 3), "  ") == talks

  document = report.document(driver.app.org, driver.app.draft())
  expect under_headings(document.lines().map(line => Text(line)), "  - ") == talks
}

test "typed moves give the model's chart, details, flags and conversations" (
  seeds: Seeds,
  wishes: [Wish; 6],
) {
  chart = chart_from(seeds[0], seeds[1..])
  var driver = open(chart), now = model_of(chart), made = 0
  for wish in wishes {
    type_move(edit driver, now, wish)
    if now.after(wish) is some(next) { (now, made) = (next, made + 1) }
    expect model_of(driver.app.draft().chart) == now and driver.app.draft().steps.size == made
  }

  check_pages(edit driver, model_of(chart), now)
}

fn act(edit driver: Driver, now: Model, action: Action) {
  keys = match action {
    :move(wish) => return type_move(edit driver, now, wish)
    :restart => return restart(edit driver)
    :undo => "u"
    :redo => "r"
    :next => "]"
    :previous => "["
    :add => "4n"
    :duplicate => "4c"
    :delete => "4dy"
  }

  _ = driver.press(keys)
}

fn restart(edit driver: Driver) {
  org = driver.app.org
  names = driver.app.drafts.map(draft => draft.name)
  drafts = saved.decode(saved.encode(org, driver.app.drafts), org, limits)
  expect drafts.map(draft => draft.name) == names
  driver.app = App.new(org, drafts)
}

// Each round has a move, or most drafts would have nothing to undo, copy or save.
test "every draft matches the model's through undos, copies, deletions and restarts" (
  seeds: Seeds,
  rounds: [(Wish, Action, Action); 8],
) {
  chart = chart_from(seeds[0], seeds[1..])
  start = model_of(chart)
  var driver = open(chart), expected = ModelDrafts { all: [ModelDraft { charts: [start] }] }
  for (wish, first, second) in rounds {
    for action in [Action.move(wish), first, second] {
      act(edit driver, expected.all[expected.open].now(), action)
      expected.act(action)
      expect driver.app.current == expected.open
      expect driver.app.drafts.map(draft => (model_of(draft.chart), draft.steps.size + 1))
        == expected.all.map(draft => (draft.now(), draft.charts.size))
    }
  }

  check_pages(edit driver, start, expected.all[expected.open].now())
}
