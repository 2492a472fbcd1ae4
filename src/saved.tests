import ./samples { MoveSeed, Seed, Small, chart_from, move_from, org_of }

const limits = Limits { max_reports: 2, max_chain: 2 }
const header = "id,title,reports_to,holder,budget\n"
const rows = "a,Chief,,Ann,9\nb,Clerk,a,Bo,5\nc,Cook,a,,4\nd,Driver,a,Di,4\n"

// Bo becomes the cook, and then the clerk's position goes under the driver's.
const file = `{"drafts":[{"name":"One","moves":[{"move":"person","from":{"id":"b","holder":"Bo"},`
  + `"to":{"id":"c"},"left_behind":"stay"},{"move":"team","head":"b","boss":"d"}]}]}`

// The same after its next save, on a chart where the cook has become the chef.
const with_listings = `{"drafts":[{"name":"One","moves":[{"move":"person",`
  + `"from":{"id":"b","holder":"Bo"},"to":{"id":"c"},"left_behind":"stay",`
  + `"listings":[{"id":"b","title":"Clerk","holder":"Bo"},{"id":"c","title":"Chef"}]},`
  + `{"move":"team","head":"b","boss":"d","listings":[{"id":"b","title":"Clerk","holder":"Bo"},`
  + `{"id":"d","title":"Driver","holder":"Di"}]}]}]}`

test "drafts are the same after they're saved and read back" (
  first: Seed,
  rest: List<Seed>,
  seeds: List<MoveSeed>,
) {
  org = org_of(chart_from(first, rest))
  var moved = Draft.new("Two", org, limits)
  for seed in seeds.first_items(12) {
    moved.make(org, move_from(seed, org.start.size())) catch _ {}
  }

  [one, two] = decode(encode(org, [Draft.new("One", org, limits), moved]), org, limits)
    else panic("there were two drafts")
  expect one.name == "One" and one.steps.is_empty()
  expect two.name == "Two" and two.steps == moved.steps and two.conversations == moved.conversations
}

// Next week's chart may lack positions, and have other reporting lines, vacancies and names.
test "however the chart changes, each draft opens as it would alone, and keeps all its moves" (
  first: Seed,
  rest: [Seed; 11],
  plans: [[MoveSeed; 4]; 3],
  dropped: Small,
  changes: List<(Small, Seed)>,
  renamed: Small,
) {
  org = org_of(chart_from(first, rest))
  var drafts = List<Draft>()
  for index, seeds in plans {
    var made = Draft.new("Plan {index}", org, limits)
    for seed in seeds {
      made.make(org, move_from(seed, org.start.size())) catch _ {}
    }

    drafts.push(made)
  }

  var later = copy rest.first_items(11 - dropped)
  for (at, seed) in changes {
    if at < later.size { later[at] = seed }
  }

  changed = org_of(chart_from(first, later), renamed: [renamed])
  opened = decode(encode(org, drafts), changed, limits)
  expect encode(changed, opened) == encode(org, drafts)
  for at, made in drafts {
    expect opened[at].steps == decode(encode(org, [made]), changed, limits)[0].steps
  }
}

test "drafts survive new rows, titles and budgets, and a new order" {
  org = Org.read(
    header + "d,Driver,a,Di,4\ne,Extra,a,Ed,1\nc,Chef,a,,7\nb,Clerk,a,Bo,5\na,Chief,,Ann,9"
  )
  drafts = decode(file, org, limits)
  expect drafts[0].steps.map(step => step.move) == [:person(3, 2, :stay), :team(3, 0)]
  expect encode(org, drafts) == with_listings
}

fn refusal(chart_rows: Str, text: Str = file) -> Text {
  _ = decode(text, Org.read(header + chart_rows), limits) catch e { return e.message }
  "accepted"
}

// The number of the first move that doesn't fit, and why.
fn first_misfit(chart_rows: Str, text: Str = file) -> (Int, Text)? {
  drafts = decode(text, Org.read(header + chart_rows), limits)
  (drafts[0].steps.size + 1, (try drafts[0].misfit).reason)
}

test "a move that no longer fits the chart is named" {
  expect first_misfit(rows) is none
  expect first_misfit(rows.replace("Bo", "Bea")) == (1, "b is no longer held by Bo")
  expect first_misfit(rows.replace("Cook,a,", "Cook,a,Cy")) == (1, "c is no longer vacant")
  expect first_misfit(rows.replace("d,Driver", "e,Driver")) == (2, "no position has the id d")
  expect first_misfit(rows.replace("Driver,a", "Driver,b"))
    == (2, "A team can't report to a position inside it.")
}

test "a move is held to the chart file's titles and holders, and to the old reasons too" {
  fitting = rows.replace("Cook", "Chef")
  (was, now, expected): (Str, Str, (Int, Text)?) = each(
    // The first move leaves b vacant in the draft, but Bo still has it in the file.
    ("Clerk", "Typist", none),
    ("Clerk,a,Bo", "Typist,a,Tim", (1, "id b was Clerk and is now Typist")),
    ("Clerk,a,Bo", "Clerk,a,BO", (1, "b is no longer held by Bo")),
    ("Driver,a,Di", "Courier,a,", (2, "id d was Driver and is now Courier")),
    ("Chief,,Ann", "Owner,,Olga", none),
  )
  expect first_misfit(fitting.replace(was, now), with_listings) == expected
}

test "if several of a move's positions don't fit, the first gives the reason" {
  no_chef = rows.replace("c,Cook", "e,Cook")
  expect first_misfit(no_chef, with_listings) == (1, "no position has the id c")
  expect first_misfit(no_chef.replace("Bo", "Bea"), with_listings)
    == (1, "b is no longer held by Bo")
}

// Bo becomes the cook, and Di steps in as the clerk.
const with_successor = `{"drafts":[{"name":"One","moves":[{"move":"person",`
  + `"from":{"id":"b","holder":"Bo"},"to":{"id":"c"},`
  + `"left_behind":{"led_by":{"id":"d","holder":"Di"}}}]}]}`

test "someone who has been hired since doesn't become a successor" {
  expect first_misfit(rows, with_successor) is none
  expect first_misfit(rows.replace("Di", each("Dot", "")), with_successor)
    == (1, "d is no longer held by Di")
}

test "a damaged file is refused" {
  expect refusal(rows) == "accepted"
  expect refusal(rows, each("", `{"drafts":[]}`, file[..40])) != "accepted"
  expect refusal(rows, file.replace(`"boss"`, `"bos"`)) != "accepted"
  expect refusal(rows, `{"drafts":[{"name":"a","moves":[]},{"name":"A","moves":[]}]}`)
    == "There's already a draft called a."
}
