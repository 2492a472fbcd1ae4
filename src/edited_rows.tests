// What the whole program does when an id in the chart file has come to mean another position.
import server/scenarios { HostProcess, read_file }
import ./driver { clear, has_row, home, unwrapped }
import ./main
import ./running { example_chart, open_on, press, quit, screen, swap_keys, team_keys }

// Selects the first draft on page 4, which should be outdated from its first move.
fn check_misfit(program: HostProcess, reason: Str) {
  expect screen(program).contains("1 draft is outdated")
  press(program, "4{home}", "Moves in Draft 1")
  expect unwrapped(screen(program)).contains("Move 1 doesn't fit the chart: {reason}.")
}

const numbered = """
  id,title,reports_to,holder,budget
  1,Chief Executive,,Ann Cole,200000
  2,Sales Lead,1,Bo Diaz,90000
  3,Legal Lead,1,Cy Egan,95000
  """

const renumbered = """
  id,title,reports_to,holder,budget
  1,Chief Executive,,Ann Cole,200000
  2,Finance Lead,1,Di Frost,92000
  3,Sales Lead,1,Bo Diaz,90000
  4,Legal Lead,1,Cy Egan,95000
  """

test "a draft is outdated once the rows are renumbered, until they're put back" with scenarios {
  scenarios.run(main.main, autostart: false, () => {
    first = open_on(numbered)
    press(first, "/sales\rt/legal\r\r", "Conversations (1)")
    quit(first)

    second = open_on(renumbered)
    check_misfit(second, "id 2 was Sales Lead and is now Finance Lead")
    press(second, "n", "Drafts (3)")
    quit(second)

    third = open_on(numbered)
    expect screen(third).starts_with("Draft 1")
    press(third, "3", "Ann Cole (Chief Executive): 1 conversation")
    expect has_row(screen(third), "Bo Diaz (Sales Lead): will report to Cy Egan.")
  })
}

fn with_fleet(title: Str, holder: Str) -> Text {
  example_chart.replace("Fleet Manager", title).replace("Renée Dubois", holder)
}

const fleet_changed = "id fleet was Fleet Manager and is now Head of Fleet"

test "a position may have a new title or a new holder, but not both" with scenarios {
  scenarios.run(main.main, autostart: false, () => {
    first = open_on(example_chart)
    press(first, team_keys("care", "fleet"), "Conversations (1)")
    quit(first)

    for (title, holder) in [
      ("Head of Fleet", "Renée Dubois"),
      ("Fleet Manager", "Zed Young"),
      ("Head of Fleet", "RENÉE DUBOIS"),
      ("fleet manager", "Zed Young"),
    ] {
      program = open_on(with_fleet(title, holder))
      press(program, "3", "Noor Haddad (Customer Care Lead): will report to {holder}.")
      quit(program)
    }

    check_misfit(open_on(with_fleet("Head of Fleet", "Zed Young")), fleet_changed)
  })
}

test "a title that's lost before one save and a holder that's lost after it add up" with scenarios {
  // It adds a draft, undoes and redoes both moves, drops the second, or keeps only a copy.
  keys = each("4n", "uurr4n", "4x\rn", "4c{home}dym{clear}Draft 1\rn")
  scenarios.run(main.main, autostart: false, () => {
    first = open_on(example_chart)
    press(first, team_keys("care", "fleet") + swap_keys, "Conversations (3)")
    quit(first)

    second = open_on(with_fleet("Head of Fleet", "Renée Dubois"))
    press(second, keys, "None yet.")
    quit(second)
    check_misfit(open_on(with_fleet("Head of Fleet", "Zed Young")), fleet_changed)
  })
}

test "a position that's still vacant has to keep its title" with scenarios {
  scenarios.run(main.main, autostart: false, () => {
    first = open_on(example_chart)
    press(first, "/dispatcher\rt/analyst\r\r", "Conversations (1)")
    quit(first)

    second = open_on(example_chart.replace("Analyst", "Buyer"))
    check_misfit(second, "id fin3 was Analyst and is now Buyer")
  })
}

test "a draft that was saved without titles is guarded from its next save on" with scenarios {
  scenarios.run(main.main, autostart: false, () => {
    untitled =
      `{"drafts":[{"name":"Draft 1","moves":[{"move":"team","head":"care","boss":"fleet"}]}]}`
    first = open_on(example_chart, untitled)
    expect screen(first).starts_with("Draft 1") and screen(first).contains("Conversations (1)")
    press(first, swap_keys, "Conversations (3)")
    quit(first)
    expect read_file("drafts/drafts-outside-1.json") is none

    check_misfit(open_on(with_fleet("Head of Fleet", "Zed Young")), fleet_changed)
  })
}
