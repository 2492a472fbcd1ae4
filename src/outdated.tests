// What the whole program does when the chart has changed under its saved drafts.
import server/scenarios { HostProcess, read_file }
import ./driver { clear, has_row, home, single_spaced, unwrapped, up }
import ./main
import ./running { example_chart, open_on, press, quit, screen, swap_keys, team_keys }

const care_move = `{"move":"team","head":"care","boss":"fleet"}`

// The same once it has been saved again, in a draft that isn't outdated.
const listed_care_move = `{"move":"team","head":"care","boss":"fleet","listings":[`
  + `{"id":"care","title":"Customer Care Lead","holder":"Noor Haddad"},`
  + `{"id":"fleet","title":"Fleet Manager","holder":"Renée Dubois"}]}`

const three_moves = care_move
  + `,{"move":"person","from":{"id":"wh","holder":"Tom Brennan"},"to":{"id":"night"},`
  + `"left_behind":{"led_by":{"id":"wh1","holder":"Luis Ortega"}}},`
  + `{"move":"position","moved":"fleet1","boss":"wh"}`

fn saved_draft(name: Str, moves: Str) -> Text { `{"name":"` + name + `","moves":[` + moves + "]}" }

fn saved_file(drafts: [Text]) -> Text { `{"drafts":[` + drafts.join(",") + "]}" }

const two_drafts: List<Text> = [
  saved_draft("Draft 1", three_moves),
  saved_draft("Draft 2", care_move),
]

const two_drafts_file = saved_file(two_drafts)

// Draft 1's second move is of Tom, so it doesn't fit this.
const tom_corrected = example_chart.replace("Tom Brennan", "Thomas Brennan")

test "an outdated draft is listed, and the other opens" with scenarios {
  scenarios.run(main.main, autostart: false, () => {
    program = open_on(tom_corrected, two_drafts_file)
    expect screen(program).starts_with("Draft 2")
      and screen(program).contains("1 draft is outdated")
    press(program, "3", "Daniel Weiss (Sales Director): 1 conversation")
    expect screen(program)
      .contains("Noor Haddad (Customer Care Lead): will report to Renée Dubois.")

    press(program, "]4d", "The last draft that isn't outdated can't be deleted.")
    expect screen(program).starts_with("Draft 2")
    expect has_row(screen(program), "Draft 1 3 outdated")
    press(program, up, "Move 2 doesn't fit the chart: wh is no longer held by Tom Brennan.")
  })
}

test "an outdated draft has no pages or export, and takes no move, undo or redo" with scenarios {
  scenarios.run(main.main, autostart: false, () => {
    program = open_on(tom_corrected, two_drafts_file)
    press(program, "4{up}u", "An outdated draft's moves can't be undone.")
    press(program, "r", "An outdated draft's moves can't be redone.")
    for keys in ["\r", "t^", "2", "3"] {
      press(program, keys, "Draft 1 is outdated, so it has no chart, flags or conversations.")
      expect has_row(screen(program), "Draft 1 outdated")
      expect has_row(screen(program), "1 Chart 2 Flags 3 Conversations 4 Drafts (2) 5 Managers")
    }

    press(program, "e", "Not exported: Draft 1 is outdated.")
    press(program, "[", "Daniel Weiss")
    quit(program)
    expect read_file("drafts/conversations-draft-1.txt") is none
    expect read_file("drafts/drafts.json") == two_drafts_file
  })
}

test "an outdated draft takes no drop, even if none of its moves fits" with scenarios {
  scenarios.run(main.main, autostart: false, () => {
    (was, now) = each(("Tom Brennan", "Thomas Brennan"), ("care", "help"))
    program = open_on(example_chart.replace(was, now), two_drafts_file)
    press(program, "4{home}x", "An outdated draft's moves can't be dropped.")
    expect has_row(screen(program), "Draft 1 3 outdated")
    expect not screen(program).contains("Drop which move?")
    quit(program)
    expect read_file("drafts/drafts.json") is some(file) and file.contains(two_drafts[0])
  })
}

test "an outdated draft is never a base, and has no managers to show or export" with scenarios {
  scenarios.run(main.main, autostart: false, () => {
    program = open_on(tom_corrected, two_drafts_file)
    press(program, "5b", "There's no other draft to compare with.")
    press(program, "4n5b", "Compared with Draft 2")
    press(program, "4{home}", "Moves in Draft 1")
    for key in ["1", "2", "3", "5b"] {
      press(program, "4", "Moves in Draft 1")
      press(program, key, "Draft 1 is outdated")
      expect single_spaced(screen(program).lines()[3..23].join(" "))
        == "Draft 1 is outdated, so it has no chart, flags or conversations. "
          + "Move 2 doesn't fit the chart: wh is no longer held by Tom Brennan. "
          + "Press ] for another draft, or 4 and then c to copy the moves that still fit."
      expect has_row(screen(program), "1 Chart 2 Flags 3 Conversations 4 Drafts (3) 5 Managers")
    }

    press(program, "e", "Not exported: Draft 1 is outdated.")
    expect read_file("drafts/managers-draft-1.txt") is none
    press(program, "[", "Compared with Draft 2")
  })
}

test "an outdated draft's name is taken until it's deleted" with scenarios {
  scenarios.run(main.main, autostart: false, () => {
    program = open_on(tom_corrected, two_drafts_file)
    press(program, "4m{clear}draft 1\r", "already a draft called Draft 1.")
    press(program, "{clear}Other\r{up}d", "Draft 1 has 3 moves.")
    press(program, "ym{clear}Draft 1\r", "Moves in Draft 1")
    quit(program)
    expect read_file("drafts/drafts.json") == saved_file([saved_draft("Draft 1", listed_care_move)])
  })
}

test "an outdated draft can be renamed, and opens again once the chart fits" with scenarios {
  scenarios.run(main.main, autostart: false, () => {
    program = open_on(tom_corrected, two_drafts_file)
    press(program, "u4{up}m{clear}Plan A\r", "Moves in Plan A")
    quit(program)

    again = open_on(example_chart)
    expect screen(again).starts_with("Plan A") and not screen(again).contains("outdated")
    press(again, "4", "Moves in Plan A")
    expect has_row(screen(again), "Plan A 3 9 0 1 0")
      and has_row(screen(again), "Draft 2 0 0 1 1 1")
  })
}

test "a copy of an outdated draft has the moves that still fit" with scenarios {
  scenarios.run(main.main, autostart: false, () => {
    program = open_on(tom_corrected, two_drafts_file)
    press(program, "4{up}c", "2 moves were left out")
    expect has_row(screen(program), "Draft 3 1 1 1 1 1")
    expect has_row(screen(program), "Draft 1 3 outdated")
    quit(program)
    expect read_file("drafts/drafts.json") == saved_file([
      two_drafts[0],
      saved_draft("Draft 2", listed_care_move),
      saved_draft("Draft 3", listed_care_move),
    ])
  })
}

test "an empty draft is added if all of them are outdated" with scenarios {
  scenarios.run(main.main, autostart: false, () => {
    rows = example_chart.lines().filter(row => not row.starts_with("care"))
    program = open_on(rows.join("\n"), two_drafts_file)
    expect screen(program).starts_with("Draft 3") and screen(program).contains("24 people")
    expect screen(program).contains("2 drafts are outdated")

    press(program, "4", "None yet.")
    for name in ["Draft 2", "Draft 1"] {
      press(program, up, "Moves in {name}")
      expect screen(program).contains("Move 1 doesn't fit the chart: no position has the id care.")
    }

    quit(program)
    expect read_file("drafts/drafts.json") == saved_file(two_drafts + [saved_draft("Draft 3", "")])
  })
}

test "a move that would now make a loop is explained, with one full stop" with scenarios {
  scenarios.run(main.main, autostart: false, () => {
    first = open_on(example_chart)
    press(first, team_keys("care", "fleet"), "Conversations (1)")
    quit(first)

    second = open_on(example_chart.replace("Fleet Manager,ops", "Fleet Manager,care"))
    row = "Move 1 doesn't fit the chart: A team can't report to a position inside it."
    for (keys, page) in [("4{home}", "Moves in Draft 1"), ("1", "Draft 1 is outdated")] {
      press(second, keys, page)
      expect has_row(screen(second).replace("│", ""), row)
    }
  })
}

test "an old draft that took Vacant for a person is outdated" with scenarios {
  scenarios.run(main.main, autostart: false, () => {
    swap = `{"move":"person","from":{"id":"wh1","holder":"Luis Ortega"},`
      + `"to":{"id":"night","holder":"Vacant"},"left_behind":"stay"}`
    chart = example_chart.replace("Shift Lead,wh,,", "Shift Lead,wh,Vacant,")
    program = open_on(chart, saved_file([saved_draft("Old", swap)]))
    expect screen(program).contains("1 draft is outdated")
    press(program, "4{up}", "Move 1 doesn't fit the chart: night is no longer held by Vacant.")
  })
}

// Selects the first draft on page 4, which should be outdated from its first move.
fn check_misfit(program: HostProcess, reason: Str) {
  expect screen(program).contains("1 draft is outdated")
  press(program, "4{home}", "Moves in Draft 1")
  expect unwrapped(screen(program)).contains("Move 1 doesn't fit the chart: {reason}.")
}

const numbered = """
  id,title,reports_to,holder,budget
  1,Chief Executive,,Ann Cole,200000
  2,Sales Lead,1,Bo Diaz,90000
  3,Legal Lead,1,Cy Egan,95000
  """

const renumbered = """
  id,title,reports_to,holder,budget
  1,Chief Executive,,Ann Cole,200000
  2,Finance Lead,1,Di Frost,92000
  3,Sales Lead,1,Bo Diaz,90000
  4,Legal Lead,1,Cy Egan,95000
  """

test "a draft is outdated once the rows are renumbered, until they're put back" with scenarios {
  scenarios.run(main.main, autostart: false, () => {
    first = open_on(numbered)
    press(first, "/sales\rt/legal\r\r", "Conversations (1)")
    quit(first)

    second = open_on(renumbered)
    check_misfit(second, "id 2 was Sales Lead and is now Finance Lead")
    press(second, "n", "Drafts (3)")
    quit(second)

    third = open_on(numbered)
    expect screen(third).starts_with("Draft 1")
    press(third, "3", "Ann Cole (Chief Executive): 1 conversation")
    expect has_row(screen(third), "Bo Diaz (Sales Lead): will report to Cy Egan.")
  })
}

fn with_fleet(title: Str, holder: Str) -> Text {
  example_chart.replace("Fleet Manager", title).replace("Renée Dubois", holder)
}

const fleet_changed = "id fleet was Fleet Manager and is now Head of Fleet"

test "a position may have a new title or a new holder, but not both" with scenarios {
  scenarios.run(main.main, autostart: false, () => {
    first = open_on(example_chart)
    press(first, team_keys("care", "fleet"), "Conversations (1)")
    quit(first)

    for (title, holder) in [
      ("Head of Fleet", "Renée Dubois"),
      ("Fleet Manager", "Zed Young"),
      ("Head of Fleet", "RENÉE DUBOIS"),
      ("fleet manager", "Zed Young"),
    ] {
      program = open_on(with_fleet(title, holder))
      press(program, "3", "Noor Haddad (Customer Care Lead): will report to {holder}.")
      quit(program)
    }

    check_misfit(open_on(with_fleet("Head of Fleet", "Zed Young")), fleet_changed)
  })
}

test "a title that's lost before one save and a holder that's lost after it add up" with scenarios {
  // It adds a draft, undoes and redoes both moves, drops the second, or keeps only a copy.
  keys = each("4n", "uurr4n", "4x\rn", "4c{home}dym{clear}Draft 1\rn")
  scenarios.run(main.main, autostart: false, () => {
    first = open_on(example_chart)
    press(first, team_keys("care", "fleet") + swap_keys, "Conversations (3)")
    quit(first)

    second = open_on(with_fleet("Head of Fleet", "Renée Dubois"))
    press(second, keys, "None yet.")
    quit(second)
    check_misfit(open_on(with_fleet("Head of Fleet", "Zed Young")), fleet_changed)
  })
}

test "a position that's still vacant has to keep its title" with scenarios {
  scenarios.run(main.main, autostart: false, () => {
    first = open_on(example_chart)
    press(first, "/dispatcher\rt/analyst\r\r", "Conversations (1)")
    quit(first)

    second = open_on(example_chart.replace("Analyst", "Buyer"))
    check_misfit(second, "id fin3 was Analyst and is now Buyer")
  })
}

test "a draft that was saved without titles is guarded from its next save on" with scenarios {
  scenarios.run(main.main, autostart: false, () => {
    first = open_on(example_chart, saved_file([saved_draft("Draft 1", care_move)]))
    expect screen(first).starts_with("Draft 1") and screen(first).contains("Conversations (1)")
    press(first, swap_keys, "Conversations (3)")
    quit(first)
    expect read_file("drafts/drafts-outside-1.json") is none

    check_misfit(open_on(with_fleet("Head of Fleet", "Zed Young")), fleet_changed)
  })
}
