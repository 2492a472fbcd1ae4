// These tests run the whole program on a simulated machine.
import server/scenarios {
  becomes_true, power_loss, read_file, run_command, set_disk_fault, start_command, wait, write_file,
}
import ./driver { company, down, has_row }
import ./main
import ./running { example_chart, open_on, press, quit, reopen, screen, team_keys }

test "drafts are there after the power fails" with scenarios {
  scenarios.run(main.main, autostart: false, () => {
    press(open_on(company), down + down + "p" + down + "\r4c", "Draft 2")
    wait(1s)
    power_loss()

    again = reopen()
    press(again, "4" + down, "1. Cy moves from Packer to Driver, swapping with Di.")
    press(again, "u", "Conversations (0)")
    press(again, "[", "Conversations (2)")
  })
}

test "drafts.json has each move's ids, people and listings, on one line" with scenarios {
  scenarios.run(main.main, autostart: false, () => {
    program = open_on(example_chart)
    press(program, "/[wh]\rp/[fin3]\r\r4/[fleet]\r\r", "Tom Brennan moves from")
    press(program, "/[care]\ro^2/ben fischer\r\r", "The position Customer Care Lead moves")
    quit(program)
    expect read_file("drafts/drafts.json")
      == `{"drafts":[{"name":"Draft 1","moves":[`
        + `{"move":"person","from":{"id":"wh","holder":"Tom Brennan"},"to":{"id":"fin3"},`
        + `"left_behind":{"report_to":"fleet"},"listings":[`
        + `{"id":"wh","title":"Warehouse Manager","holder":"Tom Brennan"},`
        + `{"id":"fin3","title":"Analyst"},`
        + `{"id":"fleet","title":"Fleet Manager","holder":"Renée Dubois"}]},`
        + `{"move":"position","moved":"care","heir":"care1","listings":[`
        + `{"id":"care","title":"Customer Care Lead","holder":"Noor Haddad"},`
        + `{"id":"care1","title":"Support Agent","holder":"Ben Fischer"}]}]}]}`
  })
}

test "a second copy can't open the same drafts" with scenarios {
  scenarios.run(main.main, autostart: false, () => {
    first = open_on(company)
    second = run_command("chart.csv drafts")
    expect second.exit_code == 1 and second.stderr == "reorg: drafts is open in another window\n"

    quit(first)
    _ = reopen()
  })
}

test "a crash or a full disk during a save loses no earlier work" with scenarios {
  scenarios.run(main.main, autostart: false, () => {
    first = open_on(company)
    press(first, "4n", "Drafts (2)")
    wait(1s)

    simulate(() => {
      first.type_text("n")
      wait(1s)
    })

    first.signal(:kill)
    wait(1s)
    shown = screen(reopen())
    expect shown.contains("Drafts (2)") or shown.contains("Drafts (3)")
  })
}

test "a save that fails is shown, and is made once there's room" with scenarios {
  scenarios.run(main.main, autostart: false, () => {
    program = open_on(company)
    set_disk_fault(:full)
    press(program, "4n", "Not saved")
    set_disk_fault(:ok)
    expect becomes_true(1s, () => not screen(program).contains("Not saved"))

    power_loss()
    press(reopen(), "", "Drafts (2)")
  })
}

test "e on page 5 writes every entry, and names the base" with scenarios {
  scenarios.run(main.main, autostart: false, () => {
    program = open_on(example_chart)
    press(program, team_keys("care", "fleet") + "5e", "Wrote drafts/managers-draft-1.txt")
    expect read_file("drafts/conversations-draft-1.txt") is none
    expect read_file("drafts/managers-draft-1.txt") == """
      Managers for Draft 1, compared with the starting chart

      Adaeze Okafor (Operations Director), briefed by Margit Halvorsen
        Reports 2 → 2. Team 14 → 17. Budget 953,000 → 1,101,000 (+148,000).

      Renée Dubois (Fleet Manager), briefed by Adaeze Okafor
        Reports 2 → 3. Team 3 → 6. Budget 240,000 → 388,000 (+148,000).
        + Noor Haddad, from Daniel Weiss

      Daniel Weiss (Sales Director), briefed by Margit Halvorsen
        Reports 2 → 1. Team 9 → 6. Budget 731,000 → 583,000 (-148,000).
        - Noor Haddad, to Renée Dubois

      """

    press(program, "4c" + team_keys("care", "fin") + "5be", "Wrote drafts/managers-draft-2.txt")
    second = read_file("drafts/managers-draft-2.txt") else panic("it was written")
    expect second.starts_with("Managers for Draft 2, compared with Draft 1\n\nAdaeze Okafor")
    expect second.ends_with("(+148,000).\n  + Noor Haddad, from Renée Dubois\n")

    press(program, "4n" + team_keys("care", "fin") + "5be", "Wrote drafts/managers-draft-3.txt")
    expect read_file("drafts/managers-draft-3.txt") == """
      Managers for Draft 3, compared with Draft 2

      No manager gains or loses people, vacancies or budget.

      """
  })
}

test "the base isn't saved" with scenarios {
  scenarios.run(main.main, autostart: false, () => {
    program = open_on(company)
    press(program, "4n[5b", "Compared with Draft 2")
    quit(program)
    press(reopen(), "5", "Compared with the starting chart")
  })
}

test "an export never replaces the chart" with scenarios {
  (page, list) = each(("3", "conversations"), ("5", "managers"))
  scenarios.run(main.main, autostart: false, () => {
    write_file("work/{list}-draft-1.txt", company)
    program = start_command("work/{list}-draft-1.txt work", has_terminal: true)
    press(program, "{page}e", "Not exported: work/{list}-draft-1.txt is your chart.")
    press(program, "4n{page}e", "Wrote work/{list}-draft-2.txt")
    expect read_file("work/{list}-draft-1.txt") == company
  })
}

test "a chart that has the drafts' name isn't opened" with scenarios {
  scenarios.run(main.main, autostart: false, () => {
    write_file("work/drafts.json", company)
    ended = run_command("work/drafts.json work", has_terminal: true)
    expect ended.exit_code == 1 and read_file("work/drafts.json") == company
  })
}

// The Chief has nine reports. One of them heads a chain, whose last person has six managers above.
fn chart_just_past_the_limits() -> Text {
  var chart = "id,title,reports_to,holder,budget\nc0,Chief,,Ann,1\n"
  for at in 1..=6 { chart.add("c{at},Link,c{at - 1},Link {at},1\n") }
  for at in 1..=8 { chart.add("r{at},Clerk,c0,Clerk {at},1\n") }
  chart
}

test "the options set the limits of new, added and reloaded drafts" with scenarios {
  // Each row has a draft's moves, conversations, overloaded managers, long chains and vacancies.
  (options, row) = each(
    ("", "0 0 1 1 0"),
    ("--max-reports 9", "0 0 0 1 0"),
    ("--max-chain 6", "0 0 1 0 0"),
    ("--max-chain 2 --max-reports 0", "0 0 6 4 0"),
  )

  scenarios.run(main.main, autostart: false, () => {
    for keys in ["4n", "4"] {
      program = open_on(chart_just_past_the_limits(), options: options)
      press(program, keys, "Moves in")
      expect has_row(screen(program), "Draft 1 {row}") and has_row(screen(program), "Draft 2 {row}")
      quit(program)
    }
  })
}
