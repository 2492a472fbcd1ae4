// What the whole program saves, and that it's there at the next start.
import server/scenarios {
  becomes_true, power_loss, read_file, run_command, set_disk_fault, wait, write_file,
}
import ./driver { company, down }
import ./main
import ./running { example_chart, open_on, press, quit, reopen, screen }

test "drafts are there after the power fails" with scenarios {
  scenarios.run(main.main, autostart: false, () => {
    press(open_on(company), down + down + "p" + down + "\r4c", "Draft 2")
    wait(1s)
    power_loss()

    again = reopen()
    press(again, "4" + down, "1. Cy moves from Packer to Driver, swapping with Di.")
    press(again, "u", "Conversations (0)")
    press(again, "[", "Conversations (2)")
  })
}

test "drafts.json has each move's ids, people and listings, on one line" with scenarios {
  scenarios.run(main.main, autostart: false, () => {
    program = open_on(example_chart)
    press(program, "/[wh]\rp/[fin3]\r\r4/[fleet]\r\r", "Tom Brennan moves from")
    press(program, "/[care]\ro^2/ben fischer\r\r", "The position Customer Care Lead moves")
    quit(program)
    expect read_file("drafts/drafts.json")
      == `{"drafts":[{"name":"Draft 1","moves":[`
        + `{"move":"person","from":{"id":"wh","holder":"Tom Brennan"},"to":{"id":"fin3"},`
        + `"left_behind":{"report_to":"fleet"},"listings":[`
        + `{"id":"wh","title":"Warehouse Manager","holder":"Tom Brennan"},`
        + `{"id":"fin3","title":"Analyst"},`
        + `{"id":"fleet","title":"Fleet Manager","holder":"Renée Dubois"}]},`
        + `{"move":"position","moved":"care","heir":"care1","listings":[`
        + `{"id":"care","title":"Customer Care Lead","holder":"Noor Haddad"},`
        + `{"id":"care1","title":"Support Agent","holder":"Ben Fischer"}]}]}]}`
  })
}

test "a second copy can't open the same drafts" with scenarios {
  scenarios.run(main.main, autostart: false, () => {
    first = open_on(company)
    second = run_command("chart.csv drafts")
    expect second.exit_code == 1 and second.stderr == "reorg: drafts is open in another window\n"

    quit(first)
    _ = reopen()
  })
}

test "a crash or a full disk during a save loses no earlier work" with scenarios {
  scenarios.run(main.main, autostart: false, () => {
    first = open_on(company)
    press(first, "4n", "Drafts (2)")
    wait(1s)

    simulate(() => {
      first.type_text("n")
      wait(1s)
    })

    first.signal(:kill)
    wait(1s)
    shown = screen(reopen())
    expect shown.contains("Drafts (2)") or shown.contains("Drafts (3)")
  })
}

test "a save that fails is shown, and is made once there's room" with scenarios {
  scenarios.run(main.main, autostart: false, () => {
    program = open_on(company)
    set_disk_fault(:full)
    press(program, "4n", "Not saved")
    set_disk_fault(:ok)
    expect becomes_true(1s, () => not screen(program).contains("Not saved"))

    power_loss()
    press(reopen(), "", "Drafts (2)")
  })
}

test "the base isn't saved" with scenarios {
  scenarios.run(main.main, autostart: false, () => {
    program = open_on(company)
    press(program, "4n[5b", "Compared with Draft 2")
    quit(program)
    press(reopen(), "5", "Compared with the starting chart")
  })
}

test "a chart that has the drafts' name isn't opened" with scenarios {
  scenarios.run(main.main, autostart: false, () => {
    write_file("work/drafts.json", company)
    ended = run_command("work/drafts.json work", has_terminal: true)
    expect ended.exit_code == 1 and read_file("work/drafts.json") == company
  })
}
