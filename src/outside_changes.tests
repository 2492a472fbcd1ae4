// What the whole program does when drafts.json is changed or deleted while it's open.
import file_details
import io
import sim
import unix { Metadata }
import server/scenarios {
  HostProcess, becomes_true, main_host, read_file, read_file_bytes, remove_file, start_command,
  wait, write_file,
}
import ./driver { down, has_row, left }
import ./main
import ./running { example_chart, open_on, press, quit, reopen, screen, swap_keys }

const file = "drafts/drafts.json"
const restored = `{"drafts":[{"name":"Restored","moves":[]}]}`
const no_moves = `{"drafts":[{"name":"Draft 1","moves":[]}]}`

const one_move = `{"drafts":[{"name":"Draft 1","moves":[{"move":"team","head":"ops",`
  + `"listings":[{"id":"ops","title":"Operations Director","holder":"Adaeze Okafor"}]}]}]}`

fn kept(number: Int) -> Text? { read_file("drafts/drafts-outside-{number}.json") }

fn open_and_save_a_move() -> HostProcess {
  program = open_on(example_chart)
  press(program, "{down}t^", "Conversations (1)")
  expect becomes_true(1s, () => read_file(file) == one_move)
  program
}

test "a file that was deleted is written again on quitting" with scenarios {
  scenarios.run(main.main, autostart: false, () => {
    program = open_and_save_a_move()
    remove_file(file)
    quit(program)
    expect screen(reopen()).contains("Conversations (1)") and kept(1) is none
  })
}

test "a file that was replaced is kept and named, at a save and on quitting" with scenarios {
  scenarios.run(main.main, autostart: false, () => {
    program = open_and_save_a_move()
    write_file(file, restored)
    press(program, "u", "drafts-outside-1.json")
    expect kept(1) == restored and read_file(file) == no_moves

    write_file(file, "junk")
    quit(program)
    expect program.stderr().contains("drafts-outside-2.json")
    expect kept(1) == restored and kept(2) == "junk"
    expect screen(reopen()).starts_with("Draft 1")
  })
}

test "a kept file is still named after other keys" with scenarios {
  scenarios.run(main.main, autostart: false, () => {
    news = "drafts.json was changed from outside, and is kept as drafts-outside-1.json."
    program = open_on(example_chart)
    press(program, swap_keys, "Conversations (2)")
    expect becomes_true(1s, () => read_file(file)?.contains("Hana") == true)
    write_file(file, "junk")
    press(program, "u", news)

    for (key, effect) in [
      ("2", "covered by"),
      ("3", "Nobody's position"),
      ("4", "None yet."),
      ("r", "Redone"),
    ] {
      press(program, key, effect)
      wait(1s)
      expect has_row(screen(program), news)
    }
  })
}

fn set_mode(mode: Int) {
  main_host().run_function(() => file_details.chmod(file, mode) catch e { panic("{e}") })
}

fn details_of(name: Str) -> Metadata {
  main_host().run_function(() => {
    found = file_details.metadata("drafts/{name}", follow: true) catch e { panic("{e}") }
    found else panic("there's no {name}")
  })
}

test "a private file is kept private" with scenarios {
  scenarios.run(main.main, autostart: false, () => {
    program = open_and_save_a_move()
    write_file(file, one_move + "\n")
    set_mode(0o600)
    press(program, "u", "drafts-outside-1.json")
    expect kept(1) == one_move + "\n" and read_file(file) == no_moves
    expect details_of("drafts.json").mode == 0o600
    expect details_of("drafts-outside-1.json").mode == 0o600
  })
}

// What the group and everyone else may do.
type Access = u8 where it <= 0o77

test "a kept file lets in nobody whom drafts.json kept out" (
  access: Access,
  has_other_group: Bool,
  quits: Bool,
) with scenarios {
  scenarios.run(main.main, autostart: false, () => {
    program = open_and_save_a_move()
    write_file(file, restored)
    set_mode(0o600 + Int(access))
    if has_other_group {
      main_host().run_function(() => file_details.chown(file, none, 7) catch e { panic("{e}") })
    }

    was = details_of("drafts.json")
    if quits { quit(program) } else { press(program, "u", "drafts-outside-1.json") }
    now = details_of("drafts-outside-1.json")
    expect kept(1) == restored and (now.mode & ~was.mode) == 0

    // Under another group, the same mode would let in other people.
    expect now.group == was.group
  })
}

test "a private file's bytes are never in an open one, even for a moment" with scenarios {
  scenarios.run(main.main, autostart: false, () => {
    program = open_and_save_a_move()
    write_file(file, restored)
    set_mode(0o600)
    operation = each(1..=30)
    _ = sim.pause_at_file_operation(
      operation,
      1m,
      () => {
        program.type_text("u")
        wait(1s)
      },
      _ => for name in main_host()
          .run_function(() => io.list_names("drafts") catch e { panic("{e}") }) {
        if read_file("drafts/{name}") == restored { expect details_of(name).mode == 0o600 }
      },
    )
  })
}

// What someone else does in the folder.
type Meddling = nothing | delete | write(List<u8>) | restore_backup(u8) | delete_kept(u8)

// Each round ends in a save: either a draft is added, or the program is closed and opened again.
test "whatever is done to the file, no version of it is lost" (rounds: [(Meddling, Bool); 6])
    with scenarios {
  set_time_limit(120s)
  scenarios.run(main.main, autostart: false, () => {
    var program = open_and_save_a_move(), count = 1
    var backups: List<List<u8>> = [copy one_move.bytes]
    var expected: List<List<u8>?> = List.filled(rounds.size + 1, none)
    for (meddling, quits) in rounds {
      match meddling {
        :nothing => {}
        :delete => remove_file(file)
        :write(bytes) => write_file(file, bytes)
        :restore_backup(at) => write_file(file, backups[at % backups.size])
        :delete_kept(at) => if expected[at % 2].take() is not none {
          remove_file("drafts/drafts-outside-{at % 2 + 1}.json")
        }
      }

      var names = List<Text>()
      if read_file_bytes(file) is some(bytes) and bytes != backups[backups.size - 1] {
        free = expected.find_where(each => each is none) else panic("there's one for each round")
        expected[free] = bytes
        names.push("drafts-outside-{free + 1}.json")
      }

      if quits {
        quit(program)
        expect program.stderr().words().filter(word => word.contains("outside-")).size == names.size
        expect names.all(name => program.stderr().contains(name))
        program = reopen()
        expect screen(program).contains("Conversations (1)   4 Drafts ({count})")
      } else {
        count += 1
        press(program, "4n", "Drafts ({count})")
        wait(500ms)
        expect names.all(name => screen(program).contains(name))
      }

      for at, bytes in expected {
        expect read_file_bytes("drafts/drafts-outside-{at + 1}.json") == bytes
      }

      backups.push(read_file_bytes(file) else panic("the drafts are in the folder"))
      expect backups[backups.size - 1].contains("Draft {count}")
    }
  })
}

test "a file that was only read isn't kept or rewritten, however it's laid out" with scenarios {
  scenarios.run(main.main, autostart: false, () => {
    spaced = restored.replace(":", ": ") + "\n"
    quit(open_on(example_chart, spaced))
    expect read_file(file) == spaced

    program = reopen()
    press(program, "4n", "Drafts (2)")
    quit(program)
    expect kept(1) is none and program.stderr() == ""
  })
}

test "a file that appears in a new folder is kept too" with scenarios {
  scenarios.run(main.main, autostart: false, () => {
    program = open_on(example_chart)
    write_file(file, restored)
    quit(program)
    expect kept(1) == restored and read_file(file) == no_moves
  })
}

test "a file that can't be kept isn't replaced until it can be" with scenarios {
  scenarios.run(main.main, autostart: false, () => {
    program = open_and_save_a_move()
    write_file(file, restored)
    main_host().edit_disk(disk => disk.denied = ["drafts/drafts-outside-1.json"])
    press(program, "u", "Not saved")
    wait(1s)
    expect read_file(file) == restored

    if each(true, false) {
      main_host().edit_disk(disk => disk.denied = [])
      press(program, "", "drafts-outside-1.json.")
      expect not screen(program).contains("Not saved")
      expect kept(1) == restored and read_file(file) == no_moves
    } else {
      program.type_text("q")
      expect program.wait_for_exit(1s) == 1 and program.terminal_output().contains(no_moves)
      expect read_file(file) == restored
    }
  })
}

test "a save that keeps failing keeps the file once, and names it" with scenarios {
  scenarios.run(main.main, autostart: false, () => {
    program = open_and_save_a_move()
    write_file(file, "junk")
    main_host().edit_disk(disk => disk.max_file_size = 10)
    if each(true, false) {
      press(program, "u", "Not saved")
      wait(1s)
      expect screen(program).contains("drafts-outside-1.json")
    } else {
      program.type_text("q")
      expect program.wait_for_exit(1s) == 1 and program.stderr().contains("drafts-outside-1.json")
    }

    expect kept(1) == "junk" and kept(2) is none and read_file(file) == "junk"
  })
}

test "a save that failed at any step isn't taken for an outside change" with scenarios {
  scenarios.run(main.main, autostart: false, () => {
    program = open_and_save_a_move()
    step = each(0..12)
    main_host().edit_disk(disk => disk.failing_changes = [step])
    program.type_text("u")
    wait(1s)
    main_host().edit_disk(disk => disk.failing_changes = [])
    quit(program)
    expect read_file(file) == no_moves and kept(1) is none
  })
}

test "a crash or a failing disk during a save doesn't lose a restored file" with scenarios {
  scenarios.run(main.main, autostart: false, () => {
    program = open_and_save_a_move()
    write_file(file, restored)
    simulate(() => {
      program.type_text("u")
      wait(1s)
    })

    expect restored == read_file(file) or restored == kept(1)
  })
}

// Once the new drafts have been written out, there's one last look and then a rename. A change
// between those two can't be seen.
test "a second restore that comes while the first is being kept is kept too" with scenarios {
  scenarios.run(main.main, autostart: false, () => {
    program = open_and_save_a_move()
    write_file(file, "first")
    operation = each(1..=30)
    (_, was_in_time) = sim.pause_at_file_operation(
      operation,
      1m,
      () => {
        program.type_text("u")
        wait(1s)
      },
      _ => {
        is_written = main_host().edit_disk(disk => disk.files.any((_, bytes) => bytes == no_moves))
        write_file(file, "second")
        not is_written
      },
    )

    quit(program)
    expect read_file(file) == no_moves
    if was_in_time == true { expect kept(1) == "second" or kept(2) == "second" }
    if operation == 1 { expect was_in_time == true }
    if operation == 30 { expect was_in_time != true }  // So no operation was left out.
  })
}

test "the folder is made again if it was deleted" with scenarios {
  scenarios.run(main.main, autostart: false, () => {
    program = open_and_save_a_move()
    main_host().run_function(() => io.remove_tree("drafts") catch e { panic("{e}") })
    expect read_file(file) is none
    quit(program)
    expect read_file(file) == one_move
  })
}

test "a file that has become a link to the chart isn't replaced" with scenarios {
  scenarios.run(main.main, autostart: false, () => {
    write_file("drafts/chart.csv", example_chart)
    program = start_command("drafts/chart.csv drafts", has_terminal: true)
    press(program, "", "Team budget")
    main_host()
      .run_function(() => file_details.make_symlink("chart.csv", file) catch e { panic("{e}") })
    press(program, "4n", "Not saved")
    expect read_file("drafts/chart.csv") == example_chart
  })
}
