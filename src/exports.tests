// What the whole program exports, and what it does when the file is already there.
import file_details
import sim
import server/scenarios {
  HostProcess, main_host, read_file, read_file_bytes, remove_file, set_disk_fault, start_command,
  wait, write_file,
}
import ./driver { clear, company, down, escape, left }
import ./main
import ./running { example_chart, open_on, press, quit, screen, swap_keys, team_keys }

const question = "Replace the file?"
const note = "Told Hana on Monday.\n"

// Types the keys, and returns the screen once they've had their effect.
fn after(program: HostProcess, keys: Str) -> Text {
  program.type_text(keys)
  wait(500ms)
  screen(program)
}

const small_chart =
  "id,title,reports_to,holder,budget\na,Chief,,Ann,9\nb,Clerk,a,Bo,5\nc,Cook,a,Cy,4\n"

const swap_bo_and_cy = "{down}p{down}\r"

test "e exports the conversation list, under a name that stays in the folder" with scenarios {
  scenarios.run(main.main, autostart: false, () => {
    program = open_on(small_chart)
    press(
      program,
      swap_bo_and_cy + "4m{clear}../Plan B\r3e",
      "Wrote drafts/conversations-plan-b.txt",
    )
    quit(program)
    expect read_file("drafts/conversations-plan-b.txt") == """
      Conversations for ../Plan B

      Ann (Chief): 2 conversations
        - Cy (Cook): moves to Clerk [b].
        - Bo (Clerk): moves to Cook [c].

      Moves
        1. Bo moves from Clerk to Cook, swapping with Cy.

      """
  })
}

test "e exports the open draft, and leaves the other drafts' files alone" with scenarios {
  scenarios.run(main.main, autostart: false, () => {
    program = open_on(small_chart)
    press(program, "3e4n\r" + swap_bo_and_cy + "3e", "Wrote drafts/conversations-draft-2.txt")
    quit(program)
    first = read_file("drafts/conversations-draft-1.txt") else panic("it was written")
    expect first.contains("Nobody's position or manager")
    second = read_file("drafts/conversations-draft-2.txt") else panic("it was written")
    expect second.starts_with("Conversations for Draft 2\n\nAnn (Chief): 2 conversations\n")
  })
}

test "e on page 5 writes every entry, and names the base" with scenarios {
  scenarios.run(main.main, autostart: false, () => {
    program = open_on(example_chart)
    press(program, team_keys("care", "fleet") + "5e", "Wrote drafts/managers-draft-1.txt")
    expect read_file("drafts/conversations-draft-1.txt") is none
    expect read_file("drafts/managers-draft-1.txt") == """
      Managers for Draft 1, compared with the starting chart

      Adaeze Okafor (Operations Director), briefed by Margit Halvorsen
        Reports 2 → 2. Team 14 → 17. Budget 953,000 → 1,101,000 (+148,000).

      Renée Dubois (Fleet Manager), briefed by Adaeze Okafor
        Reports 2 → 3. Team 3 → 6. Budget 240,000 → 388,000 (+148,000).
        + Noor Haddad, from Daniel Weiss

      Daniel Weiss (Sales Director), briefed by Margit Halvorsen
        Reports 2 → 1. Team 9 → 6. Budget 731,000 → 583,000 (-148,000).
        - Noor Haddad, to Renée Dubois

      """

    press(program, "4c" + team_keys("care", "fin") + "5be", "Wrote drafts/managers-draft-2.txt")
    second = read_file("drafts/managers-draft-2.txt") else panic("it was written")
    expect second.starts_with("Managers for Draft 2, compared with Draft 1\n\nAdaeze Okafor")
    expect second.ends_with("(+148,000).\n  + Noor Haddad, from Renée Dubois\n")

    press(program, "4n" + team_keys("care", "fin") + "5be", "Wrote drafts/managers-draft-3.txt")
    expect read_file("drafts/managers-draft-3.txt") == """
      Managers for Draft 3, compared with Draft 2

      No manager gains or loses people, vacancies or budget.

      """
  })
}

test "an export that fails says so" with scenarios {
  scenarios.run(main.main, autostart: false, () => {
    program = open_on(small_chart)
    set_disk_fault(:full)
    press(program, "3e", "Not exported")
    quit(program)
  })
}

test "an export asks before it replaces my notes, and at no other time" with scenarios {
  (page, name) = each(("3", "conversations-draft-1.txt"), ("5", "managers-draft-1.txt"))
  scenarios.run(main.main, autostart: false, () => {
    program = open_on(example_chart)
    press(program, swap_keys, "Conversations (2)")
    for _ in 0..2 {
      shown = after(program, page + "e")
      expect shown.contains("Wrote drafts/{name}") and not shown.contains(question)
    }

    list = read_file("drafts/{name}") else panic("it was written")
    write_file("drafts/{name}", list + note)
    asked = after(program, "e")
    expect read_file("drafts/{name}") == list + note
    expect asked.contains(question) and asked.contains(name)

    expect not after(program, escape).contains(question)
    expect read_file("drafts/{name}") == list + note

    press(program, "ey", "Wrote drafts/{name}")
    expect read_file("drafts/{name}") == list and not screen(program).contains(question)
  })
}

test "the question takes every key, so a yes exports the list that it asked about" with scenarios {
  scenarios.run(main.main, autostart: false, () => {
    program = open_on(example_chart)
    press(program, swap_keys, "Conversations (2)")
    asked = after(program, "4n[5ebe")
    expect asked.contains(question) and asked.contains("managers-draft-1.txt")
    for key in ["u", "b", "q", "1", "]"] { expect after(program, key) == asked }

    press(program, "y", "Wrote drafts/managers-draft-1.txt")
    list = read_file("drafts/managers-draft-1.txt") else panic("it was written")
    expect list.starts_with("Managers for Draft 1, compared with Draft 2\n")
  })
}

test "a new draft's export leaves the file of a deleted draft of that name" with scenarios {
  scenarios.run(main.main, autostart: false, () => {
    program = open_on(example_chart)
    press(program, swap_keys, "Conversations (2)")
    press(program, "4c3e", "Wrote drafts/conversations-draft-2.txt")
    write_file("drafts/conversations-draft-2.txt", note)
    shown = after(program, "4dyn3e")
    expect read_file("drafts/conversations-draft-2.txt") == note and shown.contains(question)
  })
}

// What happens to the file, or to the draft, between two exports.
type Change = nothing | delete | write(List<u8>) | add_note | cut(u8) | undo | redo

// The keys that are typed after `e`. Only a `y` to the question is a yes.
table Reply  | keys: Str      | is_yes: Bool {
  yes        | "y"            | true
  no         | "\x1b"         | false
  other_keys | "\r nYe4]\x1b" | false
}

test "whatever an export's file holds, only a yes replaces it with anything else" (
  is_page_3: Bool,
  rounds: [(Change, Reply); 6],
) with scenarios {
  set_time_limit(120s)
  (page, list) = if is_page_3 { ("3", "conversations") } else { ("5", "managers") }
  file: Text = "drafts/{list}-draft-1.txt"
  scenarios.run(main.main, autostart: false, () => {
    // The lists that are written without the swap and with it, where there's no file.
    program = open_on(example_chart)
    press(program, swap_keys, "Conversations (2)")
    var lists = List<List<u8>>(), moves = 1
    for key in ["u", "r"] {
      _ = after(program, page + key + "e")
      lists.push(read_file_bytes(file) else panic("it was written"))
      remove_file(file)
    }

    for (change, reply) in rounds {
      had = read_file_bytes(file) else lists[moves]
      match change {
        :nothing => {}
        :delete => if read_file_bytes(file) is not none { remove_file(file) }
        :write(bytes) => write_file(file, bytes)
        :add_note => write_file(file, concat([had, note]))
        :cut(size) => write_file(file, had.first_items(size))
        :undo | :redo => {
          moves = if change is :undo { 0 } else { 1 }
          _ = after(program, if change is :undo { "u" } else { "r" })
        }
      }

      found = read_file_bytes(file) else lists[moves]
      is_asked = after(program, "e").contains(question)
      expect read_file_bytes(file) == found and is_asked == (found != lists[moves])
      if is_asked {
        expect not after(program, reply.keys).contains(question)
        expect read_file_bytes(file) == if reply.is_yes { lists[moves] } else { found }
      }
    }
  })
}

test "notes that are saved while an export is being written aren't lost" with scenarios {
  scenarios.run(main.main, autostart: false, () => {
    file = "drafts/conversations-draft-1.txt"
    program = open_on(example_chart)
    press(program, swap_keys, "Conversations (2)")
    _ = after(program, "3")
    operation = each(1..=20)
    (_, was_in_time) = sim.pause_at_file_operation(
      operation,
      1m,
      () => _ = after(program, "e"),
      _ => {
        // Once the list has been written out, there's one last look and then a rename.
        is_written = main_host()
          .edit_disk(disk => disk.files.any((_, bytes) => bytes.contains("Conversations for")))
        write_file(file, note)
        not is_written
      },
    )

    wait(1s)
    if was_in_time == true { expect read_file(file) == note }
    if operation == 1 { expect was_in_time == true }
    if operation == 20 { expect was_in_time != true }  // So no operation was left out.
  })
}

test "a file that can't be read isn't replaced" with scenarios {
  scenarios.run(main.main, autostart: false, () => {
    program = open_on(example_chart)
    press(program, swap_keys, "Conversations (2)")
    write_file("drafts/managers-draft-1.txt", note)
    main_host()
      .run_function(() => file_details.chmod("drafts/managers-draft-1.txt", 0o200) catch e {
        panic("{e}")
      })

    press(program, "5e", "Not exported")
    expect read_file("drafts/managers-draft-1.txt") == note
  })
}

test "an export never replaces the chart" with scenarios {
  (page, list) = each(("3", "conversations"), ("5", "managers"))
  scenarios.run(main.main, autostart: false, () => {
    write_file("work/{list}-draft-1.txt", company)
    program = start_command("work/{list}-draft-1.txt work", has_terminal: true)
    press(program, "{page}e", "Not exported: work/{list}-draft-1.txt is your chart.")
    press(program, "4n{page}e", "Wrote work/{list}-draft-2.txt")
    expect read_file("work/{list}-draft-1.txt") == company
  })
}

test "a yes doesn't replace a file that has become a link to the chart" with scenarios {
  scenarios.run(main.main, autostart: false, () => {
    write_file("drafts/chart.csv", example_chart)
    write_file("drafts/managers-draft-1.txt", note)
    program = start_command("drafts/chart.csv drafts", has_terminal: true)
    press(program, "5e", question)
    remove_file("drafts/managers-draft-1.txt")
    main_host()
      .run_function(
        () => file_details.make_symlink("chart.csv", "drafts/managers-draft-1.txt") catch e {
          panic("{e}")
        }
      )
    press(program, "y", "is your chart.")
    expect read_file("drafts/chart.csv") == example_chart
  })
}
