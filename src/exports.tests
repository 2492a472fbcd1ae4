// What the whole program does when an export's file is already there.
import server/scenarios { HostProcess, becomes_true, read_file, wait, write_file }
import ./driver { escape }
import ./main
import ./running { example_chart, open_chart, press, screen }

const question = "Replace the file?"
const note = "Told Hana on Monday.\n"

fn open_and_swap() -> HostProcess {
  write_file("chart.csv", example_chart)
  program = open_chart()
  press(program, "/hana\rp/ruth\r\r", "Conversations (2)")
  program
}

// Types the keys, and returns the screen once they've had their effect.
fn after(program: HostProcess, keys: Str) -> Text {
  program.type_text(keys)
  wait(500ms)
  screen(program)
}

test "an export asks before it replaces my notes, and at no other time" with scenarios {
  (page, name) = each(("3", "conversations-draft-1.txt"), ("5", "managers-draft-1.txt"))
  scenarios.run(main.main, autostart: false, () => {
    program = open_and_swap()
    for _ in 0..2 {
      shown = after(program, page + "e")
      expect shown.contains("Wrote drafts/{name}") and not shown.contains(question)
    }

    list = read_file("drafts/{name}") else panic("it was written")
    write_file("drafts/{name}", list + note)
    asked = after(program, "e")
    expect read_file("drafts/{name}") == list + note
    expect asked.contains(question) and asked.contains(name)

    expect not after(program, escape).contains(question)
    expect read_file("drafts/{name}") == list + note

    press(program, "ey", "Wrote drafts/{name}")
    expect read_file("drafts/{name}") == list and not screen(program).contains(question)
  })
}

test "a new draft's export leaves the file of a deleted draft of that name" with scenarios {
  scenarios.run(main.main, autostart: false, () => {
    program = open_and_swap()
    press(program, "4c3e", "Wrote drafts/conversations-draft-2.txt")
    write_file("drafts/conversations-draft-2.txt", note)
    shown = after(program, "4dyn3e")
    expect read_file("drafts/conversations-draft-2.txt") == note and shown.contains(question)
  })
}
