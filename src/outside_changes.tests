// What the whole program does when drafts.json is changed or deleted while it's open.
import server/scenarios { HostProcess, becomes_true, read_file, remove_file, wait, write_file }
import ./driver { down }
import ./main
import ./running { example_chart, open_chart, press, quit, screen }

const file = "drafts/drafts.json"
const restored = `{"drafts":[{"name":"Restored","moves":[]}]}`
const no_moves = `{"drafts":[{"name":"Draft 1","moves":[]}]}`
const one_move = `{"drafts":[{"name":"Draft 1","moves":[{"move":"team","head":"ops"}]}]}`

fn kept(number: Int) -> Text? { read_file("drafts/drafts-outside-{number}.json") }

fn open_and_save_a_move() -> HostProcess {
  write_file("chart.csv", example_chart)
  program = open_chart()
  press(program, "{down}t^", "Conversations (1)")
  expect becomes_true(1s, () => read_file(file) == one_move)
  program
}

test "a file that was deleted is written again on quitting" with scenarios {
  scenarios.run(main.main, autostart: false, () => {
    program = open_and_save_a_move()
    remove_file(file)
    quit(program)
    expect screen(open_chart()).contains("Conversations (1)") and kept(1) is none
  })
}

test "a file that was replaced is kept and named, at a save and on quitting" with scenarios {
  scenarios.run(main.main, autostart: false, () => {
    program = open_and_save_a_move()
    write_file(file, restored)
    press(program, "u", "drafts-outside-1.json")
    expect kept(1) == restored and read_file(file) == no_moves

    write_file(file, "junk")
    quit(program)
    expect program.stderr().contains("drafts-outside-2.json")
    expect kept(1) == restored and kept(2) == "junk"
    expect screen(open_chart()).starts_with("Draft 1")
  })
}
