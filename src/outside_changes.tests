// What the whole program does when drafts.json is changed or deleted while it's open.
import server/scenarios {
  HostProcess, becomes_true, read_file, read_file_bytes, remove_file, wait, write_file,
}
import ./driver { down }
import ./main
import ./running { example_chart, open_chart, press, quit, screen }

const file = "drafts/drafts.json"
const restored = `{"drafts":[{"name":"Restored","moves":[]}]}`
const no_moves = `{"drafts":[{"name":"Draft 1","moves":[]}]}`
const one_move = `{"drafts":[{"name":"Draft 1","moves":[{"move":"team","head":"ops"}]}]}`

fn kept(number: Int) -> Text? { read_file("drafts/drafts-outside-{number}.json") }

fn open_and_save_a_move() -> HostProcess {
  write_file("chart.csv", example_chart)
  program = open_chart()
  press(program, "{down}t^", "Conversations (1)")
  expect becomes_true(1s, () => read_file(file) == one_move)
  program
}

test "a file that was deleted is written again on quitting" with scenarios {
  scenarios.run(main.main, autostart: false, () => {
    program = open_and_save_a_move()
    remove_file(file)
    quit(program)
    expect screen(open_chart()).contains("Conversations (1)") and kept(1) is none
  })
}

test "a file that was replaced is kept and named, at a save and on quitting" with scenarios {
  scenarios.run(main.main, autostart: false, () => {
    program = open_and_save_a_move()
    write_file(file, restored)
    press(program, "u", "drafts-outside-1.json")
    expect kept(1) == restored and read_file(file) == no_moves

    write_file(file, "junk")
    quit(program)
    expect program.stderr().contains("drafts-outside-2.json")
    expect kept(1) == restored and kept(2) == "junk"
    expect screen(open_chart()).starts_with("Draft 1")
  })
}

// What someone else does in the folder.
type Meddling = nothing | delete | write(List<u8>) | restore_backup(u8) | delete_kept(u8)

// Each round ends in a save: either a draft is added, or the program is closed and opened again.
test "whatever is done to the file, no version of it is lost" (rounds: [(Meddling, Bool); 6])
    with scenarios {
  scenarios.run(main.main, autostart: false, () => {
    var program = open_and_save_a_move(), count = 1
    var backups: List<List<u8>> = [copy one_move.bytes]
    var expected: List<List<u8>?> = List.filled(rounds.size + 1, none)
    for (meddling, quits) in rounds {
      match meddling {
        :nothing => {}
        :delete => remove_file(file)
        :write(bytes) => write_file(file, bytes)
        :restore_backup(at) => write_file(file, backups[at % backups.size])
        :delete_kept(at) => if expected[at % 2].take() is not none {
          remove_file("drafts/drafts-outside-{at % 2 + 1}.json")
        }
      }

      var names = List<Text>()
      if read_file_bytes(file) is some(bytes) and bytes != backups[backups.size - 1] {
        free = expected.find_where(each => each is none) else panic("there's one for each round")
        expected[free] = bytes
        names.push("drafts-outside-{free + 1}.json")
      }

      if quits {
        quit(program)
        expect program.stderr().words().filter(word => word.contains("outside-")).size == names.size
        expect names.all(name => program.stderr().contains(name))
        program = open_chart()
        expect screen(program).contains("Conversations (1)   4 Drafts ({count})")
      } else {
        count += 1
        press(program, "4n", "Drafts ({count})")
        wait(500ms)
        expect names.all(name => screen(program).contains(name))
      }

      for at, bytes in expected {
        expect read_file_bytes("drafts/drafts-outside-{at + 1}.json") == bytes
      }

      backups.push(read_file_bytes(file) else panic("the drafts are in the folder"))
      expect backups[backups.size - 1].contains("Draft {count}")
    }
  })
}
