// README.md's example, typed as it's told there.
import server/scenarios { read_file }
import ./driver { down }
import ./main
import ./running { example_chart, open_on, press, quit, screen }

const readme: Str = embed "../README.md"

test "the README's example shows and exports what it says" with scenarios {
  scenarios.run(main.main, autostart: false, () => {
    program = open_on(example_chart)
    rows = readme.lines().filter(line => line.starts_with("    │"))
    expect rows.size == 2 and rows.all(row => screen(program).contains(row.trim()))

    press(program, "/tom\rp/night\r\r3{down}\r3e", "Wrote drafts/conversations-draft-1.txt")
    quit(program)
    list = read_file("drafts/conversations-draft-1.txt") else panic("it was written")
    indented = list.lines().map(line => if line.is_empty() { "" } else { "    {line}" })
    expect readme.contains(":\n\n{indented.join("\n")}\n\n#")
  })
}
