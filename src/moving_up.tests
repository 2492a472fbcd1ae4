// What's said when reports go to a position inside their own team, which moves up to lead them.
import server/scenarios { read_file }
import ./driver { escape, example, unwrapped }
import ./main
import ./running { example_chart, open_on, press, quit, reopen, screen }

table Case     | keys: Str                       | conversations: Int | words: Str {
  down_a_level | "/[wh]\rp/[night]\r\r2"         | 1                  | "Tom Brennan moves from Warehouse Manager to Night Shift Lead; the reports follow; the position Night Shift Lead moves up under Operations Director."
  from_the_top | "p/[fin2]\r\r2"                 | 2                  | "Margit Halvorsen moves from Chief Executive to Payroll Officer; Kofi Mensah becomes Chief Executive; the reports follow; the position Payroll Officer moves up to the top of the chart."
  handed_down  | "/[wh]\ro/[fin]\r\r2/[wh1]\r\r" | 10                 | "The position Warehouse Manager moves under Finance Director; its reports go to Receiving Clerk; the position Receiving Clerk moves up under Operations Director."
  other_team   | "/[wh]\rp/[fin3]\r\r2"          | 1                  | "Tom Brennan moves from Warehouse Manager to Analyst; the reports follow."
}

test "a move reads the same everywhere, and names a position that moves up" with scenarios {
  move = each(Case.all)
  scenarios.run(main.main, autostart: false, () => {
    var program = open_on(example_chart)
    press(program, move.keys, "Conversations ({move.conversations})")
    expect unwrapped(screen(program)).contains(move.words)

    for _ in 0..2 {
      press(program, "3e", "Wrote")
      expect read_file("drafts/conversations-draft-1.txt")?.ends_with("1. {move.words}\n") == true
      press(program, "4", "Moves in Draft 1")
      expect unwrapped(screen(program)).contains("1. {move.words}")
      press(program, "x", "Drop which move?")
      expect unwrapped(screen(program).lines()[6..12].join(" ")).contains("1. {move.words}")
      press(program, escape, "n new")
      quit(program)
      program = reopen()
    }
  })
}

test "the choice to follow says when the position will move up" {
  (from, to, choice) = each(
    (
      "wh",
      "night",
      "Tom Brennan; the position Night Shift Lead moves up under Operations Director",
    ),
    (
      "ceo",
      "fin2",
      "Margit Halvorsen; the position Payroll Officer moves up to the top of the chart",
    ),
    ("wh", "fin3", "Tom Brennan"),
  )
  var driver = example()
  _ = driver.press_at(from, "p")
  expect dialog_words(driver.press_at(to, "\r")).contains("2 They follow {choice} 3 They stay")
}

// The words inside the dialog, without the chart that shows on either side of it.
fn dialog_words(screen: Str) -> Text {
  rows = screen.lines().map(line => line.split_text("│").list()).filter(parts => parts.size > 2)
  unwrapped(rows.map(parts => parts[parts.size - 2]).join(" "))
}
