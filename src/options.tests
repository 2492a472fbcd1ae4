// The command line's options, in the whole program.
import server/scenarios
import ./driver { has_row }
import ./main
import ./running { open_on, press, quit, screen }

// The Chief has nine reports. One of them heads a chain, whose last person has six managers above.
fn chart_just_past_the_limits() -> Text {
  var chart = "id,title,reports_to,holder,budget\nc0,Chief,,Ann,1\n"
  for at in 1..=6 { chart.add("c{at},Link,c{at - 1},Link {at},1\n") }
  for at in 1..=8 { chart.add("r{at},Clerk,c0,Clerk {at},1\n") }
  chart
}

test "the options set the limits of new, added and reloaded drafts" with scenarios {
  // Each row has a draft's moves, conversations, overloaded managers, long chains and vacancies.
  (options, row) = each(
    ("", "0 0 1 1 0"),
    ("--max-reports 9", "0 0 0 1 0"),
    ("--max-chain 6", "0 0 1 0 0"),
    ("--max-chain 2 --max-reports 0", "0 0 6 4 0"),
  )

  scenarios.run(main.main, autostart: false, () => {
    for keys in ["4n", "4"] {
      program = open_on(chart_just_past_the_limits(), options: options)
      press(program, keys, "Moves in")
      expect has_row(screen(program), "Draft 1 {row}") and has_row(screen(program), "Draft 2 {row}")
      quit(program)
    }
  })
}
