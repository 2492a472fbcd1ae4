// What the whole program does with a holder that only stands for a vacancy.
import server/scenarios
import ./driver { has_row, single_spaced }
import ./main
import ./running { example_chart, open_on, press, screen }

fn with_night_lead(holder: Str) -> Text {
  example_chart.replace("Shift Lead,wh,,", "Shift Lead,wh,{holder},")
}

test "a holder such as Vacant isn't counted, and holds no conversation" with scenarios {
  holder = each("Vacant", "tbd", "-")
  scenarios.run(main.main, autostart: false, () => {
    program = open_on(with_night_lead(holder))
    shown = single_spaced(screen(program))
    expect shown.contains("27 people · 3 vacant") and shown.contains("Tom Brennan ! 9 reports")
    expect shown.contains("Night Shift Lead (vacant) ! 3 beneath")

    press(program, "/pavel\rt/fleet manager\r\r3", "Conversations (1)")
    expect has_row(screen(program), "Tom Brennan (Warehouse Manager): 1 conversation")
  })
}

test "a name that only contains such a word is a person" with scenarios {
  scenarios.run(main.main, autostart: false, () => {
    expect screen(open_on(with_night_lead("Ana Vacanti"))).contains("28 people · 2 vacant")
  })
}
