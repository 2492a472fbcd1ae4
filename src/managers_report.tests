import ./managers { Start, Version }
import ./moves { Move }
import ./running { example_chart }

fn example(id: Str) -> Position {
  Org.read(example_chart).find(id) else panic("there's no such id")
}

// The document's entries, compared with the starting chart.
fn entries_after(made: [Move], chart: Str = example_chart) -> Text {
  org = Org.read(chart)
  var proposed = copy org.start
  for move in made { moves.apply(edit proposed, move) }
  start = Start.of(org)
  text =
    document(org, "Plan", "today", managers.between(start, start.version, Version.of(proposed)))
  text.strip_prefix("Managers for Plan, compared with today\n\n")?.strip_suffix("\n")
    else panic("it begins or ends wrongly")
}

test "nobody is listed once a team is moved back" {
  expect entries_after([
    :team(example("care"), example("fleet")),
    :team(example("care"), example("sales")),
  ]) == "No manager gains or loses people, vacancies or budget."
}

test "a manager is followed to a new position, and so is the one who steps in" {
  expect entries_after([:person(example("wh"), example("night"), :led_by(example("wh1")))]) == """
    Adaeze Okafor (Operations Director), briefed by Margit Halvorsen
      Reports 2 → 2. Team 14 → 14. Budget 953,000 → 953,000.
      + Luis Ortega, from Tom Brennan
      - Tom Brennan, to Luis Ortega

    Tom Brennan (Warehouse Manager → Night Shift Lead), briefed by Adaeze Okafor
      Reports 9 → 3. Team 10 → 4. Budget 533,000 → 182,000 (-351,000).
      - Luis Ortega, to Adaeze Okafor
      - Mei Tanaka, to Luis Ortega
      - Sam Whitlock, to Luis Ortega
      - Irena Novak, to Luis Ortega
      - Yusuf Demir, to Luis Ortega
      - Grace Mbeki, to Luis Ortega
      - vacancy Night Shift Lead [night]

    Luis Ortega (Receiving Clerk → Warehouse Manager), briefed by Tom Brennan
      Reports 0 → 6. Team 1 → 10. Budget 44,000 → 533,000 (+489,000).
      + Tom Brennan, from Adaeze Okafor
      + Mei Tanaka, from Tom Brennan
      + Sam Whitlock, from Tom Brennan
      + Irena Novak, from Tom Brennan
      + Yusuf Demir, from Tom Brennan
      + Grace Mbeki, from Tom Brennan
      + vacancy Receiving Clerk [wh1]
    """
}

test "a vacancy takes its budget with it, and makes a manager of whoever covers it" {
  expect entries_after([:team(example("fleet3"), example("fin1"))]) == """
    Adaeze Okafor (Operations Director), briefed by Margit Halvorsen
      Reports 2 → 2. Team 14 → 14. Budget 953,000 → 905,000 (-48,000).

    Renée Dubois (Fleet Manager), briefed by Adaeze Okafor
      Reports 2 → 2. Team 3 → 3. Budget 240,000 → 192,000 (-48,000).
      - vacancy Driver [fleet3]

    Wen Zhao (Finance Director), briefed by Margit Halvorsen
      Reports 2 → 2. Team 3 → 3. Budget 362,000 → 410,000 (+48,000).

    Ruth Adler (Accountant), briefed by Wen Zhao
      Reports 0 → 0. Team 1 → 1. Budget 72,000 → 120,000 (+48,000).
      + vacancy Driver [fleet3]
    """
}

test "a swap lists managers only if it's between their teams" {
  packers = Move.person(example("wh4"), example("wh5"), :stay)
  expect entries_after([packers]) == nobody_listed
  expect entries_after([packers, :person(example("fleet1"), example("fin1"), :stay)]) == """
    Renée Dubois (Fleet Manager), briefed by Adaeze Okafor
      Reports 2 → 2. Team 3 → 3. Budget 240,000 → 240,000.
      + Ruth Adler, from Wen Zhao
      - Hana Kim, to Wen Zhao

    Wen Zhao (Finance Director), briefed by Margit Halvorsen
      Reports 2 → 2. Team 3 → 3. Budget 362,000 → 362,000.
      + Hana Kim, from Renée Dubois
      - Ruth Adler, to Renée Dubois
    """
}

test "the staff under a vacancy go with it" {
  expect entries_after([:team(example("night"), example("fleet"))]) == """
    Tom Brennan (Warehouse Manager), briefed by Adaeze Okafor
      Reports 9 → 6. Team 10 → 7. Budget 533,000 → 351,000 (-182,000).
      - Pavel Sokolov, to Renée Dubois
      - Aisha Rahman, to Renée Dubois
      - Colm Doyle, to Renée Dubois
      - vacancy Night Shift Lead [night]

    Renée Dubois (Fleet Manager), briefed by Adaeze Okafor
      Reports 2 → 5. Team 3 → 6. Budget 240,000 → 422,000 (+182,000).
      + Pavel Sokolov, from Tom Brennan
      + Aisha Rahman, from Tom Brennan
      + Colm Doyle, from Tom Brennan
      + vacancy Night Shift Lead [night]
    """
}

test "someone who moves to the top leaves to nobody, and the user briefs the top" {
  expect entries_after([:team(example("fin"), none)]) == """
    Margit Halvorsen (Chief Executive), briefed by you
      Reports 3 → 2. Team 27 → 24. Budget 2,306,000 → 1,944,000 (-362,000).
      - Wen Zhao, to nobody
    """
}

test "namesakes and shared titles have their ids, and budgets their cents" {
  chart = """
    id,title,reports_to,holder,budget
    a,Lead,,Kim,1
    b,lead,a,KIM,2
    c,Cook,,Cy,0.50
    d,Cook,b,Cy,0.25
    """

  expect entries_after([:team(2, 1), :team(3, none)], chart) == """
    Kim [a] (Lead [a]), briefed by you
      Reports 1 → 1. Team 3 → 3. Budget 3.25 → 3.50 (+0.25).

    KIM [b] (lead [b]), briefed by Kim [a]
      Reports 1 → 1. Team 2 → 2. Budget 2.25 → 2.50 (+0.25).
      + Cy [c], from nobody
      - Cy [d], to nobody
    """

  expect entries_after([:team(3, none)], chart).contains("Budget 2.25 → 2 (-0.25).")
}
