import unicode
import ./moves { Move }
import ./samples { MoveSeed, chart_of, move_from, org_of }

// 0 is above 1 and 4. 1 is above 2 and 3. 4 is above 5, which is vacant.
fn words_for(move: Move) -> Text {
  org = org_of(chart_of([none, 0, 1, 1, 0, 4], vacant: [5]))
  step(org, Step.new(org, org.start, move))
}

test words_for {
  :person(1, 5, :stay)         => "N1 moves from T1 to T5."
  :person(1, 4, :stay)         => "N1 moves from T1 to T4, swapping with N4."
  :person(1, 5, :report_to(5)) => "N1 moves from T1 to T5; the reports follow."
  :person(1, 4, :report_to(4)) => "N1 moves from T1 to T4; N4 becomes T1; the reports follow."
  :person(1, 5, :report_to(0)) => "N1 moves from T1 to T5; the reports go to T0."
  :person(1, 4, :report_to(0)) => "N1 moves from T1 to T4; N4 becomes T1; the reports go to T0."
  :person(1, 5, :led_by(2))    => "N1 moves from T1 to T5; N2 steps in."
  :person(1, 4, :led_by(2))    => "N1 moves from T1 to T4; N4 becomes T2; N2 steps in."
  :position(1, 4, none)        => "The position T1 moves under T4."
  :position(1, none, 2)        => "The position T1 moves to the top of the chart; its reports go to T2."
  :team(1, 5)                  => "T1 and its team move under T5."
  :team(1, none)               => "T1 and its team move to the top of the chart."
}

test "a move says which position it means, where a title is repeated" {
  org = Org.read(
    "id,title,reports_to,holder,budget\na,Packer,,Al,1\nb,Packer,,Bo,1\nc,Driver,,Cy,1\nd,Driver,,,1"
  )
  expect step(org, Step.new(org, org.start, :team(1, 3)))
    == "Packer [b] and its team move under Driver [d]."
}

test "names that look the same are told apart, however their accents are stored" {
  org = Org.read("id,title,reports_to,holder,budget\na,Lead,,Ren\u{e9}e,1\nb,Cook,,Rene\u{301}e,1")
  expect holder(org, org.start.holders[0]) == "Ren\u{e9}e [a]"
}

// There are so few that they often repeat. The last two look the same.
table Word | spelling: Str {
  plain    | "Kim"
  composed | "Ren\u{e9}e"
  combined | "Rene\u{301}e"
}

test "no two moves read the same, whatever the titles and names" (rows: [(Word, Word?); 4]) {
  var text = "id,title,reports_to,holder,budget\n"
  for at, (title, name) in rows {
    text.add("p{at},{title.spelling},,{name?.spelling else ""},1\n")
  }

  org = Org.read(text)

  var meanings = Map<Text, Move>()
  for kind in 0..8 {
    for at in 0..64 {
      seed = MoveSeed { kind: u8(kind), first: at % 4, second: at / 4 % 4, third: at / 16 }
      move = move_from(seed, 4)
      if moves.refusal(org.start, move) is not none { continue }
      words = unicode.name_key(step(org, Step.new(org, org.start, move)))
      expect meanings.get_or_insert(words, move) == move
    }
  }
}
