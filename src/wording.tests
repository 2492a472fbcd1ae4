import unicode
import ./moves { Move }
import ./samples { MoveSeed, Seed, chart_from, chart_of, move_from, org_of }

// 0 is above 1 and 4. 1 is above 2 and 3. 4 is above 5, which is vacant.
fn words_for(move: Move) -> Text {
  org = org_of(chart_of([none, 0, 1, 1, 0, 4], vacant: [5]))
  step(org, Step.with_current_listings(org, org.start, move))
}

test words_for {
  :person(1, 5, :stay)         => "N1 moves from T1 to T5."
  :person(1, 4, :stay)         => "N1 moves from T1 to T4, swapping with N4."
  :person(1, 5, :report_to(5)) => "N1 moves from T1 to T5; the reports follow."
  :person(1, 4, :report_to(4)) => "N1 moves from T1 to T4; N4 becomes T1; the reports follow."
  :person(1, 5, :report_to(0)) => "N1 moves from T1 to T5; the reports go to T0."
  :person(1, 4, :report_to(0)) => "N1 moves from T1 to T4; N4 becomes T1; the reports go to T0."
  :person(1, 5, :led_by(2))    => "N1 moves from T1 to T5; N2 steps in."
  :person(1, 4, :led_by(2))    => "N1 moves from T1 to T4; N4 becomes T2; N2 steps in."
  :position(1, 4, none)        => "The position T1 moves under T4."
  :position(1, none, 2)        => "The position T1 moves to the top of the chart; its reports go to T2; the position T2 moves up under T0."
  :team(1, 5)                  => "T1 and its team move under T5."
  :team(1, none)               => "T1 and its team move to the top of the chart."
}

// It goes by the charts before and after, and not by the rule for when a position moves up.
test "a move's words account for every reporting line that it changes" (seeds: [Seed; 5]) {
  org = org_of(chart_from(seeds[0], seeds[1..]))
  for move in every_move(5) {
    after = moves.applied(org.start, move) else continue
    heir: Position? = match move {
      :person(_, _, :report_to(at)) | :position(_, _, some(at)) => at
      else => none
    }

    // The rest of the words cover what moves, and the reports that it leaves behind.
    var clauses = List<Text>()
    for at, boss in after.lines.bosses {
      is_left_behind = org.start.boss(at) == move.source() and at != heir
      if boss == org.start.boss(at) or at == move.source() or is_left_behind { continue }
      place = if boss is some(above) { "under T{above}" } else { "to the top of the chart" }
      clauses.push("; the position T{at} moves up {place}")
    }

    words = step(org, Step.with_current_listings(org, org.start, move))
    expect words.ends_with(clauses.join("") + ".") and words.count("moves up") == clauses.size
  }
}

fn every_move(count: Size) -> List<Move> {
  List.filled_by(8 * count.pow(3), at => {
    (kind, rest) = (u8(at % 8), at / 8)
    seed = MoveSeed {
      kind,
      first: rest % count,
      second: rest / count % count,
      third: rest / count / count,
    }

    move_from(seed, count)
  })
}

test "a move says which position it means, where a title is repeated" {
  org = Org.read(
    "id,title,reports_to,holder,budget\na,Packer,,Al,1\nb,Packer,,Bo,1\nc,Driver,,Cy,1\nd,Driver,,,1"
  )
  expect step(org, Step.with_current_listings(org, org.start, :team(1, 3)))
    == "Packer [b] and its team move under Driver [d]."
}

test "names that look the same are told apart, however their accents are stored" {
  org = Org.read("id,title,reports_to,holder,budget\na,Lead,,Ren\u{e9}e,1\nb,Cook,,Rene\u{301}e,1")
  expect holder(org, org.start.holders[0]) == "Ren\u{e9}e [a]"
}

// There are so few that they often repeat. The last two look the same.
table Word | spelling: Str {
  plain    | "Kim"
  composed | "Ren\u{e9}e"
  combined | "Rene\u{301}e"
}

test "no two moves read the same, whatever the titles and names" (rows: [(Word, Word?); 4]) {
  var text = "id,title,reports_to,holder,budget\n"
  for at, (title, name) in rows {
    text.add("p{at},{title.spelling},,{name?.spelling else ""},1\n")
  }

  org = Org.read(text)

  var meanings = Map<Text, Move>()
  for move in every_move(4) {
    if moves.refusal(org.start, move) is not none { continue }
    words = unicode.name_key(step(org, Step.with_current_listings(org, org.start, move)))
    expect meanings.get_or_insert(words, move) == move
  }
}
