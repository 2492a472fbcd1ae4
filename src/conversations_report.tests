import ./driver { limits }
import ./lines { Position }
import ./samples { chart_of, org_of }

// Generated charts are small, so this is the test that a long group isn't cut short.
test "the document has every conversation of a very large group" {
  // N1 has 300 reports, and leaves for the vacant position 2.
  org = org_of(chart_of([none, 0, 0] + List.filled(300, some(Position(1))), vacant: [2]))
  var moved = Draft.new("Plan", org, limits)
  moved.make(org, :person(1, 2, :stay))

  var expected = "Conversations for Plan\n"
  expected.add("\nN0 (T0): 1 conversation\n  - N1 (T1): moves to T2 [p2].\n")
  expected.add("\nN1 (T1): 300 conversations\n")
  for at in 3..303 { expected.add("  - N{at} (T{at}): will report to N0.\n") }
  expected.add("\nMoves\n  1. N1 moves from T1 to T2.\n")
  expect document(org, moved) == expected
}

test "the document says so if there's nobody to tell" {
  org = org_of(chart_of([none, 0]))
  expect document(org, Draft.new("Plan", org, limits))
    == "Conversations for Plan\n\nNobody's position or manager differs from the starting chart.\n"
}

test "the document lists every move, even if they cancel out" {
  org = org_of(chart_of([none, 0, 0]))
  var moved = Draft.new("Plan", org, limits), expected = "\nMoves\n"
  for number in 1..=20 {
    boss = number % 2
    moved.make(org, :team(2, boss))
    expected.add("  {number}. T2 and its team move under T{boss}.\n")
  }

  expect document(org, moved).ends_with(nobody_to_tell + "\n" + expected)
}

test "people who share a name and a title can be told apart" {
  org = Org.read(
    "id,title,reports_to,holder,budget\na,Lead,,Kim,1\nb,Lead,,Kim,1\nc,Cook,a,Cy,1\nd,Cook,b,Cy,1"
  )
  var moved = Draft.new("Plan", org, limits)
  moved.make(org, :team(3, 0))
  expect entries(moved).map(entry => entry.describe(org))
    == ["Kim [b] (Lead): 1 conversation", "Cy [d] (Cook): will report to Kim [a]."]
}
