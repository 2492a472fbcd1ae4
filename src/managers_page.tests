import ./driver { Driver, clear, down, end, example, has_row, right, screen_after, up }
import ./running { example_chart, press }

// What's between the tabs and the first blank row.
fn page(screen: Str) -> Text {
  screen.lines()[3..].map(line => line.trim_end()).join("\n").cut_text("\n\n").0
}

test "the managers are listed and counted, and the conversations stay as they were" {
  var driver = example()
  driver.move_team("care", "fleet")
  screen = driver.press("5")
  expect screen.contains("3 Conversations (1)   4 Drafts (1)   5 Managers (3)")
  expect page(screen) == """
    Compared with the starting chart
    Adaeze Okafor (Operations Director), briefed by Margit Halvorsen
      Reports 2 → 2. Team 14 → 17. Budget 953,000 → 1,101,000 (+148,000).
    Renée Dubois (Fleet Manager), briefed by Adaeze Okafor
      Reports 2 → 3. Team 3 → 6. Budget 240,000 → 388,000 (+148,000).
      + Noor Haddad, from Daniel Weiss
    Daniel Weiss (Sales Director), briefed by Margit Halvorsen
      Reports 2 → 1. Team 9 → 6. Budget 731,000 → 583,000 (-148,000).
      - Noor Haddad, to Renée Dubois
    """

  driver.move_team("care", "sales")
  expect page(driver.press("5"))
    == "Compared with the starting chart\nNo manager gains or loses people, vacancies or budget."
}

test "there can be managers without conversations, and conversations without managers" {
  var driver = example()
  driver.move_team("fleet3", "fin1")
  expect driver.press("").contains("3 Conversations (0)   4 Drafts (1)   5 Managers (4)")
  _ = driver.press("u")
  _ = driver.press_at("wh4", "p")
  expect driver.press_at("wh5", "\r")
    .contains("3 Conversations (2)   4 Drafts (1)   5 Managers (0)")
}

test "the page follows an undo, a redo, another draft and a deletion" {
  var driver = example()
  driver.move_tom()
  for (keys, count) in [("5{end}u\r", 0), ("r", 3), ("4n", 0), ("[", 3), ("]dy", 3), ("n", 0)] {
    expect driver.press(keys).contains("5 Managers ({count})")
  }
}

test "Enter shows each line's person or vacancy, where the draft has it" {
  var driver = example()
  driver.move_tom()
  staff = "wh2 wh3 wh4 wh5 wh6"
  ids = "ops ops wh night night night wh {staff} night wh wh night {staff} wh1"
  for row, id in ids.words().list() {
    _ = driver.press("5" + down.repeat(row) + "\r")
    expect driver.app.page is :chart and driver.app.org.id(driver.app.cursor) == id
  }
}

test "page 5 can't be opened in the middle of a move" {
  expect screen_after("t5").contains("Team budget")
}

test "every line of an entry that's longer than the screen can be reached" {
  var chart = "id,title,reports_to,holder,budget\na,Chief,,Ann,1\nb,Spare,,,1\n"
  for at in 0..60 { chart.add("w{at},Packer,b,Worker {at},1\n") }
  var driver = Driver.new(chart, (80, 24))
  driver.move_team("b", "a")
  expect has_row(driver.press("5" + down).replace("┃", ""), "Ann (Chief), briefed by you")
  for at in 0..60 {
    expect driver.press(down).contains("+ Worker {at}, from nobody")
  }

  expect driver.press(down).contains("+ vacancy Spare [b]")
  expect driver.press("\x1b[5~".repeat(4)).contains("briefed by you")
}

// Draft 1 is empty. Customer Care is under Fleet in Draft 2, and under Finance in the open Draft 3.
fn three_drafts() -> Driver {
  var driver = example()
  for boss in ["fleet", "fin"] {
    _ = driver.press("4n")
    driver.move_team("care", boss)
  }

  driver
}

fn Driver.base_after(edit self, keys: Str) -> Text {
  page(@press(keys + "5")).lines()[0].trim_prefix("Compared with ")
}

test "b goes through the other drafts, and back to the starting chart" {
  var driver = three_drafts()
  expect driver.base_after("5b") == "Draft 1"
  expect page(driver.press("b")) == """
    Compared with Draft 2
    Adaeze Okafor (Operations Director), briefed by Margit Halvorsen
      Reports 2 → 2. Team 17 → 14. Budget 1,101,000 → 953,000 (-148,000).
    Renée Dubois (Fleet Manager), briefed by Adaeze Okafor
      Reports 3 → 2. Team 6 → 3. Budget 388,000 → 240,000 (-148,000).
      - Noor Haddad, to Wen Zhao
    Wen Zhao (Finance Director), briefed by Margit Halvorsen
      Reports 2 → 3. Team 3 → 6. Budget 362,000 → 510,000 (+148,000).
      + Noor Haddad, from Renée Dubois
    """

  expect has_row(driver.press("3"), "Daniel Weiss (Sales Director): 1 conversation")
  expect driver.base_after("5b") == "the starting chart"
}

test "a new base selects the first line" {
  var driver = example()
  driver.move_team("care", "fleet")
  expect driver.press("4n[5{end}\r").contains("Noor Haddad · Customer Care Lead [care]")
  expect driver.press("5{end}b\r").contains("Adaeze Okafor · Operations Director [ops]")
}

test "b says so if there's no other draft, and works only on page 5" {
  expect screen_after("5b").contains("There's no other draft to compare with.")
  expect has_row(screen_after("4nb1b2b3b5"), "Compared with the starting chart")
}

test "the base stays through a move, an undo, a new name and a new draft" {
  var driver = three_drafts()
  _ = driver.press("5bb")
  driver.move_tom()
  for keys in ["", "u", "r", "4m{clear}Plan\r", "4n", "4c", "4dy", "]"] {
    expect driver.base_after(keys) == "Draft 2"
  }
}

test "the base goes back to the starting chart once it's opened, in any way" {
  var driver = three_drafts()
  expect driver.base_after("5bb") == "Draft 2"
  expect driver.base_after(each("[", "[]", "4" + up, "4dy", "]4dy")) == "the starting chart"
}

test "the base stays when a draft before it is deleted" {
  var driver = three_drafts()
  expect driver.base_after("[5bb") == "Draft 3"
  expect driver.base_after("[4dy") == "Draft 3" and driver.app.draft().name == "Draft 2"
}

test "the order and the briefers are the starting chart's, and the first title is the base's" {
  var driver = Driver.new(example_chart, (80, 40))
  driver.move_tom()
  shown = page(driver.press("4n5b"))
  expect shown.lines().filter(line => line.contains("briefed by")) == [
    "Adaeze Okafor (Operations Director), briefed by Margit Halvorsen",
    "Tom Brennan (Night Shift Lead → Warehouse Manager), briefed by Adaeze Okafor",
    "Luis Ortega (Warehouse Manager → Receiving Clerk), briefed by Tom Brennan",
  ]
}

test "a line is wrapped, and scrolls if it alone is longer than the screen" {
  words = List.filled_by(each(30, 170, 400), at => "word{at}.")
  name = words.join(" ")
  var driver =
    Driver.new("id,title,reports_to,holder,budget\na,A,,{name},1\nb,{name},,,1", (80, 24))
  driver.move_team("b", "a")

  // The heading has the long name, and the last line has the long title.
  for keys in ["5", end] {
    var seen = driver.press(keys)
    for _ in 0..50 { seen.add(driver.press(right)) }
    expect words.all(word => seen.contains(word))
    expect seen.contains(if keys == "5" { "you" } else { "[b]" })
  }
}

test "a base's long name is wrapped" {
  name = "A plan with a name that's much too long for one row of the screen, version two"
  expect screen_after("4m{clear}{name}\rn5b").contains("two")
}
