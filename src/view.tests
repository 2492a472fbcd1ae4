import ./driver { Driver, down, escape, has_row, screen_after }

test "the heading has the totals" {
  expect has_row(screen_after(""), "Draft 1 5 people · 1 vacant · budget 2,300.50")
}

test "no keys or clicks cause a panic, or change the totals" (choices: List<u8>) {
  var driver = Driver.new()
  _ = driver.frame()
  for choice in choices.first_items(100) {
    events = driver.session.active_events()
    event = events[choice % events.size]
    if event is :key(:char('q'), _) { continue }
    driver.session.send_event(event)
    expect driver.frame().text().contains("5 people · 1 vacant · budget 2,300.50")
  }
}

test "every page can be drawn at any size" (columns: u8, rows: u8) {
  var driver = Driver.new(size: (Int(columns), Int(rows % 50)))
  for keys in ["", "p" + down + "\r", "1", "2", "3", "5", "4", "m"] { _ = driver.press(keys) }
}

test "? lists the keys, until Esc" {
  expect screen_after("?").contains("Undo or redo a move")
  expect not screen_after("?" + escape).contains("Undo or redo a move")
}

test "every tab fits in 80 columns, with large counts" {
  var chart = "id,title,reports_to,holder,budget\nw0,Link,,Name 0,1\ntop,Spare,,,1\n"
  for at in 1..1200 { chart.add("w{at},Link,w{at - 1},Name {at},1\n") }
  var driver = Driver.new(chart)
  _ = driver.press_at("top", "t")
  screen = driver.press_at("w1199", "\r")
  expect has_row(
    screen,
    "1 Chart 2 Flags (1197) 3 Conversations (0) 4 Drafts (1) 5 Managers (1200)",
  )
}

test "a click on a tab opens its page" {
  expect screen_after("\x1b[<0;65;2M\x1b[<0;65;2m").contains("Compared with the starting chart")
}

test "the pages can't be changed in the middle of a move" {
  expect screen_after("t2").contains("Team budget")
}
