import ./driver { Driver, down, has_row }

test "the flags are listed, and Enter shows one on the chart" {
  var driver = Driver.new()
  driver.move_person("ops", "sales")
  _ = driver.press("1")
  screen = driver.press("2")
  expect has_row(screen, "1 Chart 2 Flags (2) 3 Conversations (4) 4 Drafts (1) 5 Managers (2)")
  expect has_row(screen, "Overloaded: 3 reports, and the limit is 2.")
  expect has_row(screen, "Vacancy: 2 people beneath, covered by Ann.")
  expect driver.press(down + "\r").contains("(vacant) · Ops Head [ops] · budget 500")
}
