import ./driver { Driver, down, has_row, left, right, screen_after }

test "each row has a position's holder, flags, team size and team budget" {
  screen = screen_after("")
  expect has_row(screen, "Chief Ann 5 2,300.50")
  expect has_row(screen, "├ Ops Head Bo 3 700.50")
  expect has_row(screen, "│ └ Driver Di 1 100.50")
  expect has_row(screen, "└ Sales Head (vacant) ! 1 beneath 1 600")
}

test "the details give the actual manager, and explain the flags" {
  expect screen_after(down.repeat(5)).contains("Reports to Ann.")
  expect screen_after(down.repeat(4)).contains("Vacancy: 1 person beneath, covered by Ann.")
}

test "Left folds a team or goes up, and Right unfolds it" {
  folded = screen_after(down + down + left + left)
  expect folded.contains("Ops Head +2") and not folded.contains("Packer")
  expect screen_after(down + left + right).contains("Packer")
}

test "a folded team's vacancies are hidden with it" {
  folded = screen_after(left)
  expect folded.contains("Chief +5") and not folded.contains("Seller")
}

test "a title is still in view at the bottom of a very deep chart" {
  var chart = "id,title,reports_to,holder,budget\n0,Top,,Ann,1\n"
  for level in 1..=200 { chart.add("{level},Level {level},{level - 1},Bo,1\n") }
  var driver = Driver.new(chart)
  expect driver.press("\x1b[F").contains("└ Level 200")
}
