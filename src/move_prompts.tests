import ./driver { Driver, escape, example, has_row, left, unwrapped }

fn made(driver: Driver) -> List<Move> { driver.app.draft().steps.map(step => step.move) }

test "a person with no reports moves without a question" {
  var driver = Driver.new()
  driver.move_person("o1", "sales")
  screen = driver.press("")
  expect screen.contains("Cy moves from Packer to Sales Head.")
  expect has_row(screen, "│ ├ Packer (vacant) 0 100") and has_row(screen, "└ Sales Head *Cy 2 600")
}

test "a person's reports can stay or follow" {
  var driver = Driver.new()
  driver.move_person("ops", "sales")
  expect driver.press("").contains("1  They stay, and the position is left vacant")
  expect driver.press("1").contains("Bo moves from Ops Head to Sales Head.")
  expect made(driver) == [:person(1, 4, :stay)]

  driver = Driver.new()
  driver.move_person("ops", "s1")
  expect driver.press("").contains("1  They stay, and report to Ed")
  expect driver.press("2").contains("to Seller; Ed becomes Ops Head; the reports follow.")
  expect made(driver) == [:person(1, 5, :report_to(5))]
}

test "a successor is picked on the chart, and a bad pick can be tried again" {
  var driver = Driver.new()
  driver.move_person("ops", "sales")
  expect driver.press("3").contains("Who steps in as Ops Head?")
  expect driver.press("\r").contains("already part of this move")
  expect driver.press_at("o2", "\r").contains("Di steps in.")
  expect made(driver) == [:person(1, 4, :led_by(3))]
}

test "a person's reports can go to another position" {
  var driver = Driver.new()
  driver.move_person("ops", "sales")
  _ = driver.press("4")
  expect driver.press_at("s1", "\r").contains("the reports go to Seller.")
  expect made(driver) == [:person(1, 4, :report_to(5))]
}

test "a position's reports move up, or go to another position" {
  var driver = Driver.new()
  driver.move("o", "ops", "sales")
  expect driver.press("").contains("1  They move up to Chief")
  expect driver.press("1").contains("The position Ops Head moves under Sales Head.")
  _ = driver.press_at("sales", "o^2")
  expect unwrapped(driver.press_at("s1", "\r")).contains(
    "to the top of the chart; its reports go to Seller; the position Seller moves up under Chief."
  )
  expect made(driver) == [:position(1, 4, none), :position(4, none, 5)]
}

test "the questions are about the draft, and not the starting chart" {
  var driver = Driver.new()
  driver.move_person("ops", "s1")
  _ = driver.press("1")
  driver.move_team("ops", "sales")

  expect driver.press_at("ops", "p").contains("Move Ed to which position?")
  screen = driver.press_at("s1", "\r")
  expect screen.contains("They stay, and report to Bo") and screen.contains("They follow Ed")
  _ = driver.press(escape)
  expect driver.press("o^").contains("They move up to Sales Head")
}

test "a team moves whole, and can be undone and redone" {
  var driver = Driver.new()
  driver.move_team("ops", "s1")
  expect has_row(driver.press(""), "└ Sales Head (vacant) ! 4 beneath 4 1,300.50")
  expect driver.press("u").contains("Undone: Ops Head and its team move under Seller.")
  expect driver.press("u").contains("no move to undo")
  expect driver.press("r").contains("Redone") and made(driver) == [:team(1, 5)]
}

test "a team that moves to the top takes everyone with it" {
  var driver = Driver.new()
  screen = driver.press_at("ops", "t^")
  expect screen.contains("Ops Head and its team move to the top of the chart.")
  expect has_row(screen, "Chief Ann 2 1,600") and has_row(screen, "Ops Head *Bo 3 700.50")
  expect made(driver) == [:team(1, none)]
}

test "a person can't move to the top, or a position to itself" {
  var driver = Driver.new()
  expect driver.press_at("ops", "p^").contains("Move Bo to which position?")
  _ = driver.press(escape)
  expect driver.press("o\r").contains("That's the position that the move starts from.")
  expect made(driver).is_empty()
}

test "a team that moves into a folded one stays in view" {
  var driver = Driver.new()
  _ = driver.press_at("o1", "t")
  expect has_row(driver.press_at("sales", left + "\r"), "├ Packer *Cy 1 100")
}

test "a move that's refused says why, and isn't kept" {
  var driver = Driver.new()
  driver.move_team("ops", "o1")
  expect driver.press("").contains("can't report to a position inside it")
  expect driver.press_at("ceo", "\r").contains("It's already there.")
  _ = driver.press(escape)
  expect driver.press_at("sales", "p").contains("Nobody holds that position.")
  expect made(driver).is_empty() and driver.app.question is none
}

test "Esc cancels a move at any question" {
  var driver = Driver.new()
  driver.move_person("ops", "sales")
  _ = driver.press(each("", "3", "4") + escape)
  expect made(driver).is_empty() and driver.app.question is none
}

test "Esc puts the cursor back where the move began" {
  var driver = example()
  expect driver.press_at("fleet1", "t/wen zhao\r").contains("Wen Zhao · Finance Director [fin]")
  expect driver.press(escape).lines().any(row => row.starts_with("Hana Kim · Dispatcher [fleet1]"))
}
