import ./driver { Driver, clear, down, escape, example, has_row, left, screen_after, up }

// Moves the Ops Head's team under the Sales Head.
const team_move = down + "t" + down + down + down + "\r"

test "the headings are two spaces apart" {
  var driver = example()
  expect driver.press("4").lines()[3].trim_end()
    == "Draft                     Moves  To tell  Overloaded  Long chains  Vacant leads"
}

test "a new draft starts from the starting chart, and a copy from its original" {
  screen = screen_after(team_move + "4cn" + up)
  expect has_row(screen, "Draft 1 1 0 0 0 1") and has_row(screen, "Draft 2 1 0 0 0 1")
  expect has_row(screen, "Draft 3 0 0 0 0 1")
  expect screen.contains("1. Ops Head and its team move under Sales Head.")
}

test "a change to a copy leaves its original alone" {
  var driver = Driver.new()
  _ = driver.press(team_move + "4c\ru")
  driver.move_team("o1", "ceo")
  expect has_row(driver.press("4"), "Draft 1 1 0 0 0 1")
  expect has_row(driver.press(""), "Draft 2 1 1 1 0 1")
}

test "each draft has its own undo and redo" {
  var driver = Driver.new()
  _ = driver.press(team_move + "u4n\r")
  expect driver.press("r").contains("There's no move to redo.")
  _ = driver.press_at("ops", "t^u")
  expect driver.press("r").contains("Redone: Ops Head and its team move to the top of the chart.")
  expect driver.press("[u").contains("There's no move to undo.")
  expect driver.press("r").contains("Redone: Ops Head and its team move under Sales Head.")
  expect driver.app.drafts.map(draft => draft.steps.map(step => step.move))
    == [[:team(1, 4)], [:team(1, none)]]
}

test "[ and ] go round the drafts, and keep the cursor in view" {
  var driver = Driver.new()
  _ = driver.press(team_move + "4n\r")
  _ = driver.press_at("sales", left)
  expect driver.press_at("o1", "]").starts_with("Draft 1")
  expect driver.press("[").starts_with("Draft 2")
}

test "a draft can be renamed, but not to nothing or to another's name" {
  expect screen_after("4m" + clear + " Flat  ops \r").starts_with("Flat ops ")
  expect screen_after("4m" + clear + "?!\r").contains("A name needs a letter or a digit.")
  expect screen_after("4nm" + clear + "draft/1\r").contains("already a draft called Draft 1.")
  expect screen_after("4m" + clear + "DRAFT 1\r").starts_with("DRAFT 1")
}

test "a draft is deleted only after y, and the last one never" {
  expect screen_after("4ndy").contains("Drafts (1)")
  expect screen_after("4nd" + escape).contains("Drafts (2)")
  expect screen_after("4d").contains("The only draft can't be deleted.")
}

test "the moves, the renaming and the deletion are those of the selected draft" {
  var driver = Driver.new()
  expect driver.press(team_move + "4nn" + up).contains("None yet.")
  _ = driver.press("m" + clear + "Flat\r")
  expect driver.app.drafts.map(draft => draft.name) == ["Draft 1", "Flat", "Draft 3"]
  expect driver.press("d").contains("Flat has 0 moves.")
  _ = driver.press("y")
  expect driver.app.drafts.map(draft => draft.name) == ["Draft 1", "Draft 3"]
}

test "a new draft's name isn't one that's in use" {
  expect screen_after("4n" + up + "dyn").starts_with("Draft 3")
}
