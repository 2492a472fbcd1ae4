import ./driver { Driver, down, end, has_row }

// Bo has left Ops Head vacant, and is Sales Head.
fn after_a_move() -> Driver {
  var driver = Driver.new()
  driver.move_person("ops", "sales")
  _ = driver.press("1")
  driver
}

test "the conversations are listed under the managers who hold them" {
  var driver = after_a_move()
  expect driver.press("3").lines()[3..9].map(line => line.trim_end()) == [
    "Ann (Chief): 2 conversations",
    "  Bo (Ops Head): moves to Sales Head [sales].",
    "  Ed (Seller): will report to Bo.",
    "Bo (Ops Head): 2 conversations",
    "  Cy (Packer): will report to Ann.",
    "  Di (Driver): will report to Ann.",
  ]
  expect driver.press(down + down + "\r").contains("*To be told by Ann: will report to Bo.")
  expect driver.press("3" + down + "\r").contains("Bo · Sales Head [sales] · budget 400")
}

test "someone with no manager is told by the user" {
  var driver = Driver.new()
  screen = driver.press("p" + down + "\r13")
  expect has_row(screen, "You, for those with no manager: 1 conversation")
  expect has_row(screen, "Ann (Chief): moves to Ops Head [ops], and will report to Bo.")
  expect has_row(screen, "Bo (Ops Head): moves to Chief [ceo], and will report to nobody.")
}

test "a list follows an undo" {
  var driver = after_a_move()
  expect driver.press("3{end}u\r").contains("Nobody's position or manager differs")
}

test "every conversation of a group that's longer than the screen can be reached" {
  var chart = "id,title,reports_to,holder,budget\na,Chief,,Ann,1\nb,Lead,a,Bo,1\nc,Spare,a,,1\n"
  for at in 0..40 { chart.add("w{at},Packer,b,Worker {at},1\n") }
  var driver = Driver.new(chart)
  driver.move_person("b", "c")
  _ = driver.press("1")
  expect driver.press("3" + down + down).contains("Bo (Lead): 40 conversations")
  for at in 0..40 {
    expect driver.press(down).contains("Worker {at} (Packer): will report to Ann.")
  }

  expect driver.press("\r").contains("Worker 39 · Packer [w39] · budget 1")
}
