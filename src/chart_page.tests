import extra/term_ui as ui
import ./driver { Driver, down, end, example, has_row, left, right, screen_after, unwrapped }
import ./flags { Limits }
import ./org { Org }
import ./running { example_chart }

test "each row has a position's holder, flags, team size and team budget" {
  screen = screen_after("")
  expect has_row(screen, "Chief Ann 5 2,300.50")
  expect has_row(screen, "├ Ops Head Bo 3 700.50")
  expect has_row(screen, "│ └ Driver Di 1 100.50")
  expect has_row(screen, "└ Sales Head (vacant) ! 1 beneath 1 600")
}

test "the details give the actual manager, and explain the flags" {
  expect screen_after(down.repeat(5)).contains("Reports to Ann.")
  expect screen_after(down.repeat(4)).contains("Vacancy: 1 person beneath, covered by Ann.")
}

test "Left folds a team or goes up, and Right unfolds it" {
  folded = screen_after(down + down + left + left)
  expect folded.contains("Ops Head +2") and not folded.contains("Packer")
  expect screen_after(down + left + right).contains("Packer")
}

test "a folded team's vacancies are hidden with it" {
  folded = screen_after(left)
  expect folded.contains("Chief +5") and not folded.contains("Seller")
}

test "a title is still in view at the bottom of a very deep chart" {
  var chart = "id,title,reports_to,holder,budget\n0,Top,,Ann,1\n"
  for level in 1..=200 { chart.add("{level},Level {level},{level - 1},Bo,1\n") }
  var driver = Driver.new(chart)
  expect driver.press(end).contains("└ Level 200")
}

fn selected_row(edit driver: Driver) -> Text { ui.highlighted_text(driver.frame()) }

test "the details have all that someone is to be told" {
  var driver = example()
  _ = driver.press_at("fin1", "p")
  shown = unwrapped(driver.press_at("wh", "\r"))
  expect shown.contains("Overloaded: 9 reports, and the limit is 8.")
  expect shown.contains(
    "*To be told by Wen Zhao: moves to Warehouse Manager [wh], and will report to Adaeze Okafor."
  )
  expect selected_row(edit driver).contains("Ruth Adler")
}

test "the details have both of someone's flags, and who tells them" {
  var driver = Driver.of(Org.read(example_chart), (80, 24), Limits { max_reports: 1, max_chain: 1 })
  driver.move_team("wh", "fleet")
  shown = unwrapped(driver.press(""))
  expect shown.contains("Overloaded: 9 reports, and the limit is 1.")
  expect shown.contains("Long chain: 3 managers above, and the limit is 1.")
  expect shown.contains("*To be told by Adaeze Okafor: will report to Renée Dubois.")
  expect selected_row(edit driver).contains("Tom Brennan")
}

test "a chart of eight levels shows its deepest titles, and their flags" {
  var chart = """
    id,title,reports_to,holder,budget
    1,Chief Executive,,Ann Cole,100000
    2,Chief Operating Officer,1,Bo Diaz,100000
    3,VP Supply Chain,2,Christopher Anderson,100000
    4,Logistics Director,3,Di Frost,100000
    5,Regional Manager,4,Ed Gray,100000
    6,Site Manager,5,Flo Hart,100000
    7,Shift Supervisor,6,Gus Ives,100000
    """
  for at in 1..=9 { chart.add("\nd{at},Forklift Driver,7,Driver {at},100000") }
  var driver = Driver.of(Org.read(chart), (80, 24), Limits { max_reports: 8, max_chain: 5 })
  screen = driver.press("")
  expect screen.contains("Christopher Anderson")
  for (title, count) in [("Shift Superv", 1), ("Forklift Dri", 6)] {
    expect screen.lines().count(row => row.contains(title) and row.contains("!")) == count
  }
}
