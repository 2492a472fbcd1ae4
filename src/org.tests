const header = "id,title,reports_to,holder,budget\n"

test "rows can be in any order, and a blank holder is a vacancy" {
  org = Org.read(header + "b,Clerk,c,Bo,50.25\nc,Lead,a,,0\na,Chief,,Ann,100\n")
  expect org.start.lines.bosses == [1, 2, none]
  expect org.start.holders == [Person { started_in: 0 }, none, Person { started_in: 2 }]
  expect org.start.budgets == [50.25, 0, 100]
  expect org.find("c") == 1 and org.title(1) == "Lead"
  expect org.name(Person { started_in: 2 }) == "Ann"
}

test "a spreadsheet's export is read as it is" {
  heading = "\u{feff}Holder;Site; ID;Title;Reports to;Budget\r\n"
  org = Org.read(heading + "Lee, Ann ;x; a ;\"Head of\nSales\";;7\r\n;;;;;\r\n")
  expect org.listings == [Listing { id: "a", title: "Head of Sales", holder: "Lee, Ann" }]
}

test "empty rows and extra columns are ignored, and a heading may be wrapped" {
  text = each(
    ",,,,\n{header}a,Chief,,Ann,1\n",
    "{header}a,Chief,,Ann,1\n  \n",
    "{header}a,Chief,,Ann,1\n,,\n",
    "id,title,reports_to,holder,budget,Notes,notes\na,Chief,,Ann,1,x,y\n",
    "id,title,\"Reports\nto\",holder,budget\na,Chief,,Ann,1\n",
  )

  expect Org.read(text).listings == [Listing { id: "a", title: "Chief", holder: "Ann" }]
}

table Separator | symbol: Str {
  comma         | ","
  semicolon     | ";"
  tab           | "\t"
  bar           | "|"
}

table Extra | heading: Str {
  notes     | "Notes"
  unnamed   | ""
  listing   | "Site, floor, desk; or a, b, c, d | e"
}

type Few = Size where it < 8

// How a sheet is laid out. The numbers that say where things go wrap around.
data Layout {
  separator: Separator,
  quotes_all: Bool,
  has_crlf: Bool,
  first_column: Few,
  extra_columns: List<(Few, Extra)>,
  // Where each empty row goes, and how many cells it has besides its first.
  empty_rows: List<(Few, Few)>,
}

fn Layout.write(self, sheet: [List<Text>]) -> Text {
  var rows = List<List<Text>>()
  for index, row in sheet {
    var cells = row[@first_column % 5..] + row[..@first_column % 5]
    for (at, extra) in @extra_columns {
      cells.insert(at % (cells.size + 1), if index == 0 { extra.heading } else { "x, y" })
    }

    rows.push(cells)
  }

  for (at, width) in @empty_rows {
    rows.insert(at % (rows.size + 1), List.filled(width + 1, Text(" ")))
  }

  symbol = @separator.symbol
  lines = rows.map(row => {
    row
      .map(text => if @quotes_all or text.contains(symbol) { "\"{text}\"" } else { text })
      .join(symbol)
  })

  lines.join(if @has_crlf { "\r\n" } else { "\n" })
}

test "a chart is the same however its sheet is laid out" (layout: Layout) {
  org = Org.read(layout.write([
    ["ID", "Title", "Reports to", "Holder", "Budget"],
    ["a", "Head, Sales; EU", "", "Lee, Ann", "7"],
    ["b", "Clerk", "a", "", "2.50"],
  ]))

  expect org.listings == [
    Listing { id: "a", title: "Head, Sales; EU", holder: "Lee, Ann" },
    Listing { id: "b", title: "Clerk", holder: none },
  ]

  expect org.start.lines.bosses == [none, 0] and org.start.budgets == [7, 2.50]
}

// Bit n of `capitals` says whether letter n is a capital.
fn in_mixed_case(word: Str, capitals: u8) -> Text {
  letters = List.filled_by(word.size, at => {
    letter = word[at..at + 1]
    if ((capitals >> at) & 1) == 1 { letter.upper_ascii() } else { Text(letter) }
  })

  letters.join("")
}

test "a word for a vacancy is like a blank in any case, but only as the whole cell" (capitals: u8) {
  word = in_mixed_case(each("vacant", "(vacant)", "tbd", "tbh", "-"), capitals)
  space = each("", " ", "\u{a0}")
  org = Org.read(header + "a,Chief,,{space}{word}{space},1\nb,Clerk,a,Bo,1")
  blank = Org.read(header + "a,Chief,,,1\nb,Clerk,a,Bo,1")
  expect org.listings == blank.listings and org.start.holders == blank.start.holders

  name = each("Ana {word}", "{word}i", "{word} {word}", "{word}.", "[{word}]")
  expect Org.read(header + "a,Chief,,{name},1").name(Person { started_in: 0 }) == name
}

test "two people may share a name" {
  org = Org.read(header + "a,Chief,,Kim,1\nb,Clerk,a,Kim,1\n")
  expect org.start.head_count() == 2 and org.name(Person { started_in: 1 }) == "Kim [b]"
}

fn refusal(rows: Str) -> Text {
  _ = Org.read(header + rows) catch e { return e.message }
  "accepted"
}

test "a mistake is reported with its line" {
  expect refusal("") == "it has no positions"
  expect refusal(",Chief,,Ann,1") == "line 2: the position has no id"
  expect refusal("a, ,,Ann,1") == "line 2: the position has no title"
  expect refusal("a,A,,Ann,1\na,B,,Bo,1") == "line 3: line 2 already has the id a"
  expect refusal("a,A,z,Ann,1") == "line 2: no position has the id z"
  expect refusal("a,A,,Ann").contains("line 2")
}

test "a loop is refused" {
  expect refusal("a,A,a,Ann,1") == "line 2: a reports to itself, directly or through others"
  expect refusal("a,A,c,Ann,1\nb,B,a,,1\nc,C,b,Cy,1").starts_with("line 4: c reports to itself")
}

test "a budget is never guessed or rounded" {
  expect refusal("a,A,,Ann,{each("", "lots", "1.005", `"1,500"`)}").contains("the budget should be")
  expect refusal("a,A,,Ann,-1") == "line 2: the budget is negative"
  expect refusal("a,A,,,90000000000000000\nb,B,,,90000000000000000")
    == "line 3: the total budget is too large"
}

test "a dot between thousands isn't taken for a decimal point" {
  amount = each("260.000", "44.500")
  expect refusal("a,A,,Ann,{amount}")
    == "line 2: the budget should be like 85000 or 85000.50, but is \"{amount}\""
}

fn budget_from(amount: Str) -> Money? {
  org = Org.read(header + "a,A,,Ann,\"{amount}\"") catch _ { return none }
  org.start.budgets[0]
}

// Budgets are mostly round, so the amount is a few digits and then some zeros.
test "however an amount is written, it's read exactly or refused" (digits: u16, zeros: u8) {
  cents = Int(digits) * Int(10).pow(Int(zeros % 8))
  (thousands, point) = (each("", ",", ".", " ", "'"), each(".", ","))
  whole = (cents / 100).with_commas().replace(",", thousands)
  has_cents = cents % 100 != 0 or each(true, false)
  read = budget_from(if has_cents { "{whole}{point}{(cents % 100).zero_pad(2)}" } else { whole })

  is_plain = thousands.is_empty() and point == "."
  expect read == Money.units(cents) or (read is none and not is_plain)
}

test "a missing column is named" {
  expect Org.read("id,title,holder,budget\n") fails Problem {
    message: "it has no column called reports_to. It needs id, title, reports_to, holder, budget",
  }
}

test "a column that's needed can't be there twice" {
  expect Org.read(",\nid,title,reports_to,holder,budget,Budget\na,A,,Ann,1,2") fails Problem {
    message: "line 2: more than one column is called budget",
  }
}

test "a row with a cell too many isn't cut short" {
  expect refusal("a,A,,Ann,1,500")
    == "a row has a different number of cells than the header, on line 2"
}

test "no text makes the reader panic" (text: Text) {
  _ = refusal(text)
  _ = Org.read(text) catch _ { return }
}
