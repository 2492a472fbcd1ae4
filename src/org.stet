// The organization as it is today, read from a CSV file.
import csv
import unicode
import ./chart { Chart, Money, Person }
import ./lines { Lines, Position }
import ./problem { Problem }

// `holder` is who has the position in the starting chart.
pub data Listing { id: Text, title: Text, holder: Text? }

// Whether this can still be the position that was listed like that, since ids may be given out
// again.
pub fn Listing.is_still(self, was: Listing) -> Bool {
  unicode.name_key(@title) == unicode.name_key(was.title)
    or (@holder is some(name)
      and was.holder is some(old_name)
      and unicode.name_key(name) == unicode.name_key(old_name))
}

pub type Org {
  pub readonly start: Chart,
  pub readonly listings: List<Listing>,
  by_id: Map<Text, Position>,
  name_counts: Tally,
  title_counts: Tally,
}
  claim @start.is_starting()
  claim every id, position in @by_id { position < @listings.size and @listings[position].id == id }

data Row { line: Size, listing: Listing, boss_id: Text, budget: Money }

const columns = ["id", "title", "reports_to", "holder", "budget"]
const separators: List<csv.Separator> = [',', ';', '\t', '|']

// A holder's cell that's one of these, in any case, names nobody.
const vacancy_words = ["", "vacant", "(vacant)", "tbd", "tbh", "-"]

pub fn Org.read(text: Str) -> Org {
  rows = read_rows(text) catch csv.ParseError(e) { fail Problem { message: "{e}" } }
  if rows.is_empty() { fail Problem { message: "it has no positions" } }

  var by_id = Map<Text, Position>(), total: Money = 0
  for position, row in rows {
    invariant every id, at in by_id { at < position and rows[at].listing.id == id }

    if by_id.put(row.listing.id, position) is some(earlier) {
      fail problem_at(row.line, "line {rows[earlier].line} already has the id {row.listing.id}")
    }

    total =
      total.checked_add(row.budget) else fail problem_at(row.line, "the total budget is too large")
  }

  start = Chart {
    lines: link(rows, by_id),
    holders: List.filled_by(rows.size, at => rows[at].listing.holder.map(_ => Person {
      started_in: at,
    })),
    budgets: rows.map(row => row.budget),
  }

  var name_counts = Tally {}, title_counts = Tally {}
  for row in rows {
    title_counts.add(row.listing.title)
    if row.listing.holder is some(name) { name_counts.add(name) }
  }

  Org { start, listings: rows.map(row => row.listing), by_id, name_counts, title_counts }
}

fn problem_at(line: Size, message: Str) -> Problem { Problem { message: "line {line}: {message}" } }

fn read_rows(text: Str) -> List<Row> {
  var reader = csv.reader(text, find_separator(text)), rows = List<Row>()
  headings = read_headings(edit reader)
  for column in columns {
    count = headings.count(heading => heading == column)
    if count > 1 {
      fail problem_at(reader.line, "more than one column is called {column}")
    }

    if count == 0 {
      fail Problem { message: "it has no column called {column}. It needs {columns.join(", ")}" }
    }
  }

  while next_row(edit reader) {
    if reader.row.size != headings.size {
      fail csv.ParseError { line: reader.line, kind: :wrong_cell_count }
    }

    rows.push(read_row(reader.line, headings, reader.row))
  }

  rows
}

// The separator that brings out the most of our columns. Other cells may hold any of the four.
fn find_separator(text: Str) -> csv.Separator {
  best = separators.max_by(separator => {
    var reader = csv.reader(text, separator)
    headings = read_headings(edit reader) catch _ { return 0 }
    columns.count(column => headings.any(heading => heading == column))
  })

  best else panic("there are four separators")
}

fn read_headings(edit reader: csv.Reader) -> List<Text> {
  if not next_row(edit reader) { return [] }
  reader.row.map(heading => unicode.words(heading).join("_").lower_ascii())
}

// Skips empty rows, which a spreadsheet writes as lines of separators.
fn next_row(edit reader: csv.Reader) -> Bool {
  while reader.next() {
    if not reader.row.all(text => text.is_blank()) { return true }
  }

  false
}

fn read_row(line: Size, headings: [Text], cells: [Text]) -> Row {
  id = cell(headings, cells, "id")
  title = cell(headings, cells, "title")
  holder = cell(headings, cells, "holder")
  if id.is_empty() { fail problem_at(line, "the position has no id") }
  if title.is_empty() { fail problem_at(line, "the position has no title") }

  amount = cell(headings, cells, "budget")
  budget = read_amount(amount)
    else fail problem_at(line, "the budget should be like 85000 or 85000.50, but is \"{amount}\"")
  if budget < 0 { fail problem_at(line, "the budget is negative") }

  is_vacant = vacancy_words.has(holder.lower_ascii())
  listing = Listing { id, title, holder: if is_vacant { none } else { holder } }
  Row { line, listing, boss_id: cell(headings, cells, "reports_to"), budget }
}

// In many countries 260.000 means 260,000, so three digits after a dot can't be trusted.
fn read_amount(text: Str) -> Money? {
  if text.cut('.').1 is some(rest) and rest.size == 3 and rest.parse_digits(10) is not none {
    return none
  }

  Money.read(text)
}

// A cell may have line breaks or tabs, but is always shown on one line.
fn cell(headings: [Text], cells: [Text], column: Str) -> Text {
  at = headings.find(column) else panic("the header has every column")
  unicode.words(cells[at]).join(" ")
}

fn link(rows: [Row], by_id: Map<Text, Position>) -> Lines {
  var lines = Lines.new(rows.size)
  for position, row in rows {
    if row.boss_id.is_empty() { continue }
    boss =
      by_id.get(row.boss_id) else fail problem_at(row.line, "no position has the id {row.boss_id}")
    if not lines.set_boss(position, boss) {
      fail problem_at(row.line, "{row.listing.id} reports to itself, directly or through others")
    }
  }

  lines
}

pub fn Org.find(self, id: Str) -> Position? { @by_id.get(id) }

pub fn Org.id(self, position: Position) -> Text { @listings[position].id }

pub fn Org.title(self, position: Position) -> Str { @listings[position].title }

// People who share a name are told apart by the id of the position that they started in.
pub fn Org.name(self, person: Person) -> Text {
  listing = @listings[person.started_in]
  name = listing.holder else panic("a person starts in a filled position")
  @name_counts.tell_apart(name, listing.id)
}

// The title, with the position's id if another has the same one.
pub fn Org.distinct_title(self, position: Position) -> Text {
  @title_counts.tell_apart(@title(position), @id(position))
}

// How often each name or title is used, whatever its case and however its accents are stored.
type Tally { counts: Map<Text, Int> = Map() }

fn Tally.add(edit self, text: Str) { @counts.increment(unicode.name_key(text)) }

fn Tally.tell_apart(self, text: Str, id: Str) -> Text {
  if @counts.get(unicode.name_key(text)) == 1 { text } else { "{text} [{id}]" }
}
