// Reads a pasted table or a CSV file as a class list or a table of forms, whichever its top row
// says. The cells are only trimmed here, and not yet checked.
must not panic

import csv
import unicode
import ./cutting { TableRow }

// A row of a class list. A column that's left out reads as blanks.
pub data Listing { line: Int, team: Text, student: Text, id: Text = "", mark: Text = "" }

// A row of a table of forms, which has an entry for each pair of columns.
pub data Submission { line: Int, rater: Text, entries: List<Entry> }
pub data Entry { teammate: Text, rating: Text }

// What's in a table but isn't read: the headings of ignored columns that have something in them,
// and the lines that have something under no heading.
pub data Ignored { columns: List<Text> = [], lines: List<Int> = [] }

// `unpaired` has any heading that's ignored because the other half of its pair is missing. Those
// aren't in Ignored too.
pub type Table =
  | nothing
  | refused(Text)
  | class_list(List<Listing>, Ignored)
  | forms(List<Submission>, Ignored, unpaired: List<Text>)

const unknown_kind = "That top row is neither kind of table. A class list has Team, Student and, optionally, ID and Team mark. A table of forms has Rater, Teammate 1, Rating 1, Teammate 2, Rating 2 and so on."

type Heading = team | student | id | mark | rater | teammate(Int) | rating(Int) | other

data Refusal { reason: Text }

const csv_separators: List<csv.Separator> = [',', ';']

pub fn read(pasted: Str) -> Table {
  claim terminates

  text = cutting.table_text(pasted)
  if text.is_blank() { return :nothing }
  read_rows(cutting.tidied(cut(text))) catch refusal { :refused(refusal.reason) }
}

// Cuts the text in the first way that gives it a known top row.
fn cut(text: Str) -> List<TableRow> {
  tabbed = cutting.tabbed_table(text)
  headings = headings_in(tabbed.first_where(row => cutting.has_text(row.cells))?.cells else [])
  if is_known(headings) {
    check_quotation_marks(tabbed, headings)
    return tabbed
  }

  for separator in csv_separators {
    found = cutting.csv_table(text, separator, top => is_known(headings_in(top))) catch error {
      fail Refusal { reason: "Line {error.line}: {cutting.advice(error)}" }
    }

    if found is some(rows) { return rows }
  }

  // It's refused either way. But a quotation mark may have swallowed some headings between tabs,
  // and then that's what she has to mend.
  check_quotation_marks(tabbed, headings)
  fail Refusal { reason: unknown_kind }
}

fn check_quotation_marks(tabbed: [TableRow], headings: [Heading]) {
  first = headings.first() else return
  may_start_with_comment = not first.is_used(are_for_forms(headings))
  line = cutting.swallowing_line(tabbed, headings.size, may_start_with_comment) else return
  fail Refusal {
    reason: "Line {line}: A quotation mark there would swallow other cells. Remove it.",
  }
}

fn read_rows(rows: [TableRow]) -> Table {
  top = rows.first() else fail Refusal { reason: unknown_kind }
  headings = headings_in(top.cells)
  is_forms = are_for_forms(headings)
  for column, it in headings {
    if it.is_used(is_forms) and headings[..column].has(it) {
      fail Refusal { reason: "Two columns are headed “{top.cells[column]}”. Rename or remove one." }
    }
  }

  ignored = ignored_in(rows[1..], top, headings.map(it => it.is_used(is_forms)))
  if not is_forms {
    return :class_list(rows[1..].filter_map(row => listing(row, headings)), ignored)
  }

  numbers = pairs(headings)
  :forms(
    rows[1..].filter_map(row => submission(row, headings, numbers)),
    ignored,
    top.cells.filter(cell => is_unpaired(heading(cell), numbers)),
  )
}

fn headings_in(top: [Text]) -> List<Heading> { top.map(cell => heading(cell)) }

fn heading(cell: Str) -> Heading {
  key = unicode.name_key(cell)
  if number_after(key, "teammate") is some(number) { return :teammate(number) }
  if number_after(key, "rating") is some(number) { return :rating(number) }
  match key {
    "team" => :team
    "student" => :student
    "id" => :id
    "team mark" => :mark
    "rater" => :rater
    else => :other
  }
}

fn number_after(key: Str, word: Str) -> Int? {
  (try key.strip_prefix(word)).trim().parse_digits(10)
}

fn is_known(headings: [Heading]) -> Bool {
  (headings.has(:team) and headings.has(:student)) or are_for_forms(headings)
}

fn are_for_forms(headings: [Heading]) -> Bool { headings.has(:rater) and pairs(headings).size >= 2 }

// Returns the numbers that both a teammate's column and a rating's have.
fn pairs(headings: [Heading]) -> List<Int> {
  headings.filter_map(it => match it {
    :teammate(number) if headings.has(:rating(number)) => some(number)
    else => none
  })
}

table Heading.is_used(self, is_forms: Bool) -> Bool {
  :team or :student or :id or :mark    | false => true
  :rater or :teammate(_) or :rating(_) | true  => true
  _                                    | _     => false
}

fn is_unpaired(it: Heading, numbers: [Int]) -> Bool {
  it is :teammate(number) | :rating(number) and not numbers.has(number)
}

fn ignored_in(rows: [TableRow], top: TableRow, is_used: [Bool]) -> Ignored {
  proved require is_used.size == top.cells.size

  // Whatever isn't under a heading that's used is reported, by its heading or else by its line.
  claim every row in rows {
    every column, cell in row.cells {
      cell == ""
        or if top.at(column) == "" {
          result.lines.has(row.line)
        } else {
          is_used[column] or result.columns.has(top.at(column))
        }
    }
  }

  var columns = List<Text>()
  for column, name in top.cells {
    invariant every earlier, it in top.cells[..column] {
      it == "" or is_used[earlier] or columns.has(it) or every row in rows { row.at(earlier) == "" }
    }

    if name == "" or is_used[column] or columns.has(name) { continue }
    if rows.any(row => row.at(column) != "") { columns.push(name) }
  }

  Ignored { columns, lines: rows.filter(row => has_unheaded_text(row, top)).map(row => row.line) }
}

fn has_unheaded_text(row: TableRow, top: TableRow) -> Bool {
  for column, cell in row.cells {
    if cell != "" and top.at(column) == "" { return true }
  }

  false
}

// These two return none for a row that's empty in every column that matters.
fn listing(row: TableRow, headings: [Heading]) -> Listing? {
  found = Listing {
    line: row.line,
    team: cell_under(:team, row, headings),
    student: cell_under(:student, row, headings),
    id: cell_under(:id, row, headings),
    mark: cell_under(:mark, row, headings),
  }

  if found == (Listing { line: row.line, team: "", student: "" }) { none } else { found }
}

fn submission(row: TableRow, headings: [Heading], numbers: [Int]) -> Submission? {
  rater = cell_under(:rater, row, headings)
  entries = numbers.map(number => Entry {
    teammate: cell_under(:teammate(number), row, headings),
    rating: cell_under(:rating(number), row, headings),
  })

  if rater == "" and entries.all(it => it.teammate == "" and it.rating == "") { return none }
  Submission { line: row.line, rater, entries }
}

fn cell_under(wanted: Heading, row: TableRow, headings: [Heading]) -> Text {
  row.at(headings.find(wanted) else return "")
}
