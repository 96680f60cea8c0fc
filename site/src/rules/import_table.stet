// Reads a pasted table or a CSV file as a class list or a table of forms, whichever its top row
// says. The cells are only trimmed here, and not yet checked.
must not panic

import csv
import unicode
import ./cutting
import ./tabbed

// A row of a class list. A column that's left out reads as blanks.
pub data Listing { line: Int, team: Text, student: Text, id: Text = "", mark: Text = "" }

// A row of a table of forms, which has an entry for each pair of columns.
pub data Submission { line: Int, rater: Text, entries: List<Entry> }
pub data Entry { teammate: Text, rating: Text }

// What's in a table but isn't read: the headings of ignored columns that have something in them,
// and the lines that have something under no heading.
pub data Ignored { columns: List<Text> = [], lines: List<Int> = [] }

// `unpaired` has any heading that's ignored because the other half of its pair is missing. Those
// aren't in Ignored too.
pub type Table =
  | nothing
  | refused(Text)
  | class_list(List<Listing>, Ignored)
  | forms(List<Submission>, Ignored, unpaired: List<Text>)

const unknown_kind = "That top row is neither kind of table. A class list has Team, Student and, optionally, ID and Team mark. A table of forms has Rater, Teammate 1, Rating 1, Teammate 2, Rating 2 and so on."

type Heading = team | student | id | mark | rater | teammate(Int) | rating(Int) | other

// `line` is where the row starts, since a quoted cell can run over several.
data Row { line: Int, cells: List<Text> }

const separators: List<csv.Separator> = ['\t', ',', ';']

pub fn read(pasted: Str) -> Table {
  claim terminates

  text = (pasted.strip_prefix("\u{feff}") else pasted).replace("\r\n", "\n").replace("\r", "\n")
  if text.is_blank() { return :nothing }

  // A comment can have any of these in it, so only the headings can say which one parts the cells.
  // If none fits, it may be that a quotation mark has swallowed some headings between tabs.
  separator =
    separators.first_where(it => is_known(top_row(text, it).map(cell => heading(cell)))) else '\t'
  written = split(text, separator) catch error {
    return :refused("Line {error.line}: {cutting.advice(error)}")
  }

  rows = numbered(written)
  top = rows.first() else return :refused(unknown_kind)
  headings = top.cells.map(cell => heading(cell))
  if separator == '\t' and swallowing_line(written, headings) is some(line) {
    return :refused("Line {line}: A quotation mark there would swallow other cells. Remove it.")
  }

  if not is_known(headings) { return :refused(unknown_kind) }
  is_forms = are_for_forms(headings)
  for column, it in headings {
    if it.is_used(is_forms) and headings[..column].has(it) {
      return :refused("Two columns are headed “{top.cells[column]}”. Rename or remove one.")
    }
  }

  ignored = ignored_in(rows[1..], top, headings.map(it => it.is_used(is_forms)))
  if not is_forms {
    return :class_list(rows[1..].filter_map(row => listing(row, headings)), ignored)
  }

  numbers = pairs(headings)
  :forms(
    rows[1..].filter_map(row => submission(row, headings, numbers)),
    ignored,
    top.cells.filter(cell => is_unpaired(heading(cell), numbers)),
  )
}

fn heading(cell: Str) -> Heading {
  key = unicode.name_key(cell)
  if number_after(key, "teammate") is some(number) { return :teammate(number) }
  if number_after(key, "rating") is some(number) { return :rating(number) }
  match key {
    "team" => :team
    "student" => :student
    "id" => :id
    "team mark" => :mark
    "rater" => :rater
    else => :other
  }
}

fn number_after(key: Str, word: Str) -> Int? {
  (try key.strip_prefix(word)).trim().parse_digits(10)
}

fn is_known(headings: [Heading]) -> Bool {
  (headings.has(:team) and headings.has(:student)) or are_for_forms(headings)
}

fn are_for_forms(headings: [Heading]) -> Bool { headings.has(:rater) and pairs(headings).size >= 2 }

// Returns the numbers that both a teammate's column and a rating's have.
fn pairs(headings: [Heading]) -> List<Int> {
  headings.filter_map(it => match it {
    :teammate(number) if headings.has(:rating(number)) => some(number)
    else => none
  })
}

table Heading.is_used(self, is_forms: Bool) -> Bool {
  :team or :student or :id or :mark    | false => true
  :rater or :teammate(_) or :rating(_) | true  => true
  _                                    | _     => false
}

fn is_unpaired(it: Heading, numbers: [Int]) -> Bool {
  it is :teammate(number) | :rating(number) and not numbers.has(number)
}

fn ignored_in(rows: [Row], top: Row, is_used: [Bool]) -> Ignored {
  proved require is_used.size == top.cells.size

  // Whatever isn't under a heading that's used is reported, by its heading or else by its line.
  claim every row in rows {
    every column, cell in row.cells {
      cell == ""
        or if top.at(column) == "" {
          result.lines.has(row.line)
        } else {
          is_used[column] or result.columns.has(top.at(column))
        }
    }
  }

  var columns = List<Text>()
  for column, name in top.cells {
    invariant every earlier, it in top.cells[..column] {
      it == "" or is_used[earlier] or columns.has(it) or every row in rows { row.at(earlier) == "" }
    }

    if name == "" or is_used[column] or columns.has(name) { continue }
    if rows.any(row => row.at(column) != "") { columns.push(name) }
  }

  Ignored { columns, lines: rows.filter(row => row.has_unheaded_text(top)).map(row => row.line) }
}

fn Row.has_unheaded_text(self, top: Row) -> Bool {
  for column, cell in @cells {
    if cell != "" and top.at(column) == "" { return true }
  }

  false
}

// These two return none for a row that's empty in every column that matters.
fn listing(row: Row, headings: [Heading]) -> Listing? {
  found = Listing {
    line: row.line,
    team: row.under(:team, headings),
    student: row.under(:student, headings),
    id: row.under(:id, headings),
    mark: row.under(:mark, headings),
  }

  if found == (Listing { line: row.line, team: "", student: "" }) { none } else { found }
}

fn submission(row: Row, headings: [Heading], numbers: [Int]) -> Submission? {
  rater = row.under(:rater, headings)
  entries = numbers.map(number => Entry {
    teammate: row.under(:teammate(number), headings),
    rating: row.under(:rating(number), headings),
  })

  if rater == "" and entries.all(it => it.teammate == "" and it.rating == "") { return none }
  Submission { line: row.line, rater, entries }
}

fn Row.under(self, wanted: Heading, headings: [Heading]) -> Text {
  @at(headings.find(wanted) else return "")
}

// An export often leaves off a row's last cells if they're blank.
fn Row.at(self, column: Size) -> Text { @cells.get(column) else "" }

// Returns the line of the first quoted cell that could as well be two comments, with all that lies
// between them. Usually that includes a tab. But if the first column is ignored, a comment that
// ends one line can run into one that starts the next, whose other cells land beyond the headings.
fn swallowing_line(written: [List<Text>], headings: [Heading]) -> Int? {
  may_start_with_comment = headings.first()?.is_used(are_for_forms(headings)) == false
  for row, cells in written {
    beyond = cells[min(headings.size, cells.size)..].count(cell => not cell.is_blank())
    may_be_two_rows = may_start_with_comment and beyond >= 2
    for column, cell in cells {
      if cell.has('\t') or (may_be_two_rows and column > 0 and cell.has('\n')) {
        earlier = written[..row].flat_map(it => it) + cells[..column]
        return row + 1 + earlier.join("").bytes.count(byte => byte == '\n')
      }
    }
  }

  none
}

fn top_row(text: Str, separator: csv.Separator) -> List<Text> {
  if separator == '\t' {
    return tabbed.rows(text).first_where(row => has_text(row)) else []
  }

  repaired = cutting.repaired(text, separator)
  var reader = csv.reader(repaired, separator)
  while (reader.next() catch _ { return [] }) {
    if has_text(reader.row) { return reader.row }
  }

  []
}

fn split(text: Str, separator: csv.Separator) -> List<List<Text>> {
  if separator == '\t' { return tabbed.rows(text) }

  repaired = cutting.repaired(text, separator)
  var reader = csv.reader_with_blank_lines(repaired, separator)
  reader.read_all()
}

// Returns the rows that aren't empty.
fn numbered(written: [List<Text>]) -> List<Row> {
  var rows = List<Row>(), line = 1
  for cells in written {
    if has_text(cells) {
      rows.push(Row { line, cells: cells.map(cell => Text(unicode.trim(cell))) })
    }

    line += cells.join("").bytes.count(byte => byte == '\n') + 1
  }

  rows
}

fn has_text(cells: [Text]) -> Bool { cells.any(cell => not cell.is_blank()) }
