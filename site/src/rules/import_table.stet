// Reads a pasted table or a CSV file as a class list or a table of forms, whichever its top row
// says. The cells are only trimmed here, and not yet checked.
must not panic

import csv
import unicode
import ./cutting { TableRow }

// A row of a class list. A column that's left out reads as blanks.
pub data Listing { line: Int, team: Text, student: Text, id: Text = "", mark: Text = "" }

// A row of a table of forms, which has an entry for each pair of columns.
pub data Submission { line: Int, rater: Text, entries: List<Entry> }
pub data Entry { teammate: Text, rating: Text }

// What's in a table but isn't read. Columns are given by their headings.
pub data Ignored {
  // The spare columns that have something in them.
  spares: List<Text> = [],
  // The Teammate and Rating columns that have no partner, even if they're empty.
  half_pairs: List<Text> = [],
  // The lines that have something under no heading.
  lines: List<Int> = [],
}

pub type Table =
  | nothing
  | refused(Text)
  | class_list(List<Listing>, Ignored)
  | forms(List<Submission>, Ignored)

const unknown_kind = "That top row is neither kind of table. A class list has Team, Student and, optionally, ID and Team mark. A table of forms has Rater, Teammate 1, Rating 1, Teammate 2, Rating 2 and so on."

type Heading = team | student | id | mark | rater | teammate(Int) | rating(Int) | other

// Only a used column is read. Half a pair was meant for a form, though, so unlike a spare column it
// can't be repeated, and isn't expected to hold comments.
type Role = used | half_pair | spare

data Refusal { reason: Text }

const csv_separators: List<csv.Separator> = [',', ';']

pub fn read(pasted: Str) -> Table {
  claim terminates

  text = cutting.table_text(pasted)
  if text.is_blank() { return :nothing }
  read_rows(cutting.tidied(cut(text))) catch refusal { :refused(refusal.reason) }
}

// Cuts the text in the first way that gives it a known top row.
fn cut(text: Str) -> List<TableRow> {
  tabbed = cutting.tabbed_table(text)
  headings = headings_in(tabbed.first_where(row => cutting.has_text(row.cells))?.cells else [])
  if is_known(headings) {
    check_quotation_marks(tabbed, headings)
    return tabbed
  }

  for separator in csv_separators {
    found = cutting.csv_table(text, separator, top => is_known(headings_in(top))) catch error {
      fail Refusal { reason: "Line {error.line}: {cutting.advice(error)}" }
    }

    if found is some(rows) { return rows }
  }

  // It's refused either way. But a quotation mark may have swallowed some headings between tabs,
  // and then that's what she has to mend.
  check_quotation_marks(tabbed, headings)
  fail Refusal { reason: unknown_kind }
}

fn check_quotation_marks(tabbed: [TableRow], headings: [Heading]) {
  if headings.is_empty() { return }
  may_start_with_comment = roles_of(headings)[0] == :spare
  line = cutting.swallowing_line(tabbed, headings.size, may_start_with_comment) else return
  fail Refusal {
    reason: "Line {line}: A quotation mark there would swallow other cells. Remove it.",
  }
}

fn read_rows(rows: [TableRow]) -> Table {
  top = rows.first() else fail Refusal { reason: unknown_kind }
  headings = headings_in(top.cells)
  roles = roles_of(headings)
  for column, it in headings {
    if roles[column] != :spare and headings[..column].has(it) {
      fail Refusal { reason: "Two columns are headed “{top.cells[column]}”. Rename or remove one." }
    }
  }

  ignored = ignored_in(rows[1..], top, roles)
  if not are_for_forms(headings) {
    return :class_list(rows[1..].filter_map(row => listing(row, headings)), ignored)
  }

  numbers = pairs(headings)
  :forms(rows[1..].filter_map(row => submission(row, headings, numbers)), ignored)
}

fn headings_in(top: [Text]) -> List<Heading> { top.map(cell => heading(cell)) }

fn heading(cell: Str) -> Heading {
  key = unicode.name_key(cell)
  if number_after(key, "teammate") is some(number) { return :teammate(number) }
  if number_after(key, "rating") is some(number) { return :rating(number) }
  match key {
    "team" => :team
    "student" => :student
    "id" => :id
    "team mark" => :mark
    "rater" => :rater
    else => :other
  }
}

fn number_after(key: Str, word: Str) -> Int? {
  (try key.strip_prefix(word)).trim().parse_digits(10)
}

fn is_known(headings: [Heading]) -> Bool {
  (headings.has(:team) and headings.has(:student)) or are_for_forms(headings)
}

fn are_for_forms(headings: [Heading]) -> Bool { headings.has(:rater) and pairs(headings).size >= 2 }

// Returns the numbers that both a teammate's column and a rating's have.
fn pairs(headings: [Heading]) -> List<Int> {
  headings.filter_map(it => match it {
    :teammate(number) if headings.has(:rating(number)) => some(number)
    else => none
  })
}

fn roles_of(headings: [Heading]) -> List<Role> {
  (is_forms, numbers) = (are_for_forms(headings), pairs(headings))
  headings.map(it => match it {
    :team | :student | :id | :mark if not is_forms => Role.used
    :rater if is_forms => :used
    :teammate(number) | :rating(number) if is_forms => if numbers.has(number) {
      :used
    } else {
      :half_pair
    }
    else => :spare
  })
}

fn ignored_in(rows: [TableRow], top: TableRow, roles: [Role]) -> Ignored {
  proved require roles.size == top.cells.size

  // Whatever isn't under a heading that's used is reported, by its heading or else by its line.
  claim every row in rows {
    every column, cell in row.cells {
      cell == ""
        or if top.at(column) == "" {
          result.lines.has(row.line)
        } else {
          match roles[column] {
            :used => true
            :half_pair => result.half_pairs.has(top.at(column))
            :spare => result.spares.has(top.at(column))
          }
        }
    }
  }

  var spares = List<Text>(), half_pairs = List<Text>()
  for column, name in top.cells {
    invariant every earlier, it in top.cells[..column] {
      match roles[earlier] {
        :used => true
        :half_pair => half_pairs.has(it)
        :spare => it == "" or spares.has(it) or every row in rows { row.at(earlier) == "" }
      }
    }

    if roles[column] == :half_pair { half_pairs.push(name) }
    if roles[column] != :spare or name == "" or spares.has(name) { continue }
    if rows.any(row => row.at(column) != "") { spares.push(name) }
  }

  lines = rows.filter(row => has_unheaded_text(row, top)).map(row => row.line)
  Ignored { spares, half_pairs, lines }
}

fn has_unheaded_text(row: TableRow, top: TableRow) -> Bool {
  for column, cell in row.cells {
    if cell != "" and top.at(column) == "" { return true }
  }

  false
}

// These two return none for a row that's empty in every column that matters.
fn listing(row: TableRow, headings: [Heading]) -> Listing? {
  found = Listing {
    line: row.line,
    team: cell_under(:team, row, headings),
    student: cell_under(:student, row, headings),
    id: cell_under(:id, row, headings),
    mark: cell_under(:mark, row, headings),
  }

  if found == (Listing { line: row.line, team: "", student: "" }) { none } else { found }
}

fn submission(row: TableRow, headings: [Heading], numbers: [Int]) -> Submission? {
  rater = cell_under(:rater, row, headings)
  entries = numbers.map(number => Entry {
    teammate: cell_under(:teammate(number), row, headings),
    rating: cell_under(:rating(number), row, headings),
  })

  if rater == "" and entries.all(it => it.teammate == "" and it.rating == "") { return none }
  Submission { line: row.line, rater, entries }
}

fn cell_under(wanted: Heading, row: TableRow, headings: [Heading]) -> Text {
  row.at(headings.find(wanted) else return "")
}
