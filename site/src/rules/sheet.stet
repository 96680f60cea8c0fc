// Splits pasted text into cells, and guesses where its names are.
import csv
import unicode
import extra/data_table/clipboard_text
import ./grid { read_rating }

pub type Cells = List<List<Text>>

pub data Layout { has_name_row: Bool, has_name_column: Bool, raters_are_columns: Bool = false }

// An empty line is dropped, but a row of empty cells is kept, since it may be a missing form.
pub fn split(text: Str) -> Cells {
  rows = split_rows(text).map(row => row.map(cell => Text(unicode.trim(cell))))
  rows.filter(row => row.size > 1 or row.any(cell => not cell.is_empty()))
}

fn split_rows(text: Str) -> Cells {
  if text.has('\t') { return clipboard_text.read(text) }
  if text.has(';') { return split_at(text, ';') }
  if text.has(',') { return split_at(text, ',') }

  // Without any ratings it's a list of names, whose spaces don't separate anything.
  has_ratings = text.lines().any(line => line.words().list().count(word => not is_name(word)) >= 2)
  text.lines().map(line => if has_ratings {
    line.words().list().map(word => Text(word))
  } else {
    [Text(line)]
  })
}

fn split_at(text: Str, separator: csv.Separator) -> Cells {
  csv.rows(csv.repair(text, separator), separator) catch _ { [[Text(text)]] }
}

pub fn guess_layout(cells: Cells) -> Layout {
  top = cells.first() else return Layout { has_name_row: false, has_name_column: false }
  side = cells.map(row => row[0])
  if are_student_numbers(top[1..], side[1..]) {
    return Layout { has_name_row: true, has_name_column: true }
  }

  has_name_row = are_names(top[1..])
  Layout { has_name_row, has_name_column: are_names(if has_name_row { side[1..] } else { side }) }
}

// It goes by the majority, so that one mistyped rating doesn't turn its row into names.
fn are_names(cells: [Text]) -> Bool {
  cells.count(cell => is_name(cell)) > cells.count(cell => is_rating(cell))
}

// Student numbers read as ratings, but they're large and distinct, and run along both edges.
fn are_student_numbers(top: [Text], side: [Text]) -> Bool {
  side.size >= 2
    and Set.of(top).size == top.size
    and side.all(cell => top.has(cell))
    and top.all(cell => (read_rating(cell) else 0) > 100)
}

pub fn is_rating(cell: Str) -> Bool { read_rating(cell) is not none }

pub fn is_blank(cell: Str) -> Bool {
  cell.trim().lower_ascii() is "" | "-" | "–" | "—" | "x" | "n/a" | "na"
}

fn is_name(cell: Str) -> Bool { not is_blank(cell) and not is_rating(cell) }
