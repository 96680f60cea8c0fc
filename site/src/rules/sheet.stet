// Splits pasted text into cells, finds its totals, and guesses where its names are.
import csv
import unicode
import extra/data_table/clipboard_text
import ./grid { Rating, read_rating }

pub type Row = List<Text> where it.size > 0
pub type Cells = List<Row>

pub data Layout { has_name_row: Bool, has_name_column: Bool, raters_are_columns: Bool = false }

pub const both_edges = Layout { has_name_row: true, has_name_column: true }
pub const no_names = Layout { has_name_row: false, has_name_column: false }

// An empty line is dropped, but a row of empty cells is kept, since it may be a missing form. It
// fails on commas or semicolons that aren't sound CSV.
pub fn split(text: Str) -> Cells {
  claim terminates

  rows = split_rows(text).map(row => row.map(cell => Text(unicode.trim(cell))))
  rows
    .filter(row => row.size > 1 or row.any(cell => not cell.is_empty()))
    .filter_map(row => Row.of(row))
}

fn split_rows(text: Str) -> List<List<Text>> {
  if text.has('\t') { return copied_rows(text) }
  if has_outside_quotes(text, ';') { return split_at(text, ';') }
  if text.has(',') { return split_at(text, ',') }

  // A quote that's left open in the first cell hides every semicolon.
  if text.has(';') and text.bytes.count(byte => byte == '"') % 2 == 1 { return split_at(text, ';') }

  // Without any ratings it's a list of names, whose spaces don't separate anything.
  has_ratings = text.lines().any(line => line.words().list().count(word => not is_name(word)) >= 2)
  text.lines().map(line => if has_ratings {
    line.words().list().map(word => Text(word))
  } else {
    [Text(line)]
  })
}

// Returns a row for each line that's been copied from a spreadsheet, even a blank one.
pub fn copied_rows(copied: Str) -> List<List<Text>> {
  text = copied.replace("\r\n", "\n").replace("\r", "\n")
  rows = clipboard_text.read(text)
  if not rows.any(row => row.any(cell => is_between_dittos(cell))) { return rows }
  text.lines().map(line => line.split('\t').list().map(cell => Text(cell)))
}

// Two cells that each have just a quotation mark read as one quoted cell, which would move all the
// ratings after them.
fn is_between_dittos(cell: Str) -> Bool {
  cell.bytes.first() is some('\t' | '\n') and cell.bytes.last() is some('\t' | '\n')
}

fn has_outside_quotes(text: Str, sign: u8) -> Bool {
  var is_quoted = false
  for byte in text.bytes {
    if byte == '"' { is_quoted = not is_quoted }
    if byte == sign and not is_quoted { return true }
  }

  false
}

fn split_at(text: Str, separator: csv.Separator) -> List<List<Text>> {
  csv.rows(repaired(text, separator), separator)
}

pub fn repaired(text: Str, separator: csv.Separator) -> Text {
  csv.repair(text, separator, csv.Leniency { quotes: :allow_stray, trim_around_quotes: true })
}

pub fn advice(error: csv.ParseError) -> Text {
  match error.kind {
    // A later cell's opening quote can seem to close the one that was left open.
    :unclosed_quote | :text_after_quote => "A quotation mark isn't closed. Close it, or remove it."
    else => "That can't be read, since {error.kind.message()}."
  }
}

// A summary is a row or a column of totals or averages, which is known only by its heading.
pub fn is_summary(heading: Str) -> Bool { heading.lower_ascii() is "total" | "totals" | "average" }

// Returns what's left without the summaries, and their headings.
pub fn without_summaries(rows: [List<Text>], layout: Layout) -> (List<List<Text>>, List<Text>) {
  claim if is_rectangle(rows) { is_rectangle(result.0) }

  top = rows.first() else return ([], [])
  side: List<Text> = rows.map(row => row.first() else "")
  (columns, column_headings) = sort_out(top, layout.has_name_column, side)
  (lines, row_headings) = sort_out(side, layout.has_name_row, top)
  kept = lines.map(line => columns.filter_map(column => rows[line].get(column)))
  (kept.filter(row => not row.is_empty()), column_headings + row_headings)
}

// Returns the positions along one edge that are kept, and the headings of its summaries. The other
// edge is at the first position. It's kept if it has the names, whatever the corner says, but not
// if it was only there to head summaries.
fn sort_out(edge: [Text], other_has_names: Bool, other: [Text]) -> (List<Size>, List<Text>) {
  claim every place in result.0 { place < edge.size }

  other_is_spare =
    other.any(cell => is_summary(cell)) and other.all(cell => cell.is_empty() or is_summary(cell))
  var kept = List<Size>(), headings = List<Text>()
  for place, heading in edge {
    if is_summary(heading) and not (place == 0 and other_has_names) {
      headings.push(heading)
    } else if not (place == 0 and other_is_spare) {
      kept.push(place)
    }
  }

  (kept, headings)
}

pub spec fn is_rectangle(rows: [List<Text>]) -> Bool {
  every row in rows { row.size == rows[0].size > 0 }
}

pub type Guess = sure(Layout) | unsure(Doubt)

// Some numbers along an edge could as well be students' labels as ratings, so the lecturer has to
// choose between the two layouts.
pub data Doubt { numbers: List<Text>, as_labels: Layout, as_ratings: Layout }

pub fn guess_layout(pasted: Cells) -> Guess {
  claim terminates

  cells = without_summaries(pasted, both_edges).0.filter_map(row => Row.of(row))
  top = cells.first() else return :sure(no_names)
  side = cells.map(row => row[0])
  has_name_row = are_names(top[1..])
  as_ratings = Layout {
    has_name_row,
    has_name_column: are_names(if has_name_row { side[1..] } else { side }),
  }

  if as_ratings == both_edges or has_student_numbers(cells) { return :sure(both_edges) }

  (numbers, as_labels) = possible_labels(cells, top, side) else return :sure(as_ratings)
  :unsure(Doubt { numbers, as_labels, as_ratings })
}

// It goes by the majority, so that one mistyped rating doesn't turn its row into names.
fn are_names(cells: [Text]) -> Bool {
  cells.count(cell => is_name(cell)) > cells.count(cell => is_rating(cell))
}

// Student numbers read as ratings, but they run along both edges and dwarf all that's between.
fn has_student_numbers(cells: Cells) -> Bool {
  if not has_matching_edges(cells) { return false }
  least = cells[0][1..].map(cell => hundredths(cell)).min() else return false
  least > 100_00 and cells[1..].all(row => row[1..].all(cell => hundredths(cell) * 10 < least))
}

fn hundredths(cell: Str) -> Int { read_rating(cell)?.units else 0 }

// Numbers may be labels if they match along both edges, or stand out along either. Both lists start
// at the corner.
fn possible_labels(cells: Cells, top: [Text], side: [Text]) -> (List<Text>, Layout)? {
  require cells.size > 0 and top.size > 0 and side.size > 0

  (across, down) = (top[1..], side[1..])
  if not are_names(across) and are_matching(across, down) { return (across.list(), both_edges) }

  highest = cells[1..].flat_map(row => row[1..].filter_map(cell => read_rating(cell))).max()
  is_side = stand_out(side, highest)

  // If both stand out, the labels are along the shorter edge, since the rest is then square.
  if stand_out(top, highest) and not (is_side and top.size > side.size) {
    return (top.list(), Layout { ..both_edges, has_name_column: false })
  }

  if is_side {
    return (side.list(), Layout { ..both_edges, has_name_row: false })
  }

  if stand_out(across, highest) { return (across.list(), both_edges) }
  if stand_out(down, highest) { (down.list(), both_edges) } else { none }
}

// Three or more different numbers stand out if they count up, or are all above `highest`, which is
// the highest rating that's on neither edge.
fn stand_out(edge: [Text], highest: Rating?) -> Bool {
  if edge.first() == "" { return false }
  labels = distinct_labels(edge) else return false
  numbers = labels.filter_map(label => read_rating(label))
  if numbers.size < 3 or numbers.size < labels.size { return false }
  counts_up(numbers) or (highest is some(rating) and numbers.all(number => number > rating))
}

fn counts_up(numbers: [Rating]) -> Bool {
  for index in 1..numbers.size {
    if numbers[index] != numbers[index - 1] + 1 { return false }
  }

  true
}

// Returns true if the top and the side could be the same students' labels.
fn has_matching_edges(cells: Cells) -> Bool {
  top = cells.first() else return false
  are_matching(top[1..], cells[1..].map(row => row[0]))
}

// Either edge may be the raters', which lacks anyone whose form is missing.
fn are_matching(across: [Text], down: [Text]) -> Bool {
  top = distinct_labels(across) else return false
  side = distinct_labels(down) else return false
  side.all(label => top.has(label)) or top.all(label => side.has(label))
}

// Returns none unless there are several labels, all different. An empty cell is only a margin.
fn distinct_labels(cells: [Text]) -> List<Text>? {
  labels = cells.filter(cell => not cell.is_empty())
  sorted = labels.sorted()
  for index in 1..sorted.size {
    if sorted[index - 1] == sorted[index] { return none }
  }

  if labels.size < 2 { none } else { labels }
}

pub fn is_rating(cell: Str) -> Bool { read_rating(cell) is not none }

pub fn is_blank(cell: Str) -> Bool {
  cell.trim().lower_ascii() is "" | "-" | "–" | "—" | "x" | "n/a" | "na"
}

fn is_name(cell: Str) -> Bool { not is_blank(cell) and not is_rating(cell) }
