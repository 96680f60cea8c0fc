// Cuts text into cells. Each kind of input has its own way, since each can go wrong differently.
//
// - A grid or a list of names, in the paste dialog: `grid_cells`. It has no headings, so the signs
//   in the text say what parts the cells. Its rows are known by name or by order, so empty lines
//   go.
// - What's pasted into a cell: `copied_rows`. It lands by position, so every line is kept. Only
//   tabs part its cells, since "2,5" is one rating.
// - An imported table: `tabbed_table` or `csv_table`. Its comments can have any sign in them, so
//   import_table.stet chooses by the headings. Its rows are numbered, for the preview to refer to.
//
// With commas or semicolons, a grid and a table treat quotation marks alike, and one that opens a
// cell has to close it. With tabs they differ. A grid's are judged all at once, by the clipboard
// reader. That would let one comment change how every other cell is read, so a table's are judged a
// cell at a time.
must not panic

import csv
import unicode
import extra/data_table/clipboard_text
import ./cell_text { is_name }
import ./sheet { Cells, Row }

// The cells are trimmed. A row of empty ones is kept, since it may be a missing form. It fails on
// commas or semicolons that aren't sound CSV.
pub fn grid_cells(text: Str) -> Cells {
  claim terminates

  grid_rows(text)
    .map(row => trimmed(row))
    .filter(row => row.size > 1 or row.any(cell => not cell.is_empty()))
    .filter_map(row => Row.of(row))
}

fn grid_rows(text: Str) -> List<List<Text>> {
  if text.has('\t') { return copied_rows(text) }
  if grid_separator(text) is some(separator) {
    return csv.rows(as_strict_csv(text, separator), separator)
  }

  // Without any ratings it's a list of names, whose spaces don't separate anything.
  has_ratings = text.lines().any(line => line.words().list().count(word => not is_name(word)) >= 2)
  text.lines().map(line => if has_ratings {
    line.words().list().map(word => Text(word))
  } else {
    [Text(line)]
  })
}

fn grid_separator(text: Str) -> csv.Separator? {
  if has_outside_quotes(text, ';') { return ';' }
  if text.has(',') { return ',' }

  // A quote that's left open in the first cell hides every semicolon.
  if text.has(';') and text.bytes.count(byte => byte == '"') % 2 == 1 { ';' } else { none }
}

fn has_outside_quotes(text: Str, sign: u8) -> Bool {
  var is_quoted = false
  for byte in text.bytes {
    if byte == '"' { is_quoted = not is_quoted }
    if byte == sign and not is_quoted { return true }
  }

  false
}

// Returns a row for each line that's been copied from a spreadsheet, even a blank one.
pub fn copied_rows(copied: Str) -> List<List<Text>> {
  text = with_plain_line_ends(copied)
  rows = clipboard_text.read(text)
  if not rows.any(row => row.any(cell => is_between_dittos(cell))) { return rows }
  text.lines().map(line => line.split('\t').list().map(cell => Text(cell)))
}

// Two cells that each have just a quotation mark read as one quoted cell, which would move all the
// ratings after them.
fn is_between_dittos(cell: Str) -> Bool {
  cell.bytes.first() is some('\t' | '\n') and cell.bytes.last() is some('\t' | '\n')
}

// A row of an imported table. `line` is where it starts, since a quoted cell can run over several.
pub data TableRow { line: Int, cells: List<Text> }

// An export often leaves off a row's last cells if they're blank.
pub fn TableRow.at(self, column: Size) -> Text { @cells.get(column) else "" }

fn numbered(take written: List<List<Text>>) -> List<TableRow> {
  var rows = List<TableRow>(), line = 1
  for cells in take written {
    breaks = line_breaks_in(cells)
    rows.push(TableRow { line, cells })
    line += breaks + 1
  }

  rows
}

inline fn line_breaks_in(cells: [Text]) -> Int { cells.join("").bytes.count(byte => byte == '\n') }

// Returns the text that `tabbed_table` and `csv_table` take.
pub fn table_text(pasted: Str) -> Text {
  with_plain_line_ends(pasted.strip_prefix("\u{feff}") else pasted)
}

pub fn tabbed_table(text: Str) -> List<TableRow> { numbered(tabbed_rows(text)) }

// Returns none unless `is_top` accepts the first row that has any text. From then on, it fails on
// text that isn't sound CSV.
pub fn csv_table(
  text: Str,
  separator: csv.Separator,
  is_top: fn([Text]) -> Bool,
) -> List<TableRow>? {
  strict = as_strict_csv(text, separator)
  if not is_top(csv_top_row(strict, separator)) { return none }
  var reader = csv.reader_with_blank_lines(strict, separator)
  numbered(reader.read_all())
}

fn csv_top_row(strict: Str, separator: csv.Separator) -> List<Text> {
  var reader = csv.reader(strict, separator)
  while (reader.next() catch _ { return [] }) {
    if has_text(reader.row) { return reader.row }
  }

  []
}

// Drops the rows that are empty, and trims the others' cells.
pub fn tidied(rows: [TableRow]) -> List<TableRow> {
  rows.filter_map(row => if has_text(row.cells) {
    some(TableRow { line: row.line, cells: trimmed(row.cells) })
  } else {
    none
  })
}

pub fn has_text(cells: [Text]) -> Bool { cells.any(cell => not cell.is_blank()) }

// In a table with tabs, returns the line of the first quoted cell that could as well be two
// comments, with all that lies between them. Usually that includes a tab. But if a row may start
// with a comment, one that ends a line can run into one that starts the next, whose other cells
// land beyond the table's `width`.
pub fn swallowing_line(rows: [TableRow], width: Size, may_start_with_comment: Bool) -> i128? {
  for row in rows {
    beyond = row.cells[min(width, row.cells.size)..].count(cell => not cell.is_blank())
    may_be_two_rows = may_start_with_comment and beyond >= 2
    for column, cell in row.cells {
      if cell.has('\t') or (may_be_two_rows and column > 0 and cell.has('\n')) {
        // It's widened since nothing bounds a row's line, and the sum mustn't overflow.
        return i128(row.line) + line_breaks_in(row.cells[..column])
      }
    }
  }

  none
}

// A blank line is a row of one empty cell. Only a quoted cell can have a tab or a line break in it.
// The ' that keeps a spreadsheet from running a cell is taken off.
fn tabbed_rows(text: Str) -> List<List<Text>> {
  claim terminates

  var done = List<List<Text>>(), row = List<Text>(), rest = text
  loop {
    decreases rest.size

    (cell, after) = quoted_cell(rest) else bare_cell(rest)
    row.push(csv.unescape_formula(cell))
    if after.strip_prefix("\t") is some(more) {
      rest = more
    } else {
      done.push(replace(edit row, []))
      rest = after.strip_prefix("\n") else return done
    }
  }
}

// These two return the text's first cell, and what follows it. A cell is quoted if it begins and
// ends with a quotation mark, and any between them are doubled.
fn quoted_cell(text: Str) -> (Text, Str)? {
  var cell = "", rest = try text.strip_prefix("\"")
  loop {
    (part, some(after)) = rest.cut('"') else return none
    cell.add(part)
    if after.is_empty() or cell_ends.has(after[0]) { return (cell, after) }
    rest = try after.strip_prefix("\"")
    cell.push('"')
  }
}

fn bare_cell(text: Str) -> (Text, Str) {
  end = text.bytes.find_in(cell_ends) else text.size
  (Text(text[..end]), text[end..])
}

const cell_ends = ascii_set("\t\n")

// The rest is shared by grids and tables.
fn with_plain_line_ends(text: Str) -> Text { text.replace("\r\n", "\n").replace("\r", "\n") }

fn trimmed(cells: [Text]) -> List<Text> { cells.map(cell => Text(unicode.trim(cell))) }

fn as_strict_csv(text: Str, separator: csv.Separator) -> Text {
  csv.repair(text, separator, csv.Leniency { quotes: :allow_stray, trim_around_quotes: true })
}

pub fn advice(error: csv.ParseError) -> Text {
  match error.kind {
    // A later cell's opening quote can seem to close the one that was left open.
    :unclosed_quote | :text_after_quote => "A quotation mark isn't closed. Close it, or remove it."
    else => "That can't be read, since {error.kind.message()}."
  }
}
