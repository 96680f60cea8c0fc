// Cuts pasted text into cells.
must not panic

import csv
import unicode
import extra/data_table/clipboard_text
import ./cell_text { is_name }
import ./sheet { Cells, Row }

// An empty line is dropped, but a row of empty cells is kept, since it may be a missing form. It
// fails on commas or semicolons that aren't sound CSV.
pub fn grid_cells(text: Str) -> Cells {
  claim terminates

  rows = split_rows(text).map(row => row.map(cell => Text(unicode.trim(cell))))
  rows
    .filter(row => row.size > 1 or row.any(cell => not cell.is_empty()))
    .filter_map(row => Row.of(row))
}

fn split_rows(text: Str) -> List<List<Text>> {
  if text.has('\t') { return copied_rows(text) }
  if has_outside_quotes(text, ';') { return split_at(text, ';') }
  if text.has(',') { return split_at(text, ',') }

  // A quote that's left open in the first cell hides every semicolon.
  if text.has(';') and text.bytes.count(byte => byte == '"') % 2 == 1 { return split_at(text, ';') }

  // Without any ratings it's a list of names, whose spaces don't separate anything.
  has_ratings = text.lines().any(line => line.words().list().count(word => not is_name(word)) >= 2)
  text.lines().map(line => if has_ratings {
    line.words().list().map(word => Text(word))
  } else {
    [Text(line)]
  })
}

// Returns a row for each line that's been copied from a spreadsheet, even a blank one.
pub fn copied_rows(copied: Str) -> List<List<Text>> {
  text = copied.replace("\r\n", "\n").replace("\r", "\n")
  rows = clipboard_text.read(text)
  if not rows.any(row => row.any(cell => is_between_dittos(cell))) { return rows }
  text.lines().map(line => line.split('\t').list().map(cell => Text(cell)))
}

// Two cells that each have just a quotation mark read as one quoted cell, which would move all the
// ratings after them.
fn is_between_dittos(cell: Str) -> Bool {
  cell.bytes.first() is some('\t' | '\n') and cell.bytes.last() is some('\t' | '\n')
}

fn has_outside_quotes(text: Str, sign: u8) -> Bool {
  var is_quoted = false
  for byte in text.bytes {
    if byte == '"' { is_quoted = not is_quoted }
    if byte == sign and not is_quoted { return true }
  }

  false
}

fn split_at(text: Str, separator: csv.Separator) -> List<List<Text>> {
  csv.rows(repaired(text, separator), separator)
}

pub fn repaired(text: Str, separator: csv.Separator) -> Text {
  csv.repair(text, separator, csv.Leniency { quotes: :allow_stray, trim_around_quotes: true })
}

pub fn advice(error: csv.ParseError) -> Text {
  match error.kind {
    // A later cell's opening quote can seem to close the one that was left open.
    :unclosed_quote | :text_after_quote => "A quotation mark isn't closed. Close it, or remove it."
    else => "That can't be read, since {error.kind.message()}."
  }
}
