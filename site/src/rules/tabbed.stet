// Cuts a table with tabs into cells, and judges each cell's quotation marks on their own.
// extra/data_table/clipboard_text judges the whole text at once, so there one comment can change
// how every other cell is read.
must not panic

import csv

// Lines end in "\n", and a blank one is a row of one empty cell. Only a quoted cell can have a tab
// or a line break in it. The ' that keeps a spreadsheet from running a cell is taken off.
pub fn rows(text: Str) -> List<List<Text>> {
  claim terminates

  var done = List<List<Text>>(), row = List<Text>(), rest = text
  loop {
    decreases rest.size

    (cell, after) = quoted_cell(rest) else bare_cell(rest)
    row.push(csv.unescape_formula(cell))
    if after.strip_prefix("\t") is some(more) {
      rest = more
    } else {
      done.push(replace(edit row, []))
      rest = after.strip_prefix("\n") else return done
    }
  }
}

// These two return the text's first cell, and what follows it. A cell is quoted if it begins and
// ends with a quotation mark, and any between them are doubled.
fn quoted_cell(text: Str) -> (Text, Str)? {
  var cell = "", rest = try text.strip_prefix("\"")
  loop {
    (part, some(after)) = rest.cut('"') else return none
    cell.add(part)
    if after.is_empty() or cell_ends.has(after[0]) { return (cell, after) }
    rest = try after.strip_prefix("\"")
    cell.push('"')
  }
}

fn bare_cell(text: Str) -> (Text, Str) {
  end = text.bytes.find_in(cell_ends) else text.size
  (Text(text[..end]), text[end..])
}

const cell_ends = ascii_set("\t\n")
