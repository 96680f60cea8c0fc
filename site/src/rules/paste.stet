// Reads a team's ratings from pasted cells. It's told where the names are, and refuses a row that
// it can't place.
must not panic

import ./cell_text
import ./footing { max_members }
import ./grid { Grid, Rating, read_rating }
import ./names { are_distinct, is_roster, is_same_name }
import ./sheet { Cells, Layout, is_rectangle }
import ./summaries { is_summary, without_summaries }

// `members` is none if the cells had no names. `left_out` has the headings of any totals or
// averages.
pub data Pasted { members: List<Text>?, grid: Grid, left_out: List<Text> = [] }

pub type Problem =
  | too_few
  | too_many(Int)
  | short_row(Int)
  | short_top(Text)
  | not_square(rows: Int, columns: Int)
  | blank_name
  | repeated_name(Text)
  | unknown_rater(Text)
  | not_a_rating(Text)

pub fn Problem.message(self) -> Text {
  match self {
    :too_few => "A team needs at least two students."
    :too_many(count) =>
      "That's {count} students, and a team can have up to {max_members}. Paste one team at a time."
    :short_row(row) =>
      "Row {row} is shorter than the others. Put a dash wherever a rating is missing."
    :short_top(first) => "The top row is one cell short. If “{first}” is a student, start that row with a dash for the corner. If not, remove the last cell of the other rows."
    :not_square(rows, columns) => "The grid isn't square: it has {rows.with_noun("row", "rows")} of ratings and {columns.with_noun("column", "columns")}. Put dashes for a missing form, or give names along both edges."
    :blank_name => "Some ratings have no name beside them."
    :repeated_name(name) =>
      "“{name}” appears twice along one edge. Give each student a different name."
    :unknown_rater(name) =>
      "“{name}” gave ratings, but isn't among those who were rated. Check the spelling."
    :not_a_rating(cell) => cell_text.not_a_rating(cell)
  }
}

type Rows = List<List<Text>>

// A list of names is none if that edge doesn't have any.
type Table { row_names: List<Text>?, column_names: List<Text>?, body: Rows, width: Size }
  claim every row in @body { row.size == @width }
  claim if @row_names is some(names) { names.size == @body.size }
  claim if @column_names is some(names) { names.size == @width }

pub fn read(cells: Cells, layout: Layout) -> Pasted {
  claim terminates
  claim if succeeds { result.is_sound() }

  // A margin can hide the headings, and a summary can run on into a margin.
  (rows, left_out) = without_summaries(without_margins(evened(cells, layout), layout), layout)
  var table = take_names_off(without_margins(rows, layout), layout)
  if layout.raters_are_columns { table = table.transposed() }
  Pasted { ..table.read_team(), left_out }
}

spec fn Pasted.is_sound(self) -> Bool {
  @grid.uses_every_form()
    and @grid.forms.size >= 2
    and if @members is some(names) { is_roster(names) and names.size == @grid.forms.size }
}

fn Table.read_team(self) -> Pasted {
  claim if succeeds { result.is_sound() }
  claim if succeeds {
    result.members == if @column_names is none { @row_names } else { @column_names }
  }

  // Each cell becomes the rating by its row's student of its column's, and nothing else does.
  claim if succeeds and @width > 0 {
    every index, row in @body {
      any rater, form in result.grid.forms {
        @is_row_of(index, rater) and is_read_from(form.ratings, row)
      }
    }
  }

  claim if succeeds {
    every rater, form in result.grid.forms {
      every rating in form.ratings { rating is none }
        or any index in 0..@body.size { @is_row_of(index, rater) }
    }
  }

  members = if @column_names is none { @row_names } else { @column_names }
  size = members?.size else @width
  if size < 2 { fail Problem.too_few }
  if size > max_members { fail Problem.too_many(size) }
  check_names(@column_names else [])
  check_names(@row_names else [])

  rows = @in_order(size).map(row => read_row(row))
  Pasted { members, grid: Grid.of(rows) else never }
}

// A row is known by its name if both edges have names, and otherwise by its position.
spec fn Table.is_row_of(self, index: Int, rater: Int) -> Bool {
  (some(raters), some(members)) = (@row_names, @column_names) else return index == rater
  raters.get(index) is some(name)
    and members.get(rater) is some(member)
    and is_same_name(member, name)
}

spec fn is_read_from(ratings: [Rating?], row: [Text]) -> Bool {
  ratings.size == row.size and every member, cell in row {
    if cell_text.is_blank(cell) {
      ratings[member] is none
    } else {
      ratings[member] is not none and ratings[member] == read_rating(cell)
    }
  }
}

// Gives every row the same width. A row with ratings can't be short, since there's no telling which
// of them is missing. A row of totals can be any length, so only its heading is kept.
fn evened(pasted: Cells, layout: Layout) -> Rows {
  claim if succeeds { is_rectangle(result) }

  var cells = copy pasted
  for index, edit row in cells {
    if is_summary(row[0]) and not (index == 0 and layout.has_name_row) { row = [row[0]] }
  }

  width = cells.map(row => row.size).max() else 0
  var rows = Rows()
  for index, row in cells {
    invariant every done in rows { done.size == width > 0 }

    lacking = width - row.size
    padding = List.filled(lacking, Text(""))
    if index == 0 and layout.has_name_row {
      may_lack_corner = lacking == 1 and layout.has_name_column and not row[0].is_empty()

      // Unless the first name is a rater's, it could be the corner itself, such as "Rater".
      first = row.first_where(cell => not is_summary(cell)) else row[0]
      if may_lack_corner and not cells[1..].any(other => is_same_name(other[0], first)) {
        fail Problem.short_top(first)
      }

      rows.push(if may_lack_corner { padding + row } else { row + padding })
      continue
    }

    has_ratings = not is_summary(row[0])
      and row[if layout.has_name_column { 1 } else { 0 }..].any(
        cell => not cell_text.is_blank(cell)
      )
    is_trimmed = lacking == 1 and index == cells.size - 1 and may_end_blank(row, rows, layout)
    if has_ratings and lacking > 0 and not is_trimmed { fail Problem.short_row(index + 1) }
    rows.push(row + padding)
  }

  rows
}

// The very last cell is often trimmed away if it's blank. That's only assumed where it's a
// self-rating, or in a margin.
fn may_end_blank(last_row: sheet.Row, above: Rows, layout: Layout) -> Bool {
  if not layout.has_name_row { return true }
  last_name = above.first()?.last() else return false
  if not layout.has_name_column { return not is_summary(last_name) }
  last_name.is_empty() or is_same_name(last_name, last_row[0])
}

// Drops the empty rows and columns that come of selecting too much, where names make that safe.
fn without_margins(cells: Rows, layout: Layout) -> Rows {
  proved require is_rectangle(cells)
  claim is_rectangle(result)

  rows = if layout.has_name_column { without_empty_rows(cells) } else { cells }
  if layout.has_name_row { flipped(without_empty_rows(flipped(rows))) } else { rows }
}

fn without_empty_rows(cells: Rows) -> Rows {
  claim if is_rectangle(cells) { is_rectangle(result) }

  cells.filter(row => row.any(cell => not cell.is_empty()))
}

fn flipped(cells: Rows) -> Rows {
  proved require is_rectangle(cells)
  claim is_rectangle(result)

  List.filled_by(cells.first()?.size else 0, column => cells.map(row => row[column]))
}

fn take_names_off(cells: Rows, layout: Layout) -> Table {
  proved require is_rectangle(cells)

  first_row = cells.first() else fail Problem.too_few
  top = if layout.has_name_row { 1 } else { 0 }
  left = if layout.has_name_column { 1 } else { 0 }
  Table {
    row_names: if layout.has_name_column { cells[top..].map(row => row[0]) } else { none },
    column_names: if layout.has_name_row { first_row[left..].list() } else { none },
    body: cells[top..].map(row => row[left..].list()),
    width: first_row.size - left,
  }
}

fn Table.transposed(take self) -> Table {
  body = List.filled_by(@width, column => @body.map(row => row[column]))
  Table { row_names: @column_names, column_names: @row_names, body, width: @body.size }
}

// Returns a row for each member. With names on both edges, forms can be in any order or left out.
fn Table.in_order(self, size: Size) -> Rows {
  proved require size == (@column_names?.size else (@row_names?.size else @width))
  proved require if @row_names is some(names) { are_distinct(names) }
  claim if succeeds {
    result.size == size and every row in result { row.size == size }
  }

  claim if succeeds and @width > 0 { @has_placed(result, @body.size) }
  claim if succeeds { @has_added_nothing(result) }

  var rows = List.filled(size, List.filled(size, Text("")))
  if @body.is_empty() or @width == 0 { return rows }
  if @row_names is some(raters) and @column_names is some(members) {
    for index, rater in raters {
      invariant @has_placed(rows, index) and @has_added_nothing(rows)

      place = members.find_where(member => is_same_name(member, rater))
        else fail Problem.unknown_rater(rater)
      rows[place] = @body[index]
    }

    return rows
  }

  if @body.size != @width { fail Problem.not_square(@body.size, @width) }
  @body
}

spec fn Table.has_placed(self, rows: [List<Text>], count: Int) -> Bool {
  every index, row in @body {
    index >= count or any rater in 0..rows.size { @is_row_of(index, rater) and rows[rater] == row }
  }
}

spec fn Table.has_added_nothing(self, rows: [List<Text>]) -> Bool {
  every rater, row in rows {
    every cell in row { cell == "" } or any index in 0..@body.size { @is_row_of(index, rater) }
  }
}

fn check_names(names: [Text]) {
  claim succeeds == are_distinct(names)

  for index, name in names {
    if name.is_blank() { fail Problem.blank_name }
    if names[..index].any(earlier => is_same_name(earlier, name)) {
      fail Problem.repeated_name(name)
    }
  }
}

pub fn read_row(row: [Text]) -> List<Rating?> {
  claim if succeeds { is_read_from(result, row) }

  row.map(cell => read_cell(cell))
}

pub fn read_cell(cell: Str) -> Rating? {
  if cell_text.is_blank(cell) { return none }
  read_rating(cell) else fail Problem.not_a_rating(cell)
}
