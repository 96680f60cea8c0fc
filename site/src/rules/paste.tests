import ./cutting
import ./helpers { Small, TeamSize, dealt, grid_of, square }
import ./layout_guess { guess_layout }

// Reads text that the dialog wouldn't ask about.
fn pasted(text: Str, raters_are_columns: Bool = false) -> Pasted {
  cells = cutting.grid_cells(text)
  :sure(layout) = guess_layout(cells) else panic("the layout is in doubt")
  read(cells, Layout { ..layout, raters_are_columns })
}

// Reads text that it would ask about, with its numbers as labels and then as ratings.
fn either_way(text: Str) -> (Pasted?, Pasted?) {
  cells = cutting.grid_cells(text)
  :unsure(doubt) = guess_layout(cells) else panic("the layout isn't in doubt")
  (read_if_sound(cells, doubt.as_labels), read_if_sound(cells, doubt.as_ratings))
}

fn read_if_sound(cells: Cells, layout: Layout) -> Pasted? {
  read(cells, layout) catch _ { return none }
}

fn trio(ratings: Str) -> Pasted {
  Pasted { members: ["Ana", "Ben", "Cy"], grid: grid_of(ratings) }
}

test "cells can be separated by tabs, commas, semicolons or spaces" {
  text = each(
    "\tAna\tBen\tCy\r\nAna\t\t4\t2.5\r\nBen\t3\t\t3\r\nCy\t5\t1\t\r\n",
    "Rater,Ana,Ben,Cy\nAna,,4,2.5\nBen, 3, x, 3\n\"Cy\",5,1",
    ";Ana;Ben;Cy\n\nAna;n/a;4;2,5\nBen;3;;3\nCy;5;1;\n\n",
    "Ana Ben Cy\nAna - 4 2.5\nBen 3 - 3\nCy  5 1 -",
  )
  expect pasted(text) == trio("- 4 2.5 / 3 - 3 / 5 1 -")
}

test "names can be along one edge, or neither" {
  expect pasted(each("Ana,Ben,Cy\n,4,2\n,,\n5,1,", "Ana,,4,2\nBen\nCy,5,1,"))
    == trio("- 4 2 / - - - / 5 1 -")
  expect pasted("\t4\t2\n3\t\t1\n\t\t\n")
    == Pasted { members: none, grid: grid_of("- 4 2 / 3 - 1 / - - -") }
}

test "forms are matched by name, in any order, and one can be left out" {
  expect pasted(",Ana,Ben,Cy\ncy,5,1,\nANA ,,4,2") == trio("- 4 2 / - - - / 5 1 -")
}

test "raters can be in columns" {
  expect pasted(",Cy,Ana\nAna,5,\nBen,1,4\nCy,,2", raters_are_columns: true)
    == trio("- 4 2 / - - - / 5 1 -")
}

test "empty rows and columns around named ones are dropped" {
  expect pasted(",Ana,Ben,Cy,,\nAna,,4,2,,\n,,,,,\nCy,5,1,,,\n,,,,,")
    == trio("- 4 2 / - - - / 5 1 -")
}

test "a list of names makes an empty grid" {
  expect pasted(each("Ana\nBen\nCy\n", "Ana, Ben, Cy")) == trio("- - - / - - - / - - -")
  expect pasted("Ana de Luca\nBen Okoro").members == ["Ana de Luca", "Ben Okoro"]
}

test "student numbers that dwarf the ratings are names" {
  expect pasted(",2041,2042\n2041,,4\n2042,3,").members == ["2041", "2042"]
}

test "numbers that match along both edges may be labels or ratings" {
  (labeled, bare) = either_way(",1,2,3,4\n1,,4,4,4\n2,4,,4,4\n3,4,4,,4\n4,4,4,4,")
  expect labeled == Pasted {
    members: ["1", "2", "3", "4"],
    grid: grid_of("- 4 4 4 / 4 - 4 4 / 4 4 - 4 / 4 4 4 -"),
  }

  expect bare?.grid.size() == 5
  expect either_way(",4,5\n4,,3\n5,3,").1
    == Pasted { members: none, grid: grid_of("- 4 5 / 4 - 3 / 5 3 -") }
  expect either_way(",110,120\n110,,90\n120,95,").1?.grid.size() == 3
  expect either_way(",7,3,9,\n9,4,4,,\n7,,4,4,\n3,4,,4,\n,,,,").0?.members == ["7", "3", "9"]
}

test "so may numbers that count from one along either edge" {
  expect either_way(each("1,2,3\n,4,2\n3,,3\n5,1,", "1,,4,4\n2,3,,3\n3,5,1,")).0?.members
    == ["1", "2", "3"]

  // These have a mistyped label, or a form left out, and would be square if the labels were
  // ratings.
  text = each(
    ",1,2,3\n1,,4,4\n2,4,,4\n5,4,4,",
    ",1,2,5\n1,,4,4\n2,4,,4\n3,4,4,",
    "1,2,3\n,4,4\n4,,4",
    "Rater,1,2,3\nAna,,4,4\nBen,4,,4",
  )
  expect either_way(text) is (none, some(_))
}

type Label = Int where 0 <= it <= 3000

test "a team that's labeled by numbers is never taken for another" (
  size: TeamSize,
  ratings: List<Small?>,
  first: Label,
  step: Small,
  first_rater: Small,
) {
  rows = dealt(size, ratings)
  labels = List.filled_by(size, index => "{first + index * (step + 1)}")
  var text = each("", "Rater", "0") + "," + labels.join(",")
  for index in 0..size {
    rater = (first_rater + index) % size
    text.add("\n{labels[rater]},{written(rows[rater], ",")}")
  }

  is_sure = guess_layout(cutting.grid_cells(text)) is :sure(_)
  found = if is_sure { pasted(text) } else { either_way(text).0 }
  expect found == Pasted { members: labels, grid: square(rows) }
}

fn written(row: [Rating?], separator: Str) -> Text {
  row.map(cell => cell.map(it => "{it}") else "").join(separator)
}

test "what could be misread is refused" {
  expect pasted(each("", "Ana", "4")) fails :too_few
  expect pasted("Ana\n".repeat(17)) fails :too_many(17)
  expect pasted(",Ana,Ben,Cy\nAna,4,2\nBen,3,,3\nCy,5,1,") fails :short_row(2)
  expect pasted(",4,2\n3,,1") fails :not_square(2, 3)
  expect pasted("Ana,4,2\nBen,3,3\nCy,5,1") fails :not_square(3, 2)
  expect pasted(",Ana,Ben,\nAna,,4,2") fails :blank_name
  expect pasted(",Ana,Ben,Cy\nAna,,4,2\nana,,5,1") fails :repeated_name("ana")
  expect pasted(",Ana,Ben,Cy\nAna,,4,2\nBne,3,,1") fails :unknown_rater("Bne")
  expect pasted(",4o,2\n3,,1\n5,1,") fails :not_a_rating("4o")
  expect pasted(",-4,2\n3,,1\n5,1,") fails :not_a_rating("-4")
}

test "the last row may only lack a self-rating or a margin" {
  expect pasted("Ana Ben Cy\nCy 5 1 -\nAna 4 2") fails :short_row(3)
  expect pasted(",Ana,Ben,Cy,\nCy,5,1,,\nAna,,4,2") == trio("- 4 2 / - - - / 5 1 -")
  expect pasted("Ana,,4,2\nBen,,,\nCy,5,1") == trio("- 4 2 / - - - / 5 1 -")
}

test "a corner isn't taken for a student, though the other rows have a cell to spare" {
  expect pasted("Rater,Ana,Ben,Cy\nAna,,4,2,\nBen,3,,3,\nCy,5,1,,") fails :short_top("Rater")
  expect pasted("Ana Ben Cy\nBen 3 - 3\nCy 5 1 -") fails :short_top("Ana")
  expect pasted("- Ana Ben Cy\nBen 3 - 3\nCy 5 1 -") == trio("- - - / 3 - 3 / 5 1 -")
}

test "a grid that's written out reads back the same" (size: TeamSize, ratings: List<Small?>) {
  rows = dealt(size, ratings)
  names = List.filled_by(size, index => "Student {index}")
  separator = each("\t", ",", ";")
  var text = separator + names.join(separator)
  for index, row in rows {
    text.add("\n{names[index]}{separator}{written(row, separator)}")
  }

  expect pasted(text) == Pasted { members: names, grid: square(rows) }
}

test "so does one that has margins, lacks a form, is out of order or is turned round" (
  size: TeamSize,
  ratings: List<Small?>,
  absent: Small,
  raters_are_columns: Bool,
) {
  var rows = dealt(size, ratings)
  rows[absent % size].fill(none)
  names = List.filled_by(size, index => "Student {index}")
  var lines: List<Text> = ["Rater,{names.join(",")},", ",".repeat(size + 1)]
  for index in 1..size {
    rater = (absent + index) % size
    lines.push("{names[rater].upper_ascii()},{written(rows[rater], ",")},")
  }

  if raters_are_columns {
    lines = List.filled_by(
      size + 2,
      column => lines.map(line => Text(line.split(',').list()[column])).join(","),
    )
  }

  expect pasted(lines.join("\n"), raters_are_columns: raters_are_columns)
    == Pasted { members: names, grid: square(rows) }
}

type Piece = Int where 0 <= it < 11

test "any jumble of cells is read or refused, with any layout" (
  pieces: List<Piece>,
  layout: Layout,
) {
  words = ["\t", "\n", ",", "\n", " ", "4", "-", "Ana", "Ben", "\"", "Total"]
  text = pieces.map(piece => words[piece]).join("")
  cells = cutting.grid_cells(text) catch error {
    expect text.has('"') and cutting.advice(error).starts_with("A quotation mark isn't closed.")
    return
  }

  _ = guess_layout(cells)
  found = read(cells, layout) catch _ { return }
  expect found.grid.size() >= 2
    and (found.members?.size else found.grid.size()) == found.grid.size()
}

test "student numbers aren't taken for ratings because one is mistyped, or they're on one edge" {
  // Each of these is square if its labels are read as ratings.
  text = each(
    ",2041,2042,2043\n2041,,4,4\n2024,4,,4\n2043,4,4,",
    "2041,2047,2043,2044\n,4,4,4\n4,,4,4\n4,4,,4",
    "2041,4,4,4\n2047,4,4,4\n2043,4,4,4\n2044,4,4,4",
    "5,6,7,8\n,9,4,4\n4,,4,4\n4,4,,4",
  )
  expect either_way(text) is (none, some(_))
}

test "a generous first rater doesn't hide the labels down the side" {
  expect either_way("11,,8,9\n15,5,,3\n13,5,1,").0?.members == ["11", "15", "13"]
}

type Edges = top | side | both

// Labels can only be told from ratings if they count up, or are higher than all of them.
test "whatever is amiss in a grid that's labeled by numbers, no label becomes a rating unasked" (
  size: TeamSize,
  ratings: List<Small?>,
  first: Label,
  step: Small,
  edges: Edges,
  odd_one: Small,
) {
  count = max(size, 3)
  var rows = dealt(count, ratings)

  // There has to be some rating for the labels to be higher than.
  rows[1][2] = 1
  rows[2][1] = 1
  start = if step == 0 { first } else { first + 10 }
  labels = List.filled_by(count, index => "{start + index * (step + 1)}")
  flaw = each("none", "form left out", "no self-ratings", "mistyped")
  var lines = List<Text>()
  if edges != :side {
    lines.push((if edges == :both { "," } else { "" }) + labels.join(","))
  }

  for rater, row in rows {
    is_odd = rater == odd_one % count
    if flaw == "form left out" and is_odd and edges != :side { continue }
    label = if flaw == "mistyped" and is_odd and edges == :both { "9999" } else { labels[rater] }
    given = if flaw == "no self-ratings" and edges == :side {
      row[..rater] + row[rater + 1..]
    } else {
      row
    }

    lines.push((if edges == :top { "" } else { "{label}," }) + written(given, ","))
  }

  cells = cutting.grid_cells(lines.join("\n"))
  :sure(layout) = guess_layout(cells) else return
  found = read_if_sound(cells, layout)
  expect found is none or found?.members == labels
}

test "a name can have a quote in it, or a semicolon between quotes" {
  (written_name, name) =
    each((`Bo "Jr"`, `Bo "Jr"`), (`"Li; Bo"`, "Li; Bo"), (` "Li, Bo"`, "Li, Bo"))
  expect pasted("Rater,Ana,{written_name}\nAna,4,2").members == ["Ana", name]
}

test "text that isn't sound CSV for another reason is refused with that reason" {
  refusal = (cutting.grid_cells(",Ana,Ben\nAna,,4\rBen,4,").first()?.first() else "") catch error {
    cutting.advice(error)
  }

  expect refusal == "That can't be read, since a CR isn't followed by an LF."
}

type Sign = Int where 0 <= it < 5

test "any name that a spreadsheet writes out reads back the same" (signs: List<Sign>) {
  name = "B" + signs.map(sign => [",", ";", "\"", " ", "'"][sign]).join("") + "o"
  quoted = "\"" + name.replace("\"", "\"\"") + "\""
  text = ["Rater", "Ana", quoted + "\n" + quoted, "4", "2"].join(each("\t", ",", ";"))
  expect pasted(text) == Pasted { members: ["Ana", name], grid: grid_of("- - / 4 2") }
}

// A row or a column to put among the students'. `at` and `cells` wrap round.
data Summary { is_row: Bool, at: Small, heading: Small, cells: List<Small> }

const headings: List<Text> = ["Total", "TOTALS", "average", "tOtAl", "Totals", "AVERAGE"]
const junk: List<Text> = ["100", "#DIV/0!", "", "-5", "33.333", "Ana", "1", "2", "50%", "9999"]

fn Summary.line(self, size: Size) -> List<Text> {
  List.filled_by(size, index => if index == 0 {
    headings[@heading % headings.size]
  } else {
    junk[@cells.get(index % max(@cells.size, 1)) else 0]
  })
}

test "totals and averages change nothing that's read, wherever they are and whatever they hold" (
  size: TeamSize,
  ratings: List<Small?>,
  summaries: List<Summary>,
  has_numbers: Bool,
  raters_are_columns: Bool,
) {
  names =
    List.filled_by(size, index => if has_numbers { "{2041 + index}" } else { "Student {index}" })
  var lines: List<List<Text>> = [[Text("Rater")] + names]
  for rater, row in dealt(size, ratings) {
    lines.push([names[rater]] + row.map(cell => cell.map(it => "{it}") else ""))
  }

  separator = each("\t", ",")
  plain = pasted(
    lines.map(line => line.join(separator)).join("\n"),
    raters_are_columns: raters_are_columns,
  )
  for summary in summaries {
    (height, width) = (lines.size, lines[0].size)
    if summary.is_row {
      lines.insert(1 + summary.at % height, summary.line(width))
    } else {
      for index, cell in summary.line(height) { lines[index].insert(1 + summary.at % width, cell) }
    }
  }

  found = pasted(
    lines.map(line => line.join(separator)).join("\n"),
    raters_are_columns: raters_are_columns,
  )
  expect found.members == names and found.grid == plain.grid
  expect found.left_out.sorted() == summaries.map(it => it.line(1)[0]).sorted()
}

test "a summary is left out wherever the names are, with or without a corner" {
  text = each(
    "Ana Ben Cy Total\nAna - 4 2 6\nBen 3 - 3 6\nCy 5 1 - 6",
    "Total Ana Ben Cy\nAna 6 - 4 2\nBen 6 3 - 3\nCy 6 5 1 -",
    "Ana,Ben,Cy,Total\n,4,2,6\n3,,3,6\n5,1,,6",
    "Total,Ana,Ben,Cy\n6,,4,2\n6,3,,3\n6,5,1,",
    ",Ana,Ben,Cy\n,,4,2\n,3,,3\n,5,1,\nTotal,8,5,5",
    "Ana,,4,2\nBen,3,,3\nCy,5,1,\nTotal,8,5,5",
    "Total,8,5,5\nAna,,4,2\nBen,3,,3\nCy,5,1,",
    ",,,,Total\nAna,,4,2,6\nBen,3,,3,6\nCy,5,1,,6",
  )
  expect pasted(text) == Pasted { ..trio("- 4 2 / 3 - 3 / 5 1 -"), left_out: ["Total"] }
}

test "so is one in a list of names, or in a grid that has none" {
  expect pasted(each("Ana\nBen\nCy\nTotal", "Total\nAna\nBen\nCy", "Ana, Ben, Total, Cy"))
    == Pasted { ..trio("- - - / - - - / - - -"), left_out: ["Total"] }
  expect pasted(each(",,Total\n,4,4\n3,,3", ",,4\n,3,\nTotal,3,4"))
    == Pasted { members: none, grid: grid_of("- 4 / 3 -"), left_out: ["Total"] }
  expect pasted("Ana\nTotal") fails :too_few
}

test "a row of averages can be any length, and a summary can run through a margin" {
  text = each(
    ",Ana,Ben,Cy,Total\nAna,,4,2,6\nAverage,5\nCy,5,1,,6",
    ",Ana,Ben,Cy,Total\nAna,,4,2,6\nCy,5,1,,6\nAverage,5,2.5,2,6,see,below",
    ",Ana,Ben,Cy,,Total\nAna,,4,2,,6\nCy,5,1,,,6\n,,,,,0\nAverage,5,2.5,2,#DIV/0!,6",
  )
  expect pasted(text) == Pasted { ..trio("- 4 2 / - - - / 5 1 -"), left_out: ["Total", "Average"] }
}

test "a short row is still refused, so that its total can't become a rating" {
  expect pasted(",Ana,Ben,Cy,Total\nAverage,4\nAna,4,2,6\nBen,3,,3,6") fails :short_row(3)
  expect pasted(",Ana,Ben,Cy,Total\nCy,5,1,6") fails :short_row(2)
  expect pasted("Ana,Ben,Cy,Total\n,4,2,6\n3,,3,6\n5,1,6") fails :short_row(4)
}

test "a corner heads nothing, and other headings stay students" {
  expect pasted("Average,Ana,Ben,Cy\nAna,,4,2") == trio("- 4 2 / - - - / - - -")
  heading = each("Sum", "Mean", "Averages", "Total score", "Subtotal")
  expect pasted(",Ana,Ben,{heading}\nAna,,4,4").members == ["Ana", "Ben", heading]
}

test "totals don't count towards the largest team, or hide that numbers may be labels" {
  names = List.filled_by(16, index => "Student {index}")
  expect pasted(names.join(",") + ",Total").members == names
  expect either_way("11,15,13,Total\n,8,9,17\n5,,3,8\n5,1,,6").0?.members == ["11", "15", "13"]
}
