// Guesses which edges of a pasted grid have names.
must not panic

import ./cell_text { is_name, is_rating }
import ./grid { Rating, read_rating }
import ./sheet { Cells, Layout, Row, both_edges, no_names }
import ./summaries { without_summaries }

pub type Guess = sure(Layout) | unsure(Doubt)

// Some numbers along an edge could as well be students' labels as ratings, so the lecturer has to
// choose between the two layouts.
pub data Doubt { numbers: List<Text>, as_labels: Layout, as_ratings: Layout }

pub fn guess_layout(pasted: Cells) -> Guess {
  claim terminates

  cells = without_summaries(pasted, both_edges).0.filter_map(row => Row.of(row))
  top = cells.first() else return :sure(no_names)
  side = cells.map(row => row[0])
  has_name_row = are_names(top[1..])
  as_ratings = Layout {
    has_name_row,
    has_name_column: are_names(if has_name_row { side[1..] } else { side }),
  }

  if as_ratings == both_edges or has_student_numbers(cells) { return :sure(both_edges) }

  (numbers, as_labels) = possible_labels(cells, top, side) else return :sure(as_ratings)
  :unsure(Doubt { numbers, as_labels, as_ratings })
}

// It goes by the majority, so that one mistyped rating doesn't turn its row into names.
fn are_names(cells: [Text]) -> Bool {
  cells.count(cell => is_name(cell)) > cells.count(cell => is_rating(cell))
}

// Student numbers read as ratings, but they run along both edges and dwarf all that's between.
fn has_student_numbers(cells: Cells) -> Bool {
  if not has_matching_edges(cells) { return false }
  least = cells[0][1..].map(cell => hundredths(cell)).min() else return false
  least > 100_00 and cells[1..].all(row => row[1..].all(cell => hundredths(cell) * 10 < least))
}

fn hundredths(cell: Str) -> Int { read_rating(cell)?.units else 0 }

// Numbers may be labels if they match along both edges, or stand out along either. Both lists start
// at the corner.
fn possible_labels(cells: Cells, top: [Text], side: [Text]) -> (List<Text>, Layout)? {
  require cells.size > 0 and top.size > 0 and side.size > 0

  (across, down) = (top[1..], side[1..])
  if not are_names(across) and are_matching(across, down) { return (across.list(), both_edges) }

  highest = cells[1..].flat_map(row => row[1..].filter_map(cell => read_rating(cell))).max()
  is_side = stand_out(side, highest)

  // If both stand out, the labels are along the shorter edge, since the rest is then square.
  if stand_out(top, highest) and not (is_side and top.size > side.size) {
    return (top.list(), Layout { ..both_edges, has_name_column: false })
  }

  if is_side {
    return (side.list(), Layout { ..both_edges, has_name_row: false })
  }

  if stand_out(across, highest) { return (across.list(), both_edges) }
  if stand_out(down, highest) { (down.list(), both_edges) } else { none }
}

// Three or more different numbers stand out if they count up, or are all above `highest`, which is
// the highest rating that's on neither edge.
fn stand_out(edge: [Text], highest: Rating?) -> Bool {
  if edge.first() == "" { return false }
  labels = distinct_labels(edge) else return false
  numbers = labels.filter_map(label => read_rating(label))
  if numbers.size < 3 or numbers.size < labels.size { return false }
  counts_up(numbers) or (highest is some(rating) and numbers.all(number => number > rating))
}

fn counts_up(numbers: [Rating]) -> Bool {
  for index in 1..numbers.size {
    if numbers[index] != numbers[index - 1] + 1 { return false }
  }

  true
}

// Returns true if the top and the side could be the same students' labels.
fn has_matching_edges(cells: Cells) -> Bool {
  top = cells.first() else return false
  are_matching(top[1..], cells[1..].map(row => row[0]))
}

// Either edge may be the raters', which lacks anyone whose form is missing.
fn are_matching(across: [Text], down: [Text]) -> Bool {
  top = distinct_labels(across) else return false
  side = distinct_labels(down) else return false
  side.all(label => top.has(label)) or top.all(label => side.has(label))
}

// Returns none unless there are several labels, all different. An empty cell is only a margin.
fn distinct_labels(cells: [Text]) -> List<Text>? {
  labels = cells.filter(cell => not cell.is_empty())
  sorted = labels.sorted()
  for index in 1..sorted.size {
    if sorted[index - 1] == sorted[index] { return none }
  }

  if labels.size < 2 { none } else { labels }
}
