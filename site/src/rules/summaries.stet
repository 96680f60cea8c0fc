// Leaves a pasted grid's summaries out. A summary is a row or a column of totals or averages, which
// is known only by its heading.
must not panic

import ./sheet { Layout, is_rectangle }

pub fn is_summary(heading: Str) -> Bool { heading.lower_ascii() is "total" | "totals" | "average" }

// Returns what's left without the summaries, and their headings.
pub fn without_summaries(rows: [List<Text>], layout: Layout) -> (List<List<Text>>, List<Text>) {
  claim if is_rectangle(rows) { is_rectangle(result.0) }

  top = rows.first() else return ([], [])
  side: List<Text> = rows.map(row => row.first() else "")
  (columns, column_headings) = sort_out(top, layout.has_name_column, side)
  (lines, row_headings) = sort_out(side, layout.has_name_row, top)
  kept = lines.map(line => columns.filter_map(column => rows[line].get(column)))
  (kept.filter(row => not row.is_empty()), column_headings + row_headings)
}

// Returns the positions along one edge that are kept, and the headings of its summaries. The other
// edge is at the first position. It's kept if it has the names, whatever the corner says, but not
// if it was only there to head summaries.
fn sort_out(edge: [Text], other_has_names: Bool, other: [Text]) -> (List<Size>, List<Text>) {
  claim every place in result.0 { place < edge.size }

  other_is_spare =
    other.any(cell => is_summary(cell)) and other.all(cell => cell.is_empty() or is_summary(cell))
  var kept = List<Size>(), headings = List<Text>()
  for place, heading in edge {
    if is_summary(heading) and not (place == 0 and other_has_names) {
      headings.push(heading)
    } else if not (place == 0 and other_is_spare) {
      kept.push(place)
    }
  }

  (kept, headings)
}
