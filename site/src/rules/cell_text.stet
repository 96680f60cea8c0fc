// What a cell holds, in a grid or in a table of forms: a rating, a blank, or else perhaps a name.
import ./grid { read_rating }

pub fn is_rating(cell: Str) -> Bool { read_rating(cell) is not none }

// What the lecturer is told when a cell should have had a rating.
pub fn not_a_rating(cell: Str) -> Text {
  "“{cell}” isn't a rating. Use a number from 0 to 1,000,000, with up to two decimals."
}

pub fn is_blank(cell: Str) -> Bool {
  cell.trim().lower_ascii() is "" | "-" | "–" | "—" | "x" | "n/a" | "na"
}

pub fn is_name(cell: Str) -> Bool { not is_blank(cell) and not is_rating(cell) }
