// What a cell holds, in a grid or in a table of forms: a rating, a blank, or else perhaps a name.
import ./grid { read_rating }

pub fn is_rating(cell: Str) -> Bool { read_rating(cell) is not none }

pub fn is_blank(cell: Str) -> Bool {
  cell.trim().lower_ascii() is "" | "-" | "–" | "—" | "x" | "n/a" | "na"
}

pub fn is_name(cell: Str) -> Bool { not is_blank(cell) and not is_rating(cell) }
