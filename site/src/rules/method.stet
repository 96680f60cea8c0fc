// What a contribution and a friendly pair are, from the ratings up. The claims hold the code to
// this, so it calls none of that code, and a slip there can't change both.
import ./grid { Grid }

// 100%, in the units that each division rounds down to.
pub const whole = 100_000_000

// Returns a rating as it's written, in hundredths, unless it's a self-rating that doesn't count.
pub spec fn rating(grid: Grid, rater: Int, member: Int, counts_self: Bool) -> Int? {
  if rater == member and not counts_self { return none }
  form = try grid.forms.get(rater)
  (try try form.ratings.get(member)).units
}

pub spec fn is_set_aside(grid: Grid, rater: Int) -> Bool {
  grid.forms.get(rater)?.is_set_aside else false
}

// The form is in use, and rates every teammate, and its own student too if that counts.
pub spec fn is_complete(grid: Grid, rater: Int, counts_self: Bool) -> Bool {
  not is_set_aside(grid, rater) and every member in 0..grid.forms.size {
    rating(grid, rater, member, counts_self) is not none or (member == rater and not counts_self)
  }
}

pub spec fn count(values: [Int?]) -> Int { values.count(value => value is not none) }

pub spec fn total(values: [Int?]) -> Int { values.sum(value => value else 0) }

// Divides each value by the average of those that aren't blank. If they're all zero, they're equal.
pub spec fn leveled(values: [Int?]) -> [Int?] {
  values.map(value => share(value, count(values), total(values)))
}

pub spec fn share(value: Int?, among: Int, sum: Int) -> Int? {
  amount = try value
  if sum == 0 { whole } else { amount * among * whole / sum }
}

// A form gives no shares if it's set aside, or has fewer than two ratings.
pub spec fn shares(grid: Grid, rater: Int, counts_self: Bool) -> [Int?] {
  ratings = range_list(0, grid.forms.size).map(member => rating(grid, rater, member, counts_self))
  if is_set_aside(grid, rater) or count(ratings) < 2 {
    ratings.map(_ => none)
  } else {
    leveled(ratings)
  }
}

pub spec fn received(grid: Grid, member: Int, counts_self: Bool) -> [Int?] {
  range_list(0, grid.forms.size).map(rater => try shares(grid, rater, counts_self).get(member))
}

pub spec fn average(values: [Int?]) -> Int? {
  if count(values) == 0 { none } else { total(values) / count(values) }
}

// Divides a pool in proportion to the values that aren't blank. If they're all zero, they're equal.
pub spec fn divided(pool: Int, values: [Int?]) -> [Int?] {
  values.map(value => part_of(pool, value, count(values), total(values)))
}

pub spec fn part_of(pool: Int, value: Int?, among: Int, sum: Int) -> Int? {
  amount = try value
  if sum == 0 { pool / among } else { pool * amount / sum }
}

// What a rater's form would hold if it were all blanks: each member's average share from the forms
// that count.
pub spec fn all_blanks(grid: Grid, rater: Int, counts_self: Bool) -> [Int?] {
  range_list(0, grid.forms.size).map(member => {
    if member == rater and not counts_self {
      none
    } else {
      average(received(grid, member, counts_self))
    }
  })
}

// A form once it's filled and leveled. A blank gets its average share, and those who were rated
// divide the sum of theirs. That keeps the form's total, so it's leveled first. Nothing is filled
// in on a form with no gaps, or on one that would have fewer than two entries.
pub spec fn filled_form(given: [Int?], blanks: [Int?]) -> [Int?] {
  if count(blanks) < 2 or not has_gap(given, blanks) { return given }
  as_rated = divided(total(of_rated(leveled(blanks), given)), given)
  range_list(0, given.size)
    .map(member => try (if given[member] is none { leveled(blanks) } else { as_rated }).get(member))
}

pub spec fn has_gap(given: [Int?], blanks: [Int?]) -> Bool {
  any member, value in given { value is none and blanks.get(member) is some(some(_)) }
}

pub spec fn of_rated(values: [Int?], given: [Int?]) -> [Int?] {
  range_list(0, given.size)
    .map(member => if given[member] is none { none } else { try values.get(member) })
}

pub spec fn filled(grid: Grid, rater: Int, counts_self: Bool) -> [Int?] {
  filled_form(shares(grid, rater, counts_self), all_blanks(grid, rater, counts_self))
}

pub spec fn received_once_filled(grid: Grid, member: Int, counts_self: Bool) -> [Int?] {
  range_list(0, grid.forms.size).map(rater => try filled(grid, rater, counts_self).get(member))
}

// Each member's average share from the filled forms, scaled so that the team averages 100%.
pub spec fn contributions(grid: Grid, counts_self: Bool) -> [Int?] {
  leveled(
    range_list(0, grid.forms.size)
      .map(member => average(received_once_filled(grid, member, counts_self)))
  )
}

// A contribution is rounded to the nearest tenth of a point. A half rounds up, and so does anything
// within 0.00005 of a point below it.
pub spec fn rounds_to(exact: Int?, tenths: Int?) -> Bool {
  shown = tenths else return exact is none
  exact is some(value) and -50_050 <= value - shown * 100_000 < 49_950
}

// Returns one of two forms, with just the people whom both rate, apart from the rater.
pub spec fn in_common(
  grid: Grid,
  form: Int,
  rater: Int,
  witness: Int,
  counts_self: Bool,
) -> [Int?] {
  range_list(0, grid.forms.size).map(member => {
    is_common = member != rater
      and rating(grid, rater, member, counts_self) is not none
      and rating(grid, witness, member, counts_self) is not none
    if is_common { rating(grid, form, member, counts_self) } else { none }
  })
}

// A witness is a third student whose form is in use, and who also rated the member and someone
// else.
pub spec fn is_witness(
  grid: Grid,
  rater: Int,
  member: Int,
  witness: Int,
  counts_self: Bool,
) -> Bool {
  common = in_common(grid, rater, rater, witness, counts_self)
  witness != rater
    and witness != member
    and not is_set_aside(grid, witness)
    and count(common) >= 2
    and common.get(member) is some(some(_))
}

// The rater puts the member above their own average, and `gap` whole points above the witness.
pub spec fn leads(
  grid: Grid,
  rater: Int,
  member: Int,
  witness: Int,
  counts_self: Bool,
  gap: Int,
) -> Bool {
  some(some(own)) =
    leveled(in_common(grid, rater, rater, witness, counts_self)).get(member) else return false
  some(some(other)) =
    leveled(in_common(grid, witness, rater, witness, counts_self)).get(member) else return false
  own > whole and nearest_point(own) - nearest_point(other) >= gap
}

pub spec fn nearest_point(value: Int) -> Int { (value + 500_000) / 1_000_000 }

pub spec fn has_witness(grid: Grid, rater: Int, member: Int, counts_self: Bool) -> Bool {
  any witness in 0..grid.forms.size { is_witness(grid, rater, member, witness, counts_self) }
}

pub spec fn favors(grid: Grid, rater: Int, member: Int, counts_self: Bool, gap: Int) -> Bool {
  has_witness(grid, rater, member, counts_self) and every witness in 0..grid.forms.size {
    if is_witness(grid, rater, member, witness, counts_self) {
      leads(grid, rater, member, witness, counts_self, gap)
    }
  }
}

pub spec fn are_friendly(grid: Grid, first: Int, second: Int, counts_self: Bool, gap: Int) -> Bool {
  favors(grid, first, second, counts_self, gap) and favors(grid, second, first, counts_self, gap)
}
