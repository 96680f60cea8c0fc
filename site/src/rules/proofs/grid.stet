part of grid

pub spec fn is_scaled(before: Form, after: Form, factor: Int) -> Bool {
  after.is_set_aside == before.is_set_aside
    and after.ratings.size == before.ratings.size
    and every member in 0..before.ratings.size {
      match before.ratings[member] {
        some(rating) =>
          after.ratings[member] is some(scaled) and scaled.units == factor * rating.units
        none => after.ratings[member] is none
      }
    }
}

pub spec fn is_flat(form: Form, level: Rating) -> Bool {
  every rating in form.ratings { rating is none or rating == level }
}

pub proof fn scale_is_ignored(
  before: Grid,
  after: Grid,
  rater: Size,
  factor: Int,
  counts_self: Bool,
) {
  require rater < before.forms.size and after.forms.size == before.forms.size
  require factor > 0 and is_scaled(before.forms[rater], after.forms[rater], factor)
  claim after.shares_from(rater, counts_self) == before.shares_from(rater, counts_self)

  footing.scale_is_ignored(
    before.amounts_from(rater, counts_self),
    after.amounts_from(rater, counts_self),
    factor,
  )
}

pub proof fn flat_form_is_even(grid: Grid, rater: Size, level: Rating, counts_self: Bool) {
  require rater < grid.forms.size and is_flat(grid.forms[rater], level)
  claim footing.are_all(grid.shares_from(rater, counts_self), footing.even)

  footing.equal_amounts_are_even(grid.amounts_from(rater, counts_self), level.units)
}

pub proof fn order_is_kept(grid: Grid, rater: Size, lower: Size, higher: Size, counts_self: Bool) {
  require rater < grid.forms.size and lower < grid.forms.size and higher < grid.forms.size
  require footing.is_at_most(
    method.rating(grid, rater, lower, counts_self),
    method.rating(grid, rater, higher, counts_self),
  )

  spec shares = grid.shares_from(rater, counts_self)
  claim footing.is_at_most(shares[lower], shares[higher])

  amounts = grid.amounts_from(rater, counts_self)
  if amounts[lower] is not none { footing.order_is_kept(amounts, lower, higher) }
}

pub proof fn uncounted_form_gives_nothing(grid: Grid, rater: Size, counts_self: Bool) {
  require rater < grid.forms.size and not grid.status(rater, counts_self).is_counted()
  claim grid.without(rater).shares(counts_self) == grid.shares(counts_self)

  rest = grid.without(rater)
  prove every other in 0..grid.forms.size {
    other == rater or rest.amounts_from(other, counts_self) == grid.amounts_from(other, counts_self)
  }
}

pub proof fn form_is_leveled(grid: Grid, rater: Size, counts_self: Bool) {
  require rater < grid.forms.size
  claim footing.is_leveled(grid.shares_from(rater, counts_self), max_members)

  footing.shares_add_up(grid.amounts_from(rater, counts_self))
}

pub proof fn team_of_two_has_no_shares(grid: Grid, rater: Size) {
  require rater < grid.forms.size <= 2
  claim every share in grid.shares_from(rater, false) { share is none }
}

pub proof fn complete_form_has_every_share(grid: Grid, rater: Size, counts_self: Bool) {
  require rater < grid.forms.size and method.is_complete(grid, rater, counts_self)
  require grid.forms.size >= if counts_self { 2 } else { 3 }

  spec own_cell = if counts_self { -1 } else { rater }
  claim footing.is_blank_only_at(grid.shares_from(rater, counts_self), own_cell)

  footing.all_but_one_are_given(grid.amounts_from(rater, counts_self), own_cell)
}

pub proof fn complete_form_needs_no_filling(grid: Grid, rater: Size, counts_self: Bool) {
  require rater < grid.forms.size and method.is_complete(grid, rater, counts_self)
  claim method.filled(grid, rater, counts_self) == method.shares(grid, rater, counts_self)

  blanks = method.all_blanks(grid, rater, counts_self)
  if grid.forms.size >= (if counts_self { 2 } else { 3 }) {
    complete_form_has_every_share(grid, rater, counts_self)
  } else {
    prove method.count(blanks) < 2
  }
}
