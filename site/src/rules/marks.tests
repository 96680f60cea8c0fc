import ./grid { Rating }
import ./helpers { Small, TeamSize, dealt, grid_of, square }

const unlimited = Policy { weight: 100, max_gain: 100, max_loss: 100 }

fn marks_of(text: Str, team_mark: Mark, policy: Policy) -> List<Mark> {
  outcomes(grid_of(text), team_mark, policy).map(outcome => outcome.mark)
}

test "marks follow the average share that each member received" {
  // The shares received are 1 and 1.5, then 1.5 and 0.5, and then 0.5 and 1.
  ratings = "- 3 1 / 50 - 50 / 9 3 -"
  expect marks_of(ratings, 60, unlimited) == [75, 60, 45]
  expect marks_of(ratings, 60, Policy { ..unlimited, weight: 50 }) == [67.5, 60, 52.5]
  expect marks_of(ratings, 60, Policy { ..unlimited, weight: 0 }) == [60, 60, 60]
}

test "each limit holds a mark, and says so" {
  ratings = grid_of("- 3 1 / 50 - 50 / 9 3 -")
  held = outcomes(ratings, 60, Policy { weight: 100, max_gain: 5, max_loss: 8 })
  expect held.map(it => (it.mark, it.held_by)) == [(65, :max_gain), (60, none), (52, :max_loss)]
  expect outcomes(ratings, 96, Policy {})[0]
    == Outcome { contribution: 125, mark: 100, held_by: :full_marks }
}

test "self-ratings count only when the lecturer says so" {
  ratings = "4 1 1 / 2 2 2 / 2 2 2"
  expect marks_of(ratings, 60, unlimited) == [60, 60, 60]
  expect marks_of(ratings, 60, Policy { ..unlimited, counts_self: true }) == [80, 50, 50]
}

test "equal ratings give exactly the team mark, with forms and ratings missing" {
  expect marks_of("- 3 3 3 / - - - - / 3 3 - 3 / 3 - 3 -", 67.3, unlimited)
    == [67.3, 67.3, 67.3, 67.3]
  expect marks_of("- 0 0 / 0 - 0 / - - -", 67.3, unlimited) == [67.3, 67.3, 67.3]
  expect marks_of("- - / - -", 67.3, unlimited) == [67.3, 67.3]
}

test "a missing form doesn't lift the whole team" {
  // The averages are 4/3, 4/3, 4/3 and 1/3, which would give the team an average of 65.
  expect marks_of("- 4 4 1 / 4 - 4 1 / 4 4 - 1 / - - - -", 60, unlimited) == [73.3, 73.3, 73.3, 20]
}

// Returns each contribution and mark, under the usual limits.
fn figures(ratings: Grid, team_mark: Mark) -> List<(Contribution?, Mark)> {
  outcomes(ratings, team_mark, Policy {}).map(it => (it.contribution, it.mark))
}

test "a student gains nothing by a form that's missing, set aside or has one rating" {
  full = grid_of("- 10 2 / 9 - 2 / 9 10 -")
  expect figures(full, 50).map(it => it.1) == [57.3, 59, 35]
  held_back =
    each(grid_of("- - - / 9 - 2 / 9 10 -"), full.without(0), grid_of("- 7 - / 9 - 2 / 9 10 -"))
  expect figures(held_back, 50) == [(129.2, 57.3), (127, 56.8), (43.9, 36)]
}

test "nor by leaving a blank" {
  expect marks_of("- 4 4 1 / 4 - 4 1 / 4 4 - 1 / 4 4 4 -", 65, Policy {}) == [72.2, 72.2, 72.2, 50]
  expect figures(grid_of("- 4 4 - / 4 - 4 1 / 4 4 - 1 / 4 4 4 -"), 65)
    == [(122.2, 72.2), (121.3, 71.9), (121.3, 71.9), (35.3, 50)]
}

test "two missing forms are both filled from the real ones alone" {
  expect figures(grid_of("- - - - / - - - - / 5 3 - 4 / 5 3 4 -"), 60)
    == [(121.8, 66.5), (77.3, 53.2), (100.5, 60.2), (100.5, 60.2)]
}

test "someone whom no form rates isn't filled in, and a filled form needs two entries" {
  expect figures(grid_of("- - - / - - - / 9 10 -"), 50) == [(94.7, 48.7), (105.3, 51.3), (none, 50)]
}

test "a student's own cell is filled in only if self-ratings count" {
  ratings = "- 3 1 / 2 2 2 / 1 1 4"
  expect marks_of(ratings, 60, unlimited) == [60, 75, 45]
  expect marks_of(ratings, 60, Policy { ..unlimited, counts_self: true }) == [45.4, 63.4, 71.2]
}

test "a lone rating is left out, and a member whom nobody rated keeps the team mark" {
  found = outcomes(grid_of("- 3 1 - / - - 5 - / - - - - / - - - -"), 60, unlimited)
  expect found.map(it => it.contribution) == [none, 150, 50, none]
  expect found.map(it => it.mark) == [60, 90, 30, 60]
}

test "a contribution that's exactly halfway rounds up" {
  // The last member's shares are 2/3 and 35/24, whose average is 106.25%.
  expect outcomes(grid_of("- 2 1 / 13 - 35 / 1 1 -"), 60, unlimited)[2].contribution == 106.3
}

test "so does one that's within 0.00005 of halfway, and the mark follows the rounded figure" {
  // The last member's contribution is 79.94998%, which would give a mark of 79.9.
  close = outcomes(grid_of("- 91 57 / 106 - 75 / 1 1 -"), 100, unlimited)[2]
  expect close == Outcome { contribution: 80, mark: 80 }

  // This one is 90.24996%.
  with_gaps = grid_of("- 3 - 2 / 1 - 1 1 / 2 4 - - / 0 0 - -")
  expect outcomes(with_gaps, 60, unlimited)[0].contribution == 90.3

  // But 79.9499% isn't close enough.
  expect outcomes(grid_of("- 600501 399499 / 3 - 2 / 1 1 -"), 100, unlimited)[2].contribution
    == 79.9
}

test "the largest team can give the largest ratings" {
  row: List<Rating?> = List.filled_by(16, member => if member == 0 { 1_000_000 } else { 0 })
  found = outcomes(square(List.filled(16, row)), 100, Policy { ..unlimited, counts_self: true })
  expect found[0].contribution == 1600 and found[0].mark == 100 and found[1].mark == 0
}

test "doubling one student's ratings changes nobody's mark" (
  size: TeamSize,
  ratings: List<Small?>,
  rater: u8,
  team_mark: Mark,
  policy: Policy,
) {
  var rows = dealt(size, ratings)
  before = outcomes(square(rows), team_mark, policy)
  for edit rating in rows[Int(rater) % size] { rating = rating.map(it => it * 2) }
  expect outcomes(square(rows), team_mark, policy) == before
}

test "whatever a student does with their own form, their contribution is what teammates gave them" (
  size: TeamSize,
  ratings: List<Small>,
  own_ratings: List<Small?>,
  chosen: Small,
  is_set_aside: Bool,
) {
  student = chosen % size
  var rows = dealt(size, ratings.map(it => some(it)) + [some(1)])
  before = outcomes(square(rows), 60, Policy {})[student].contribution
  rows[student] = dealt(size, own_ratings)[0]
  changed = if is_set_aside { square(rows).without(student) } else { square(rows) }
  after = outcomes(changed, 60, Policy {})[student].contribution
  expect (after is none) == (before is none)
  expect ((after else 0) - (before else 0)).abs() <= 0.1
}

const whole_marks = Policy { has_whole_marks: true }

fn whole_mark(team_mark: Mark, contribution: Contribution, policy: Policy = whole_marks) -> Mark {
  award(team_mark, contribution, policy).mark
}

test "a whole mark is the nearest to the mark with its decimal, and a half goes up" {
  expect marks_of("- 3 1 / 50 - 50 / 9 3 -", 60, whole_marks) == [68, 60, 53]

  // The formula gives 74.46, which is 74.5 before it's made whole.
  expect whole_mark(68, 119) == 75 and whole_mark(68, 118.9) == 74
  expect whole_mark(60.5, 125) == 68 and whole_mark(60.5, 75) == 53
  expect whole_mark(99.9, 150) == 100 and whole_mark(0.4, 0) == 0
}

test "a mark is rounded the other way rather than pass a limit, or cross the team mark" {
  expect whole_mark(60.5, 150) == 70 and whole_mark(60.4, 20) == 46
  expect whole_mark(71.3, 100.3) == 72 and whole_mark(71.7, 99.7) == 71
  expect whole_mark(68.9, 98.8, policy: Policy {}) == 68.5 and whole_mark(68.9, 98.8) == 68
}

test "a mark that nothing may move stays the team mark, with its decimal" {
  expect marks_of("- 7 7 / - - - / 7 7 -", 71.5, whole_marks) == [71.5, 71.5, 71.5]
  expect marks_of("- - - / - - - / 9 10 -", 50.2, whole_marks) == [49, 52, 50.2]
  uneven = "- 3 1 / 50 - 50 / 9 3 -"
  expect marks_of(uneven, 60.5, Policy { ..whole_marks, weight: 0 }) == [60.5, 60.5, 60.5]
  expect marks_of(uneven, 60.5, Policy { ..whole_marks, max_gain: 0 }) == [60.5, 60.5, 53]
  expect marks_of(uneven, 60.5, Policy { ..whole_marks, max_loss: 0 }) == [68, 60.5, 60.5]
}

// The method as it would be done in a spreadsheet.
fn plain_contributions(rows: [List<Rating?>], counts_self: Bool) -> List<F64?> {
  var forms = List<List<F64?>>()
  for rater, row in rows {
    forms.push(plain_form(List.filled_by(rows.size, member => {
      if member == rater and not counts_self { none } else { row[member].map(it => F64(it.units)) }
    })))
  }

  usual = column_means(forms)
  var filled = List<List<F64?>>()
  for rater, form in forms {
    var entries = copy usual, pool = 0.0
    for member, share in form {
      if share is not none { pool += usual[member] else panic("they were rated") }
    }

    for member, share in form {
      if share is some(it) {
        entries[member] = pool * it / form.sum(other => other else 0.0)
      }
    }

    if not counts_self { entries[rater] = none }
    filled.push(plain_form(entries))
  }

  means = column_means(filled)
  means.map(it => it.map(own => 100.0 * own / mean(means.filter_map(other => other))))
}

fn plain_form(entries: [F64?]) -> List<F64?> {
  given = entries.filter_map(it => it)
  if given.size < 2 { return entries.map(_ => none) }
  entries.map(entry => entry.map(it => if mean(given) == 0.0 { 1.0 } else { it / mean(given) }))
}

fn column_means(forms: [List<F64?>]) -> List<F64?> {
  List.filled_by(forms.size, member => {
    column = forms.filter_map(form => form[member])
    if column.is_empty() { none } else { mean(column) }
  })
}

fn mean(numbers: [F64]) -> F64 { numbers.sum() / F64(numbers.size) }

test "contributions match the plain method" (
  size: TeamSize,
  ratings: List<Small?>,
  counts_self: Bool,
) {
  rows = dealt(size, ratings)
  found = outcomes(square(rows), 60, Policy { counts_self })
  for member, plain in plain_contributions(rows, counts_self) {
    tenths = plain.map(it => (it * 10.0 + 0.500_001).floor())

    // This only differs within 0.0001 of a point below a half, where the page may round up.
    or_up = plain.map(it => (it * 10.0 + 0.501).floor())
    shown = found[member].contribution.map(it => F64(it.units))
    expect shown == tenths or shown == or_up
  }
}
