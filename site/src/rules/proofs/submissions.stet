part of submissions

// Importing the rows in batches, in order, ends the same as importing them at once.
pub proof fn batches_end_the_same(
  course: Course,
  rows: [Submission],
  cut: Size,
  picks: [Pick],
  first: Import,
  second: Import,
  whole: Import,
) {
  require cut <= rows.size
  require first == import_into(course, rows[..cut], picks)
  require second == import_into(first.after, rows[cut..], picks)
  require whole == import_into(course, rows, picks)
  claim second.after == whole.after

  directory.ratings_are_ignored(course, first.after)
  prove whole.readings == first.readings + second.readings
  (early, late) =
    (first.readings.filter_map(it => it.form), second.readings.filter_map(it => it.form))
  taken_in_turn(course, early, first.after, late, second.after)
  only_one_end(course, early + late, second.after, whole.after)
}

// Importing them twice ends the same as importing them once.
pub proof fn twice_ends_the_same(
  course: Course,
  rows: [Submission],
  picks: [Pick],
  once: Import,
  twice: Import,
) {
  require once == import_into(course, rows, picks)
  require twice == import_into(once.after, rows, picks)
  claim twice.after == once.after

  directory.ratings_are_ignored(course, once.after)
  prove twice.readings == once.readings
}

proof fn latest_again(forms: [Form], team: Int, rater: Int, before: [Rating?]) {
  about latest(forms, team, rater, latest(forms, team, rater, before))
  claim latest(forms, team, rater, latest(forms, team, rater, before))
    == latest(forms, team, rater, before)
}

proof fn latest_in_turn(early: [Form], late: [Form], team: Int, rater: Int, before: [Rating?]) {
  about latest(late, team, rater, latest(early, team, rater, before))
  claim latest(early + late, team, rater, before)
    == latest(late, team, rater, latest(early, team, rater, before))
}

proof fn taken_in_turn(start: Course, early: [Form], middle: Course, late: [Form], end: Course) {
  require has_taken(start, early, middle) and has_taken(middle, late, end)
  claim has_taken(start, early + late, end)
}

proof fn only_one_end(start: Course, forms: [Form], one: Course, other: Course) {
  require has_taken(start, forms, one) and has_taken(start, forms, other)
  claim one == other
}
