part of submissions

// Importing the rows in batches, in order, ends the same as importing them at once.
pub proof fn batches_end_the_same(
  course: Course,
  rows: [Submission],
  cut: Size,
  picks: [Pick],
  first: Import,
  second: Import,
  whole: Import,
) {
  require cut <= rows.size
  require first == import_into(course, rows[..cut], picks)
  require second == import_into(first.after, rows[cut..], picks)
  require whole == import_into(course, rows, picks)
  claim second.after == whole.after

  directory.ratings_are_ignored(course, first.after)
  prove whole.readings == first.readings + second.readings
  (early, late) =
    (first.readings.filter_map(it => it.sound), second.readings.filter_map(it => it.sound))
  taken_in_turn(course, early, first.after, late, second.after)
  only_one_end(course, early + late, second.after, whole.after)
}

// Importing them twice ends the same as importing them once.
pub proof fn twice_ends_the_same(
  course: Course,
  rows: [Submission],
  picks: [Pick],
  once: Import,
  twice: Import,
) {
  require once == import_into(course, rows, picks)
  require twice == import_into(once.after, rows, picks)
  claim twice.after == once.after

  directory.ratings_are_ignored(course, once.after)
  prove twice.readings == once.readings
}

proof fn latest_again(rows: [SoundRow], team: Int, rater: Int, before: [Rating?]) {
  about latest(rows, team, rater, latest(rows, team, rater, before))
  claim latest(rows, team, rater, latest(rows, team, rater, before))
    == latest(rows, team, rater, before)
}

proof fn latest_in_turn(
  early: [SoundRow],
  late: [SoundRow],
  team: Int,
  rater: Int,
  before: [Rating?],
) {
  about latest(late, team, rater, latest(early, team, rater, before))
  claim latest(early + late, team, rater, before)
    == latest(late, team, rater, latest(early, team, rater, before))
}

proof fn taken_in_turn(
  start: Course,
  early: [SoundRow],
  middle: Course,
  late: [SoundRow],
  end: Course,
) {
  require has_taken(start, early, middle) and has_taken(middle, late, end)
  claim has_taken(start, early + late, end)
}

proof fn only_one_end(start: Course, rows: [SoundRow], one: Course, other: Course) {
  require has_taken(start, rows, one) and has_taken(start, rows, other)
  claim one == other
}
