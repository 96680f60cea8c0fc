// Brings a table of forms into the class. Each row is read by itself, and goes in whole or not at
// all.
must not panic

import ./cell_text
import ./course { Course }
import ./directory { Student }
import ./grid { Rating, read_rating }
import ./import_table { Entry, Submission }
import ./team { Block }

part proofs/submissions

// The lecturer's word on whom a cell means. `entry` is none for the rater's cell. It lapses if its
// row, or its student, is no longer just the same.
pub data Pick { row: Submission, entry: Size?, student: Student }

// A cell that names someone. A pick only counts if the cell is unknown or ambiguous.
pub data Mention { entry: Size?, written: Text, matches: List<Student>, picked: Student? }

pub fn Mention.is_clear(self) -> Bool { @matches.size == 1 }

pub fn Mention.student(self) -> Student? {
  if @matches is [only] { only } else { @picked }
}

// Teammates aren't sought until the rater is known. `problems` has all that's wrong besides people
// who weren't found, and `sound` is none if the row is skipped.
pub data Reading {
  row: Submission,
  rater: Mention,
  teammates: List<Mention> = [],
  problems: List<Text>,
  sound: SoundRow? = none,
}

pub fn Reading.mentions(self) -> List<Mention> { [@rater] + @teammates }

// A row that can go in. It has a rating or a blank for each member of the rater's team.
pub data SoundRow { rater: Student, ratings: List<Rating?> }

pub data Import { readings: List<Reading>, after: Course }

pub fn import_into(course: Course, rows: [Submission], picks: [Pick]) -> Import {
  claim terminates
  claim result.readings == rows.map(row => read_row(row, directory.students(course), picks))
  claim has_taken(course, result.readings.filter_map(it => it.sound), result.after)

  // Only the rater of a sound row has any rating changed, and never in an example.
  claim every place, team in course.teams {
    every rater, form in team.grid.forms {
      result.after.teams[place].grid.forms[rater] == form
        or (not team.is_example
          and any it in result.readings { it.sound is some(sound) and sound.is_by(place, rater) })
    }
  }

  class = directory.students(course)
  readings = rows.map(row => read_row(row, class, picks))
  Import { readings, after: with_rows(course, readings.filter_map(it => it.sound)) }
}

// Each student's form is their last row among these, or else the one that they had. Nothing else
// differs.
spec fn has_taken(before: Course, rows: [SoundRow], after: Course) -> Bool {
  after.policy == before.policy
    and after.sensitivity == before.sensitivity
    and after.teams.size == before.teams.size
    and every place, team in before.teams {
      after.teams[place].is_same_apart_from_grid(team) and every rater, form in team.grid.forms {
        after.teams[place].grid.forms[rater].is_set_aside == form.is_set_aside
          and after.teams[place].grid.forms[rater].ratings
            == latest(rows, place, rater, form.ratings)
      }
    }
}

spec fn latest(rows: [SoundRow], team: Int, rater: Int, before: [Rating?]) -> [Rating?] {
  claim result == before or any it in rows { it.is_by(team, rater) }

  last = rows.last() else return before
  if last.is_by(team, rater) {
    last.ratings
  } else {
    latest(rows[..rows.size - 1], team, rater, before)
  }
}

spec fn SoundRow.is_by(self, team: Int, rater: Int) -> Bool {
  @rater.team == team and @rater.member == rater
}

fn with_rows(course: Course, rows: [SoundRow]) -> Course {
  proved require every it in rows {
    it.rater.is_in(course) and it.ratings.size == it.rater.team_size
  }

  claim has_taken(course, rows, result)

  var after = copy course
  for done, sound in rows {
    invariant has_taken(course, rows[..done], after)

    after.teams[sound.rater.team].rate(Block {
      top: sound.rater.member,
      left: 0,
      rows: [sound.ratings],
    })
  }

  after
}

fn read_row(row: Submission, class: [Student], picks: [Pick]) -> Reading {
  proved require every one in class {
    every other in class { one.team != other.team or other.member < one.team_size }
  }

  claim if result.sound is some(sound) {
    is_named(row.rater, sound.rater, class, row, none, picks)
      and sound.ratings.size == sound.rater.team_size
  }

  // Every rating in the row goes to the teammate who's named beside it, and there are no others.
  claim if result.sound is some(sound) {
    is_read_from(sound.ratings, row, class.filter(it => it.team == sound.rater.team), picks)
  }

  claim if result.sound is not none {
    every it in row.entries {
      cell_text.is_blank(it.rating) or (it.teammate != "" and cell_text.is_rating(it.rating))
    }
  }

  mention = seek(row.rater, class, row, none, picks)
  var problems = rating_problems(row.entries)
  rater = mention.student() else return Reading { row, rater: mention, problems }

  team = class.filter(it => it.team == rater.team)
  cells =
    List.filled_by(row.entries.size, at => seek(row.entries[at].teammate, team, row, at, picks))
  members = cells.map(it => it.student()?.member)
  repeated = team.filter(it => is_repeated(it.member, members))
  problems.append(repeated.map(it => "{it.name} is listed twice."))
  ratings = List.filled_by(rater.team_size, member => {
    read_rating(row.entries[try members.find(member)].rating)
  })

  teammates = cells.filter(it => not it.written.is_empty())
  is_sound = problems.is_empty() and teammates.all(it => it.student() is not none)
  prove every at, cell in cells {
    if is_sound and cell.student() is some(it) {
      team.has(it)
        and members.find(it.member) == at
        and ratings[it.member] == read_rating(row.entries[at].rating)
    }
  }

  sound = if is_sound { some(SoundRow { rater, ratings }) } else { none }
  Reading { row, rater: mention, teammates, problems, sound }
}

fn is_repeated(member: Size, members: [Size?]) -> Bool {
  claim result or every at, it in members { it != member or members.find(member) == at }

  members.find(member) is some(first) and members[first + 1..].has(member)
}

spec fn is_read_from(ratings: [Rating?], row: Submission, team: [Student], picks: [Pick]) -> Bool {
  every index, entry in row.entries {
    entry.teammate == "" or read_rating(entry.rating) is none or any it in team {
      is_named(entry.teammate, it, team, row, index, picks)
        and ratings.get(it.member) == some(read_rating(entry.rating))
    }
  }
    and every member, rating in ratings {
      rating is none or any index, entry in row.entries {
        rating == read_rating(entry.rating) and any it in team {
          it.member == member and is_named(entry.teammate, it, team, row, index, picks)
        }
      }
    }
}

fn seek(written: Str, among: [Student], row: Submission, entry: Size?, picks: [Pick]) -> Mention {
  claim result.written == written
  claim if result.student() is some(it) { is_named(written, it, among, row, entry, picks) }

  pick: read Pick? =
    picks.last_where(it => it.row == row and it.entry == entry and among.has(it.student))
  Mention { entry, written, matches: directory.matches(written, among), picked: pick?.student }
}

// The page never guesses. Either the cell can only mean this student, or the lecturer picked them.
spec fn is_named(
  written: Str,
  student: Student,
  among: [Student],
  row: Submission,
  entry: Size?,
  picks: [Pick],
) -> Bool {
  among.has(student)
    and (directory.is_meant_by(written, student, among) or any it in picks {
      it.row == row and it.entry == entry and it.student == student
    })
}

fn rating_problems(entries: [Entry]) -> List<Text> {
  claim if result.is_empty() {
    every it in entries {
      cell_text.is_blank(it.rating) or (it.teammate != "" and cell_text.is_rating(it.rating))
    }
  }

  given = entries.filter(it => not cell_text.is_blank(it.rating))
  if given.is_empty() { return ["It has no ratings."] }

  var problems = List<Text>()
  for done, it in given {
    invariant if problems.is_empty() {
      every earlier in given[..done] {
        earlier.teammate != "" and cell_text.is_rating(earlier.rating)
      }
    }

    if it.teammate.is_empty() { problems.push("“{it.rating}” is a rating of nobody.") }
    if not cell_text.is_rating(it.rating) { problems.push(cell_text.not_a_rating(it.rating)) }
  }

  problems
}
