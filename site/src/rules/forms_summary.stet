// What a table of forms would do, for its preview. It's read off the class before and after, so it
// can't differ from what the import does.
must not panic

import ./course { Course }
import ./directory { Student }
import ./grid { Rating }
import ./submissions { Import }

// `lines` has all of a student's rows, even those that are skipped. `used` is the last sound one.
pub data Repeat { student: Student, lines: List<Int> = [], used: Int? = none }

pub data Summary {
  new: List<Student>,
  changed: List<Student>,
  missing: List<Student>,
  repeats: List<Repeat>,
}

pub fn summary(before: Course, found: Import) -> Summary {
  require found.after.teams.map(it => it.members.size) == before.teams.map(it => it.members.size)
  claim terminates

  class = directory.students(before)
  Summary {
    new: class.filter(it => not has_form(it, before) and has_form(it, found.after)),
    changed: class.filter(
      it => has_form(it, before) and ratings_by(it, before) != ratings_by(it, found.after)
    ),
    missing: class.filter(it => not has_form(it, found.after)),
    repeats: repeats(found),
  }
}

spec fn has_place(student: Student, course: Course) -> Bool {
  course.teams.get(student.team) is some(team) and student.member < team.members.size
}

fn ratings_by(student: Student, course: Course) -> [Rating?] {
  proved require has_place(student, course)

  course.teams[student.team].grid.forms[student.member].ratings
}

fn has_form(student: Student, course: Course) -> Bool {
  proved require has_place(student, course)

  course.teams[student.team].grid.has_form(student.member)
}

fn repeats(found: Import) -> List<Repeat> {
  var by_rater = Map<(Size, Size), Repeat>()
  for reading in found.readings {
    student = reading.rater.student() else continue
    edit repeat = by_rater.get_or_insert((student.team, student.member), Repeat { student })
    repeat.lines.push(reading.row.line)
    if reading.sound is not none { repeat.used = reading.row.line }
  }

  by_rater.values().filter(it => it.lines.size > 1)
}
