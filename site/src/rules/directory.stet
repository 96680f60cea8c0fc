// Finds the student that a form names. It never guesses.
must not panic

import unicode
import ./course { Course }
import ./team { Team }

// `team` and `member` are positions. The keys are kept since every form is compared with them.
pub data Student {
  team: Size,
  member: Size,
  team_size: Size,
  team_name: Text,
  name: Text,
  id: Text,
  name_key: Text,
  id_key: Text,
}

// Returns everyone outside the examples.
pub fn students(course: Course) -> List<Student> {
  claim every it in result { it.is_in(course) }
  claim every place, team in course.teams {
    team.is_example or every member in 0..team.members.size {
      any it in result { it.team == place and it.member == member }
    }
  }

  List
    .filled_by(course.teams.size, place => students_of(course.teams[place], place))
    .flat_map(it => it)
}

fn students_of(team: Team, place: Size) -> List<Student> {
  if team.is_example { return [] }
  List.filled_by(team.members.size, member => Student {
    team: place,
    member,
    team_size: team.members.size,
    team_name: team.name,
    name: team.members[member],
    id: team.id_of(member),
    name_key: unicode.name_key(team.members[member]),
    id_key: unicode.name_key(team.id_of(member)),
  })
}

pub proof fn ratings_are_ignored(before: Course, after: Course) {
  require after.teams.size == before.teams.size
  require every place, team in before.teams { after.teams[place].is_same_apart_from_grid(team) }
  claim students(after) == students(before)
}

pub spec fn Student.is_in(self, course: Course) -> Bool {
  course.teams.get(@team) is some(team)
    and not team.is_example
    and @member < @team_size
    and @team_size == team.members.size
    and @name_key == unicode.name_key(team.members[@member])
    and @id_key == unicode.name_key(team.id_of(@member))
}

// Returns whoever has this as their ID or, failing that, as their name.
pub fn matches(written: Str, among: [Student]) -> List<Student> {
  claim every it in result { among.has(it) }
  claim if result is [only] { is_meant_by(written, only, among) }

  key = unicode.name_key(written)
  if key.is_empty() { return [] }
  by_id = among.filter(it => it.id_key == key)
  if by_id.is_empty() { among.filter(it => it.name_key == key) } else { by_id }
}

// Nobody else has this ID or, if nobody has it at all, this name.
pub spec fn is_meant_by(written: Str, student: Student, among: [Student]) -> Bool {
  key = unicode.name_key(written)
  key != ""
    and if student.id_key == key {
      every other in among { other.id_key != key or other == student }
    } else {
      student.name_key == key and every other in among {
        other.id_key != key and (other.name_key != key or other == student)
      }
    }
}
