// Finds the student that a form names. It never guesses.
must not panic

import unicode
import ./course { Course }

// `team` and `member` are positions. The keys are kept since every form is compared with them.
pub data Student {
  team: Size,
  member: Size,
  team_size: Size,
  team_name: Text,
  name: Text,
  id: Text,
  name_key: Text,
  id_key: Text,
}

// Returns everyone outside the examples.
pub fn students(course: Course) -> List<Student> {
  claim every it in result { it.is_in(course) }

  var found = List<Student>()
  for place, team in course.teams {
    if team.is_example { continue }
    found.append(List.filled_by(team.members.size, member => Student {
      team: place,
      member,
      team_size: team.members.size,
      team_name: team.name,
      name: team.members[member],
      id: team.id_of(member),
      name_key: unicode.name_key(team.members[member]),
      id_key: unicode.name_key(team.id_of(member)),
    }))
  }

  found
}

pub spec fn Student.is_in(self, course: Course) -> Bool {
  course.teams.get(@team) is some(team)
    and not team.is_example
    and @member < @team_size
    and @team_size == team.members.size
    and @name_key == unicode.name_key(team.members[@member])
    and @id_key == unicode.name_key(team.id_of(@member))
}

// Returns whoever has this as their ID or, failing that, as their name.
pub fn matches(written: Str, among: [Student]) -> List<Student> {
  key = unicode.name_key(written)
  if key.is_empty() { return [] }
  by_id = among.filter(it => it.id_key == key)
  if by_id.is_empty() { among.filter(it => it.name_key == key) } else { by_id }
}
