// When two spellings are one name, and which names can make up a team.
import unicode
import ./footing { max_members }

pub fn is_same_name(one: Str, other: Str) -> Bool {
  unicode.name_key(one) == unicode.name_key(other)
}

// Returns why these can't be a team's students, if they can't.
pub fn roster_problem(names: [Text]) -> Text? {
  claim (result is none) == is_roster(names)

  if not (2 <= names.size <= max_members) { return "A team has 2 to {max_members} students." }
  for index, name in names {
    if name.is_blank() { return "Give every student a name." }
    if names[..index].any(earlier => is_same_name(earlier, name)) {
      return "Two students are called “{name}”."
    }
  }

  none
}

pub spec fn is_roster(names: [Text]) -> Bool { 2 <= names.size <= 16 and are_distinct(names) }

pub spec fn are_distinct(names: [Text]) -> Bool {
  every later, name in names {
    not name.is_blank() and every earlier in 0..later { not is_same_name(names[earlier], name) }
  }
}
