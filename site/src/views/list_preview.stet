// What a class list would change, or why it's refused.
import ../rules/class_list { Problem }
import ../rules/course { Course }
import ../rules/marks { plain }
import ../rules/team { Team }
import ./words

pub view ListProblems(problems: List<Problem>) {
  <p class="alert danger" role="status">
    "This class list has {problems.size.with_noun("problem", "problems")}, so none of it can be imported."
  </p>
  <ul class="problems" aria-label="Problems">
    for index, problem in problems key index {
      <li><b>"Line {problem.line}: "</b>{problem.reason}</li>
    }
  </ul>
}

// It's read off the two classes, so it can't differ from what the import does.
pub view ListChanges(before: Course, after: Course) {
  own = before.own_teams()
  teams = after.teams.size - own.size
  students = after.teams.sum(it => it.members.size) - own.sum(it => it.members.size)

  <p class="summary" role="status">
    "This class list has {teams.with_noun("new team", "new teams")} and {students.with_noun("new student", "new students")}."
    if own.size < before.teams.size { " The examples will be removed." }
  </p>
  <dl aria-label="Changes">
    for place, team in after.teams key place {
      if own.get(place) == team { continue }
      <div>
        <dt>{team.name}</dt>
        for index, change in changes(own.get(place), team) key index { <dd>{change}</dd> }
      </div>
    }
  </dl>
}

// `earlier` is none for a new team. Nobody moves, so the newcomers are the last.
fn changes(earlier: read Team?, after: Team) -> List<Text> {
  var found = List<Text>()
  if earlier is none {
    found.push("A new team, with a mark of {plain(after.mark)}.")
  }

  if earlier is some(before) and before.mark != after.mark {
    found.push("The team mark goes from {plain(before.mark)} to {plain(after.mark)}.")
  }

  var newcomers = List<Text>()
  for member, name in after.members {
    id = after.id_of(member)
    if earlier is some(before) and member < before.members.size {
      if before.members[member] != name { found.push("{before.members[member]} becomes {name}.") }
      if before.id_of(member) != id { found.push("{name} gets the ID {id}.") }
    } else {
      newcomers.push(if id.is_empty() { name } else { "{name} ({id})" })
    }
  }

  if not newcomers.is_empty() { found.push("New: {words.listed(newcomers)}.") }
  found
}
