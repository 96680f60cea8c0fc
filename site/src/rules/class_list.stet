// Brings a class list into the class. Each row is matched with the class as it was before, so the
// rows' order only decides the order of new teams and students.
must not panic

import unicode
import ./course { Course }
import ./footing { max_members }
import ./import_table { Listing }
import ./marks { Mark, mark_hint, plain, read_mark }
import ./names { is_same_name }
import ./team { Seat, Team, is_same_id }

pub data Problem { line: Int, reason: Text }

// Any problem refuses the whole list. They're in the order of their lines.
pub data Refusal { problems: List<Problem> }

// One team's rows, under the name and line of the first. `strays` counts those that are left out of
// `rows`, since it's not clear whom they mean. `marked` has all that give a mark.
data Group {
  name: Text,
  line: Int,
  rows: List<Listing> = [],
  strays: Size = 0,
  marked: List<Listing> = [],
}

pub fn applied(course: Course, rows: [Listing]) -> Course {
  spec hers = course.teams.filter(it => not it.is_example)
  claim terminates
  claim if succeeds {
    result.policy == course.policy and result.sensitivity == course.sensitivity
  }

  // The examples go. Her own teams come first, in their order, and lose nothing.
  claim if succeeds {
    every it in result.teams { not it.is_example }
      and every place, it in hers { result.teams.get(place) is some(after) and keeps(it, after) }
  }

  own = course.own_teams()
  (groups, stray_problems) = grouped(own, rows)
  var next = Course { ..course, teams: own }, problems = stray_problems
  for group in groups {
    {
      if place_of(group, own) is some(place) {
        next.teams[place] = updated(own[place], group)
      } else {
        _ = next.add(updated(Team.empty(group.name), group, is_new: true))
      }
    } catch refusal {
      problems.append(refusal.problems)
    }
  }

  if not problems.is_empty() { fail Refusal { problems: problems.sorted_by(it => it.line) } }
  next
}

// Each student is still in their place. Every rating and set-aside decision is as it was, and a
// newcomer has none.
spec fn keeps(before: Team, after: Team) -> Bool {
  after.key == before.key
    and after.name == before.name
    and after.members.size >= before.members.size
    and every member in 0..before.members.size {
      is_still(before, member, after.members[member], after.id_of(member))
    }
    and every rater, form in after.grid.forms {
      form.is_set_aside == before.grid.is_aside(rater)
        and every member, rating in form.ratings { rating == before.grid.written(rater, member) }
    }
}

// A student is known by their ID if they had one, and otherwise by their name.
spec fn is_still(before: Team, member: Size, name: Str, id: Str) -> Bool {
  member < before.members.size
    and if before.id_of(member) == "" {
      name == before.members[member]
    } else {
      id == before.id_of(member)
    }
}

// Also returns the problems that a row has whatever its team's other rows say.
fn grouped(own: [Team], rows: [Listing]) -> (List<Group>, List<Problem>) {
  var holders = Map<Text, Text>()
  for it in own {
    for id in it.ids() { holders[unicode.name_key(id)] = it.name }
  }

  var groups = Map<Text, Group>(), id_lines = Map<Text, Int>(), problems = List<Problem>()
  for row in rows {
    var reasons = List<Text>()
    if row.team.is_blank() { reasons.push("It has no team.") }
    if row.student.is_blank() { reasons.push("It has no student’s name.") }
    if not row.id.is_empty() {
      key = unicode.name_key(row.id)
      if holders.get(key) is some(holder) and not is_same_name(holder, row.team) {
        reasons.push("The ID {row.id} is in {holder}, and a list never moves anyone.")
      } else if id_lines.get(key) is some(earlier) {
        reasons.push("The ID {row.id} is listed twice, here and on line {earlier}.")
      } else {
        id_lines[key] = row.line
      }
    }

    if not row.team.is_blank() {
      edit group =
        groups.get_or_insert(unicode.name_key(row.team), Group { name: row.team, line: row.line })
      if reasons.is_empty() { group.rows.push(row) } else { group.strays += 1 }
      if not row.mark.is_empty() { group.marked.push(row) }
    }

    if not row.mark.is_empty() and read_mark(row.mark) is none {
      reasons.push("“{row.mark}” isn’t a mark. {mark_hint}")
    }

    for reason in reasons { problems.push(Problem { line: row.line, reason }) }
  }

  (groups.values(), problems)
}

// Returns none for a new team. A backup may have given two teams the same name.
fn place_of(group: Group, own: [Team]) -> Size? {
  claim if succeeds and result is some(place) { place < own.size }

  if own.count(it => is_same_name(it.name, group.name)) > 1 {
    reason = "More than one team is called {group.name}. Rename one of them first."
    fail Refusal { problems: [Problem { line: group.line, reason }] }
  }

  own.find_where(it => is_same_name(it.name, group.name))
}

fn updated(before: Team, group: Group, is_new: Bool = false) -> Team {
  claim if succeeds {
    keeps(before, result) and result.is_example == before.is_example
  }

  (seats, seat_problems) = seated(before, group)
  var problems = seat_problems + mark_problems(group) + roster_problems(seats, group)
  if is_new and group.marked.is_empty() {
    problems.push(Problem {
      line: group.line,
      reason: "{group.name} is new, and needs a team mark.",
    })
  }

  if not problems.is_empty() { fail Refusal { problems } }
  var after = copy before
  after.regroup(seats.map(it => it.seat))
  if group.marks().first() is some((_, mark)) { after.mark = mark }
  after
}

// Returns each mark that can be read, after its line.
fn Group.marks(self) -> List<(Int, Mark)> {
  @marked.filter_map(row => (row.line, try read_mark(row.mark)))
}

fn mark_problems(group: Group) -> List<Problem> {
  given = group.marks()
  (first_line, first) = given.first() else return []
  given.filter(it => it.1 != first).map(((line, mark)) => Problem {
    line,
    reason: "The marks of {group.name} disagree: {plain(mark)} here, and {plain(first)} on line {first_line}.",
  })
}

// `line` is the row that means this student, or none if the list leaves them out.
data Listed { seat: Seat, line: Int? }

// Returns the team's students as the rows leave them.
fn seated(before: Team, group: Group) -> (List<Listed>, List<Problem>) {
  claim are_in_place(result.0, before)

  ids = before.ids()
  var seats = List.filled_by(ids.size, member => Listed {
    seat: Seat { name: before.members[member], id: ids[member], was: member },
    line: none,
  })

  var problems = List<Problem>()
  for row in group.rows {
    by_id = ids.find_where(id => is_same_id(id, row.id))
    member = by_id else before.member_called(row.student) else {
      seats.push(Listed { seat: Seat { name: row.student, id: row.id, was: none }, line: row.line })
      continue
    }

    name = before.members[member]
    if by_id is none and not row.id.is_empty() and not ids[member].is_empty() {
      reason = "{name} already has another ID, {ids[member]}, and a list never replaces one."
      problems.push(Problem { line: row.line, reason })
    } else if seats[member].line is some(earlier) {
      problems.push(Problem {
        line: row.line,
        reason: "{name} is listed twice, here and on line {earlier}.",
      })
    } else {
      seats[member].line = row.line
      if by_id is not none { seats[member].seat.name = row.student }
      if ids[member].is_empty() { seats[member].seat.id = row.id }
    }
  }

  (seats, problems)
}

spec fn are_in_place(seats: [Listed], before: Team) -> Bool {
  seats.size >= before.members.size and every member, it in seats {
    if member < before.members.size {
      it.seat.was == member and is_still(before, member, it.seat.name, it.seat.id)
    } else {
      it.seat.was is none
    }
  }
}

fn roster_problems(seats: [Listed], group: Group) -> List<Problem> {
  claim if result.is_empty() { seats.size <= max_members }

  var problems = List<Problem>()
  keys = seats.map(it => unicode.name_key(it.seat.name))
  for later, it in seats {
    earlier = seats[keys[..later].find(keys[later]) else continue]
    reason = if earlier.seat.was is none and earlier.line is some(line) {
      "{it.seat.name} is listed twice, here and on line {line}."
    } else {
      "{group.name} would have two students called {it.seat.name}."
    }

    problems.push(Problem { line: it.line else earlier.line else group.line, reason })
  }

  if seats.size > max_members or seats.size + group.strays < 2 {
    problems.push(Problem {
      line: seats.get(max_members)?.line else group.line,
      reason: "{group.name} would have {seats.size.with_noun("student", "students")}, and a team has 2 to {max_members}.",
    })
  }

  problems
}
