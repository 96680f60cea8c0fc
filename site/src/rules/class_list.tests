import json
import ./course { read_backup }
import ./examples { example_course }
import ./helpers { grid_of, team_of }

fn class() -> Course {
  var made = copy example_course
  var owls = team_of("Owls", "Ana=007 Bo Cy=c9", "- 10 2 / 9 - 2 / 9 10 -")
  owls.set_aside([2], true)
  _ = made.add(owls)
  _ = made.add(team_of("Foxes", "Ana=012 Eve", "- 4 / - -"))
  made
}

// The rows are separated by slashes, and the first is line 2.
fn listed(rows: Str) -> List<Listing> {
  text = "Team,Student,ID,Team mark\n" + rows.replace(" / ", "\n")
  :class_list(found, _) = import_table.read(text) else panic("it's a class list")
  found
}

fn problems_of(rows: Str, course: Course = class()) -> List<Text> {
  _ = applied(course, listed(rows)) catch refusal {
    return refusal.problems.map(it => "{it.line}: {it.reason}")
  }

  []
}

test "two students can swap names, and each keeps their ID and ratings" {
  owls = applied(class(), listed("Owls,Cy,007 / OWLS,Ana,C9 / owls,bo,008 / Owls,Gus")).teams[0]
  expect owls.name == "Owls" and owls.mark == 50
  expect owls.members == ["Cy", "Bo", "Ana", "Gus"] and owls.ids() == ["007", "008", "c9", ""]
  expect owls.grid == grid_of("- 10 2 - / 9 - 2 - / 9 10 - - / - - - -").without(2)
}

test "an example is never matched, and goes" {
  after = applied(class(), listed("Solar Kiln,Ben,,55 / Solar Kiln,Zed,,55.0"))
  expect after.teams.map(it => it.name) == ["Owls", "Foxes", "Solar Kiln"]
  expect after.teams[2].members == ["Ben", "Zed"] and after.teams[2].grid == grid_of("- - / - -")
}

test "each problem is given once, with its line" {
  (rows, problem) = each(
    (",Hal", "2: It has no team."),
    ("Bats,Hal,,60 / Bats,,021", "3: It has no student’s name."),
    ("Bats,Hal,,60.55 / Bats,Ivy", "2: “60.55” isn’t a mark. {mark_hint}"),
    ("Bats,Hal / Bats,Ivy", "2: Bats is new, and needs a team mark."),
    (
      "Owls,Ana,,50 / Owls,Bo / Owls,Cy,,51",
      "4: The marks of Owls disagree: 51 here, and 50 on line 2.",
    ),
    ("Foxes,Ana,C9", "2: The ID C9 is in Owls, and a list never moves anyone."),
    ("Owls,Hal,h1 / Foxes,Ivy,H1", "3: The ID H1 is listed twice, here and on line 2."),
    ("Owls,Anna,007 / Owls,Ana", "3: Ana is listed twice, here and on line 2."),
    ("Owls,Hal,020 / Owls,hal,021", "3: hal is listed twice, here and on line 2."),
    ("Owls,Ana,099", "2: Ana already has another ID, 007, and a list never replaces one."),
    ("Owls,Bo,007", "2: Owls would have two students called Bo."),
    ("Bats,Hal,,60", "2: Bats would have 1 student, and a team has 2 to 16."),
  )
  expect problems_of(rows) == [problem]
}

test "a team can grow to 16, and no further" {
  rows = List.filled_by(14, number => "Owls,Student {number}")
  expect problems_of(rows[..13].join(" / ")) == []
  expect problems_of(rows.join(" / "))
    == ["15: Owls would have 17 students, and a team has 2 to 16."]
}

test "a name that two teams have is never guessed at" {
  var course = class()
  course.teams[5].name = "OWLS"
  expect problems_of("Owls,Gus", course: course)
    == ["2: More than one team is called Owls. Rename one of them first."]
}

// A plain model of the rules under "A class list" in README.md, on one flat list of students.
data Student { team: Text, name: Text, id: Text, mark: Text }

fn students_of(course: Course) -> List<Student> {
  course.teams.flat_map(it => List.filled_by(it.members.size, member => Student {
    team: it.name,
    name: it.members[member],
    id: it.id_of(member),
    mark: plain(it.mark),
  }))
}

fn same(one: Str, other: Str) -> Bool { one != "" and one.lower_ascii() == other.lower_ascii() }

fn model(before: [Student], rows: [Listing]) -> List<Student>? {
  var after = before.list(), meant = List<Size>()
  for row in rows {
    if before.find_where(it => same(it.id, row.id)) is some(at) {
      if not same(before[at].team, row.team) { return none }
      after[at].name = row.student
      meant.push(at)
    } else if before.find_where(it => same(it.team, row.team) and same(it.name, row.student))
        is some(at) {
      if row.id != "" and before[at].id != "" { return none }
      if row.id != "" { after[at].id = row.id }
      meant.push(at)
    } else {
      teammate = after.first_where(it => same(it.team, row.team))
      after.push(Student {
        team: teammate?.team else row.team,
        name: row.student,
        id: row.id,
        mark: teammate?.mark else "",
      })
    }
  }

  for row in rows.filter(it => it.mark != "") {
    if rows.any(it => same(it.team, row.team) and it.mark != "" and it.mark != row.mark) {
      return none
    }

    for edit it in after {
      if same(it.team, row.team) { it.mark = row.mark }
    }
  }

  for one in after {
    teammates = after.filter(it => it.team == one.team)
    if one.mark == "" or teammates.size < 2 or teammates.size > 16 { return none }
    if teammates.count(it => same(it.name, one.name)) > 1 { return none }
    if after.count(it => same(it.id, one.id)) > 1 { return none }
  }

  if Set.of(meant).size < meant.size { return none }
  after.sorted_by(one => after.find_where(it => it.team == one.team) else 0)
}

type Choice = Int where 0 <= it <= 7
type Drawn = (Choice, Choice, Choice, Choice)

fn row_of(drawn: Drawn) -> Listing {
  Listing {
    line: 2,
    team: ["Owls", "Bats", "owls", "Foxes", "Bats", "BATS", "Night Bus", "Night Bus"][drawn.0],
    student: ["Ana", "Bo", "Cy", "ANA", "Eve", "Gus", "Hal", "Kofi"][drawn.1],
    id: ["", "007", "C9", "", "012", "x1", "X1", "020"][drawn.2],
    mark: ["60", "", "60", "", "60", "", "60", "70"][drawn.3],
  }
}

// A list grows by two rows at a time, and keeps them if it's still sound, so that long ones are
// tried.
test "a list does what the plain rules say, and doing it again changes nothing" (
  pairs: List<(Drawn, Drawn?)>,
) {
  before = class()
  students = students_of(Course { teams: before.own_teams() })
  var sound = List<Listing>()
  for (first, second) in pairs {
    var rows = sound + [row_of(first)]
    if second is some(drawn) { rows.push(row_of(drawn)) }
    after = applied(before, rows) catch _ {
      expect model(students, rows) is none
      continue
    }

    expect model(students, rows) == students_of(after)
    expect applied(after, rows) == after and read_backup(json.encode(after)) == after
    sound = rows
  }
}
