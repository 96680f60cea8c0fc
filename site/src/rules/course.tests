import ./helpers { Small, TeamSize, dealt, grid_of, square }
import ./team { Block, Seat }

fn lanterns() -> Team {
  Team("Lanterns", 60, ["Ana", "Bo", "Cy"], grid_of("- 3 1 / 5 - 5 / 9 3 -"))
}

test "a change goes to its own team, unless another tab has just moved the students" {
  var course = Course { teams: [] }
  for _ in 0..2 { _ = course.add(lanterns()) }
  seen = copy course.teams[1]
  course.teams[1].rate(Block { top: 0, left: 1, rows: [[7]] })
  expect course.teams.map(it => it.grid) == [lanterns().grid, grid_of("- 7 1 / 5 - 5 / 9 3 -")]
  expect course.place_of(seen) == 1

  course.teams[1].regroup([
    Seat { name: "Bo", id: "", was: 1 },
    Seat { name: "Cy", id: "", was: 2 },
  ])
  expect course.teams[1].grid == grid_of("- 5 / 3 -")
  expect course.place_of(seen) is none
}

test "a backup reads back the same" (
  size: TeamSize,
  ratings: List<Small?>,
  mark: marks.Mark,
  policy: Policy,
  sensitivity: Sensitivity,
) {
  var saved = Team(
    "Lanterns",
    mark,
    List.filled_by(size, index => "Zoë \"{index}\""),
    square(dealt(size, ratings)),
  )
  saved.set_aside([1], true)
  course = Course { teams: [saved], policy, sensitivity }
  expect read_backup(json.encode(course)) == course
}

test "a team's key is saved as its id, as it is in older classes and backups" {
  var course = Course { teams: [lanterns()] }
  course.teams[0].key = 7
  text = json.encode(course)
  expect text.contains(`"id":7`) and not text.contains("key")
  expect read_backup(text)?.teams.first()?.key == 7
}

test "a backup that's been edited into something that the page couldn't make is refused" {
  students = `["Ana","Bo"],"grid":{"forms":[{"ratings":[1,2]},{"ratings":[3,4]}]}`
  sound = `{"policy":{"weight":50},"teams":[{"name":"A","mark":60,"members":` + students + `}]}`
  expect read_backup(sound) is not none
  (part, edited) = each(
    (students, `[],"grid":{"forms":[]}`),
    (students, `["Ana"],"grid":{"forms":[{"ratings":[1]}]}`),
    ("Bo", " ANA"),
    ("Bo", ""),
    ("Bo", " "),
    (`,"Bo"`, ""),
    ("60", "100.1"),
    ("60", "60.55"),
    ("50", "101"),
    ("3,4", "3"),
    ("3,4", "3,-4"),
    ("3,4", "3,4.005"),
    ("3,4", "3,1e30"),
  )
  expect read_backup(sound.replace(part, edited)) is none
}

test "a team can be added after one whose key was edited to the largest there is" {
  var course = Course { teams: [lanterns(), lanterns()] }
  course.teams[0].key = Int.max_value()
  course.teams[1].key = 1
  expect course.add(lanterns()) == 2
}

test "the name that's offered for a new team isn't taken" {
  var course = Course { teams: [lanterns(), lanterns()] }
  course.teams[0].name = "team 4"
  course.teams[1].name = "Team 3"
  expect course.unused_name() == "Team 5"
}

test "a backup keeps its IDs, and is refused if one is repeated or they don't match its students" {
  grid = `"mark":60,"members":["Ana","Bo"],"grid":{"forms":[{"ratings":[1,2]},{"ratings":[3,4]}]}`
  sound = `{"teams":[{"name":"A","student_ids":["é1",""],`
    + grid
    + `},{"name":"B","student_ids":["","007"],`
    + grid
    + `},{"name":"Old",`
    + grid
    + `}]}`
  expect read_backup(sound)?.ids() == ["é1", "", "", "007", "", ""]
  (part, edited) = each(("007", "É1"), (`"","007"`, `"007","007"`), (`"","007"`, `"007"`))
  expect read_backup(sound.replace(part, edited)) is none
}
