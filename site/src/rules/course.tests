import ./helpers { grid_of }
import ./team { Block, Seat }

fn lanterns() -> Team {
  Team("Lanterns", 60, ["Ana", "Bo", "Cy"], grid_of("- 3 1 / 5 - 5 / 9 3 -"))
}

test "a change goes to its own team, unless another tab has just moved the students" {
  var course = Course { teams: [] }
  for _ in 0..2 { _ = course.add(lanterns()) }
  seen = copy course.teams[1]
  course.change_team(seen, it => it.rate(Block { top: 0, left: 1, rows: [[7]] }))
  expect course.teams.map(it => it.grid) == [lanterns().grid, grid_of("- 7 1 / 5 - 5 / 9 3 -")]

  course.change_team(seen, it => it.regroup([
    Seat { name: "Bo", was: 1 },
    Seat { name: "Cy", was: 2 },
  ]))
  course.change_team(seen, it => it.set_aside([0], true))
  course.change_team(seen, it => it.rate(Block { top: 2, left: 0, rows: [[7]] }))
  expect course.teams[1].grid == grid_of("- 5 / 3 -")
}
