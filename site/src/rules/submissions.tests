import ./class_list
import ./cutting
import ./examples { example_course }
import ./helpers { Small, TeamSize, grid_of, team_of }
import ./marks { Policy }
import ./paste
import ./sheet
import ./team { Team }

// One student's name is another's ID, and the examples come first.
fn class() -> Course {
  var made = copy example_course
  var owls = team_of("Owls", "Ana=007 Bo=x1 Cy", "- 10 2 / 9 5 2 / 9 10 -")
  owls.set_aside([2], true)
  _ = made.add(owls)
  _ = made.add(team_of("Foxes", "Ana=012 Eve=cy X1", "- 4 1 / - - - / - - -"))
  made
}

const top = "Rater,Teammate 1,Rating 1,Teammate 2,Rating 2,Teammate 3,Rating 3"

// The rows are separated by slashes.
fn submitted(rows: Str) -> List<Submission> {
  :forms(found, _) =
    import_table.read("{top}\n{rows.replace(" / ", "\n")}") else panic("they're forms")
  found
}

test "the last sound row replaces a whole form, which stays set aside" {
  var course = class()
  course.teams[5].regroup([team.Seat { name: "Ana", id: "", was: 0 }])
  rows = submitted("bo,Ana,1,Cy,1,Bo,1 / X1,Cy,2.5,007,- / Bo,Ana,many / CY,Cy,0")
  expect import_into(course, rows, []).after.teams[4].grid
    == grid_of("- 10 2 / - - 2.5 / - - 0").without(2)
}

test "a row that's unsound is skipped, for every reason that it has" {
  (row, problems): (Text, List<Text>) = each(
    ("Amara,Ben,4", []),
    ("Ana,Bo,4", []),
    (",Bo,4", []),
    ("Bo,Ana,4,Eve,", []),
    ("Bo,Ana,4,An,4", []),
    ("Bo,Ana,4,007,,ANA,4", ["Ana is listed twice."]),
    ("Bo,Ana,4,,0", ["“0” is a rating of nobody."]),
    ("Bo,Ana,,Cy,n/a", ["It has no ratings."]),
    ("Zed,,4,Cy,-1", ["“4” is a rating of nobody.", cell_text.not_a_rating("-1")]),
    ("Bo,Ana,4,Cy,1.005", [cell_text.not_a_rating("1.005")]),
  )
  found = import_into(class(), submitted(row), [])
  expect found.after == class() and found.readings[0].sound is none
  expect found.readings[0].problems == problems
}

test "a pick is for its own cell of its own row, and only if that's unclear" {
  everyone = directory.students(class())
  (owls_ana, cy, foxes_ana) = (everyone[0], everyone[2], everyone[3])
  rows = submitted("Ana,Bo,4,Sy,3 / Ana,Bo,4,Sy,3 / Bo,Ana,1,Sy,2")
  picks = [
    Pick { row: rows[0], entry: none, student: owls_ana },
    Pick { row: rows[0], entry: 1, student: cy },
    Pick { row: rows[0], entry: 0, student: owls_ana },
    Pick { row: rows[2], entry: 1, student: foxes_ana },
  ]
  found = import_into(class(), rows, picks)
  expect found.readings.map(it => it.sound is not none) == [true, false, false]
  expect found.after.teams[4].grid == grid_of("- 4 3 / 9 5 2 / 9 10 -").without(2)
}

// A plain model of the rules under "A table of forms" in README.md. A student is a team's position
// and a member's.
fn meant(written: Str, course: Course, teams: [Size]) -> (Size, Size)? {
  for by_id in [true, false] {
    var found = List<(Size, Size)>()
    for place in teams {
      team = course.teams[place]
      for member, text in if by_id { team.ids() } else { team.members } {
        if written != "" and text.lower_ascii() == written.lower_ascii() {
          found.push((place, member))
        }
      }
    }

    if not found.is_empty() {
      return if found is [only] { only } else { none }
    }
  }

  none
}

fn model(edit course: Course, row: Submission) {
  (place, rater) = meant(row.rater, course, [4, 5]) else return
  var ratings: List<Rating?> = [none, none, none], listed = Set<Size>()
  for entry in row.entries {
    if entry.teammate == "" and entry.rating == "" { continue }
    (_, member) = meant(entry.teammate, course, [place]) else return
    if not listed.add(member) { return }
    if entry.rating != "" { ratings[member] = read_rating(entry.rating) else return }
  }

  if ratings == [none, none, none] { return }
  course.teams[place].rate(Block { top: rater, left: 0, rows: [ratings] })
}

type Choice = Int where 0 <= it <= 9

test "forms do what the plain rules say, whether at once, in batches or twice" (
  drawn: List<(Choice, (Choice, Choice), (Choice, Choice))>,
  cut: Size,
) {
  people: List<Text> = ["x1", "Ana", "CY", "007", "bo", "Eve", "012", "", "Ben", ""]
  cells: List<Text> = ["1", "2", "", "0", "4.5", "", "7", "8", "four", ""]
  rows = drawn.map(((rater, first, second)) => Submission {
    line: 2,
    rater: people[rater],
    entries: [first, second].map(it => Entry { teammate: people[it.0], rating: cells[it.1] }),
  })

  var expected = class()
  for row in rows { model(edit expected, row) }
  expect import_into(class(), rows, []).after == expected
  expect import_into(expected, rows, []).after == expected
  at = cut % (rows.size + 1)
  expect import_into(import_into(class(), rows[..at], []).after, rows[at..], []).after == expected
}

test "an imported team has the marks and flags that pasting its grid would give" (
  size: TeamSize,
  ratings: List<Small?>,
  policy: Policy,
) {
  cell_at = List.filled_by(size * size, at => {
    (ratings.get(at % max(ratings.size, 1)) else none).map(it => "{it}") else ""
  })

  // The forms come in backwards, by ID, and each lists its teammates from a different start.
  var list = "Team,Student,ID,Team mark", square = "Rater", forms = "", headings = "Rater"
  for member in 0..size {
    list.add("\nOwls,Student {member},00{member},63.5")
    square.add(",Student {member}")
    headings.add(",Teammate {member + 1},Rating {member + 1}")
  }

  for rater in 0..size {
    square.add("\nStudent {rater},{cell_at[rater * size..(rater + 1) * size].join(",")}")
    members = List.filled_by(size, at => (at + rater) % size)
    pairs = members.map(member => "student {member},{cell_at[rater * size + member]}")
    forms = "\n00{rater},{pairs.join(",")}{forms}"
  }

  :class_list(listings, _) = import_table.read(list) else panic("it's a class list")
  :forms(rows, _) = import_table.read(headings + forms) else panic("they're forms")
  listed = class_list.applied(Course { ..example_course, policy }, listings)
  course = import_into(listed, rows, []).after

  pasted = paste.read(cutting.grid_cells(square), sheet.both_edges)
  by_hand = Team("Owls", 63.5, pasted.members else panic("it has names"), pasted.grid)
  expect course.teams.map(it => (it.members, it.grid)) == [(by_hand.members, by_hand.grid)]
  expect course.review_of(course.teams[0]) == Course { teams: [], policy }.review_of(by_hand)
}
