fn entry(teammate: Str, rating: Str) -> Entry { Entry { teammate, rating } }

test "a class list reads the same with any separator, line ending and order of headings" {
  (separator, ending) = (each(",", ";", "\t"), each("\n", "\r\n", "\r"))
  text = "\u{feff} id |Notes|STUDENT|Team Mark|team\n007|a|Ana|50|Owls\n\n||||\n|b|||\n||\"Lee, Dee\"|| Foxes\n008||Bo"
  expect read(text.replace("|", separator).replace("\n", ending)) == :class_list([
    Listing { line: 2, team: "Owls", student: "Ana", id: "007", mark: "50" },
    Listing { line: 6, team: "Foxes", student: "Lee, Dee" },
    Listing { line: 7, team: "", student: "Bo", id: "008" },
  ])
}

test "with tabs, a name needs no quotes, and may have one that isn't closed" {
  name = each("Lee, Dee", "Lee; Dee", "\"Dee")
  expect read("Team\tStudent\nFoxes\t{name}\nFoxes\tEve\n") == :class_list([
    Listing { line: 2, team: "Foxes", student: name },
    Listing { line: 3, team: "Foxes", student: "Eve" },
  ])
}

test "each teammate goes with the rating of the same number, whatever a comment holds" {
  text = "\nRating 10|\"Why; and,\thow?\"|teammate 2|RATER|Team|Student|Teammate 10|Rating 2\n"
    + "4|\"one;\ttwo,\n\"\"three\"\"\"|Bo|Ana|Owls||Cy|3\n|late\n|||Bo"
  expect read(text.replace("|", each(",", ";", "\t"))) == :forms(
    [
      Submission { line: 3, rater: "Ana", entries: [entry("Bo", "3"), entry("Cy", "4")] },
      Submission { line: 6, rater: "Bo", entries: [entry("", ""), entry("", "")] },
    ],
    [],
  )
}

test "half a pair is ignored, and named" {
  text = "Rater,Teammate 1,Rating 1,Teammate 2,Rating 2,Teammate 3,Rating 4\nAna,Bo,1,Cy,2,Di,3"
  expect read(text) == :forms(
    [Submission { line: 2, rater: "Ana", entries: [entry("Bo", "1"), entry("Cy", "2")] }],
    ["Teammate 3", "Rating 4"],
  )
}

test "a top row of neither kind is refused, with the headings of both" {
  top = each(
    "Team,Rater,Rated,Rating",
    "Student,ID",
    "Rater,Teammate 1,Rating 1",
    "Rater,Teammate 1,Rating 1,Teammate 2,Rating 3",
    "Teammate 1,Rating 1,Teammate 2,Rating 2",
    "Owls,Ana",
  )
  expect read("{top}\nTeam,Student") == :refused(unknown_kind)
}

test "a heading that's repeated is refused, unless its column is ignored" {
  expect read("Team,Student,student")
    == :refused("Two columns are headed “student”. Rename or remove one.")
  expect read("Rater,Teammate 1,Rating 1,Teammate 2,Rating 2,Rating 1") is :refused(_)
  expect read("Team,Student,Notes,Notes,Rater,Rater,,") == :class_list([])
}

test "a quotation mark that isn't closed is refused, with its line" {
  expect read("Team,Student\nOwls,Ana\nOwls,\"Bo\nOwls,Cy")
    == :refused("Line 3: A quotation mark isn't closed. Close it, or remove it.")
}

expect read(" \n\t") == :nothing
