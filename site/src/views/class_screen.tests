import test_tabs { becomes_true, css, open_tab }
import ../helpers { download_marks, give_ids, kiln_marks, marks_shown, paste_team, pick_team, trio }

with test_tabs

test "the class's totals and marks are those of its teams" {
  tab = open_tab("/")
  tab.click("Whole class")
  expect tab.texts(css(".stats dd")) == ["18", "2 of 4", "2", "1"]
  expect tab.texts(css(".final"))
    == kiln_marks + [
      "76.7", "68.8", "73.0", "77.8", "73.6", "70.1", "69.1", "47.0", "68.1", "71.5", "71.5",
      "71.5", "71.5",
    ]
  expect tab.texts(css("tr:has(.badge.warning) b:not(.final)")) == ["Ben", "Dev", "Hugo"]
}

test "a student can be found, and leads to their team" {
  tab = open_tab("/")
  tab.click("Whole class")
  tab.type("Find a student or team", "mateo")
  expect becomes_true(1s, () => tab.count(css(".final")) == 1)
  expect tab.texts(css("tbody td"))[..6] == ["Mateo", "Night Bus", "62.0", "31.6%", "−15.0", "47.0"]
  expect tab.texts(css("tbody .badge")) == ["No form", "At a limit"]
  tab.click(css("tbody .link"))
  expect tab.texts(css("h1")) == ["Night Bus"]
}

test "marks are sorted as numbers" {
  tab = open_tab("/")
  paste_team(tab, "Lanterns", "8", trio)
  tab.click("Whole class")
  tab.click(css("th button", text: "Mark"))
  expect tab.texts(css(".final"))[..4] == ["7.0", "8.0", "9.0", "47.0"]
}

test "the download has each mark and its feedback, and can't run a formula" {
  tab = open_tab("/")
  tab.click("Remove the examples")
  paste_team(tab, "=Lanterns", "60", trio)
  rows = download_marks(tab)
  expect rows.map(row => row[..5].join("|")) == [
    "Team|Student|Team mark|Contribution (%)|Mark",
    "'=Lanterns|Ana|60.0|125.0|67.5",
    "'=Lanterns|Bo|60.0|100.0|60.0",
    "'=Lanterns|Cy|60.0|75.0|52.5",
  ]
  expect rows[3][5].starts_with("Your mark is 52.5.")
}

test "a class with no teams has nothing to hand out" {
  tab = open_tab("/")
  tab.click("Whole class")
  tab.click("Remove the examples")
  expect tab.texts(css(".stats dd")) == ["0", "0 of 0", "0", "0"]
    and tab.is_disabled("Download marks")
}

test "the printout has a slip for each student, and nothing that's only for the lecturer" {
  tab = open_tab("/")
  tab.click("Whole class")
  expect tab.screen().contains("Form flagged") and not tab.screen().contains("Your mark is")
  tab.set_printing(true)
  expect tab.texts(css(".slip h2")).size == 18 and tab.texts(css(".slip h2"))[1] == "Ben"
  expect tab.texts(css(".slip p"))[1].starts_with("Your mark is 67.6.")
  for word in ["flag", "Solar Kiln", "backup", "Students"] {
    expect not tab.screen().contains(word)
  }
}

test "a form that's been set aside is noted beside its student" {
  tab = open_tab("/")
  tab.click("Use Elif’s form")
  tab.click("Whole class")
  expect tab.texts(css("tbody tr"))
      .filter(row => row.contains("Form set aside"))
      .map(row => row.starts_with("Elif"))
    == [true]
}

test "each student has the same mark and feedback on their team's screen, their slip and the download" {
  tab = open_tab("/")
  tab.click("Set both forms aside")
  if each(false, true) { tab.click("Whole marks") }
  paste_team(tab, "Lanterns", "60", trio.replace("Ana", "Ben").replace("Bo", "Li, Bo \"Jr\""))
  var told = List<(Text, Text, Text)>()
  for team in tab.texts(css("nav .name")) {
    pick_team(tab, team)
    (marks, notes) = (marks_shown(tab), tab.texts(css(".explanation")))
    for member, name in tab.texts(css(".feedback h3")) {
      expect notes[member].starts_with("Your mark is {marks[member].replace(".0", "")}. ")
      told.push((name, marks[member], notes[member]))
    }
  }

  expect told.size == 21
  tab.click("Whole class")
  expect tab.texts(css(".final")) == told.map(it => it.1)
  tab.click(css("th button", text: "Mark"))
  expect download_marks(tab)[1..].map(row => (row[1], row[4], row[5])) == told
  tab.set_printing(true)
  expect tab.texts(css(".slip h2")) == told.map(it => it.0)
  expect tab.texts(css(".slip p")) == told.map(it => it.2)
}

test "once anyone has an ID, the table, the download and each slip give students their own" {
  tab = open_tab("/")
  tab.click("Remove the examples")
  paste_team(tab, "Lanterns", "60", trio)
  tab.click("Whole class")
  expect tab.texts(css("thead th"))[..3] == ["Student", "Team", "Team mark"]

  pick_team(tab, "Lanterns")
  give_ids(tab, ["007", "", "=cy@example.edu"])
  tab.click("Whole class")
  expect tab.texts(css("thead th"))[..3] == ["Student", "ID", "Team"]
  expect tab.texts(css("tbody td:nth-child(2)")) == ["007", "", "=cy@example.edu"]
  expect download_marks(tab).map(row => row[..6].join("|")) == [
    "Team|Student|ID|Team mark|Contribution (%)|Mark",
    "Lanterns|Ana|007|60.0|125.0|67.5",
    "Lanterns|Bo||60.0|100.0|60.0",
    "Lanterns|Cy|'=cy@example.edu|60.0|75.0|52.5",
  ]

  tab.set_printing(true)
  expect tab.texts(css(".slip :not(p)")) == ["Ana", "ID: 007", "Bo", "Cy", "ID: =cy@example.edu"]
}
