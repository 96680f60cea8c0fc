import test_tabs { css, open_tab }
import ../helpers {
  download_marks, give_ids, ids_shown, import_table, marks_of, open_backup, owls_and_foxes,
  paste_team, pick_team, preview, save_backup, trio,
}

with test_tabs

test "a first class list is previewed, replaces the examples, and is undone in one step" {
  set_time_limit(2m)
  tab = open_tab("/")
  preview(tab, owls_and_foxes, separator: each(",", "\t"))
  expect tab.texts(css(".import .summary"))
    == ["This class list has 2 new teams and 7 new students. The examples will be removed."]
  expect tab.texts(css(".import :is(dt, dd)")) == [
    "Owls",
    "A new team, with a mark of 50.",
    "New: Ana (007), Bo (008) and Cy (009).",
    "Foxes",
    "A new team, with a mark of 65.",
    "New: Lee, Dee (011), Ana (012), Eve (013) and Flo (014).",
  ]
  expect tab.stored(:local, "course") is none
  tab.click("Import")

  expect tab.texts(css("nav .name")) == ["Owls", "Foxes"]
  expect tab.texts(css("tbody .badge")) == List.filled(7, Text("No form"))
  rows = download_marks(tab)
  expect rows[0] == ["Team", "Student", "ID", "Team mark", "Contribution (%)", "Mark", "Feedback"]
  expect rows[1..].map(row => "{row[..3].join("|")}|{row[5]}") == [
    "Owls|Ana|007|50.0", "Owls|Bo|008|50.0", "Owls|Cy|009|50.0", "Foxes|Lee, Dee|011|65.0",
    "Foxes|Ana|012|65.0", "Foxes|Eve|013|65.0", "Foxes|Flo|014|65.0",
  ]
  tab.set_printing(true)
  expect tab.texts(css(".slip")).filter(it => it.starts_with("Ana")).map(it => it.contains("007"))
    == [true, false]
  expect tab.texts(css(".slip .student-id"))[4] == "ID: 012"
  tab.set_printing(false)

  tab.click("Undo")
  expect tab.texts(css("nav .name")) == ["Solar Kiln", "Tide Tables", "Night Bus", "Seed Bank"]
  expect tab.is_disabled("Undo")
}

test "the same list again would change nothing" {
  tab = open_tab("/")
  import_table(tab, owls_and_foxes)
  preview(tab, owls_and_foxes)
  expect tab.is_visible("Nothing would change.") and tab.is_disabled("Import")
}

test "a list with problems shows them all, and changes nothing" {
  tab = open_tab("/")
  import_table(tab, owls_and_foxes)
  saved = tab.stored(:local, "course")
  list = """
    Team|Student|ID|Team mark
    Foxes|Eve|013|70
    Foxes|Cy|009|
    Bats|Hal|020|70
    Bats|Ivy|021|72
    Moles|Jo|022|55
    Owls|Bo|099|
    """
  preview(tab, list, separator: each(",", "\t"))
  expect tab.texts(css(".problems li")) == [
    "Line 3: The ID 009 is in Owls, and a list never moves anyone.",
    "Line 5: The marks of Bats disagree: 72 here, and 70 on line 4.",
    "Line 6: Moles would have 1 student, and a team has 2 to 16.",
    "Line 7: Bo already has another ID, 008, and a list never replaces one.",
  ]
  expect tab.is_disabled("Import")

  tab.type("Table", "Team,Rater,Rated,Rating\nOwls,Ana,Bo,4")
  expect tab.has_text(css(".import .alert"), "Team, Student and, optionally, ID and Team mark")
  expect tab.has_text(css(".import .alert"), "Rater, Teammate 1, Rating 1, Teammate 2, Rating 2")
  expect tab.is_disabled("Import") and tab.stored(:local, "course") == saved
}

test "a list gives IDs to a team that was pasted by hand, and they stay with their students" {
  set_time_limit(2m)
  tab = open_tab("/")
  tab.click("Remove the examples")
  paste_team(tab, "Owls", "60", trio)
  before = download_marks(tab)
  expect before[0].size == 6

  preview(tab, "Team,Student,ID\nOwls,Cy,009\nOwls,Ana,007")
  expect tab.texts(css(".import .summary"))
    == ["This class list has 0 new teams and 0 new students."]
  expect tab.texts(css(".import dd")) == ["Ana gets the ID 007.", "Cy gets the ID 009."]
  tab.click("Import")
  after = download_marks(tab)
  expect after.map(row => row[2]) == ["ID", "007", "", "009"]
  expect after.map(row => row[..2] + row[3..]) == before

  pick_team(tab, "Owls")
  expect tab.value("Cy’s rating of Ana") == "9"
  tab.click("Paste ratings")
  tab.type("Ratings", ",Cy,Bo,Ana\nCy,,3,9\nBo,50,,50\nAna,1,3,")
  tab.click("Replace ratings")
  tab.reload()
  expect ids_shown(tab) == ["009", "", "007"] and marks_of(tab, "Owls") == ["52.5", "60.0", "67.5"]
  give_ids(tab, ["009", "007"])
  expect tab.texts(css("dialog .danger")) == ["Two students have the ID “007”."]
  tab.click("Cancel")

  backup = save_backup(tab)
  laptop = open_tab("/", browser: "laptop")
  open_backup(laptop, backup)
  pick_team(laptop, "Owls")
  expect ids_shown(laptop) == ["009", "", "007"]
}

test "a preview follows what another tab does, and the import keeps it" {
  first = open_tab("/")
  second = open_tab("/")
  preview(first, owls_and_foxes)
  paste_team(second, "Owls", "60", trio)
  expect first.has_text(css(".import .summary"), "1 new team and 4 new students")
  first.click("Import")
  expect marks_of(second, "Owls") == ["56.3", "50.0", "43.7"]
}

test "a list can have both a note of two lines and a name with quotation marks" {
  tab = open_tab("/")
  list = "Team|Student|Team mark|Notes\nOwls|Ana|60|\"Joined\nlate\"\nOwls|Robert \"Bob\" Li|60|"
  preview(tab, list, separator: "\t")
  expect tab.count(css(".problems li")) == 0
  expect tab.texts(css(".import .alert")) == ["The column “Notes” is ignored."]
  tab.click("Import")
  expect download_marks(tab)[1..].map(row => row[..2].join("|"))
    == ["Owls|Ana", "Owls|Robert \"Bob\" Li"]
}

test "the preview warns of a line that has something under no heading" {
  tab = open_tab("/")
  preview(tab, "Team,Student,Team mark\nOwls,Hal,64,5\nOwls,Ivy,,")
  expect tab.texts(css(".import dd"))[0] == "A new team, with a mark of 64."
  expect tab.texts(css(".import .alert")) == ["Something under no heading is ignored, on line 2."]
  tab.click("Import")
  expect marks_of(tab, "Owls") == ["64.0", "64.0"]
}

test "a list that's refused still names its ignored columns, which may be the cause" {
  tab = open_tab("/")
  preview(tab, "Team,Student,Mark,Notes,Notes\nOwls,Hal,64,a,b\nOwls,Ivy")
  expect tab.texts(css(".problems li")) == ["Line 2: Owls is new, and needs a team mark."]
  expect tab.texts(css(".import .warning")) == ["The columns “Mark” and “Notes” are ignored."]
}
