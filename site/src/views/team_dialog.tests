import test_tabs { css, open_tab }
import ../helpers {
  enter, give_ids, ids_shown, kiln_marks, marks_shown, paste_team, pick_team, trio,
}

with test_tabs

test "ratings stay with their students as others are removed, added and renamed" {
  tab = open_tab("/")
  tab.click("Use Dev’s form")
  tab.click("Edit team")
  tab.type("Team name", "Kiln")
  tab.click("Remove student 2")
  tab.type("Student 2", "Chloë")
  tab.click("Add a student")
  expect tab.is_focused("Student 5")
  tab.type("Student 5", "Zed")
  tab.click("Save")
  expect tab.texts(css("h1")) == ["Kiln"] and tab.value("Dev’s rating of Chloë") == "7"
  expect tab.value("Elif’s rating of Dev") == "5" and tab.value("Elif’s rating of Zed") == ""
  expect tab.texts(css(".form-status"))
    == ["Partly filled", "Partly filled", "Set aside", "Partly filled", "No form"]
  expect not tab.is_checked("Use Dev’s form")
  expect tab.texts(css(".contributions td"))[4] == "Unrated" and marks_shown(tab)[4] == "68.0"
}

test "a blank or repeated name is refused, and Cancel changes nothing" {
  tab = open_tab("/")
  tab.click("Edit team")
  tab.click("Add a student")
  if each(false, true) { tab.type("Student 6", "\u{a0}") }
  tab.click("Save")
  expect tab.texts(css("dialog .danger")) == ["Give every student a name."]
  tab.type("Student 6", " ben")
  tab.click("Save")
  expect tab.texts(css("dialog .danger")) == ["Two students are called “ben”."]
  tab.click("Cancel")
  expect marks_shown(tab) == kiln_marks and tab.is_disabled("Undo")
}

test "a dialog that's open follows another tab's change to the students" {
  first = open_tab("/")
  second = open_tab("/")
  first.click("Edit team")
  second.click("Edit team")
  second.click("Remove student 1")
  second.click("Save")
  first.click("Save")
  expect first.value("Ben’s rating of Dev") == "10" and marks_shown(first).size == 4
}

test "a team that's deleted can be brought back" {
  tab = open_tab("/")
  tab.click("Edit team")
  tab.click("Delete team")
  expect tab.texts(css("h1")) == ["Tide Tables"] and tab.count(css("dialog")) == 0
  tab.click("Undo")
  expect marks_shown(tab) == kiln_marks
}

test "removing the examples leaves the lecturer's own teams" {
  tab = open_tab("/")
  paste_team(tab, "Lanterns", "60", trio)
  expect not tab.is_visible("Remove the examples")
  tab.click("Night Bus")
  tab.click("Paste ratings")
  tab.type("Ratings", trio)
  tab.click("Replace ratings")
  tab.click("Seed Bank")
  tab.click("Remove the examples")
  expect tab.texts(css("nav .name")) == ["Night Bus", "Lanterns"]
}

test "with no teams, the page invites a paste, and can show the examples again" {
  tab = open_tab("/")
  enter(tab, "Team mark", "50")
  tab.click("Remove the examples")
  tab.reload()
  expect tab.texts(css("h1")) == ["Paste your first team"]
  tab.click("Show the examples")
  expect marks_shown(tab) == kiln_marks
}

test "an example becomes hers if she changes a name, an ID or a student, and only then" {
  tab = open_tab("/")
  tab.click("Edit team")
  changed = each("", "Team name", "Student 1", "ID of student 1", "Remove student 1")
  if changed.starts_with("Remove") {
    tab.click(changed)
  } else if changed != "" {
    tab.type(changed, "Zed")
  }

  tab.click("Save")
  tab.click("Whole class")
  tab.click("Remove the examples")
  expect tab.count(css("nav li")) == if changed == "" { 0 } else { 1 }
}

test "IDs are saved, and stay with their students as others are removed, added and renamed" {
  tab = open_tab("/")
  paste_team(tab, "Lanterns", "60", trio)
  give_ids(tab, ["007", " bo@example.edu\u{a0}", "009"])
  tab.click("Edit team")
  tab.click("Remove student 1")
  tab.type("Student 2", "Cyrus")
  tab.click("Add a student")
  tab.type("Student 3", "Ana")
  tab.click("Save")
  tab.reload()
  pick_team(tab, "Lanterns")
  expect ids_shown(tab) == ["bo@example.edu", "009", ""]
}

test "an ID that anyone else in the class has is refused, in any letter case" {
  tab = open_tab("/")
  give_ids(tab, ["", "b2"])
  paste_team(tab, "Lanterns", "60", trio)
  (id, reason) = each(
    ("A1", "Two students have the ID “A1”."),
    ("B2", "Ben of Solar Kiln already has the ID “b2”."),
  )
  give_ids(tab, ["a1", id])
  expect tab.texts(css("dialog .danger")) == [reason]
  tab.click("Cancel")
  expect ids_shown(tab) == ["", "", ""]
}

test "saving a team that has no IDs, unchanged, is no step" {
  tab = open_tab("/")
  give_ids(tab, [" "])
  expect tab.count(css("dialog")) == 0 and tab.is_disabled("Undo")
}

test "names and IDs fit side by side on a phone" {
  tab = open_tab("/")
  tab.resize(390, 800)
  tab.click("Edit team")
  expect not tab.overflows_horizontally(css("dialog"))
}
