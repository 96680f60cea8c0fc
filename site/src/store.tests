import test_tabs { BrowserTab, css, open_tab }
import ./helpers {
  enter, kiln_marks, marks_shown, owls_and_foxes, paste_team, pick_team, separated, trio,
}

with test_tabs

test "undo and redo bring the team that they change into view" {
  tab = open_tab("/")
  expect tab.is_disabled("Undo")
  tab.click("Set both forms aside")
  tab.click("Night Bus")
  tab.click("Undo")
  expect marks_shown(tab) == kiln_marks and tab.is_disabled("Undo")
  tab.click("Night Bus")
  tab.press("ctrl+shift+z")
  expect marks_shown(tab) == ["74.5", "62.6", "73.7", "61.0", "68.2"]
  tab.press("ctrl+z")
  tab.reload()
  expect marks_shown(tab) == kiln_marks
}

test "one slide is one step" {
  tab = open_tab("/")
  tab.type("Most that anyone can gain, slider", "2")
  for weight in ["60", "70", "80"] {
    tab.type("Part of the mark that follows ratings, slider", weight)
  }

  tab.click("Undo")
  expect tab.value("Part of the mark that follows ratings") == "50"
  expect tab.value("Most that anyone can gain") == "2"
  tab.type("Most that anyone can gain, slider", "3")
  tab.click("Undo")
  expect tab.value("Most that anyone can gain") == "2"
}

test "an entry that changes nothing is no step" {
  tab = open_tab("/")
  enter(tab, "Amara’s rating of Ben", "8.0")
  expect tab.is_disabled("Undo")
}

test "two tabs keep each other's work, and neither can undo it" {
  first = open_tab("/")
  second = open_tab("/")
  enter(first, "Amara’s rating of Ben", "4")
  paste_team(second, "Lanterns", "60", trio)
  expect first.is_disabled("Undo") and first.count(css("nav li")) == 5
  second.click("Undo")
  expect second.value("Amara’s rating of Ben") == "4" and first.count(css("nav li")) == 4
}

// A tab that the browser has frozen isn't told of another tab's saves.
fn rename_unheard(tab: BrowserTab, name: Str, new_name: Str) {
  text = tab.stored(:local, "course") else panic("the class has been saved")
  tab.store(:local, "course", text.replace(name, new_name), is_heard: false)
}

test "undo doesn't erase work that this tab hadn't heard of" {
  tab = open_tab("/")
  enter(tab, "Team mark", "50")
  rename_unheard(tab, "Night Bus", "Day Bus")
  tab.click("Undo")
  expect tab.is_disabled("Undo") and tab.is_disabled("Redo")
  tab.reload()
  expect tab.texts(css("nav .name"))[2] == "Day Bus"
}

test "a paste that can't be applied stays in its dialog, and she's told" {
  tab = open_tab("/")
  enter(tab, "Team mark", "50")
  tab.click("Paste ratings")
  tab.type("Ratings", trio)
  rename_unheard(tab, "Elif", "Elifa")
  tab.click("Replace ratings")
  expect tab.count(css("dialog")) == 1 and tab.value("Ratings") == trio
  expect tab.has_text(css(".toasts"), "Another tab")
}

test "a change that's refused can be made again, and so can one while the browser's storage is full" {
  tab = open_tab("/")
  enter(tab, "Team mark", "50")
  rename_unheard(tab, "Night Bus", "Day Bus")
  paste_team(tab, "Lanterns", "60", trio)
  tab.set_storage_full(true)
  tab.click("Add team")
  enter(tab, "Team mark", "8")
  tab.set_storage_full(false)
  enter(tab, "Most that anyone can lose", "0")
  tab.reload()
  pick_team(tab, "Lanterns")
  expect marks_shown(tab) == ["9.0", "8.0", "8.0"] and tab.texts(css("nav .name"))[2] == "Day Bus"
}

// A step is a control to click, or a field and what to enter in it, as in "Team mark=70".
fn take_steps(tab: BrowserTab, steps: [Text]) {
  for step in steps {
    if step.cut('=') is (field, some(text)) { enter(tab, field, text) } else { tab.click(step) }
  }
}

test "no control changes a class that this tab hasn't shown, and each says so" {
  set_time_limit(2m)
  tab = open_tab("/")
  enter(tab, "Team mark", "50")
  enter(tab, "Team mark", "55")
  tab.click("Undo")
  rename_unheard(tab, "Night Bus", "Day Bus")
  theirs = tab.stored(:local, "course")
  steps: List<Text> = each(
    ["Undo"],
    ["Redo"],
    ["Count self-ratings"],
    ["Whole marks"],
    ["Most that anyone can gain=3"],
    ["Team mark=70"],
    ["Amara’s rating of Ben=1"],
    ["Use Ben’s form"],
    ["Remove the examples"],
    ["Edit team", "Team name=Kiln", "Save"],
    ["Edit team", "Delete team"],
    ["Paste ratings", "Ratings={trio}", "Replace ratings"],
    ["Add a team", "Ratings={trio}", "Mark out of 100=60", "Add team"],
    ["Whole class", "Delete all teams", "Delete"],
    ["Import class", "Table={separated(owls_and_foxes)}", "Import"],
  )
  take_steps(tab, steps)
  expect tab.stored(:local, "course") == theirs and tab.texts(css("nav .name"))[2] == "Day Bus"
  expect tab.has_text(css(".toasts"), "Another tab") and not tab.has_text(css(".toasts"), "Deleted")
}

test "a dialog that's left open never undoes what another tab does to its team" {
  set_time_limit(2m)
  first = open_tab("/")
  second = open_tab("/")
  paste_team(first, "Lanterns", "60", trio)
  pick_team(second, "Lanterns")
  (opens, submits) = each(("Paste ratings", "Replace ratings"), ("Edit team", "Save"))
  first.click(opens)
  if opens == "Paste ratings" { first.type("Ratings", trio) }
  steps: List<Text> = each(
    ["Team mark=70"],
    ["Ana’s rating of Bo=1"],
    ["Use Bo’s form"],
    ["Edit team", "Team name=Kites", "Save"],
    ["Edit team", "Student 2=Bob", "Save"],
    ["Edit team", "ID of student 2=008", "Save"],
    ["Edit team", "Delete team", "Add a team", "Ratings={trio}", "Mark out of 100=80", "Add team"],
  )
  take_steps(second, steps)
  theirs = second.stored(:local, "course")
  if first.is_visible(submits) { first.click(submits) }
  expect first.stored(:local, "course") == theirs
}
