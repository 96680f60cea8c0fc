import test_tabs { BrowserTab, css, open_tab, role }
import ../helpers {
  enter, import_table, marks_of, marks_shown, owls_and_foxes, pick_team, preview, ratings_shown,
  separated,
}

with test_tabs

const top = "Timestamp|RATER|Teammate 1|Rating 1|Teammate 2|Rating 2|Teammate 3|Rating 3|Comments"

const first_forms =
  "{top}\n9:00|008|Ana|1|Cy|1|Bo|5|\n9:05|cy|Bo|10|007|9|||good team\n9:10|Bo|Cy|2|ana|9|||"

const late_form = "{top}\n9:40|007|Bo|10|Cy|2|||"

const flawed_forms = """
  Rater|Teammate 1|Rating 1|Teammate 2|Rating 2|Teammate 3|Rating 3
  Ana|Eve|4|Flo|3|011|5
  Eve|Ana|4|Bo|4|Flo|1
  Flo|Ana|4|012|4|Eve|4
  011|Ana|4|Eve|4|Flo|3
  011|Ana|1|Eve|four|Flo|1
  """

fn open_class() -> BrowserTab {
  tab = open_tab("/")
  import_table(tab, owls_and_foxes)
  tab
}

test "forms are previewed, go in by ID or name, and are undone in one step" {
  tab = open_class()
  preview(tab, first_forms, separator: each(",", "\t"))
  expect tab.texts(css(".import .summary")) == ["This table has 2 new forms."]
  expect tab.count(css(".import :is(.problems li, .changed)")) == 0
  expect tab.texts(css(".import .alert")) == ["The columns “Timestamp” and “Comments” are ignored."]
  expect tab.texts(css(".repeats li")) == ["Bo (Owls), on lines 2 and 4. Line 4 is used."]
  expect tab.texts(css(".missing li"))
    == ["Ana (Owls)", "Lee, Dee (Foxes)", "Ana (Foxes)", "Eve (Foxes)", "Flo (Foxes)"]
  tab.click("Import")
  pick_team(tab, "Owls")
  expect ratings_shown(tab, ["Ana", "Bo", "Cy"]) == [["", "", ""], ["9", "", "2"], ["9", "10", ""]]
  expect marks_shown(tab) == ["57.3", "56.8", "36.0"]
  expect marks_of(tab, "Foxes") == ["65.0", "65.0", "65.0", "65.0"]
  tab.click("Undo")
  pick_team(tab, "Owls")
  expect ratings_shown(tab, ["Ana", "Bo", "Cy"]) == [["", "", ""], ["", "", ""], ["", "", ""]]
}

test "a late form leaves the others, and the preview says whose ratings would change" {
  separator = each(",", "\t")
  tab = open_class()
  import_table(tab, first_forms)
  pick_team(tab, "Owls")
  tab.click("Use Cy’s form")
  import_table(tab, late_form, separator: separator)
  pick_team(tab, "Owls")
  expect ratings_shown(tab, ["Ana", "Bo", "Cy"])
    == [["", "10", "2"], ["9", "", "2"], ["9", "10", ""]]
  expect marks_shown(tab) == ["57.9", "58.5", "35.0"] and not tab.is_checked("Use Cy’s form")
  tab.click("Use Cy’s form")
  expect marks_shown(tab) == ["57.3", "59.0", "35.0"]

  preview(tab, late_form, separator: separator)
  expect tab.is_visible("Nothing would change.") and tab.is_disabled("Import")
  tab.click("Cancel")
  enter(tab, "Ana’s rating of Cy", "3")
  preview(tab, late_form, separator: separator)
  expect tab.texts(css(".changed :is(h3, li)"))
    == ["Existing ratings would change: 1", "Ana (Owls)"]
  expect tab.texts(css(".import .summary")) == ["This table has 0 new forms."]
  expect not tab.is_visible("Nothing would change.")
}

test "unsound rows are listed and skipped, and the others go in" {
  tab = open_class()
  preview(tab, flawed_forms, separator: each(",", "\t"))
  expect tab.texts(css(".import .summary")) == ["This table has 1 new form. 4 lines are skipped."]
  expect tab.texts(css(".problems :is(b, p)")) == [
    "Line 2 is skipped",
    "The rater “Ana” could be Ana (Owls) or Ana (Foxes).",
    "Line 3 is skipped",
    "“Bo” isn’t in Foxes.",
    "Line 4 is skipped",
    "Ana is listed twice.",
    "Line 6 is skipped",
    "“four” isn't a rating. Use a number from 0 to 1,000,000, with up to two decimals.",
  ]
  expect tab.texts(css(".repeats li")) == ["Lee, Dee (Foxes), on lines 5 and 6. Line 5 is used."]
  tab.click("Import")
  expect marks_of(tab, "Foxes") == ["65.0", "67.5", "67.5", "59.9"]
  expect tab.texts(css(".contributions td"))[0] == "Unrated"
  expect marks_of(tab, "Owls") == ["50.0", "50.0", "50.0"]
}

test "a later class list renames, adds and marks, with every rating where it was" {
  tab = open_class()
  import_table(tab, first_forms)
  import_table(tab, late_form)
  preview(
    tab,
    "id|student|team|team mark\n008|Bob|Owls|60\n010|Gus|owls|",
    separator: each(",", "\t"),
  )
  expect tab.texts(css(".import .summary"))
    == ["This class list has 0 new teams and 1 new student."]
  expect tab.texts(css(".import :is(dt, dd)"))
    == ["Owls", "The team mark goes from 50 to 60.", "Bo becomes Bob.", "New: Gus (010)."]
  tab.click("Import")
  pick_team(tab, "Owls")
  expect ratings_shown(tab, ["Ana", "Bob", "Cy", "Gus"])
    == [["", "10", "2", ""], ["9", "", "2", ""], ["9", "10", "", ""], ["", "", "", ""]]
  expect marks_shown(tab) == ["68.8", "70.0", "45.0", "60.0"]
  expect tab.texts(css(".contributions td"))[3] == "Unrated"
  expect marks_of(tab, "Foxes") == ["65.0", "65.0", "65.0", "65.0"]
}

test "she's told to import a class list first, and of a column that has no partner" {
  tab = open_tab("/")
  preview(tab, "Rater,Teammate 1,Rating 1,Teammate 2,Rating 2,Rating 3\nAmara,Ben,4,Dev,1\n,Ben,4")
  expect tab.texts(css(".import .alert")) == [
    "Nothing would change.",
    "Forms are only matched with your own teams, and there are none yet. Import a class list first.",
    "The column “Rating 3” is ignored, since the other half of its pair is missing.",
  ]
  expect tab.texts(css(".problems p"))
    == ["The rater “Amara” isn’t in the class.", "It has no rater."]
}

fn pick(tab: BrowserTab, question: Str, student: Str) {
  tab.click(question)
  tab.click(role(:option, student))
}

test "a listed line says whose form it is, once its rater is known" {
  tab = open_tab("/")
  import_table(tab, "Team,Student,Team mark\nFoxes,Ana,65\nFoxes,Eve,\nFoxes,Flo,")
  preview(
    tab,
    "Rater,Teammate 1,Rating 1,Teammate 2,Rating 2\nEve,Anna,4,Flo,3\nFlo,Ana,four,Eve,4\nZed,Ana,4,Eve,4",
  )
  expect tab.texts(css(".problems .line")) == [
    "Line 2 is skipped: the form of Eve in Foxes",
    "Line 3 is skipped: the form of Flo in Foxes",
    "Line 4 is skipped",
  ]
  expect tab.is_visible("The rater “Zed” isn’t in the class.")
  pick(tab, "Who is the rater on line 4?", "Ana (Foxes)")
  expect tab.texts(css(".problems .line"))[2]
    == "Line 4 is no longer skipped: the form of Ana in Foxes"
}

test "a rater who's given by ID is named, and an ambiguous one isn't" {
  tab = open_class()
  preview(tab, flawed_forms)
  lines = tab.texts(css(".problems .line"))
  expect lines[0] == "Line 2 is skipped"
  expect lines[3] == "Line 6 is skipped: the form of Lee, Dee in Foxes"
}

test "picking who was meant brings that row in" {
  tab = open_class()
  preview(tab, flawed_forms)
  tab.click("Who is the rater on line 2?")
  expect tab.texts(css(".import [role=option]"))[..3]
    == ["Ana (Owls, 007)", "Ana (Foxes, 012)", "Bo (Owls, 008)"]
  tab.click(role(:option, "Ana (Foxes, 012)"))
  expect tab.texts(css(".import .summary")) == ["This table has 2 new forms. 3 lines are skipped."]
  expect tab.texts(css(".problems b"))[0] == "Line 2 is no longer skipped"
  tab.click("Import")
  expect marks_of(tab, "Foxes") == ["71.0", "66.1", "65.2", "57.7"]
  expect marks_of(tab, "Owls") == ["50.0", "50.0", "50.0"]
}

test "a teammate is picked from the rater's team, for one row, and the pick can be taken back" {
  tab = open_class()
  table = separated("{top}\n|Bob|Anna|3|Cy|1\n|Cy|Anna|2|Bo|5")
  preview(tab, table)
  tab.type("Who is the rater on line 2?", "008")
  tab.press("enter")
  expect tab.texts(css(".problems b")) == ["Line 2 is skipped", "Line 3 is skipped"]
  pick(tab, "Who is the rater on line 2?", "Bo (Owls, 008)")
  tab.click("Who is “Anna” on line 2?")
  expect tab.texts(css(".import [role=option]"))
    == ["Ana (Owls, 007)", "Bo (Owls, 008)", "Cy (Owls, 009)"]
  tab.click(role(:option, "Ana (Owls, 007)"))
  expect tab.texts(css(".problems b")) == ["Line 2 is no longer skipped", "Line 3 is skipped"]

  pick(tab, "Who is “Anna” on line 3?", "Bo (Owls, 008)")
  expect tab.is_visible("Bo is listed twice.")
  tab.type("Who is “Anna” on line 3?", "")
  expect not tab.is_visible("Bo is listed twice.")

  // A pick outlasts a change to another row, but never moves to one.
  is_moved = each(false, true)
  tab.type("Table", if is_moved { table.replace("Bob", "Flora") } else { "{table}\n,Eve" })
  expect tab.is_disabled("Import") == is_moved
  if is_moved { return }
  tab.click("Import")
  pick_team(tab, "Owls")
  expect ratings_shown(tab, ["Ana", "Bo", "Cy"]) == [["", "", ""], ["3", "", "1"], ["", "", ""]]
}

test "a pick lapses if another tab puts someone else in that student's place" {
  first = open_class()
  preview(first, flawed_forms)
  pick(first, "Who is the rater on line 2?", "Ana (Foxes, 012)")
  second = open_tab("/")
  pick_team(second, "Foxes")
  second.click("Edit team")
  second.click("Remove student 1")
  second.click("Save")
  expect first.value("Who is the rater on line 2?") == ""
}

fn open_foxes() -> BrowserTab {
  tab = open_tab("/")
  import_table(tab, "Team,Student,Team mark\nFoxes,Ana,60\nFoxes,Eve\nFoxes,Flo\nFoxes,Gus")
  tab
}

test "a comment of two lines leaves its form whole, though another has quotation marks" {
  tab = open_foxes()
  table = """
    Rater|Teammate 1|Rating 1|Teammate 2|Rating 2|Comment|Teammate 3|Rating 3
    Ana|Eve|4|Flo|4|"Good
    work"|Gus|1
    Eve|Ana|4|Flo|4|A "star"|Gus|4
    """
  preview(tab, table, separator: "\t")
  expect tab.texts(css(".import .summary")) == ["This table has 2 new forms."]
  tab.click("Import")
  expect marks_of(tab, "Foxes") == ["58.6", "68.1", "63.3", "50.0"]
}

fn with_comments(first: Str, second: Str, third: Str) -> Text {
  """
    Rater|Teammate 1|Rating 1|Teammate 2|Rating 2|Teammate 3|Rating 3|Comment
    Ana|Eve|4|Flo|4|Gus|4|{first}
    Eve|Ana|4|Flo|4|Gus|1|{second}
    Flo|Ana|4|Eve|4|Gus|2|{third}
    """
}

test "quotation marks that would swallow forms are refused, with the line of the first" {
  tab = open_foxes()
  saved = tab.stored(:local, "course")
  table = each(
    with_comments("\"Great team", "ok", "broke the screen 5\""),
    with_comments("\"", "\"", "ok"),
  )
  preview(tab, table, separator: "\t")
  expect tab.texts(css(".import .alert"))
    == ["Line 2: A quotation mark there would swallow other cells. Remove it."]
  expect tab.is_disabled("Import") and tab.stored(:local, "course") == saved
}

test "with either of those marks removed, all the forms go in" {
  tab = open_foxes()
  (first, third) =
    each(("Great team", "broke the screen 5\""), ("\"Great team", "broke the screen 5"))
  import_table(tab, with_comments(first, "ok", third), separator: "\t")
  expect marks_of(tab, "Foxes") == ["66.1", "61.4", "63.2", "49.3"]
}

test "the preview names the ignored columns that have something in them" {
  tab = open_foxes()
  table = """
    Rater,Teammate 1,Rating 1,Teammate 2,Rating 2,Teammate 3 (if any),Rating 3 (if any),Notes
    Ana,Eve,4,Flo,4,Gus,1,
    Eve,Ana,4,Flo,4,Gus,4,
    """
  preview(tab, table)
  expect tab.texts(css(".import .summary")) == ["This table has 2 new forms."]
  expect tab.texts(css(".import .alert"))
    == ["The columns “Teammate 3 (if any)” and “Rating 3 (if any)” are ignored."]

  is_mended = each(false, true)
  if is_mended {
    tab.type("Table", table.replace("(if any)", ""))
    expect tab.count(css(".import .alert")) == 0
  }

  tab.click("Import")
  expect marks_of(tab, "Foxes").join(" ")
    == if is_mended { "58.6 68.1 63.3 50.0" } else { "60.0 60.0 60.0 60.0" }
}

test "the preview gives ignored columns and lines, then the new forms, and then half a pair" {
  tab = open_foxes()
  table = """
    Rater|Teammate 1|Rating 1|Teammate 2|Rating 2|Teammate 3|Notes
    Ana|Eve|4|Flo|2|Gus|late|x
    Eve|Ana|3|Flo|3||
    """
  preview(tab, table, separator: each(",", ";", "\t"))
  expect tab.texts(css(".import :is(.alert, .summary)")) == [
    "The column “Notes” is ignored.",
    "Something under no heading is ignored, on line 2.",
    "This table has 2 new forms.",
    "The column “Teammate 3” is ignored, since the other half of its pair is missing.",
  ]
  tab.click("Import")
  expect marks_of(tab, "Foxes") == ["58.0", "67.4", "54.6", "60.0"]
}

test "half a pair can't be repeated, even if it's empty" {
  tab = open_foxes()
  preview(tab, "Rater,Teammate 1,Rating 1,Teammate 2,Rating 2,Rating 3,Rating 3")
  expect tab.texts(css(".import .alert"))
    == ["Two columns are headed “Rating 3”. Rename or remove one."]
}

test "a line's number counts empty lines, and those inside a comment" {
  tab = open_foxes()
  table = """
    Rater|Teammate 1|Rating 1|Teammate 2|Rating 2|Notes

    Ana|Eve|4|Flo|2|"one
    two"
    Eve|Ana|3|Flo|3||x
    Flo|Zed|1|Ana|1|
    """
  preview(tab, "{table}\"a|b\"", separator: "\t")
  expect tab.texts(css(".import .alert"))
    == ["Line 6: A quotation mark there would swallow other cells. Remove it."]

  tab.type("Table", separated(table, separator: each("\t", ",")))
  expect tab.texts(css(".import .alert"))
    == ["The column “Notes” is ignored.", "Something under no heading is ignored, on line 5."]
  expect tab.texts(css(".problems :is(b, p)")) == ["Line 6 is skipped", "“Zed” isn’t in Foxes."]
  tab.click("Import")
  expect marks_of(tab, "Foxes") == ["58.0", "67.4", "54.6", "60.0"]
}
