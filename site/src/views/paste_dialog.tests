import test_tabs { BrowserTab, css, open_tab }
import ../helpers {
  enter, give_ids, ids_shown, import_table, kiln_marks, marks_shown, paste_team, pick_team,
  ratings_shown, trio,
}

with test_tabs

test "a pasted grid becomes a team" {
  tab = open_tab("/")
  paste_team(tab, "Lanterns", "60", trio)
  expect tab.texts(css("h1")) == ["Lanterns"] and tab.count(css("dialog")) == 0
  expect marks_shown(tab) == ["67.5", "60.0", "52.5"]
}

test "pasting onto the page opens the dialog, which shows how the grid was read" {
  tab = open_tab("/")
  tab.paste(css("h1"), ",Ana,Bo,Cy\nCy,9,3,\nAna,,3,1")
  expect tab.value("Team name") == "Team 1"
  expect tab.texts(css(".preview tbody td")) == ["–", "3", "1", "No form", "9", "3", "–"]
}

test "Ctrl+V on the page enters a grid once" {
  set_time_limit(3m)
  tab = open_tab("/")

  // This moves the test to Chromium. Only its real keys and clipboard paste into a field that gets
  // the focus during the paste.
  _ = tab.bounding_box(css("h1"))
  if each(true, false) { tab.click("Remove the examples") }
  grid = each(Text(trio), Text(trio[..trio.size - 1]))
  tab.click("Add a team")
  tab.paste("Ratings", grid)
  tab.press("ctrl+a")
  tab.press("ctrl+c")
  tab.click("Cancel")
  if each(true, false) { tab.click(css("h1")) }  // Otherwise a button has the focus.

  tab.press("ctrl+v")
  expect tab.value("Ratings") == grid and tab.count(css(".preview")) == 1
  tab.type("Mark out of 100", "60")
  tab.click("Add team")
  expect marks_shown(tab) == ["67.5", "60.0", "52.5"]
}

test "a grid whose raters are in columns can be turned round" {
  tab = open_tab("/")
  tab.click("Add a team")
  tab.type("Ratings", ",50,9\n3,,3\n1,50,")
  tab.click("Raters are in columns")
  tab.type("Mark out of 100", "60")
  tab.click("Add team")
  expect marks_shown(tab) == ["67.5", "60.0", "52.5"]
  expect tab.value("Student 1’s rating of Student 2") == "3"
}

test "small student numbers can be marked as names" {
  tab = open_tab("/")
  tab.click("Add a team")
  tab.type("Ratings", ",1,2\n1,,4\n2,3,")
  tab.click("Names along the top")
  tab.click("Names down the side")
  expect tab.texts(css(".preview tbody td")) == ["–", "4", "3", "–"]
}

const numbered = ",1,2,3,4\n1,,4,4,4\n2,4,,4,4\n3,4,4,,4\n4,4,4,4,"

test "a team that's labeled 1 to 4 isn't added until the lecturer says what the numbers are" {
  tab = open_tab("/")
  paste_team(tab, "Lanterns", "65", numbered)
  expect tab.has_text(css(".paste .warning"), "The numbers 1, 2, 3, 4 run along an edge.")
  tab.click("Raters are in columns")
  tab.click("Add team")
  expect tab.texts(css(".paste .danger")) == ["Say whether those numbers are labels or ratings."]

  are_labels = each(true, false)
  tab.click(if are_labels { "They’re labels" } else { "They’re ratings" })
  expect tab.count(css(".paste .alert")) == 0
  tab.click("Add team")
  if are_labels {
    expect marks_shown(tab) == ["65.0", "65.0", "65.0", "65.0"]
  } else {
    expect marks_shown(tab).size == 5
  }
}

test "her answer outlasts a corrected rating, but not other numbers along the edge" {
  tab = open_tab("/")
  tab.paste(css("h1"), ",4,5\n4,,3\n5,3,")
  tab.click("They’re ratings")
  tab.type("Ratings", ",4,5\n4,,2\n5,3,")
  expect tab.count(css(".preview tbody tr")) == 3
  tab.type("Ratings", numbered)
  expect tab.is_visible("They’re labels") and tab.count(css(".preview")) == 0
  tab.type("Ratings", ",2041,2042\n2041,,4\n2042,3,")
  expect tab.texts(css(".preview tbody th")) == ["2041", "2042"]
}

test "a half-filled form says what's lacking, and keeps what was typed" {
  tab = open_tab("/")
  paste_team(tab, "night bus", "", trio.replace("50\t\t", "5o\t\t"))
  expect tab.has_text(css(".paste .warning"), "“5o” isn't a rating")
  tab.type("Ratings", trio)
  tab.click("Add team")
  expect tab.texts(css(".paste .danger")) == ["Another team has that name."]
  tab.type("Team name", "Day Bus")
  tab.click("Add team")
  expect tab.has_text(css(".paste .danger"), "A team mark is a number")
  tab.type("Mark out of 100", "60")
  tab.click("Add team")
  expect marks_shown(tab) == ["67.5", "60.0", "52.5"]
}

test "a dialog that's canceled changes nothing, and starts afresh" {
  tab = open_tab("/")
  tab.click("Paste ratings")
  tab.type("Ratings", trio)
  tab.press("escape")
  expect marks_shown(tab) == kiln_marks
  tab.click("Add a team")
  expect tab.value("Ratings") == "" and tab.value("Mark out of 100") == ""
}

test "pasting again keeps a form set aside, wherever its row now is" {
  tab = open_tab("/")
  paste_team(tab, "Lanterns", "60", trio)
  tab.click("Use Cy’s form")
  tab.click("Paste ratings")
  tab.type("Ratings", ",Cy,Ana,Bo\nCy,,9,3\nAna,2,,2\nBo,5,5,")
  tab.click("Replace ratings")
  expect not tab.is_checked("Use Cy’s form") and tab.is_checked("Use Ana’s form")
  expect marks_shown(tab) == ["60.0", "60.0", "60.0"] and tab.count(css("nav li")) == 5
}

test "she's warned if a form that she set aside could come back under another name" {
  tab = open_tab("/")
  paste_team(tab, "Lanterns", "60", trio)
  tab.click("Use Cy’s form")
  tab.click("Paste ratings")
  tab.type("Ratings", trio.replace("Cy", "CY").replace("Bo", "Bob"))
  expect tab.count(css(".paste .warning")) == 1
  expect tab.texts(css(".paste .warning"))[0].starts_with("Bo would lose their ratings")
  tab.type("Ratings", trio.replace("Cy", "Cyrus"))
  expect tab.has_text(css(".paste .warning"), "You set Cy’s form aside, but that name isn’t")
}

test "a grid without names keeps the team's, if it's the right size" {
  tab = open_tab("/")
  paste_team(tab, "Lanterns", "60", "Ana\nBo\nCy")
  tab.click("Paste ratings")
  tab.type("Ratings", ",3\n4,")
  expect tab.has_text(css(".paste .warning"), "This team has 3 students, but that grid has 2")
  tab.type("Ratings", ",3,1\n50,,50\n9,3,")
  tab.click("Replace ratings")
  expect tab.value("Cy’s rating of Ana") == "9"
}

test "a dialog that was opened for one team doesn't replace another that's taken its key" {
  first = open_tab("/")
  second = open_tab("/")
  paste_team(first, "Lanterns", "60", trio)
  first.click("Paste ratings")
  first.type("Ratings", trio)
  pick_team(second, "Lanterns")
  second.click("Edit team")
  second.click("Delete team")
  paste_team(second, "Kites", "80", "Di\nEd\nFlo")
  first.click("Replace ratings")
  expect second.texts(css("h1")) == ["Kites"] and marks_shown(second) == ["80.0", "80.0", "80.0"]
}

test "nor does it put back a team mark that another tab has corrected" {
  first = open_tab("/")
  second = open_tab("/")
  first.click("Paste ratings")
  first.type("Ratings", trio)
  enter(second, "Team mark", "80")
  first.click("Replace ratings")
  expect second.value("Team mark") == "80"
  expect first.has_text(css(".paste .warning"), "Another tab has changed or deleted this team")
}

test "her own last entry isn't taken for another tab's change" {
  tab = open_tab("/")
  tab.type("Team mark", "60")
  if each(true, false) {
    tab.click("Paste ratings")
    tab.type("Ratings", trio)
  } else {
    tab.type("Amara’s rating of Ben", "1")
    tab.paste("Amara’s rating of Ben", trio)
  }

  tab.click("Replace ratings")
  expect marks_shown(tab) == ["67.5", "60.0", "52.5"]
}

test "a Total column and an AVERAGE row aren't students, and the dialog says that they're left out" {
  is_turned = each(false, true)
  tab = open_tab("/")
  tab.click("Add a team")
  if is_turned {
    tab.type(
      "Ratings",
      ",Ana,Bo,Cy,AVERAGE\nAna,,50,50,50\nBo,60,,50,55\nCy,40,50,,45\nTotal,100,100,100,#DIV/0!",
    )
    tab.click("Raters are in columns")
  } else {
    tab.type(
      "Ratings",
      ",Ana,Bo,Cy,Total\nAna,,60,40,100\nBo,50,,50,100\nCy,50,50,,100\nAVERAGE,50,55,45,#DIV/0!",
    )
  }

  headings = if is_turned { "AVERAGE and Total" } else { "Total and AVERAGE" }
  expect tab.texts(css(".paste .alert"))
    == ["{headings} were left out, since they aren’t students."]
  tab.type("Mark out of 100", "65")
  tab.click("Add team")
  expect marks_shown(tab) == ["65.0", "68.3", "61.7"]
}

test "a Total column takes no marks from an even team" {
  tab = open_tab("/")
  paste_team(
    tab,
    "Lanterns",
    "65",
    ",Ana,Bo,Cy,Total\nAna,,50,50,100\nBo,50,,50,100\nCy,50,50,,100",
  )
  expect marks_shown(tab) == ["65.0", "65.0", "65.0"]
}

test "a student who's called Total in the edit dialog stays one" {
  tab = open_tab("/")
  paste_team(tab, "Lanterns", "60", trio)
  tab.click("Edit team")
  tab.type("Student 3", "Total")
  tab.click("Save")
  tab.reload()
  pick_team(tab, "Lanterns")
  expect tab.value("Total’s rating of Ana") == "9" and marks_shown(tab) == ["67.5", "60.0", "52.5"]
}

test "a heading that's on both edges is given once, and a grid with none gets no notice" {
  tab = open_tab("/")
  tab.paste(css("h1"), ",Ana,Bo,Total\nAna,,4,4\nBo,3,,3\nTotal,3,4,7")
  expect tab.texts(css(".paste .alert")) == ["Total was left out, since it isn’t a student."]
  tab.type("Ratings", trio)
  expect tab.count(css(".paste .alert")) == 0
}

test "she's warned before a late form replaces the others, and can cancel or go ahead" {
  tab = open_tab("/")
  paste_team(tab, "Lanterns", "50", ",Ana,Bo,Cy\nBo,9,,2\nCy,9,10,")
  tab.click("Paste ratings")
  tab.type("Ratings", ",Ana,Bo,Cy\nAna,,10,2\nBo,9,,2\nCy,9,10,")
  expect tab.count(css(".paste .warning")) == 0
  tab.type("Ratings", ",Ana,Bo,Cy\nAna,,10,2")
  expect tab.has_text(css(".paste .warning"), "Bo and Cy would lose their ratings")

  goes_ahead = each(false, true)
  tab.click(if goes_ahead { "Replace ratings" } else { "Cancel" })
  cells = ["Ana’s rating of Bo", "Bo’s rating of Ana", "Cy’s rating of Bo"]
  expect cells.map(cell => tab.value(cell))
    == if goes_ahead { ["10", "", ""] } else { ["", "9", "10"] }
}

type Before = no_form | one_rating | in_use | set_aside
type After = no_row | blank_row | rated | in_capitals | renamed

test "the warning names just those whose ratings are gone once she goes ahead" {
  set_time_limit(2m)

  // Over the four runs, each kind of form meets each kind of row.
  turn = each(0..Before.all.size)
  names = ["Ana", "Bo", "Cy", "Di", "Ed"]
  befores = List.filled_by(names.size, at => Before.all[(turn + at) % Before.all.size])
  var first = ",{names.join(",")},Flo\nFlo,1,2,3,4,5,", top = "", rows = "\nFlo,1,2,3,4,5,"
  for at, name in names {
    if befores[at] != :no_form {
      first.add(if befores[at] == :one_rating { "\n{name},,,,,,0" } else { "\n{name},4,4,4,4,4,4" })
    }

    after = After.all[at]
    new_name = match after {
      :in_capitals => name.upper_ascii()
      :renamed => "New {name}"
      else => Text(name)
    }

    top.add(",{new_name}")
    if after != :no_row {
      rows = "\n{new_name},,,,,," + (if after == :blank_row { "" } else { "5" }) + rows
    }
  }

  tab = open_tab("/")
  paste_team(tab, "Lanterns", "60", first)
  for at, name in names {
    if befores[at] == :set_aside { tab.click("Use {name}’s form") }
  }

  had_ratings = raters_shown(tab)
  tab.click("Paste ratings")
  tab.type("Ratings", "{top},Flo{rows}")
  warning = tab.texts(css(".paste .warning")).filter(it => it.contains("would lose")).join("")
  tab.click("Replace ratings")
  expect tab.count(css("dialog")) == 0
  has_ratings = raters_shown(tab)
  for name in ["ANA", "BO", "CY", "DI", "ED", "FLO"] {
    is_named = warning.upper_ascii().replace(",", "").words().list().has(name)
    expect is_named == (had_ratings.has(name) and not has_ratings.has(name))
  }
}

// Those who have a rating in their row, in capitals.
fn raters_shown(tab: BrowserTab) -> List<Text> {
  names = tab.texts(css(".feedback h3"))
  var raters = List<Text>()
  for rater, row in ratings_shown(tab, names) {
    if row.any(cell => cell != "") { raters.push(names[rater].upper_ascii()) }
  }

  raters
}

test "an unclosed quotation mark is refused as one" {
  tab = open_tab("/")
  paste_team(tab, "Lanterns", "60", ",Ana,\"Bo,Cy\nAna,,4,4\nBo,4,,4\nCy,4,4,")
  expect tab.texts(css(".paste .warning"))
    == ["A quotation mark isn't closed. Close it, or remove it."]
  expect tab.count(css("nav li")) == 4
}

test "wherever a quotation mark is left open, and whatever else is quoted, that's what she's told" {
  set_time_limit(2m)
  (separator, quotes_names) = (each(",", ";"), each(false, true))
  tab = open_tab("/")
  tab.click("Add a team")
  cells: List<Text> = ["Rater", "Ana", "Bo", "Ana", "", "4", "Bo", "3", ""]
  for open_at in 0..cells.size {
    written = List.filled_by(cells.size, at => if at == open_at {
      "\"{cells[at]}"
    } else if quotes_names and cells[at].size > 1 {
      "\"{cells[at]}\""
    } else {
      cells[at]
    })

    tab.type("Ratings", written.chunks(3).list().map(row => row.join(separator)).join("\n"))
    expect tab.texts(css(".paste .warning"))
      == ["A quotation mark isn't closed. Close it, or remove it."]
  }
}

test "two ditto marks in the last row don't move the rating after them" {
  tab = open_tab("/")
  tab.paste(css("h1"), "\tAna\tBo\tCy\tDee\nAna\t\t4\t4\t4\nDee\t\"\t\"\t3\t\n")
  expect tab.has_text(css(".paste .warning"), "“\"” isn't a rating")
}

test "IDs go by name when a grid is pasted again, and she's warned of one that would be lost" {
  tab = open_tab("/")
  paste_team(tab, "Owls", "60", trio)
  give_ids(tab, ["007", "", "009"])
  tab.click("Paste ratings")
  (names, warnings, ids): (Text, List<Text>, List<Text>) = each(
    ("Cy,Bo,Ana", [], ["009", "", "007"]),
    ("CY,Bob,ana", [], ["009", "", "007"]),
    (
      "Cyrus,Bo,Ana",
      ["Cy’s ID, 009, would be lost, since that name isn’t in this grid."],
      ["", "", "007"],
    ),
  )
  tab.type("Ratings", "{names}\n-,1,2\n3,-,4\n5,6,-")
  expect tab.texts(css(".paste .warning")).filter(it => it.contains("ID")) == warnings
  tab.click("Replace ratings")
  expect ids_shown(tab) == ids
}

test "the notices say what's left out, and then whose ratings, set-aside form and ID would be lost" {
  tab = open_tab("/")
  import_table(tab, "Team,Student,ID,Team mark\nOwls,Ana,007,60\nOwls,Bo,008\nOwls,Zoë,009")
  pick_team(tab, "Owls")
  tab.paste("Ana’s rating of Ana", "\t3\t1\n5\t\t5\n9\t3\t")
  tab.click("Use Zoë’s form")
  name = each("Zoe", "ZOË")
  tab.click("Paste ratings")
  tab.type("Ratings", ",Ana,Bo,{name},Total\nAna,,3,1,4\nBo,5,,5,10\n{name},9,3,,12")
  notices = tab.texts(css(".paste .alert"))
  tab.click("Replace ratings")

  left_out = "Total was left out, since it isn’t a student."
  if name == "ZOË" {
    expect notices == [left_out] and not tab.is_checked("Use ZOË’s form")
    expect marks_shown(tab) == ["57.0", "70.0", "52.5"] and ids_shown(tab) == ["007", "008", "009"]
  } else {
    expect notices == [
      left_out,
      "Zoë would lose their ratings, since this grid has none from them. To add a late form and keep the rest, cancel and paste its ratings into that student’s row.",
      "You set Zoë’s form aside, but that name isn’t in this grid. If it’s spelled differently here, their form will count again.",
      "Zoë’s ID, 009, would be lost, since that name isn’t in this grid.",
    ]
    expect marks_shown(tab) == ["67.5", "60.0", "52.5"] and ids_shown(tab) == ["007", "008", ""]
  }
}

test "a list of quoted names can have commas in them" {
  tab = open_tab("/")
  tab.click("Add a team")
  tab.type("Ratings", "\"Lee, Dee\"\n\"Li, Ana\"\n\"Ng, Bo\"")
  expect tab.texts(css(".preview tbody th")) == ["Lee, Dee", "Li, Ana", "Ng, Bo"]
}
