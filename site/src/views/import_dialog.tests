import test_tabs { BrowserTab, css, open_blank_tab, open_tab }
import ../helpers { download_marks, marks_of, owls_and_foxes, separated }

with test_tabs

test "the first screen offers the import, with a sample of each table that can be tried" {
  tab = open_tab("/")
  if each(false, true) { tab.click("Remove the examples") }
  expect tab.texts(css(".offer pre")).map(it => it.first_bytes(12))
    == ["Team,Student", "Rater,Teamma"]
  tab.click("Try it: A class list")
  tab.click("Import")
  tab.click("Import class")
  tab.click("Try it: A table of forms")
  expect tab.texts(css(".import .summary")) == ["This table has 3 new forms."]
  tab.click("Import")
  expect marks_of(tab, "Wrens") == ["66.3", "68.0", "57.7"] and tab.count(css(".offer")) == 0
}

fn samples_shown(tab: BrowserTab) -> Int {
  ["Team,Student,ID", "Rater,Teammate 1"].count(top => tab.screen().contains(top))
}

test "on a phone the samples start folded, so the offer and the top of the grid both show" {
  tab = open_blank_tab()
  if each(false, true) { tab.add_touch_screen() }
  tab.resize(390, 800)
  tab.visit("/")
  for part in [css(".offer"), css(".ratings thead")] {
    box = tab.bounding_box(part)
    expect box.y >= 0 and box.y + box.height <= 800
  }

  expect tab.is_visible("Import your class") and samples_shown(tab) == 0
  tab.click("Show samples")
  expect samples_shown(tab) == 2 and not tab.overflows_horizontally(css("html"))
  tab.click("Hide samples")
  expect samples_shown(tab) == 0
  tab.resize(1280, 800)
  expect samples_shown(tab) == 2 and not tab.is_visible("Show samples")
}

fn open_file(tab: BrowserTab, contents: [u8]) {
  tab.add_file("export.csv", "text/csv", contents)
  tab.type(css(".import input[type=file]"), "export.csv")
}

test "a file that isn't UTF-8 is refused, and doesn't leave the last table to be imported" {
  tab = open_tab("/")
  tab.click("Import your class")
  open_file(tab, separated(owls_and_foxes).bytes)
  expect not tab.is_disabled("Import")
  open_file(tab, concat(["Team,Student\nOwls,Zo", [u8(0xeb)]]))
  expect tab.has_text(css(".import .alert"), "CSV UTF-8") and tab.is_disabled("Import")
}

test "a paste that misses the field doesn't reach the page, which would take it for a grid" {
  tab = open_tab("/")
  tab.click("Import class")
  tab.paste(css(each(".import h2", ".import footer button:enabled")), separated(owls_and_foxes))
  expect tab.count(css("dialog")) == 1 and tab.count(css(".import")) == 1
}

const spare_headings: List<Text> = ["Notes", "Rating 3 (if any)", "Rating 4", "", " "]

type Choice = Int where 0 <= it <= 5

// `filled` says which of the three lines after the top row have something in the column.
data Spare { heading: Choice, place: Choice, filled: (Bool, Bool, Bool) }
type Spares = List<Spare> where it.size <= 4

test "the preview mentions just the cells that are dropped, and the same things go in" (
  is_forms: Bool,
  is_tabbed: Bool,
  spares: Spares,
  has_cell_beyond: Bool,
) {
  set_time_limit(5m)
  plain = if is_forms {
    "Rater,Teammate 1,Rating 1,Teammate 2,Rating 2\nAna,Bo,1,Cy,2\n,,,,\nBo,Ana,3,Cy,4"
  } else {
    "Team,Student,Team mark\nOwls,Di,60\n,,\nOwls,Ed,"
  }

  headings = spare_headings + [if is_forms { Text("Team") } else { Text("Rater") }]
  var rows = plain.lines().map(line => line.split(',').list().map(cell => Text(cell)))
  for spare in spares {
    heading = headings[spare.heading]
    if rows[0].has(heading) { continue }
    (first, second, third) = spare.filled
    place = min(spare.place, rows[0].size)
    rows[0].insert(place, heading)
    for line, is_filled in [first, second, third] {
      rows[line + 1].insert(place, if is_filled { "lost" } else { " " })
    }
  }

  rows[3].push(if has_cell_beyond { "lost" } else { "" })
  pasted = rows.map(row => row.join(if is_tabbed { "\t" } else { "," })).join("\n")
  match (import_table.read(pasted), import_table.read(plain)) {
    (:class_list(found, _), :class_list(expected, _)) => expect found == expected
    (:forms(found, _), :forms(expected, _)) => expect found == expected
    else => panic("it's the same kind of table")
  }

  tab = open_tab("/")
  tab.click("Import class")
  tab.paste("Table", pasted)

  told = tab.texts(css(".import .alert"))
  for column, heading in rows[0] {
    is_half_a_pair = is_forms and heading == "Rating 4"
    is_dropped = not heading.is_blank() and rows.any(row => row[column] == "lost")
    expect told.join("").split_text("“{heading}”").list().size - 1
      == if is_dropped or is_half_a_pair { 1 } else { 0 }
  }

  about_lines = told.filter(it => it.contains("under no heading")).join("")
  for index, row in rows {
    is_dropped = List
      .filled_by(row.size, column => column)
      .any(column => row[column] == "lost" and (rows[0].get(column) else "").is_blank())
    expect about_lines.contains("{index + 1}") == is_dropped
  }
}

fn is_on_a_phones_screen(tab: BrowserTab, button: Str) -> Bool {
  box = tab.bounding_box(button)
  box.x >= 0 and box.x + box.width <= 390 and box.y >= 0 and box.y + box.height <= 700
}

test "300 students and 290 forms each go in as one file, on a phone" {
  set_time_limit(3m)
  var list = "\u{feff}Team,Student,ID,Team mark\r\n", forms = "Rater", missing = List<Text>()
  for pair in 1..=4 { forms.add(",Teammate {pair},Rating {pair}") }
  for student in 0..300 {
    list.add("Team {student / 5},Student {student},{student.zero_pad(4)},62\r\n")
    if student % 31 == 0 {
      missing.push("Student {student} (Team {student / 5})")
      continue
    }

    forms.add("\r\n{student.zero_pad(4)}")
    for step in 1..=4 {
      forms.add(",Student {student / 5 * 5 + (student + step) % 5},4")
    }
  }

  tab = open_tab("/")
  tab.resize(390, 700)
  for (file, summary) in [
    (list, "60 new teams and 300 new students"),
    (forms, "has 290 new forms."),
  ] {
    tab.click("Import class")
    open_file(tab, file.bytes)
    expect tab.has_text(css(".import .summary"), summary)
    expect is_on_a_phones_screen(tab, "Import") and is_on_a_phones_screen(tab, "Cancel")
    expect not tab.overflows_horizontally(css(".import"))
    expect tab.count(css(".toast")) == 0  // One would cover those buttons.
    if file == forms {
      expect missing.size == 10 and tab.texts(css(".missing li")) == missing
    }

    tab.click("Import")
  }

  expect tab.texts(css(".stats dd")) == ["300", "0 of 60", "10", "0"]
  expect download_marks(tab)[1..].map(row => row[5]) == List.filled(300, Text("62.0"))
}
