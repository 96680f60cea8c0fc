import test_tabs { css, open_tab }
import ../helpers { kiln_marks, marks_shown, paste_team, ratings_shown, trio }

with test_tabs

test "the arrow keys and Enter move round the grid, keeping what was typed" {
  tab = open_tab("/")
  tab.type("Amara’s rating of Ben", "4")
  tab.press("right")
  expect tab.is_focused("Amara’s rating of Chloe") and marks_shown(tab)[1] == "64.2"
  tab.press("up")
  tab.press("enter")
  tab.press("left")
  expect tab.is_focused("Ben’s rating of Ben")
  tab.press("down")
  tab.press("6")
  expect tab.value("Chloe’s rating of Ben") == "6"
}

test "a late form can be pasted into its row, and undone in one step" {
  tab = open_tab("/")
  tab.click("Seed Bank")
  tab.paste("Quinn’s rating of Omar", "4\t1\t\t1\r\n")
  expect tab.value("Quinn’s rating of Omar") == "4" and tab.value("Quinn’s rating of Rosa") == "1"
  expect marks_shown(tab) == ["81.5", "65.5", "71.5", "65.5"]
  tab.click("Undo")
  expect tab.texts(css(".form-status")) == ["No form"]
}

test "a blank in a pasted column keeps the ratings below it in line" {
  tab = open_tab("/")
  tab.paste("Amara’s rating of Ben", "1\n\n2\n")
  expect tab.value("Ben’s rating of Ben") == "" and tab.value("Chloe’s rating of Ben") == "2"
}

test "a column that has just one rating gives it to the rater in its row" {
  ending = each("\n", "\r\n")
  tab = open_tab("/")
  paste_team(tab, "Lanterns", "60", "Ana,Bo,Cy")
  for (name, column) in [("Ana", "\n5\n4\n"), ("Bo", "\n\n3\n"), ("Cy", "\n2\n\n")] {
    tab.paste("Ana’s rating of {name}", column.replace("\n", ending))
    tab.press("tab")
  }

  expect ratings_shown(tab, ["Ana", "Bo", "Cy"]) == [["", "", ""], ["5", "", "2"], ["4", "3", ""]]
  expect tab.texts(css(".form-status")) == ["No form"]
  expect marks_shown(tab) == ["68.6", "60.9", "50.6"]

  tab.paste("Ana’s rating of Cy", ending.repeat(3))
  expect tab.value("Bo’s rating of Cy") == ""
  tab.click("Undo")
  expect tab.value("Bo’s rating of Cy") == "2"
}

test "a single pasted rating replaces what's in the cell" {
  tab = open_tab("/")
  tab.click("Amara’s rating of Ben")
  tab.paste("Amara’s rating of Ben", each("5\n", "5"))
  tab.press("tab")
  expect tab.value("Amara’s rating of Ben") == "5"
  expect marks_shown(tab) == ["69.6", "65.1", "71.3", "68.0", "66.0"]
  tab.click("Undo")
  expect tab.value("Amara’s rating of Ben") == "8" and tab.is_disabled("Undo")
}

test "pasted text that isn't a rating doesn't join the cell's to make one" {
  tab = open_tab("/")
  tab.paste("Amara’s rating of Ben", ".")
  tab.press("tab")
  expect tab.has_text(css(".toasts"), "“.” isn't a rating")
  tab.paste("Amara’s rating of Ben", "")
  expect tab.value("Amara’s rating of Ben") == "8" and tab.is_disabled("Undo")
}

test "only tabs part a pasted row, so a comma in it is a decimal point" {
  tab = open_tab("/")
  tab.paste("Amara’s rating of Ben", "4,5,6")
  tab.press("tab")
  expect tab.has_text(css(".toasts"), "“4,5,6” isn't a rating")
  expect tab.value("Amara’s rating of Ben") == "8"

  tab.paste("Amara’s rating of Ben", "n/a\t2,5")
  expect tab.value("Amara’s rating of Ben") == "" and tab.value("Amara’s rating of Chloe") == "2.5"
  expect marks_shown(tab) == ["69.6", "68.5", "63.9", "69.8", "68.1"]
}

test "two ditto marks aren't taken for one blank, which would move the ratings after them" {
  tab = open_tab("/")
  tab.paste("Amara’s rating of Ben", "4|\"|\"|3".replace("|", each("\t", "\n")))
  expect marks_shown(tab) == kiln_marks and tab.count(css(".paste .warning")) == 1
}

test "a block that doesn't fit changes nothing" {
  tab = open_tab("/")
  tab.paste("Dev’s rating of Dev", each("1\t2\t3", "1\n2\n3"))
  expect tab.has_text(css(".toasts"), "don’t fit") and marks_shown(tab) == kiln_marks
}

test "a grid with names is offered as a replacement" {
  tab = open_tab("/")
  tab.paste("Amara’s rating of Ben", trio)
  expect marks_shown(tab) == kiln_marks
  tab.click("Replace ratings")
  expect marks_shown(tab) == ["76.5", "68.0", "59.5"]
}

test "a block whose edges may be labels isn't taken for ratings" {
  tab = open_tab("/")
  tab.paste("Amara’s rating of Amara", "\t1\t2\t3\n1\t\t4\t4\n2\t4\t\t4\n3\t4\t4\t")
  expect marks_shown(tab) == kiln_marks and tab.is_visible("They’re labels")
}

test "nor is one with labels along just the top" {
  tab = open_tab("/")
  tab.click("Seed Bank")
  tab.paste("Omar’s rating of Omar", "1\t2\t3\t4\n\t4\t4\t4\n4\t\t4\t4\n4\t4\t\t4\n")
  expect marks_shown(tab) == ["71.5", "71.5", "71.5", "71.5"] and tab.is_visible("They’re labels")
}

test "a block goes where it was pasted once she says that it's all ratings" {
  tab = open_tab("/")
  tab.paste("Ben’s rating of Amara", "3\t\t4\t5\t2\n4\t5\t\t3\t3\n2\t4\t4\t\t5")
  tab.click("They’re ratings")
  expect tab.count(css("dialog")) == 0 and tab.value("Dev’s rating of Elif") == "5"
}

const unlabeled = "\t5\t4\t3\n5\t\t2\t2\n4\t5\t\t1\n3\t5\t4\t"

test "a block is previewed if she's changed the mark in the dialog, or said that raters are in columns" {
  tab = open_tab("/")
  paste_team(tab, "Lanterns", "50", "Ana,Bo,Cy,Dee")
  saved = tab.stored(:local, "course")
  tab.paste("Ana’s rating of Ana", unlabeled)
  tab.type("Mark out of 100", "60")
  (is_turned, previewed, marks) = each(
    (true, "– 5 4 3 5 – 5 5", "67.0 58.5 55.0 59.5"),
    (false, "– 5 4 3 5 – 2 2", "66.2 70.0 56.7 47.2"),
  )
  if is_turned { tab.click("Raters are in columns") }
  tab.click("They’re ratings")
  expect tab.stored(:local, "course") == saved
  expect tab.texts(css(".preview tbody td"))[..8].join(" ") == previewed
  tab.click("Replace ratings")
  expect marks_shown(tab).join(" ") == marks
}

test "a block still goes straight in if she's changed something in the dialog, and changed it back" {
  tab = open_tab("/")
  paste_team(tab, "Lanterns", "50", "Ana,Bo,Cy,Dee")
  tab.paste("Ana’s rating of Ana", unlabeled)
  if each(true, false) {
    tab.click("Raters are in columns")
    tab.click("Raters are in columns")
  } else {
    // Where she said that another text's names are no longer counts.
    tab.type("Ratings", trio)
    tab.click("Names along the top")
    tab.type("Ratings", unlabeled)
  }

  tab.click("They’re ratings")
  expect tab.count(css("dialog")) == 0 and marks_shown(tab) == ["55.2", "58.3", "47.2", "39.3"]
}

test "once she's changed anything in the dialog, it goes on just as it does under Paste ratings" {
  set_time_limit(5m)
  (is_turned, is_renamed, is_marked) = (each(false, true), each(false, true), each(false, true))
  if not (is_turned or is_renamed or is_marked) { return }

  // The second fits from the cell, but isn't a whole grid.
  text = each(Text(unlabeled), Text("3\t\t4\t5\n4\t5\t\t3\n5\t4\t4\t1"))
  var outcomes = List<(List<Text>, Text?)>()
  for way in ["cell", "button"] {
    tab = open_tab("/", browser: way)
    tab.click("Seed Bank")
    if way == "button" { tab.click("Paste ratings") }
    tab.paste(if way == "button" { Text("Ratings") } else { cell_at(0, 0) }, text)
    if is_turned { tab.click("Raters are in columns") }
    if is_renamed { tab.type("Team name", "Kites") }
    if is_marked { tab.type("Mark out of 100", "60") }
    tab.click("They’re ratings")
    expect tab.stored(:local, "course") is none
    shown = tab.texts(css(".paste :is(th, td, .alert)"))
    tab.click("Replace ratings")
    outcomes.push((shown, tab.stored(:local, "course")))
  }

  expect outcomes[0] == outcomes[1] and (outcomes[0].1 is not none) == (text == unlabeled)
}

test "what was half typed in a cell doesn't overwrite a block that's pasted there" {
  tab = open_tab("/")
  tab.type("Amara’s rating of Amara", "8")
  tab.paste("Amara’s rating of Amara", "\t1\t1\t1\t1")
  tab.press("tab")
  expect tab.value("Amara’s rating of Amara") == "" and tab.value("Amara’s rating of Ben") == "1"
}

type Side = Int where 1 <= it <= 4
type Score = Int where 1 <= it <= 4

test "any block that fits lands just there, after any question that the dialog would ask" (
  height: Side,
  width: Side,
  scores: List<Score?>,
  has_typed: Bool,
) {
  set_time_limit(5m)
  block = List.filled_by(height, down => List.filled_by(width, across => {
    (scores.get((down * width + across) % max(scores.size, 1)) else none).map(it => "{it}") else ""
  }))

  text = block.map(row => row.join("\t")).join("\n") + "\n"
  (top, left) = (4 - height, 4 - width)
  tab = open_tab("/")
  tab.click("Seed Bank")
  names: List<Text> = ["Omar", "Priya", "Quinn", "Rosa"]
  var expected = ratings_shown(tab, names)
  if has_typed { tab.type(cell_at(top, left), "9") }
  tab.paste(cell_at(top, left), text)
  is_asked = height > 1 and width > 1 and guess_layout(cutting.grid_cells(text)) is :unsure(_)
  if is_asked { tab.click("They’re ratings") }
  tab.focus("Team mark")

  for down, row in block {
    for across, cell in row { expected[top + down][left + across] = cell }
  }

  expect ratings_shown(tab, names) == expected
}

test "any row or column lands cell for cell and is one Undo, or else she's told and nothing changes" {
  set_time_limit(5m)
  (between, ending) = each(("\n", "\n"), ("\r\n", "\r\n"), ("\r", "\r"), ("\n", ""), ("\t", ""))
  tab = open_tab("/")
  paste_team(tab, "Lanterns", "60", ",Ana,Bo,Cy\nAna,1,2,3\nBo,4,5,6\nCy,7,8,9")
  names: List<Text> = ["Ana", "Bo", "Cy"]
  (before, saved) = (ratings_shown(tab, names), tab.stored(:local, "course"))
  var pastes: List<List<Text>> = [[]]
  for _ in 0..3 {
    pastes = pastes.flat_map(cells => [cells + [""], cells + ["10"], cells + ["\""]])
    for cells in pastes {
      // Without its line break, a blank last line isn't there.
      text = cells.join(between) + ending
      if text == "" or (ending == "" and text.ends_with("\n")) { continue }

      tab.paste(cell_at(0, 0), text)
      if tab.count(css("dialog")) > 0 {
        expect cells.has("\"")
        tab.click("Cancel")
      } else if cells.has("\"") {
        tab.press("tab")
        expect cells.size == 1 and tab.has_text(css(".toasts"), "isn't a rating")
      } else {
        tab.press("tab")
        var expected = copy before
        for at, cell in cells {
          if between == "\t" { expected[0][at] = cell } else { expected[at][0] = cell }
        }

        expect ratings_shown(tab, names) == expected
        tab.click("Undo")
      }

      expect tab.stored(:local, "course") == saved
    }
  }
}

fn cell_at(line: Int, column: Int) -> Text { css("#rating-{line}-{column}") }

test "in a grid that scrolls, the cell that the keys move to isn't hidden under the names" {
  set_time_limit(2m)
  tab = open_tab("/")
  (width, key) = each((900, "left"), (900, "shift+tab"), (390, "left"))
  tab.resize(width, 800)
  paste_team(tab, "Lanterns", "60", List.filled_by(16, index => "S{index}").join(","))
  tab.focus(cell_at(0, 15))
  for column in reverse 0..15 {
    tab.press(key)
    name = tab.bounding_box(css(".ratings tbody tr:first-child th"))
    cell = tab.bounding_box(cell_at(0, column))
    expect tab.is_focused(cell_at(0, column)) and cell.x + cell.width / 2.0 > name.x + name.width
  }
}
