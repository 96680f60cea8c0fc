import test_tabs { css, open_tab }
import ../helpers { download_marks, enter, marks_of, marks_shown, paste_team, trio }

with test_tabs

test "equal ratings still give exactly the team mark, and she's told if that isn't whole" {
  tab = open_tab("/")
  tab.click("Seed Bank")
  expect tab.count(css(".decimals")) == 0
  tab.click("Whole marks")
  expect marks_shown(tab) == ["71.5", "71.5", "71.5", "71.5"]
  expect tab.has_text(css(".decimals"), "Some marks in Seed Bank aren’t whole.")
  enter(tab, "Team mark", "72")
  expect marks_shown(tab) == ["72", "72", "72", "72"] and tab.count(css(".decimals")) == 0
}

test "the class's screen names each team with such a mark, and the slips don't" {
  tab = open_tab("/")
  paste_team(tab, "Lanterns", "60.5", trio)
  tab.click("Whole marks")
  expect tab.texts(css(".ratings .marks small")) == ["+7.5", "±0", "−7.5"]
  expect marks_of(tab, "Solar Kiln").size == 5 and tab.count(css(".decimals")) == 0
  enter(tab, "Team mark", "68.4")
  tab.click("Whole class")
  expect tab.has_text(css(".decimals"), "Some marks in Seed Bank and Lanterns aren’t whole.")
  expect tab.texts(css(".final"))[18..] == ["68", "60.5", "53"]
  expect download_marks(tab)[19..].map(row => row[4]) == ["68", "60.5", "53"]
  tab.set_printing(true)
  expect not tab.screen().contains("Seed Bank")
}
