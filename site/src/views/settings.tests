import test_tabs { css, open_tab }
import ../helpers { enter, kiln_marks, marks_shown, pick_team }

with test_tabs

test "the weight sets how far marks follow the ratings" {
  tab = open_tab("/")
  tab.type("Part of the mark that follows ratings, slider", "100")
  expect marks_shown(tab) == ["71.3", "67.2", "72.8", "66.5", "62.3"]
  enter(tab, "Part of the mark that follows ratings", "0")
  expect marks_shown(tab) == ["68.0", "68.0", "68.0", "68.0", "68.0"]
}

test "the limits hold marks in every team" {
  tab = open_tab("/")
  enter(tab, "Most that anyone can gain", "2")
  enter(tab, "Most that anyone can lose", "1")
  expect marks_shown(tab) == ["69.6", "67.6", "70.0", "67.3", "67.0"]
  expect tab.texts(css(".ratings .marks small"))
    == ["+1.6", "−0.4", "+2.0 limit", "−0.7", "−1.0 limit"]
  tab.click("Night Bus")
  expect marks_shown(tab) == ["64.0", "64.0", "61.0", "64.0"]
}

test "self-ratings can be counted" {
  tab = open_tab("/")
  pick_team(tab, "Tide Tables")
  tab.click("Count self-ratings")
  expect marks_shown(tab) == ["75.9", "70.2", "76.0", "75.9", "72.0"]
}

test "flags come and go without changing a mark" {
  tab = open_tab("/")
  tab.click("When to flag")
  enter(tab, "A pair’s lead over every other rater", "60")
  expect tab.texts(css(".flag h3")) == ["Ben is raising Dev’s mark", "Dev is raising Ben’s mark"]
  expect marks_shown(tab) == kiln_marks
  enter(tab, "One rater moves a mark by", "6")
  expect tab.count(css(".flag")) == 0 and marks_shown(tab) == kiln_marks
}

test "a limit that's out of range is refused" {
  tab = open_tab("/")
  enter(tab, "Most that anyone can lose", each("-1", "101", "2.5", ""))
  expect tab.has_text(css(".toasts"), "a whole number from 0 to 100")
  expect tab.value("Most that anyone can lose") == "15" and marks_shown(tab) == kiln_marks
}
