import test_tabs { css, open_tab }
import ../helpers { enter }

test "the method is explained with the lecturer's own numbers" with test_tabs {
  tab = open_tab("/")
  enter(tab, "Part of the mark that follows ratings", "25")
  tab.click("How it works")
  expect tab.texts(css(".sum")) == ["60 + 60 × 25% × 10% = 61.5"]
  expect tab.has_text(css(".how-it-works"), "Nobody gains more than 10, loses more than 15")
  expect tab.has_text(css(".how-it-works"), "A teammate who’s left blank gets their average share")
  tab.click("Close")
  expect tab.count(css("dialog")) == 0
}

test "whole marks are explained, whether they're on or off" with test_tabs {
  tab = open_tab("/")
  state = each("on", "off")
  if state == "on" { tab.click("Whole marks") }
  tab.click("How it works")
  expect tab.has_text(css(".how-it-works"), "This switch is {state}.")
  expect tab.has_text(css(".how-it-works"), "rounded to the nearest whole number. A half goes up")
}
