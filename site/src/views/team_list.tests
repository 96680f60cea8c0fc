import test_tabs { css, open_tab }
import ../helpers { paste_team }

with test_tabs

test "a screen reader hears a team's flags, and just the name of a team that has none" {
  tab = open_tab("/")
  tab.click("Remove the examples")
  paste_team(tab, "Lanterns", "72", "Ana,,1,4,4\nBo,3,,3,3\nCy,3,3,,3\nDee,3,3,3,")
  expect tab.attribute(css("nav li button"), "aria-label") == "Lanterns, 1 flag"
  tab.click("Set Ana’s form aside")
  expect tab.attribute(css("nav li button"), "aria-label") == "Lanterns"
}
