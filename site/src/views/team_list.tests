import test_tabs { css, open_tab }
import ../helpers { enter, paste_team, pick_team }

with test_tabs

test "a screen reader hears a team's flags, and just the name of a team that has none" {
  tab = open_tab("/")
  tab.click("Remove the examples")
  paste_team(tab, "Lanterns", "72", "Ana,,1,4,4\nBo,3,,3,3\nCy,3,3,,3\nDee,3,3,3,")
  expect tab.attribute(css("nav li button"), "aria-label") == "Lanterns, 1 flag"
  tab.click("Set Ana’s form aside")
  expect tab.attribute(css("nav li button"), "aria-label") == "Lanterns"
}

test "each team's button gives as many flags as its screen has, at any threshold" {
  tab = open_tab("/")
  tab.click("When to flag")
  enter(tab, "One rater moves a mark by", each("1", "4", "100"))
  for name in tab.texts(css("nav .name")) {
    pick_team(tab, name)
    heard = match tab.count(css(".flag")) {
      0 => name
      1 => "{name}, 1 flag"
      else => "{name}, {tab.count(css(".flag"))} flags"
    }

    expect tab.attribute(css("nav li [aria-current=page]"), "aria-label") == heard
  }
}
