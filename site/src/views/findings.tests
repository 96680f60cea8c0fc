import test_tabs { css, open_tab, wait }
import ../helpers { enter, kiln_marks, marks_shown, paste_team, pick_team }

with test_tabs

test "a friendly pair is flagged, and their two ratings are outlined" {
  tab = open_tab("/")
  expect tab.texts(css(".flag h3")) == ["Ben and Dev favor each other"]
  expect tab.texts(css(".flag p")) == [
    "Like for like, Ben gives Dev 143% of an even share, where the nearest other rater gives 89%. Dev gives Ben 130%, against 89%.",
    "Without their forms, Ben would get 62.6 and Dev 61.0, not 67.6 and 67.3.",
  ]
  expect tab.count(css(".paired")) == 2
  expect tab.is_visible(css(".paired [aria-label='Ben’s rating of Dev']"))
  expect tab.is_visible(css(".paired [aria-label='Dev’s rating of Ben']"))
}

test "setting a pair aside gives the marks that the flag promised, and can be taken back" {
  tab = open_tab("/")
  tab.click("Set both forms aside")
  expect marks_shown(tab) == ["74.5", "62.6", "73.7", "61.0", "68.2"]
  expect tab.texts(css(".form-status")) == ["Set aside", "Set aside"]
  expect not tab.is_checked("Use Ben’s form") and tab.is_checked("Use Amara’s form")
  tab.click("Use both forms again")
  expect marks_shown(tab) == kiln_marks
}

test "one rater's grudge is flagged" {
  tab = open_tab("/")
  expect tab.texts(css("nav .badge")) == ["1", "1"]
  pick_team(tab, "Tide Tables")
  expect tab.texts(css(".flag h3")) == ["Hugo is lowering Grace’s mark"]
  expect tab.texts(css(".flag p")) == ["Without Hugo’s form, Grace would get 77.5, not 68.8."]
  tab.click("Set Hugo’s form aside")
  expect marks_shown(tab) == ["73.4", "77.5", "73.0", "74.9", "71.2"]
  expect tab.is_visible("No pair or single rater is driving these marks.")
  tab.click("Use Hugo’s form")
  expect marks_shown(tab)[1] == "68.8"
}

test "the page doesn't give the all clear on what it couldn't check" {
  tab = open_tab("/")
  tab.click("Seed Bank")
  expect tab.is_visible("No pair or single rater is driving these marks.")
  tab.click("Use Omar’s form")
  tab.click("Use Priya’s form")
  expect tab.is_visible("No single rater is driving these marks.")
  expect tab.has_text(css(".findings"), "too few ratings to check every pair")
  enter(tab, "Rosa’s rating of Omar", "")
  enter(tab, "Rosa’s rating of Priya", "")
  expect tab.texts(css(".findings > p"))
    == ["There are no ratings to compare, so everyone has the team mark."]
}

test "the ring has an arrow for each rating well above its rater's average" {
  tab = open_tab("/")
  mutual = ["Ben → Dev: 148%", "Dev → Ben: 138%"]
  one_way = [
    "Amara → Chloe: 114%",
    "Chloe → Amara: 133%",
    "Chloe → Elif: 107%",
    "Elif → Amara: 114%",
    "Elif → Chloe: 129%",
  ]
  for label in mutual {
    expect tab.count(css(".arrow.mutual[aria-label='{label}']")) == 1
  }

  for label in one_way { expect tab.count(css(".arrow[aria-label='{label}']")) == 1 }
  expect tab.count(css(".arrow")) == 7 and tab.count(css(".arrow.mutual")) == 2
  expect tab.texts(css(".seat.flagged")) == ["Ben", "Dev"]
  tab.click("Seed Bank")
  expect tab.count(css(".arrow")) == 0 and tab.count(css(".seat")) == 4
}

test "a student who inflates a self-rating that counts is flagged for it" {
  tab = open_tab("/")
  paste_team(tab, "Lanterns", "60", "Ana,4,1,1\nBo,2,2,2\nCy,2,2,2")
  tab.click("Count self-ratings")
  expect tab.texts(css(".flag h3")) == ["Ana is raising their own mark"]
  expect tab.texts(css(".flag p")) == ["Without Ana’s form, Ana would get 60.0, not 70.0."]
}

test "a flag that's drawn, pointed at and left alone sets no form aside" {
  tab = open_tab("/")
  (name, button) =
    each(("Solar Kiln", "Set both forms aside"), ("Tide Tables", "Set Hugo’s form aside"))
  pick_team(tab, name)
  before = marks_shown(tab)
  for control in [css(".flag button"), css("tbody tr:first-child .count input")] {
    tab.hover(control)
    tab.focus(control)
  }

  wait(24h)
  expect marks_shown(tab) == before and tab.stored(:local, "course") is none
  tab.click(button)
  expect marks_shown(tab) != before and tab.stored(:local, "course") is not none
}
