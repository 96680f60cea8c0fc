import json
import test_tabs { css, open_tab }
import ./helpers { enter, kiln_marks, marks_shown, paste_team, pick_team, preview }
import ./rules/course { Course }
import ./rules/grid { Grid, Rating }
import ./rules/marks { Mark, Policy }
import ./rules/review { Sensitivity }

with test_tabs

test "the first visit shows an example team's contributions and marks" {
  tab = open_tab("/")
  expect tab.texts(css("h1")) == ["Solar Kiln"]
  expect tab.texts(css(".contributions td")) == ["104.8%", "98.8%", "107.1%", "97.8%", "91.6%"]
  expect marks_shown(tab) == kiln_marks
  expect tab.texts(css(".ratings .marks small")) == ["+1.6", "−0.4", "+2.4", "−0.7", "−2.9"]
}

test "the team that README.md begins with gets the marks that it shows" {
  tab = open_tab("/")
  tab.click("Add a team")
  tab.paste("Ratings", "Rater,Ana,Bo,Cy\nAna,,3,1\nBo,5,,5\nCy,9,3,\n")
  tab.type("Mark out of 100", "60")
  tab.click("Add team")
  expect tab.texts(css(".contributions td")) == ["125.0%", "100.0%", "75.0%"]
  expect marks_shown(tab) == ["67.5", "60.0", "52.5"]
}

test "a changed rating changes the marks, and is still there after a reload" {
  tab = open_tab("/")
  enter(tab, "Amara’s rating of Ben", "4")
  tab.reload()
  expect tab.value("Amara’s rating of Ben") == "4" and tab.value("Ben’s rating of Amara") == "6"
  expect marks_shown(tab) == ["69.6", "64.2", "71.7", "68.2", "66.3"]
}

test "so is one that she's typed and not yet left" {
  tab = open_tab("/")
  tab.type("Amara’s rating of Ben", "4")
  tab.reload()
  expect tab.value("Amara’s rating of Ben") == "4"
}

test "every kind of field keeps what was typed when the page goes" {
  tab = open_tab("/")
  field = each("Team mark", "Most that anyone can gain", "Elif’s rating of Dev")
  tab.type(field, "7")
  tab.close()
  expect open_tab("/").value(field) == "7"
}

test "doubling all of one student's ratings changes nobody's mark" {
  tab = open_tab("/")
  enter(tab, "Chloe’s rating of Amara", "10")
  expect marks_shown(tab) != kiln_marks
  enter(tab, "Chloe’s rating of Ben", "6")
  enter(tab, "Chloe’s rating of Dev", "6")
  enter(tab, "Chloe’s rating of Elif", "8")
  expect marks_shown(tab) == kiln_marks
}

test "equal ratings give exactly the team mark, with a form missing" {
  tab = open_tab("/")
  tab.click("Seed Bank")
  expect tab.texts(css(".form-status")) == ["No form"]
  expect marks_shown(tab) == ["71.5", "71.5", "71.5", "71.5"]
}

test "a blank that's filled in for the marks is still shown and saved as a blank" {
  tab = open_tab("/")
  paste_team(tab, "Lanterns", "65", "Ana,,4,4,1\nBo,4,,4,1\nCy,4,4,,1\nDee,4,4,4,")
  enter(tab, "Ana’s rating of Dee", "")
  tab.reload()
  pick_team(tab, "Lanterns")
  expect tab.texts(css(".contributions td")) == ["122.2%", "121.3%", "121.3%", "35.3%"]
  expect marks_shown(tab) == ["72.2", "71.9", "71.9", "50.0"]
  expect tab.value("Ana’s rating of Dee") == ""
  tab.click("Same footing")
  expect tab.texts(css(".share"))[..4] == ["–", "100%", "100%", "–"]
}

test "a form that's filled in is still no form" {
  tab = open_tab("/")
  paste_team(tab, "Lanterns", "60", ",Ana,Bo,Cy,Dee\nCy,5,3,,4\nDee,5,3,4,")
  expect marks_shown(tab) == ["66.5", "53.2", "60.2", "60.2"]
  expect tab.texts(css(".form-status")) == ["No form", "No form"]
  expect tab.texts(css(".feedback:has(.caution) h3")) == ["Cy", "Dee"]
}

test "a lone self-rating of 0 is a form everywhere, and a team mark drops its .0 outside the table" {
  tab = open_tab("/")
  tab.click("Remove the examples")
  tab.click("Add a team")
  tab.type("Ratings", ",Ana,Bo,Cy\nAna,0,,\nBo,4.50,,1.25")
  tab.type("Mark out of 100", "60.0")
  expect tab.texts(css(".preview tbody td")) == ["0", "–", "–", "4.5", "–", "1.25", "No form"]
  tab.click("Add team")
  expect tab.texts(css(".form-status")) == ["Too few ratings", "No form"]
  expect marks_shown(tab) == ["70.0", "60.0", "45.0"] and tab.value("Team mark") == "60"
  expect tab.texts(css(".explanation")).all(it => it.contains("Your team's mark was 60. "))

  tab.click("Whole class")
  expect tab.texts(css(".stats > div > *"))[4..6] == ["Forms missing", "1"]
  expect tab.texts(css("tbody td"))[..3] == ["Ana", "Team 1", "60.0"]
  preview(tab, "Rater,Teammate 1,Rating 1,Teammate 2,Rating 2\nAna,Bo,4,Cy,3")
  expect tab.texts(css(".import .summary")) == ["This table has 0 new forms."]
  expect tab.texts(css(".changed li")) == ["Ana (Team 1)"]
}

test "with one form, its student is unrated and the others rest on one rating" {
  tab = open_tab("/")
  paste_team(tab, "Lanterns", "50", ",Ana,Bo,Cy\nCy,9,10,")
  expect marks_shown(tab) == ["48.7", "51.3", "50.0"]
  expect tab.texts(css(".contributions td"))[2] == "Unrated"
  expect tab.texts(css(".feedback:has(.caution) h3")) == ["Ana", "Bo"]
}

test "the grid can show each rating as a share of its rater's average" {
  tab = open_tab("/")
  tab.click("Night Bus")
  tab.click("Same footing")
  expect tab.texts(css(".share")).chunks(4).list().map(row => row.join(" "))
    == ["– 135% 30% 135%", "142% – 32% 126%", "– – – –", "133% 133% 33% –"]
  expect tab.texts(css(".cell.below")) == ["30%", "32%", "33%"]
  expect tab.attribute(css(".cell", text: "30%"), "style") == "--heat: 100%;"
  expect tab.attribute(css(".cell", text: "142%"), "style") == "--heat: 70%;"
}

test "the team mark can be changed" {
  tab = open_tab("/")
  enter(tab, "Team mark", "80")
  expect marks_shown(tab) == ["81.9", "79.5", "82.8", "79.1", "76.6"]
}

test "a rating or a team mark that isn't one is refused, with the reason" {
  tab = open_tab("/")
  enter(tab, "Amara’s rating of Ben", "-3")
  expect tab.has_text(css(".toasts"), "“-3” isn't a rating")
  enter(tab, "Team mark", each("101", "", "sixty"))
  expect tab.has_text(css(".toasts"), "A team mark is a number from 0 to 100")
  expect tab.value("Amara’s rating of Ben") == "8" and tab.value("Team mark") == "68"
  expect marks_shown(tab) == kiln_marks
}

test "every screen fits a phone" {
  tab = open_tab("/")
  tab.resize(390, 800)
  expect not tab.overflows_horizontally(css("html"))
    and not tab.overflows_horizontally(css(".ratings .scroller"))
  tab.click("Whole class")
  expect not tab.overflows_horizontally(css("html"))
}

test "clicking and typing at random never breaks the page" {
  set_time_limit(2m)
  open_tab("/").run_random_steps(120)
}

// The views aren't proved not to crash. So this draws them for a team that's been saved by hand,
// which may have any names and as few students as it likes.
fn draw_saved_team(size: Size, ratings: [Rating?], name: Str, mark: Mark, policy: Policy) {
  rows = List.filled_by(size, rater => List.filled_by(size, member => {
    try ratings.get((rater * size + member) % max(ratings.size, 1))
  }))

  saved = Team(name, mark, List.filled(size, Text(name)), Grid.of(rows) else panic("it's square"))
  tab = open_tab("/")
  sensitivity = Sensitivity { pair_gap: 1, swing: 1 }
  tab.store(:local, "course", json.encode(Course { teams: [saved], policy, sensitivity }))

  expected = marks.outcomes(saved.grid, mark, policy)
    .map(it => "{it.mark}")
    .map(it => if policy.has_whole_marks { it.replace(".0", "") } else { it })
  expect marks_shown(tab) == expected
  tab.click("Same footing")
  tab.click("Edit team")
  tab.click("Cancel")
  tab.click("Whole class")
  expect tab.texts(css(".final")) == expected
}

type Few = Int where 0 <= it <= 5

test "any team that could have been saved is drawn, with its marks" (
  size: Few,
  ratings: List<Rating?>,
  mark: Mark,
  policy: Policy,
) {
  set_time_limit(5m)
  draw_saved_team(size, ratings, "Ana", mark, policy)
}

test "so is one at the extremes" {
  set_time_limit(2m)
  (name, mark, limit) = each(("", Mark(0), 0), ("👩‍🎓".repeat(40), Mark(100), 100))
  policy = Policy { weight: 100, max_gain: limit, max_loss: limit }
  draw_saved_team(each(0, 1, 16), [1_000_000, 0, 0.01, none, 0], name, mark, policy)
}
