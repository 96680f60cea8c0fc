import test_tabs { css, open_tab }

with test_tabs

test "a student's feedback can be read and copied" {
  tab = open_tab("/")
  tab.click("Night Bus")
  told = "Your mark is 47. Your team's mark was 62. Taken together, the peer ratings put your contribution well below the team's average. That takes off 15 marks, which is the most that anyone can lose."
  expect tab.texts(css(".feedback h3"))[2] == "Mateo" and tab.texts(css(".explanation"))[2] == told
  tab.click("Copy Mateo’s feedback")
  expect tab.copied() == told
}

test "feedback names nobody, even when a form is flagged or set aside" {
  tab = open_tab("/")
  if each(false, true) { tab.click("Set both forms aside") }
  explanations = tab.texts(css(".explanation"))
  expect explanations.size == 5
  for word in ["Amara", "Ben", "Chloe", "Dev", "Elif", "Kiln", "flag", "aside"] {
    expect not explanations.any(text => text.contains(word))
  }
}

test "the lecturer is warned when a mark rests on one teammate" {
  tab = open_tab("/")
  tab.click("Night Bus")
  expect tab.count(css(".caution")) == 0
  tab.click("Use Nia’s form")
  expect tab.texts(css(".feedback:has(.caution) h3")) == ["Kofi", "Lena"]
}
