import test_tabs { css, open_tab }
import ../helpers { enter }

with test_tabs

test "each mark is shown without each rater, and the large moves stand out" {
  tab = open_tab("/")
  expect tab.texts(css(".what-ifs thead th"))[2..] == [
    "From 53 to 78, your limits",
    "Without Amara",
    "Without Ben",
    "Without Chloe",
    "Without Dev",
    "Without Elif",
  ]
  expect tab.texts(css(".without")).chunks(5).list().map(row => row.join(" | ")) == [
    "69.6 ±0 | 71.4 +1.8 | 66.6 −3.0 | 72.1 +2.5 | 68.3 −1.3",
    "68.5 +0.9 | 67.6 ±0 | 69.9 +2.3 | 63.1 −4.5 | 68.8 +1.2",
    "69.7 −0.7 | 72.4 +2.0 | 70.4 ±0 | 71.5 +1.1 | 67.7 −2.7",
    "68.1 +0.8 | 61.5 −5.8 | 69.5 +2.2 | 67.3 ±0 | 70.0 +2.7",
    "64.0 −1.1 | 67.1 +2.0 | 63.6 −1.5 | 66.1 +1.0 | 65.1 ±0",
  ]
  expect tab.texts(css(".swing")) == ["63.1 −4.5", "61.5 −5.8"]
}

test "a mark and its spread are drawn to scale between the limits" {
  tab = open_tab("/")
  dev = ".spread[aria-label='From 61.5 to 70.0']"
  expect tab.attribute(css("{dev} .dot"), "style") == "left: 57%;"
  expect tab.count(css("{dev} .tick")) == 5
    and tab.count(css("{dev} .tick[style='left: 34%;']")) == 1
  expect tab.attribute(css("{dev} .team-line"), "style") == "left: 60%;"
  expect tab.attribute(css("{dev} .band"), "style") == "left: 34%; right: 32%;"
}

test "a form that's missing or set aside has no column" {
  tab = open_tab("/")
  tab.click("Night Bus")
  expect tab.texts(css(".what-ifs thead th"))[3..]
    == ["Without Kofi", "Without Lena", "Without Nia"]
  expect tab.texts(css(".without"))[..3] == ["70.2 +0.1", "68.8 −1.3", "70.8 +0.7"]
  tab.click("Use Lena’s form")
  expect tab.texts(css(".what-ifs thead th"))[3..] == ["Without Kofi", "Without Nia"]
}

test "limits of zero leave a scale with no width" {
  tab = open_tab("/")
  enter(tab, "Most that anyone can gain", "0")
  enter(tab, "Most that anyone can lose", "0")
  expect tab.count(css(".spread[aria-label='From 68.0 to 68.0']")) == 5
}
