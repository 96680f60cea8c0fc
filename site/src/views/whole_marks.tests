import test_tabs { css, open_tab }
import ../helpers {
  download_marks, enter, import_table, kiln_marks, marks_of, marks_shown, open_backup,
  owls_and_foxes, paste_team, save_backup, trio,
}

with test_tabs

test "whole marks round each mark, its change and its feedback, and are undone in one step" {
  tab = open_tab("/")
  expect not tab.is_checked("Whole marks")
  tab.click("Whole marks")
  expect marks_shown(tab) == ["70", "68", "70", "67", "65"] and tab.value("Team mark") == "68"
  expect tab.texts(css(".ratings .marks small")) == ["+2", "±0", "+2", "−1", "−3"]
  expect tab.texts(css(".contributions td")) == ["104.8%", "98.8%", "107.1%", "97.8%", "91.6%"]
  expect tab.texts(css(".explanation"))[3].ends_with("That takes off 1 mark.")
  tab.click("Copy Ben’s feedback")
  expect tab.copied()
    == "Your mark is 68. Your team's mark was 68. Taken together, the peer ratings put your contribution slightly below the team's average. You keep the team mark."
  tab.click("Undo")
  expect marks_shown(tab) == kiln_marks and not tab.is_checked("Whole marks")
}

test "the marks with one rater removed, and those that a flag quotes, are whole too" {
  tab = open_tab("/")
  tab.click("Whole marks")
  expect tab.texts(css(".what-ifs tbody td:nth-child(2)")) == ["70", "68", "70", "67", "65"]
  expect tab.texts(css(".without")).chunks(5).list().map(row => row[1])
    == ["71 +1", "68 ±0", "72 +2", "62 −5", "67 +2"]
  expect tab.count(css(".spread[aria-label='From 62 to 70']")) == 1
  expect tab.texts(css(".flag p"))[1]
    == "Without their forms, Ben would get 63 and Dev 61, not 68 and 67."
  tab.click("Set both forms aside")
  expect marks_shown(tab) == ["75", "63", "74", "61", "68"]
}

test "whole marks reach the class table, the download and the slips" {
  tab = open_tab("/")
  tab.click("Remove the examples")
  paste_team(tab, "Lanterns", "60", trio)
  tab.click("Whole marks")
  expect marks_shown(tab) == ["68", "60", "53"]
  tab.click("Whole class")
  expect tab.texts(css(".final")) == ["68", "60", "53"]
  expect tab.texts(css("tbody tr:last-child td"))[..6]
    == ["Cy", "Lanterns", "60.0", "75.0%", "−7", "53"]
  expect download_marks(tab)[3][..5] == ["Lanterns", "Cy", "60.0", "75.0", "53"]
  tab.set_printing(true)
  slip = tab.texts(css(".slip p"))[2]
  expect slip.starts_with("Your mark is 53. ") and slip.ends_with("That takes off 7 marks.")
}

test "flags go by the marks as they're shown" {
  tab = open_tab("/")
  paste_team(tab, "Lanterns", "60", ",Ana,Bo,Cy,Dee\nAna,,4,3,4\nBo,5,,5,5\nCy,3,3,,5\nDee,5,4,4,")
  expect marks_shown(tab) == ["59.7", "58.3", "57.4", "64.6"] and tab.count(css(".flag")) == 0
  expect tab.texts(css(".without"))[14] == "60.9 −3.7"
  tab.click("Whole marks")
  expect marks_shown(tab) == ["60", "58", "57", "65"] and tab.texts(css(".swing")) == ["61 −4"]
  expect tab.texts(css(".flag :is(h3, p)"))
    == ["Cy is raising Dee’s mark", "Without Cy’s form, Dee would get 61, not 65."]
  expect tab.is_visible("Lanterns, 1 flag")
}

test "switching whole marks on and off again loses nothing" {
  tab = open_tab("/")
  tab.click("Set both forms aside")
  enter(tab, "Team mark", "68.4")
  (saved, shown) = (tab.stored(:local, "course"), tab.screen())
  tab.click("Whole marks")
  expect tab.value("Team mark") == "68.4" and tab.screen() != shown
  tab.click("Whole marks")
  expect tab.stored(:local, "course") == saved and tab.screen() == shown
}

test "whole marks stay on after a reload, in a backup and through an import" {
  tab = open_tab("/")
  paste_team(tab, "Lanterns", "60", trio)
  tab.click("Whole marks")
  tab.reload()
  expect tab.is_checked("Whole marks")
  backup = save_backup(tab)
  tab.click("Whole marks")
  expect not tab.is_checked("Whole marks")
  open_backup(tab, backup)
  tab.click("Replace")
  expect tab.is_checked("Whole marks")
  import_table(tab, owls_and_foxes)
  expect tab.is_checked("Whole marks") and marks_of(tab, "Lanterns") == ["68", "60", "53"]
}

const older_class = `{"teams":[{"name":"Lanterns","mark":60.0,"members":["Ana","Bo","Cy"],`
  + `"grid":{"forms":[{"ratings":[null,3,1]},{"ratings":[50,null,50]},{"ratings":[9,3,null]}]}}],`
  + `"policy":{"weight":50,"max_gain":10,"max_loss":15,"counts_self":false},`
  + `"sensitivity":{"pair_gap":15,"swing":4}}`

test "a backup or a saved class from before whole marks opens with them off" {
  tab = open_tab("/")
  tab.click("Whole marks")
  if each(true, false) {
    open_backup(tab, older_class)
    tab.click("Replace")
  } else {
    tab.store(:local, "course", older_class)
    tab.reload()
  }

  expect not tab.is_checked("Whole marks")
  expect marks_of(tab, "Lanterns") == ["67.5", "60.0", "52.5"]
}

test "equal ratings still give exactly the team mark, and she's told if that isn't whole" {
  tab = open_tab("/")
  tab.click("Seed Bank")
  expect tab.count(css(".decimals")) == 0
  tab.click("Whole marks")
  expect marks_shown(tab) == ["71.5", "71.5", "71.5", "71.5"]
  expect tab.has_text(css(".decimals"), "Some marks in Seed Bank aren’t whole.")
  enter(tab, "Team mark", "72")
  expect marks_shown(tab) == ["72", "72", "72", "72"] and tab.count(css(".decimals")) == 0
}

test "the class's screen names each team with such a mark, and the slips don't" {
  tab = open_tab("/")
  paste_team(tab, "Lanterns", "60.5", trio)
  tab.click("Whole marks")
  expect tab.texts(css(".ratings .marks small")) == ["+7.5", "±0", "−7.5"]
  expect marks_of(tab, "Solar Kiln").size == 5 and tab.count(css(".decimals")) == 0
  enter(tab, "Team mark", "68.4")
  tab.click("Whole class")
  expect tab.has_text(css(".decimals"), "Some marks in Seed Bank and Lanterns aren’t whole.")
  expect tab.texts(css(".final"))[18..] == ["68", "60.5", "53"]
  expect download_marks(tab)[19..].map(row => row[4]) == ["68", "60.5", "53"]
  tab.set_printing(true)
  expect not tab.screen().contains("Seed Bank")
}
