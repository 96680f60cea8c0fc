import test_tabs { BrowserTab, css, open_tab }
import ../helpers { enter, marks_shown, open_backup, paste_team, pick_team, save_backup, trio }

with test_tabs

test "a backup carries the teams, the limits and the decisions to another browser" {
  tab = open_tab("/")
  tab.click("Set both forms aside")
  enter(tab, "Most that anyone can gain", "6")
  backup = save_backup(tab)

  laptop = open_tab("/", browser: "laptop")
  open_backup(laptop, backup)
  pick_team(laptop, "Solar Kiln")
  expect marks_shown(laptop) == ["74.0", "62.6", "73.7", "61.0", "68.2"]
}

test "a backup replaces the lecturer's own teams only if she agrees" {
  tab = open_tab("/")
  paste_team(tab, "Lanterns", "60", trio)
  open_backup(tab, `{"teams":[]}`)
  agrees = each(true, false)
  tab.click(if agrees { "Replace" } else { "Cancel" })
  expect tab.count(css("nav li")) == if agrees { 0 } else { 5 }
}

test "a file that isn't a sound backup changes nothing" {
  lopsided =
    `{"teams":[{"name":"A","mark":60,"members":["B"],"grid":{"forms":[{"ratings":[1,2]}]}}]}`
  alone = `{"teams":[{"name":"A","mark":60,"members":["B"],"grid":{"forms":[{"ratings":[1]}]}}]}`
  tab = open_tab("/")
  open_backup(tab, each("Ana,Ben", "\{}", lopsided, alone))
  expect tab.has_text(css(".toasts"), "isn’t a backup") and tab.count(css("nav li")) == 4
}

test "deleting all teams leaves no name in the browser" {
  tab = open_tab("/")
  tab.click("Set both forms aside")
  tab.click("Whole class")
  expect (tab.stored(:local, "course") else "").contains("Amara")
  tab.click("Delete all teams")
  tab.click("Delete")
  expect not (tab.stored(:local, "course") else "").contains("Amara")
}

test "a backup doesn't replace her limits unasked, though she has no team of her own yet" {
  tab = open_tab("/")
  enter(tab, "Most that anyone can gain", "3")
  open_backup(tab, `{"teams":[]}`)
  expect tab.is_visible("Replace this class?") and tab.value("Most that anyone can gain") == "3"
}

test "whatever she has changed, she's asked before a backup replaces it" {
  tab = open_tab("/")
  tab.click("When to flag")
  field = each(
    "Team mark",
    "Amara’s rating of Ben",
    "Most that anyone can lose",
    "One rater moves a mark by",
  )
  enter(tab, field, "7")
  hers = tab.stored(:local, "course")
  open_backup(tab, `{"teams":[]}`)
  expect tab.stored(:local, "course") == hers and tab.is_visible("Replace this class?")
}

// Edits the saved class, as another version of the page might.
fn open_edited(part: Str, edited: Str) -> BrowserTab {
  tab = open_tab("/")
  paste_team(tab, "Lanterns", "60", trio)
  text = tab.stored(:local, "course") else panic("the class has been saved")
  tab.store(:local, "course", text.replace(part, edited))
  tab.reload()
  tab
}

test "if her class can't be read, she's told, and can download it" {
  (part, edited) = each((`"weight":50`, `"weight":500`), (`"teams"`, `"groups"`), ("]}", ""))
  tab = open_edited(part, edited)
  tab.click("Download what was saved")
  expect tab.downloads()[0].text().contains("Lanterns")
}

test "deleting all teams leaves no name under any key, whatever was saved" {
  tab = open_edited(`"weight":50`, each(`"weight":500`, `"weight":50,"later":1`))
  tab.click("Whole class")
  tab.click("Delete all teams")
  tab.click("Delete")
  for key in tab.stored_keys(:local) {
    expect not (tab.stored(:local, key) else "").contains("Lanterns")
  }
}
