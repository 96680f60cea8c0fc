import csv
import test_tabs { BrowserTab, css }

// The marks under the grid's columns.
pub fn marks_shown(tab: BrowserTab) -> List<Text> { tab.texts(css(".ratings .marks strong")) }

// The grid's cells among these students, with a row for each rater.
pub fn ratings_shown(tab: BrowserTab, names: [Text]) -> List<List<Text>> {
  names.map(rater => names.map(member => tab.value("{rater}’s rating of {member}")))
}

pub fn enter(tab: BrowserTab, field: Str, text: Str) {
  tab.type(field, text)
  tab.press("tab")
}

// Solar Kiln's marks under the usual rules, as worked out with exact fractions.
pub const kiln_marks: List<Text> = ["69.6", "67.6", "70.4", "67.3", "65.1"]

// With a team mark of 60, the marks are 67.5, 60 and 52.5.
pub const trio = "\tAna\tBo\tCy\nAna\t\t3\t1\nBo\t50\t\t50\nCy\t9\t3\t\n"

pub fn paste_team(tab: BrowserTab, name: Str, mark: Str, ratings: Str) {
  tab.click("Add a team")
  tab.type("Ratings", ratings)
  tab.type("Team name", name)
  tab.type("Mark out of 100", mark)
  tab.click("Add team")
}

// A team's button is labeled with its flags too, so this goes by the name that it shows.
pub fn pick_team(tab: BrowserTab, name: Str) { tab.click(css("nav .name", text: name)) }

// These two go through the edit dialog of the team that's showing.
pub fn give_ids(tab: BrowserTab, ids: [Text]) {
  tab.click("Edit team")
  for index, id in ids { tab.type("ID of student {index + 1}", id) }
  tab.click("Save")
}

pub fn ids_shown(tab: BrowserTab) -> List<Text> {
  tab.click("Edit team")
  ids = List.filled_by(tab.count(css(".student")), index => tab.value("ID of student {index + 1}"))
  tab.click("Cancel")
  ids
}

pub const owls_and_foxes = """
  Team|Student|ID|Team mark
  Owls|Ana|007|50
  Owls|Bo|008|
  Foxes|"Lee, Dee"|011|65
  Owls|Cy|009|50
  Foxes|Ana|012|
  Foxes|Eve|013|
  Foxes|Flo|014|
  """

// A table that's tried with several separators is written with a | in place of each.
pub fn separated(table: Str, separator: Str = ",") -> Text {
  require separator == "," or table.has('|')

  table.replace("|", separator)
}

pub fn preview(tab: BrowserTab, table: Str, separator: Str = ",") {
  tab.click("Import class")
  tab.type("Table", separated(table, separator: separator))
}

pub fn import_table(tab: BrowserTab, table: Str, separator: Str = ",") {
  preview(tab, table, separator: separator)
  tab.click("Import")
}

pub fn marks_of(tab: BrowserTab, team: Str) -> List<Text> {
  pick_team(tab, team)
  marks_shown(tab)
}

// These go through the buttons of Whole class. The first returns the rows of the CSV.
pub fn download_marks(tab: BrowserTab) -> List<List<Text>> {
  csv.rows(download(tab, "Download marks"), ',')
}

pub fn save_backup(tab: BrowserTab) -> Text { download(tab, "Save a backup") }

// The page may then ask whether to replace the class.
pub fn open_backup(tab: BrowserTab, text: Str) {
  tab.click("Whole class")
  tab.add_file("class.json", "application/json", text.bytes)
  tab.type(css("input[type=file]"), "class.json")
}

fn download(tab: BrowserTab, button: Str) -> Text {
  earlier = tab.downloads().size
  tab.click("Whole class")
  tab.click(button)
  [file] = tab.downloads()[earlier..] else panic("a click gives one download")
  file.text()
}
