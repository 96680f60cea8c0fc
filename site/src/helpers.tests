import test_tabs { BrowserTab, css }

// The marks under the grid's columns.
pub fn marks_shown(tab: BrowserTab) -> List<Text> { tab.texts(css(".ratings .marks strong")) }

pub fn enter(tab: BrowserTab, field: Str, text: Str) {
  tab.type(field, text)
  tab.press("tab")
}

// Solar Kiln's marks under the usual rules, as worked out with exact fractions.
pub const kiln_marks: List<Text> = ["69.6", "67.6", "70.4", "67.3", "65.1"]
