import test_tabs { BrowserTab, css, open_tab }

fn number(text: Str?) -> F64 { text?.to_float() else panic("the attribute is a number") }

// Returns the name of the member whose dot is beside a point.
fn seat_near(tab: BrowserTab, x: Str, y: Str) -> Text {
  for name in ["Amara", "Ben", "Chloe", "Dev", "Elif"] {
    dot = css(".seat[aria-label='{name}'] circle")
    (across, down) =
      (number(tab.attribute(dot, "cx")) - number(x), number(tab.attribute(dot, "cy")) - number(y))
    if across * across + down * down < 150.0 { return name }
  }

  "nobody"
}

test "an arrow leaves its rater, and points at the one whom they rated" with test_tabs {
  tab = open_tab("/")
  arrow = ".arrow[aria-label='Elif → Chloe: 129%']"
  path = (tab.attribute(css("{arrow} path"), "d") else "").words().list().map(word => Text(word))
  corners = (tab.attribute(css("{arrow} polygon"), "points") else "").replace(",", " ")
  tip = corners.words().list()
  expect seat_near(tab, path[1], path[2]) == "Elif" and seat_near(tab, tip[0], tip[1]) == "Chloe"
}
