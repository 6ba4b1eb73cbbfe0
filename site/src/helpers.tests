import test_tabs { BrowserTab, css }

const stations = [
  "Minase", "Tanoguchi", "Sakurazaka", "Nakahara", "Kawabata", "Sugisawa", "Yunotaira", "Takimi",
  "Okukiri",
]

// Reads one of the grid's columns from top to bottom.
pub fn column(tab: BrowserTab, train: Str) -> Text {
  stations.map(station => tab.value("{train} at {station}")).join(" ").trim()
}

pub fn enter(tab: BrowserTab, cell: Str, text: Str) {
  tab.type(cell, text)
  tab.press("enter")
}

pub fn impact(tab: BrowserTab) -> List<Text> { tab.texts(css(".impact > *")) }
