import json
import test_tabs { BrowserTab, css, open_blank_tab, open_tab }
import ./rules/days { DayKind }
import ./rules/plan { Plan }
import ./rules/sample

const stations = [
  "Minase", "Tanoguchi", "Sakurazaka", "Nakahara", "Kawabata", "Sugisawa", "Yunotaira", "Takimi",
  "Okukiri",
]

// These are the sample's one conflict, and its two proposals.
pub const the_conflict = "104D and 103D conflict"
pub const hold_103 = "Hold 103D 7 min at Sakurazaka, to 7:49"
pub const hold_104 = "Hold 104D 15 min at Kawabata, to 7:53"

// Reads one of the grid's columns from top to bottom.
pub fn column(tab: BrowserTab, train: Str) -> Text {
  stations.map(station => tab.value("{train} at {station}")).join(" ").trim()
}

pub fn enter(tab: BrowserTab, cell: Str, text: Str) {
  tab.type(cell, text)
  tab.press("enter")
}

pub fn impact(tab: BrowserTab) -> List<Text> { tab.texts(css(".impact > *")) }

pub fn losses(tab: BrowserTab) -> List<Text> { tab.texts(css(".impact .lost")) }

pub fn tab_with(plan: Plan) -> BrowserTab {
  tab = open_blank_tab()
  tab.store(:local, "plan", json.encode(plan))
  tab.visit("/")
  tab
}

// Nothing is stored until the first edit.
pub fn saved_plan(tab: BrowserTab) -> Plan {
  text = tab.stored(:local, "plan") else return sample.plan()
  json.try_decode<Plan>(text) else panic("the page saves only what it can read")
}

// This window has room for the grid, its buttons and Problems, with no scrolling.
pub fn wide_tab() -> BrowserTab {
  tab = open_tab("/")
  tab.resize(1440, 1000)
  tab
}

pub fn phone() -> BrowserTab {
  tab = open_blank_tab()
  tab.add_touch_screen()
  tab.resize(390, 844)
  tab.visit("/")
  tab
}

// Scrolls the page until the target's top is this far down the window.
pub fn scroll_until(tab: BrowserTab, target: Str, top: F64) {
  tab.scroll_by(css("h1"), 0.0, tab.bounding_box(target).y - top)
}

// Moves the pointer to this point of the window, whatever is there.
pub fn point_to(tab: BrowserTab, x: F64, y: F64) {
  tab.point_at(css(".page"), x, y - tab.bounding_box(css(".page")).y)
}

// Unlike `hover`, this doesn't scroll, and doesn't mind if the target is covered or disabled.
pub fn point_toward(tab: BrowserTab, target: Str) {
  box = tab.bounding_box(target)
  point_to(tab, box.x + box.width / 2.0, box.y + box.height / 2.0)
}

// Each of these opens a form that has a Name field.
pub fn any_form() -> Text {
  each("Stations", "Add a connection", css(".connection b", text: "8:09"))
}

pub fn choose(tab: BrowserTab, item: Str) {
  tab.click("File")
  tab.click(item)
}

pub fn open_text(tab: BrowserTab, text: Str) {
  tab.add_file("plan.json", "application/json", text.bytes)
  tab.type(css("#plan-file"), "plan.json")
}

pub fn trains(tab: BrowserTab) -> List<Text> { tab.texts(css("th.train strong")) }

// Reads what's under a train's column, which is the car's next trip or "No car".
pub fn link(tab: BrowserTab, train: Str) -> Text {
  position = trains(tab).find(train) else panic("{train} isn't in the grid")
  tab.texts(css("td.next"))[position]
}

// A day's button has its count of missed connections in its label.
pub fn show_day(tab: BrowserTab, kind: DayKind) { tab.click(css("#show-{kind.name}")) }

pub fn day_shown(tab: BrowserTab) -> List<Text> {
  tab.texts(css(".day-switch [aria-pressed=true]"))
}

pub fn proposed(text: Str) -> Text { css(".proposal strong", text: text) }

// Reads the parts of one problem's card that match a selector.
pub fn card(tab: BrowserTab, title: Str, parts: Str) -> List<Text> {
  position = tab.texts(css(".problem h3")).find(title) else panic("{title} isn't listed")
  tab.texts(css(".problem:nth-child({position + 1}) {parts}"))
}

// Reads each card's title, followed by its day if it names one.
pub fn headings(tab: BrowserTab) -> List<Text> { tab.texts(css(".problem > :is(h3, .days)")) }

// Presses one of the buttons below the grid, for a train that calls at Minase.
pub fn change(tab: BrowserTab, train: Str, button: Str) {
  tab.click("{train} at Minase")
  tab.click(button)
}

// Reads the trains in the grid that aren't for every day, each with its label.
pub fn labeled(tab: BrowserTab) -> List<Text> {
  tab.texts(css("th.train:has(.days > *) > :is(strong, .days)"))
}
