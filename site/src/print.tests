// A print shows all of the saved timetable, whatever was going on when it began. The previews of
// buttons need a real print, and are in site/test/print.mjs.
import test_tabs { BrowserTab, css, open_tab }
import ./helpers { column, impact, saved_plan, tab_with, wide_tab }
import ./rules/days { Days }
import ./rules/plan { Plan }
import ./rules/sample
import ./rules/service { Service }

with test_tabs

const worded = "h1, th, td.next, .problem h3, .badge, .connection, dialog, [role=menu]"
const marks = [".typed", ".moved", ".conflict", ".too-fast", ".overlap", ".before", ".unmet"]

fn paper(tab: BrowserTab) -> (List<Text>, List<Int>, List<Text>) {
  tab.set_printing(true)
  words = tab.texts(css(worded))
  counts = marks.map(mark => tab.count(css(mark)))
  times = ["103D", "105D", "New up train"].map(train => column(tab, train))
  tab.set_printing(false)
  (words, counts, times)
}

test "a time that's being typed isn't printed, and is still there afterward" {
  set_time_limit(2m)
  tab = wide_tab()
  at_first = paper(tab)
  (cell, text) = each(
    ("103D at Sakurazaka", "749"),
    ("103D at Okukiri", "800"),
    ("105D at Minase", "9:9"),
    ("105D at Kawabata", ""),
    ("New up train at Okukiri", "1030"),
  )
  tab.type(cell, text)
  said = impact(tab)
  expect paper(tab) == at_first and saved_plan(tab) == sample.plan()
  expect tab.value(cell) == text and tab.is_focused(cell) and impact(tab) == said
  tab.press("5")
  expect tab.value(cell) == "{text}5"
}

test "a time isn't saved behind the paper's back when the print dialog takes the focus" {
  tab = wide_tab()
  tab.type("105D at Minase", "921")
  tab.set_printing(true)
  tab.fire_event("105D at Minase", "blur")
  tab.set_printing(false)
  expect saved_plan(tab) == sample.plan() and tab.value("105D at Minase") == "921"
  tab.click(css("h1"))
  expect tab.value("105D at Minase") == "9:21" and tab.is_enabled("Undo")
}

test "a train that's being dragged is printed where it's saved" {
  tab = wide_tab()
  at_first = paper(tab)
  tab.click("Morning")
  tab.point_at(css(".diagram"), 802.0, 50.0)
  tab.pointer_down()
  tab.point_at(css(".diagram"), 722.0, 50.0)
  expect tab.value("105D at Minase") == "8:50"
  expect paper(tab) == at_first
}

test "an open form or menu isn't printed in place of the timetable, or over it" {
  set_time_limit(2m)
  tab = wide_tab()
  at_first = paper(tab)
  opener = each("Stations", "Add a connection", "File")
  tab.click(opener)
  if opener != "File" { tab.type("Name", "Half done") }
  tab.set_printing(true)
  expect tab.texts(css(worded)) == at_first.0
  tab.set_printing(false)
  if opener != "File" { expect tab.value("Name") == "Half done" }
}

// The window is as wide as a sheet of A4 on its side, less the margins.
fn tab_printing(trains: Size) -> BrowserTab {
  var plan = Plan { ..sample.plan(), services: Map() }
  plan.line.stations[1].name = "Tanoguchikoukoumae Onsen"
  for i in 0..trains {
    days: Days = if i % 3 == 0 { :school_only } else { :every_day }
    plan = plan.with_new_service(Service(:a, 0, 8, 300 + 20 * i, days: days))
  }

  tab = tab_with(plan)
  tab.resize(1062, 730)
  tab.set_printing(true)
  tab
}

test "a busy day's print has every train and every problem" {
  tab = tab_printing(32)
  expect not tab.overflows_horizontally(css(".scroller"))
  last = tab.bounding_box(css(".problem:last-child"))
  expect last.overlaps(tab.bounding_box(css(".problems")))
}

test "nothing that's printed is cut off, however many trains there are" {
  tab = tab_printing(each(1, 16, 29, 60))
  expect not tab.overflows_horizontally(css("html, .panel, .scroller, th, td, td input"))
  for name in ["Timetable", "Diagram", "Problems", "Connections"] {
    panel = tab.bounding_box(css(`[aria-label="` + name + `"]`))
    parts =
      tab.bounding_boxes(css(`[aria-label="` + name + `"] :is(td, svg.diagram, .problem, li)`))
    expect parts.all(part => part.overlaps(panel))
  }
}
