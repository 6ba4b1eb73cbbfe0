import test_tabs { BrowserTab, css, open_tab }
import ./helpers { any_form, enter, hold_103, proposed, tab_with, trains }
import ./rules/days { Days }
import ./rules/plan { Plan }
import ./rules/sample
import ./rules/service { Service }

with test_tabs

test "the grid links each arrival to that car's next trip" {
  tab = open_tab("/")
  expect trains(tab)[..4] == ["102D", "101D", "104D", "103D"]
  links = tab.texts(css("td.next"))
  expect links[..4] == ["103D 7:31", "104D 7:12", "105D 9:20", "106D 9:43"]
  expect links[14..16] == ["Day ends", "Day ends"]
}

test "the page fits a phone" {
  tab = open_tab("/")
  tab.resize(390, 800)
  tab.click("103D at Minase")
  expect not tab.overflows_horizontally(css("html"))
}

// This takes about 40 s alone, and has taken 96 s in a release, so the limit leaves plenty of room.
test "random use never makes the page panic" {
  set_time_limit(10m)
  open_tab("/").run_random_steps(150)
}

test "the page says so if it can't read what was saved" {
  tab = open_tab("/")
  tab.store(:local, "plan", "damaged")
  tab.reload()
  expect tab.is_visible("Your saved timetable couldn't be read, so this is the sample.")
}

test "a train that waits until its own return trip arrives isn't shown passing it" {
  tab = open_tab("/")
  enter(tab, "101D at Minase", "705")
  enter(tab, "101D at Kawabata", "737")
  expect tab.value("101D at Kawabata") == "7:37"
  tab.click("101D at Kawabata")
  expect tab.texts(css(".train-bar p")) == ["101D Kawabata 7:27 to 7:37"]
  expect tab.count(css(".passes #cell-101-4, .passes #cell-104-4")) == 0

  // The sample has seven rings, and 101D no longer passes 102D.
  expect tab.count(css(".meet")) == 6
}

test "two trips of one car that leave a loop together aren't shown passing" {
  tab = open_tab("/")
  enter(tab, "101D at Minase", "715")
  expect tab.value("101D at Kawabata") == "7:38" and tab.value("104D at Kawabata") == "7:38"
  expect tab.texts(css(".problem h3")).has("104D has no car")
  expect tab.count(css(".passes #cell-101-4, .passes #cell-104-4")) == 0
  expect tab.count(css(".meet")) == 6
}

test "the sample's first proposal has the two cars pass at Sakurazaka" {
  tab = open_tab("/")
  first = tab.texts(css(".proposal strong"))[0]
  expect first == hold_103
  tab.click(proposed(first))
  expect tab.is_visible("All clear")
  expect tab.count(css(".passes #cell-103-2, .passes #cell-104-2")) == 2
  expect tab.count(css(".meet")) == 8
}

test "every form outlasts another tab's changes to other things" {
  set_time_limit(3m)
  (tab, other) = (open_tab("/"), open_tab("/"))
  tab.click(any_form())
  tab.type("Name", "Half done")
  enter(other, "105D at Minase", "921")
  other.click("Delete")
  other.click(each("Add a connection", css(".connection b", text: "9:11")))
  other.type("Name", "Market day")
  other.type("People need to", "Get to school")
  enter(other, "School starts at", "1040")
  other.click("Undo")
  expect tab.value("Name") == "Half done"
}

test "every form starts again if another tab moves its stations" {
  set_time_limit(3m)
  (tab, other) = (open_tab("/"), open_tab("/"))
  tab.click(any_form())
  at_first = tab.value("Name")
  tab.type("Name", "Half done")
  other.click("Stations")
  other.click("Remove station 2")
  other.click("Save")
  expect tab.value("Name") == at_first
}

test "Escape closes every form, but asks first if it has been changed" {
  set_time_limit(3m)
  (tab, form) = (open_tab("/"), any_form())
  tab.click(form)
  tab.press("escape")
  expect tab.count(css("dialog[open]")) == 0
  tab.click(form)
  tab.type("Name", "Half done")
  tab.press("escape")
  tab.press("escape")
  expect tab.value("Name") == "Half done"
  tab.press("escape")
  tab.click("Discard")
  expect tab.count(css("dialog[open]")) == 0 and tab.is_disabled("Undo")
}

test "a reload asks first just while a form has been changed" {
  set_time_limit(3m)
  (tab, form) = (open_tab("/"), any_form())
  tab.click(form)
  tab.reload()
  expect tab.browser_messages() == []
  tab.click(form)
  tab.type("Name", "Half done")
  tab.reload()
  expect tab.browser_messages() == ["Leave site?"]
}

test "a reload asks first just while an edit couldn't be saved" {
  tab = open_tab("/")
  enter(tab, "103D at Sakurazaka", "748")
  tab.reload()
  expect tab.browser_messages() == []
  tab.set_storage_full(true)
  enter(tab, "103D at Sakurazaka", "749")
  tab.reload()
  expect tab.browser_messages() == ["Leave site?"]
}

// The window is as wide as a sheet of A4 on its side, less the margins.
fn tab_printing(trains: Size) -> BrowserTab {
  var plan = Plan { ..sample.plan(), services: Map() }
  plan.line.stations[1].name = "Tanoguchikoukoumae Onsen"
  for i in 0..trains {
    days: Days = if i % 3 == 0 { :school_only } else { :every_day }
    plan = plan.with_new_service(Service(:a, 0, 8, 300 + 20 * i, days: days))
  }

  tab = tab_with(plan)
  tab.resize(1062, 730)
  tab.set_printing(true)
  tab
}

test "a busy day's print has every train and every problem" {
  tab = tab_printing(32)
  expect not tab.overflows_horizontally(css(".scroller"))
  last = tab.bounding_box(css(".problem:last-child"))
  expect last.overlaps(tab.bounding_box(css(".problems")))
}

test "nothing that's printed is cut off, however many trains there are" {
  tab = tab_printing(each(1, 16, 29, 60))
  expect not tab.overflows_horizontally(css("html, .panel, .scroller, th, td, td input"))
  for name in ["Timetable", "Diagram", "Problems", "Connections"] {
    panel = tab.bounding_box(css(`[aria-label="` + name + `"]`))
    parts =
      tab.bounding_boxes(css(`[aria-label="` + name + `"] :is(td, svg.diagram, .problem, li)`))
    expect parts.all(part => part.overlaps(panel))
  }
}
