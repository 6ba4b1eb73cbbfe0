import test_tabs { BrowserTab, css, open_blank_tab, open_tab }
import ../helpers { impact, phone, scroll_until }

with test_tabs

// Points at a minute past nine, on Tanoguchi's level of the morning's diagram.
fn point_at_minute(tab: BrowserTab, minute: F64) {
  tab.point_at(css(".diagram"), 736.0 + minute * 8.0 / 3.0, 50.0)
}

fn tab_holding_105() -> BrowserTab {
  tab = open_tab("/")
  tab.resize(1440, 1000)
  tab.click("Morning")
  point_at_minute(tab, 25.0)
  tab.pointer_down()
  tab
}

test "a drag shows what it would lose as it goes, and is one step" {
  tab = tab_holding_105()
  point_at_minute(tab, 18.0)
  expect impact(tab)[..2] == ["Preview", "Would lose: Hot-spring visitors, 9:11"]
  point_at_minute(tab, 35.0)
  tab.pointer_up()
  point_at_minute(tab, 50.0)
  expect tab.value("105D at Minase") == "9:30"
  tab.click("Undo")
  expect tab.value("105D at Minase") == "9:20" and tab.is_disabled("Undo")
}

test "Escape gives up a drag" {
  tab = tab_holding_105()
  point_at_minute(tab, 35.0)
  tab.press("escape")
  point_at_minute(tab, 40.0)
  tab.pointer_up()
  expect tab.value("105D at Minase") == "9:20" and tab.is_disabled("Undo")
}

test "a click only picks the train, even with an unsteady hand" {
  tab = tab_holding_105()
  point_at_minute(tab, 25.8)
  tab.pointer_up()
  expect tab.texts(css(".train-bar p")) == ["105D Leaves Minase 9:20"] and tab.is_disabled("Undo")
}

test "a finger can drag, and an interrupted touch changes nothing" {
  tab = open_blank_tab()
  tab.add_touch_screen()
  tab.visit("/")
  tab.resize(1440, 1000)
  tab.click("Morning")
  tab.finger_down(css(".diagram"), 802.0, 50.0)
  tab.finger_move(css(".diagram"), 762.0, 50.0)
  tab.finger_move(css(".diagram"), 722.0, 50.0)
  expect tab.value("105D at Minase") == "8:50"
  tab.cancel_touch()
  expect tab.value("105D at Minase") == "9:20" and tab.is_disabled("Undo")
}

// Touches a point of a phone's diagram, which is drawn 400 wide, and lets go this many of the
// screen's pixels to the right. Picking a train may move the diagram, but the finger keeps its
// level.
fn touch(tab: BrowserTab, x: F64, y: F64, slip: F64) {
  before = tab.bounding_box(css(".diagram"))
  scale = 400.0 / before.width
  tab.finger_down(css(".diagram"), x, y)
  moved_by = tab.bounding_box(css(".diagram")).y - before.y
  tab.finger_move(css(".diagram"), x + slip * scale, y - moved_by * scale)
  tab.finger_up()
}

fn phone_at_diagram() -> BrowserTab {
  tab = phone()
  scroll_until(tab, css(".diagram"), 560.0)
  tab
}

test "a finger that slips a little only picks the train" {
  tab = phone_at_diagram()
  touch(tab, 168.5, 50.0, each(5.0, 15.0))
  expect tab.texts(css(".train-bar p")) == ["105D Leaves Minase 9:20"] and tab.is_disabled("Undo")
}

// On a phone, a pixel is about four minutes.
test "a finger that moves 40 pixels drags the train all that way" {
  tab = phone_at_diagram()
  touch(tab, 168.5, 50.0, 40.0)
  expect tab.value("105D at Minase") == "12:00"
}
