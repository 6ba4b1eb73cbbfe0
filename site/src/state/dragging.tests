import test_tabs { BrowserTab, css, open_blank_tab, open_tab }
import ../helpers { impact, phone, saved_plan, scroll_until, wide_tab }
import ../rules/clock { at }
import ../rules/sample

with test_tabs

// Points at a minute past nine, on Tanoguchi's level of the morning's diagram.
fn point_at_minute(tab: BrowserTab, minute: F64) {
  tab.point_at(css(".diagram"), 736.0 + minute * 8.0 / 3.0, 50.0)
}

fn tab_holding_105() -> BrowserTab {
  tab = wide_tab()
  tab.click("Morning")
  point_at_minute(tab, 25.0)
  tab.pointer_down()
  tab
}

test "a drag shows what it would lose as it goes, and is one step" {
  tab = tab_holding_105()
  point_at_minute(tab, 18.0)
  expect impact(tab)[..2] == ["Preview", "Would lose: Hot-spring visitors, 9:11"]
  point_at_minute(tab, 35.0)
  tab.pointer_up()
  point_at_minute(tab, 50.0)
  expect tab.value("105D at Minase") == "9:30"
  tab.click("Undo")
  expect tab.value("105D at Minase") == "9:20" and tab.is_disabled("Undo")
}

test "Escape gives up a drag" {
  tab = tab_holding_105()
  point_at_minute(tab, 35.0)
  tab.press("escape")
  point_at_minute(tab, 40.0)
  tab.pointer_up()
  expect tab.value("105D at Minase") == "9:20" and tab.is_disabled("Undo")
}

test "a click only picks the train, even with an unsteady hand" {
  tab = tab_holding_105()
  point_at_minute(tab, 25.8)
  tab.pointer_up()
  expect tab.texts(css(".train-bar p")) == ["105D Leaves Minase 9:20"] and tab.is_disabled("Undo")
}

test "a finger can drag, and an interrupted touch changes nothing" {
  tab = open_blank_tab()
  tab.add_touch_screen()
  tab.visit("/")
  tab.resize(1440, 1000)
  tab.click("Morning")
  tab.finger_down(css(".diagram"), 802.0, 50.0)
  tab.finger_move(css(".diagram"), 762.0, 50.0)
  tab.finger_move(css(".diagram"), 722.0, 50.0)
  expect tab.value("105D at Minase") == "8:50"
  tab.cancel_touch()
  expect tab.value("105D at Minase") == "9:20" and tab.is_disabled("Undo")
}

// Touches a point of a phone's diagram, which is drawn 400 wide, and lets go this many of the
// screen's pixels to the right. Picking a train may move the diagram, but the finger keeps its
// level.
fn touch(tab: BrowserTab, x: F64, y: F64, slip: F64) {
  before = tab.bounding_box(css(".diagram"))
  scale = 400.0 / before.width
  tab.finger_down(css(".diagram"), x, y)
  moved_by = tab.bounding_box(css(".diagram")).y - before.y
  tab.finger_move(css(".diagram"), x + slip * scale, y - moved_by * scale)
  tab.finger_up()
}

fn phone_at_diagram() -> BrowserTab {
  tab = phone()
  scroll_until(tab, css(".diagram"), 560.0)
  tab
}

test "a finger that slips a little only picks the train" {
  tab = phone_at_diagram()
  touch(tab, 168.5, 50.0, each(5.0, 15.0))
  expect tab.texts(css(".train-bar p")) == ["105D Leaves Minase 9:20"] and tab.is_disabled("Undo")
}

// On a phone, a pixel is about four minutes.
test "a finger that moves 40 pixels drags the train all that way" {
  tab = phone_at_diagram()
  touch(tab, 168.5, 50.0, 40.0)
  expect tab.value("105D at Minase") == "12:00"
}

// Picking a train brings out its buttons, and keeping a time can add cards. Either may put a
// different part of the page under the finger.
test "no touch of under 16 pixels changes a time, wherever it is and whatever was being typed" {
  set_time_limit(5m)
  tab = phone()
  var expected = sample.plan()
  if each(false, true) {
    tab.type("101D at Minase", "610")
    expected.services[101].typed[0] = at(6, 10)
  }

  scroll_until(tab, css(".diagram"), 560.0)
  for i, slip in [0.0, 4.0, -4.0, 9.0, -12.0, 15.5, -15.5] {
    // These are where 105D, 107D and 113D leave Minase and Sakurazaka.
    (x, y) = [(167.5, 34.0), (215.5, 72.0), (311.5, 34.0)][i % 3]
    touch(tab, x, y, slip)
    expect saved_plan(tab) == expected and tab.count(css(".thread.current")) == 1
  }
}

test "only the finger that's on a train can drag it" {
  tab = phone_at_diagram()
  tab.finger_down(css(".diagram"), 168.5, 50.0)
  tab.finger_down(css(".diagram"), 380.0, 50.0, finger: 2)
  tab.finger_move(css(".diagram"), 382.0, 50.0, finger: 2)
  for finger in each([1, 2], [2, 1]) { tab.finger_up(finger: finger) }
  expect saved_plan(tab) == sample.plan()
}

test "a finger drags once it has moved 16 pixels" {
  tab = phone_at_diagram()
  touch(tab, 168.5, 50.0, 16.5)
  expect tab.value("105D at Minase") == "10:26"
}

test "a mouse drags once it has moved 4 pixels" {
  tab = tab_holding_105()
  point_at_minute(tab, 27.0)
  tab.pointer_up()
  expect tab.value("105D at Minase") == "9:22"
}
