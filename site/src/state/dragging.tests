import test_tabs { BrowserTab, css, open_blank_tab, open_tab }
import ../helpers { impact }

with test_tabs

// Points at a minute past nine, on Tanoguchi's level of the morning's diagram.
fn point_at_minute(tab: BrowserTab, minute: F64) {
  tab.point_at(css(".diagram"), 736.0 + minute * 8.0 / 3.0, 50.0)
}

fn tab_holding_105() -> BrowserTab {
  tab = open_tab("/")
  tab.resize(1440, 1000)
  tab.click("Morning")
  point_at_minute(tab, 25.0)
  tab.pointer_down()
  tab
}

test "a drag shows what it would lose as it goes, and is one step" {
  tab = tab_holding_105()
  point_at_minute(tab, 18.0)
  expect impact(tab)[..2] == ["Preview", "Would lose: Hot-spring visitors, 9:11"]
  point_at_minute(tab, 35.0)
  tab.pointer_up()
  point_at_minute(tab, 50.0)
  expect tab.value("105D at Minase") == "9:30"
  tab.click("Undo")
  expect tab.value("105D at Minase") == "9:20" and tab.is_disabled("Undo")
}

test "Escape gives up a drag" {
  tab = tab_holding_105()
  point_at_minute(tab, 35.0)
  tab.press("escape")
  point_at_minute(tab, 40.0)
  tab.pointer_up()
  expect tab.value("105D at Minase") == "9:20" and tab.is_disabled("Undo")
}

test "a click only picks the train, even with an unsteady hand" {
  tab = tab_holding_105()
  point_at_minute(tab, 25.8)
  tab.pointer_up()
  expect tab.texts(css(".train-bar p")) == ["105D Leaves Minase 9:20"] and tab.is_disabled("Undo")
}

test "a finger can drag, and an interrupted touch changes nothing" {
  tab = open_blank_tab()
  tab.add_touch_screen()
  tab.visit("/")
  tab.resize(1440, 1000)
  tab.click("Morning")
  tab.finger_down(css(".diagram"), 802.0, 50.0)
  tab.finger_move(css(".diagram"), 762.0, 50.0)
  tab.finger_move(css(".diagram"), 722.0, 50.0)
  expect tab.value("105D at Minase") == "8:50"
  tab.cancel_touch()
  expect tab.value("105D at Minase") == "9:20" and tab.is_disabled("Undo")
}
