// When a preview starts and ends. 107D leaves Minase at 12:05, and its buttons are the ones tried.
import test_tabs { BrowserTab, css }
import ../helpers { impact, point_toward, wide_tab }

with test_tabs

fn tab_at_107() -> BrowserTab {
  tab = wide_tab()
  tab.click("107D at Minase")
  tab
}

fn start_of_107(tab: BrowserTab) -> Text { tab.value("107D at Minase") }

test "of the pointer and the focus, the one that moved last has the preview" {
  tab = tab_at_107()
  tab.point_at("+1 min", 10.0, 10.0)
  tab.focus("−1 min")
  expect start_of_107(tab) == "12:04"
  tab.point_at("+1 min", 14.0, 10.0)
  expect start_of_107(tab) == "12:06"
  tab.hover(css("h1"))
  expect start_of_107(tab) == "12:05" and tab.is_focused("−1 min")
}

test "a resting pointer counts only while a time is being typed, wherever the focus has been" {
  tab = tab_at_107()
  point_toward(tab, "+1 min")
  for target in ["−1 min", "107D at Takimi"] { tab.focus(target) }
  expect impact(tab)[0] == "Try it"
  for key in ["1", "2", "5", "5"] { tab.press(key) }
  expect start_of_107(tab) == "12:06" and tab.value("107D at Okukiri") == "13:02"
  tab.press("escape")
  expect start_of_107(tab) == "12:05" and impact(tab)[0] == "Try it"
}

test "a preview that the pointer started outlasts a time that's taken back, but not Escape" {
  tab = tab_at_107()
  point_toward(tab, "+1 min")
  for key in ["7", "ctrl+z"] { tab.press(key) }
  expect start_of_107(tab) == "12:06" and impact(tab)[0] == "Preview"
  tab.press("escape")
  expect start_of_107(tab) == "12:05" and impact(tab)[0] == "Try it"
}

test "a button that a press turns into its opposite has no preview until it has been left" {
  tab = tab_at_107()
  tab.click("Use Car A")
  tab.point_at("Use Car B", 8.0, 8.0)
  expect impact(tab)[0] == "Last edit"
  tab.hover(css("h1"))
  tab.hover("Use Car B")
  expect impact(tab)[0] == "Preview"
}

test "a press by the keys holds back no other button's preview, nor its own once it's been left" {
  tab = tab_at_107()
  tab.point_at("+1 min", 10.0, 10.0)
  tab.focus("−1 min")
  tab.press("enter")
  expect start_of_107(tab) == "12:04" and impact(tab)[0] == "Last edit"
  tab.point_at("+1 min", 14.0, 10.0)
  expect start_of_107(tab) == "12:05" and impact(tab)[0] == "Preview"
  for target in ["Delete", "−1 min"] { tab.focus(target) }
  expect start_of_107(tab) == "12:03"
}

test "a button that has gone from under the pointer isn't previewed with what's typed next" {
  tab = tab_at_107()
  point_toward(tab, "Delete")
  tab.focus("New down train at Minase")
  for key in ["2", "2", "0", "0"] { tab.press(key) }
  expect start_of_107(tab) == "12:05"
}
