import test_tabs { BrowserTab, css, open_tab }
import ../helpers { column, enter, impact, tab_with, the_conflict }
import ../rules/fixtures { sample_with }

with test_tabs

fn tab_editing_line() -> BrowserTab {
  tab = open_tab("/")
  tab.click("Stations")
  tab
}

test "a slower run shows its losses first, and moves only the times that weren't typed" {
  tab = tab_editing_line()
  tab.type("Run to station 2", "9")
  expect tab.texts(css("dialog .lost")) == ["Would lose: Midday rapid, 13:02"]
  tab.click("Save")
  expect column(tab, "107D") == "12:05 12:15 12:21 12:26 12:33 12:39 12:46 12:52 12:58"
}

test "closing a loop turns the meeting there into a conflict" {
  tab = tab_editing_line()
  tab.click("Passing at station 7")
  tab.click("Save")
  expect tab.is_visible(
    "Both are on the single track between Kawabata and Okukiri from 9:43 to 10:08."
  )
}

test "typed times and connections stay with their stations as others come and go" {
  tab = tab_editing_line()
  expect [1, 3, 5, 7, 9].all(needed => tab.is_disabled("Remove station {needed}"))
  tab.click("Remove station 8")
  tab.click("Add after station 1")
  expect tab.is_disabled("Save") and tab.is_focused("Name of station 2")
  tab.type("Name of station 2", "Shinden")
  tab.click("Save")
  times = ["Shinden", "Tanoguchi", "Kawabata", "Okukiri"].map(name => tab.value("107D at {name}"))
  expect times == ["12:08", "12:11", "12:33", "12:57"]
  expect tab.is_visible("103D arrives 7:42, 21 min to spare")
}

test "a car's first trip has to leave from where it spends the night" {
  tab = tab_editing_line()
  tab.type("Car A overnight", "Okukiri")
  tab.click("Save")
  expect tab.is_visible("It leaves Minase at 5:53, but Car A can only leave from Okukiri.")
}

test "a form that's canceled, or saved untouched, changes nothing" {
  tab = tab_editing_line()
  tab.type("Run to station 2", "0")
  expect tab.is_disabled("Save")
  tab.click("Cancel")
  tab.click("Stations")
  tab.click("Save")
  expect tab.is_disabled("Undo")
}

test "a conflict isn't solved just because its stations have new positions" {
  tab = tab_editing_line()
  tab.click("Remove station 2")
  expect tab.texts(css("dialog .effects > *")) == ["Would lose no connections"]
  tab.click("Save")
  expect tab.texts(css(".problem h3")) == [the_conflict]
  expect impact(tab) == ["Last edit", "Lost no connections"]
}

test "closing a loop doesn't solve the conflict beside it" {
  tab = tab_editing_line()
  tab.click("Passing at station 3")
  expect tab.texts(css("dialog .effects > *"))
    == ["Would lose no connections", "112D and 111D conflict"]
}

test "a half-edited line outlasts a time that's typed in another tab" {
  tab = tab_editing_line()
  tab.type("Name of station 2", "Shinden")
  enter(open_tab("/"), "105D at Tanoguchi", "926")
  expect tab.value("Name of station 2") == "Shinden"
  tab.click("Save")
  expect tab.value("105D at Shinden") == "9:26"
}

test "a station can't be removed once another tab has typed a time there" {
  tab = tab_editing_line()
  tab.click("Remove station 2")
  enter(open_tab("/"), "105D at Tanoguchi", "926")
  expect tab.is_visible("Another tab now uses a station that you removed.")
    and tab.is_disabled("Save")
}

test "Escape doesn't throw away a half-edited line" {
  tab = tab_editing_line()
  tab.type("Name of station 2", "Shinden")
  tab.press("escape")
  tab.click("Keep editing")
  expect tab.value("Name of station 2") == "Shinden"
}

test "the form shows what would be lost on the day that isn't shown" {
  tab = tab_with(sample_with([107, 108], :holidays_only))
  tab.click("Stations")
  tab.type("Run to station 2", "9")
  expect tab.texts(css("dialog .lost")) == ["Would lose on Holidays: Midday rapid, 13:02"]
}
