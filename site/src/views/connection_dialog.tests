import test_tabs { css, open_tab }
import ../helpers { enter, impact, tab_with }
import ../rules/fixtures { sample_with }

with test_tabs

test "a connection is judged as it's entered, and can't be saved half done" {
  tab = open_tab("/")
  tab.click("Add a connection")
  tab.type("Name", "Club night")
  tab.type("People need to", "Go home from school")
  expect tab.is_disabled("Save")
  tab.type("School ends at", "1830")
  tab.type("From", "Minase")
  expect tab.is_disabled("Save")
  tab.type("From", "Sakurazaka")
  expect tab.is_visible("Kept: 114D leaves 18:40, 7 min to spare")
  tab.click("Save")
  expect tab.is_visible("11 of 11 kept") and tab.is_visible("18:30 Club night")
}

test "a connection can be changed, left alone or removed" {
  tab = open_tab("/")
  tab.click(css(".connection b", text: "8:09"))
  tab.type("Minutes to walk", "10")
  tab.click("Cancel")
  expect tab.is_visible("10 of 10 kept")
  tab.click(css(".connection b", text: "8:09"))
  tab.type("It leaves at", "802")
  tab.press("enter")
  expect tab.texts(css(".missed small")) == ["104D arrives 8:00, 1 min too late"]
  tab.click(css(".missed"))
  tab.click("Remove")
  expect tab.is_visible("9 of 9 kept")
}

test "a connection that's renamed isn't lost, even if the same edit makes it missed" {
  tab = open_tab("/")
  tab.click(css(".connection b", text: "6:47"))
  tab.type("Name", "Early train")
  tab.type("It leaves at", "630")
  tab.click("Save")
  expect tab.is_visible("6:30 Early train")
  expect tab.texts(css(".missed small")) == ["102D arrives 6:38, 11 min too late"]
  expect impact(tab) == ["Last edit", "Lost no connections"]
}

test "two tabs can each add a connection at once" {
  (one, other) = (open_tab("/"), open_tab("/"))
  one.click("Add a connection")
  one.type("Name", "Club night")
  other.click("Add a connection")
  other.type("Name", "Market day")
  enter(other, "It leaves at", "1040")
  expect one.value("Name") == "Club night"
  enter(one, "It leaves at", "1900")
  expect other.is_visible("10:40 Market day") and other.is_visible("19:00 Club night")
}

test "a connection starts as Every day, and is labeled if it's given other days" {
  tab = open_tab("/")
  expect tab.texts(css(".connection .days")) == List.filled(4, "School days only")
  tab.click("Add a connection")
  expect tab.value("Days") == "every_day"
  tab.type("Name", "Club night")
  tab.type("Days", "School days only")
  enter(tab, "It leaves at", "1900")
  tab.reload()
  expect tab.count(css(".connection .days")) == 5
  tab.click(css(".connection b", text: "19:00"))
  expect tab.value("Days") == "school_only"
}

test "Escape asks first if only a connection's days were changed" {
  tab = open_tab("/")
  tab.click(css(".connection b", text: "8:09"))
  tab.type("Days", "Holidays only")
  tab.press("escape")
  expect tab.is_visible("Keep editing")
}

test "the form judges a connection on each of its days, whichever is shown" {
  tab = tab_with(sample_with([113], :school_only))
  tab.click(css(".connection b", text: "17:57"))
  expect tab.texts(css("dialog .alert")) == [
    "Kept on School days: 113D leaves 18:05, 5 min to spare",
    "Missed on Holidays: 111D leaves 15:50, 130 min too soon",
  ]
  tab.type("Days", "Holidays only")
  expect tab.texts(css("dialog .alert")) == ["Missed: 111D leaves 15:50, 130 min too soon"]
  tab.click("Save")
  expect tab.is_visible("9 of 9 kept")
}
