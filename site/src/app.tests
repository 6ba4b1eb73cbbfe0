import test_tabs { css, open_tab }
import ./helpers {
  any_form, card, enter, headings, hold_103, hold_104, impact, losses, proposed, the_conflict,
  trains, wide_tab,
}

with test_tabs

test "the grid links each arrival to that car's next trip" {
  tab = open_tab("/")
  expect trains(tab)[..4] == ["102D", "101D", "104D", "103D"]
  links = tab.texts(css("td.next"))
  expect links[..4] == ["103D 7:31", "104D 7:12", "105D 9:20", "106D 9:43"]
  expect links[14..16] == ["Day ends", "Day ends"]
}

test "README.md's example runs as it's shown" {
  tab = wide_tab()
  expect card(tab, the_conflict, "p")
    == ["Both are on the single track between Sakurazaka and Kawabata from 7:42 to 7:49."]
  tab.hover(proposed(hold_104))
  expect losses(tab)
    == ["Would lose: Morning express, 8:09", "Would lose: Valley pupils to school, 8:15"]
  tab.click(proposed(hold_103))
  expect tab.value("103D at Sakurazaka") == "7:49" and tab.value("103D at Okukiri") == "8:26"
  expect impact(tab) == ["Last edit", "Lost no connections", "Solved 1 problem"]
  expect tab.is_visible("All clear")
  tab.click("Undo")
  expect headings(tab) == [the_conflict]
  tab.click("103D at Sakurazaka")
  for key in ["7", "4", "9", "enter"] { tab.press(key) }
  expect tab.value("103D at Okukiri") == "8:26" and tab.is_visible("All clear")
}

test "the page fits a phone" {
  tab = open_tab("/")
  tab.resize(390, 800)
  tab.click("103D at Minase")
  expect not tab.overflows_horizontally(css("html"))
}

// This takes about 40 s alone, and has taken 96 s in a release, so the limit leaves plenty of room.
test "random use never makes the page panic" {
  set_time_limit(10m)
  open_tab("/").run_random_steps(150)
}

test "the page says so if it can't read what was saved" {
  tab = open_tab("/")
  tab.store(:local, "plan", "damaged")
  tab.reload()
  expect tab.is_visible("Your saved timetable couldn't be read, so this is the sample.")
}

test "every form outlasts another tab's changes to other things" {
  set_time_limit(3m)
  (tab, other) = (open_tab("/"), open_tab("/"))
  tab.click(any_form())
  tab.type("Name", "Half done")
  enter(other, "105D at Minase", "921")
  other.click("Delete")
  other.click(each("Add a connection", css(".connection b", text: "9:11")))
  other.type("Name", "Market day")
  other.type("People need to", "Get to school")
  enter(other, "School starts at", "1040")
  other.click("Undo")
  expect tab.value("Name") == "Half done"
}

test "every form starts again if another tab moves its stations" {
  set_time_limit(3m)
  (tab, other) = (open_tab("/"), open_tab("/"))
  tab.click(any_form())
  at_first = tab.value("Name")
  tab.type("Name", "Half done")
  other.click("Stations")
  other.click("Remove station 2")
  other.click("Save")
  expect tab.value("Name") == at_first
}

test "Escape closes every form, but asks first if it has been changed" {
  set_time_limit(3m)
  (tab, form) = (open_tab("/"), any_form())
  tab.click(form)
  tab.press("escape")
  expect tab.count(css("dialog[open]")) == 0
  tab.click(form)
  tab.type("Name", "Half done")
  tab.press("escape")
  tab.press("escape")
  expect tab.value("Name") == "Half done"
  tab.press("escape")
  tab.click("Discard")
  expect tab.count(css("dialog[open]")) == 0 and tab.is_disabled("Undo")
}

test "a reload asks first just while a form has been changed" {
  set_time_limit(3m)
  (tab, form) = (open_tab("/"), any_form())
  tab.click(form)
  tab.reload()
  expect tab.browser_messages() == []
  tab.click(form)
  tab.type("Name", "Half done")
  tab.reload()
  expect tab.browser_messages() == ["Leave site?"]
}

test "a reload asks first just while an edit couldn't be saved" {
  tab = open_tab("/")
  enter(tab, "103D at Sakurazaka", "748")
  tab.reload()
  expect tab.browser_messages() == []
  tab.set_storage_full(true)
  enter(tab, "103D at Sakurazaka", "749")
  tab.reload()
  expect tab.browser_messages() == ["Leave site?"]
}
