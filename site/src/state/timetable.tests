import json
import test_tabs { BrowserTab, css, open_tab }
import ../helpers { enter, saved_plan }
import ../rules/fixtures { sample_moving }

with test_tabs

// Another tab moves 105D to 9:21 while this one is frozen, so this one isn't told.
fn miss_a_change(tab: BrowserTab) {
  tab.store(:local, "plan", json.encode(sample_moving(105, 1)), is_heard: false)
}

test "a tab that missed another's change doesn't save over it" {
  tab = open_tab("/")
  miss_a_change(tab)
  enter(tab, "103D at Sakurazaka", "749")
  expect tab.value("105D at Minase") == "9:21"
  expect tab.is_visible("Another tab had changed the timetable, so that wasn't done. Try it again.")
  enter(tab, "103D at Sakurazaka", "749")
  tab.reload()
  expect tab.value("105D at Minase") == "9:21" and tab.value("103D at Sakurazaka") == "7:49"
}

test "no way of saving erases a change that the tab missed" {
  set_time_limit(3m)
  tab = open_tab("/")
  tab.click("107D at Minase")
  for button in ["+1 min", "+1 min", "Undo"] { tab.click(button) }
  miss_a_change(tab)
  theirs = tab.stored(:local, "plan")
  buttons: List<Text> = each(
    ["Undo"],
    ["Redo"],
    ["Delete"],
    ["File", "Clear trains and connections", "Clear"],
    [css(".connection b", text: "8:09"), "Remove"],
  )
  for button in buttons { tab.click(button) }
  expect tab.stored(:local, "plan") == theirs and tab.is_disabled("Undo")
}

test "a button that's pressed while a time is being typed erases no change that the tab missed" {
  tab = open_tab("/")
  tab.type("103D at Minase", "732")
  miss_a_change(tab)
  theirs = tab.stored(:local, "plan")
  tab.click(each("Delete", "Add the waits"))
  expect tab.stored(:local, "plan") == theirs and tab.is_disabled("Undo")
}

test "a button's edit is still made if the change that was missed is the very time being typed" {
  tab = open_tab("/")
  tab.type("105D at Minase", "921")
  miss_a_change(tab)
  tab.click("+1 min")
  expect saved_plan(tab) == sample_moving(105, 2)
}

test "edits add up while storage is full, and are saved once there's room" {
  tab = open_tab("/")
  enter(tab, "105D at Minase", "921")
  tab.set_storage_full(true)
  enter(tab, "103D at Sakurazaka", "748")
  enter(tab, "107D at Minase", "1206")
  tab.set_storage_full(false)
  enter(tab, "109D at Minase", "1344")
  tab.reload()
  expect ["105D at Minase", "103D at Sakurazaka", "107D at Minase", "109D at Minase"].map(
    cell => tab.value(cell)
  ) == ["9:21", "7:48", "12:06", "13:44"]
}

test "a plan that can't be read is set aside at the first edit" {
  tab = open_tab("/")
  tab.store(:local, "plan", "damaged")
  tab.reload()
  enter(tab, "105D at Minase", "921")
  tab.reload()
  expect tab.value("105D at Minase") == "9:21" and tab.stored(:local, "plan.unread") == "damaged"
}
