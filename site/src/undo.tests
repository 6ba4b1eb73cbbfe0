// Undo and redo by keys, while there's text that the browser could undo.
import test_tabs { BrowserTab, css, open_tab }
import ./helpers { any_form, enter, hold_104, impact, losses, proposed, saved_plan }
import ./rules/clock { at }
import ./rules/sample

with test_tabs

// Only Chromium has the browser's own undo, and measuring moves a test there.
fn real_tab() -> BrowserTab {
  tab = open_tab("/")
  _ = tab.bounding_box(css("h1"))
  tab
}

fn tab_after_escape() -> BrowserTab {
  tab = real_tab()
  tab.type("105D at Sakurazaka", "940")
  tab.press("escape")
  tab
}

fn undo_in(tab: BrowserTab, form: Str) {
  tab.click(form)
  tab.press("ctrl+z")
  tab.click("Cancel")
}

test "Ctrl+Z in a form starts no preview, and hides no proposal's losses" {
  tab = real_tab()
  enter(tab, "105D at Minase", "919")
  undo_in(tab, "Stations")
  expect tab.value("105D at Minase") == "9:19" and impact(tab)[0] == "Last edit"
  tab.hover(proposed(hold_104))
  expect losses(tab)
    == ["Would lose: Morning express, 8:09", "Would lose: Valley pupils to school, 8:15"]
}

test "a time that was escaped from still fills in after Ctrl+Z in a form" {
  tab = tab_after_escape()
  undo_in(tab, any_form())
  tab.click("105D at Minase")
  for _ in 0..2 { tab.press("down") }
  enter(tab, "105D at Minase", "922")
  expect tab.value("105D at Sakurazaka") == "9:33" and tab.is_visible("10 of 10 kept")
}

test "too many Ctrl+Zs partway through a time fix no time, there or in another cell" {
  tab = tab_after_escape()
  tab.type("106D at Yunotaira", "1000")
  for _ in 0..3 { tab.press("ctrl+z") }
  tab.click(css("h1"))
  expect tab.value("105D at Sakurazaka") == "9:31" and saved_plan(tab) == sample.plan()
}

// This has every run of three keys, so it goes past both ends of what there is to undo.
fn every_run_of_keys() -> List<Text> {
  keys: List<Text> = ["ctrl+y", "ctrl+shift+z", "ctrl+z"]
  keys.flat_map(
    first => keys.flat_map(second => keys.flat_map(third => [first, second, third].list()))
  )
}

// The browser is left with a kept, a cleared and a dropped time to undo, and another to redo.
fn tab_with_history() -> BrowserTab {
  tab = real_tab()
  enter(tab, "105D at Minase", "919")
  enter(tab, "107D at Kawabata", "")
  tab.type("105D at Sakurazaka", "940")
  tab.press("escape")
  tab.type("109D at Takimi", "1430")
  for key in ["ctrl+z", "escape"] { tab.press(key) }
  tab
}

// A cell that was being typed in unseen would be saved on the way.
fn pass_through_old_cells(tab: BrowserTab) {
  for cell in ["105D at Minase", "107D at Kawabata", "105D at Sakurazaka", "109D at Takimi"] {
    tab.click(cell)
  }

  tab.click(css("h1"))
}

test "in a form, undo and redo touch nothing but its text" {
  set_time_limit(3m)
  tab = tab_with_history()
  before = (saved_plan(tab), impact(tab))
  tab.click(each("Stations", "Add a connection"))
  for key in every_run_of_keys() { tab.press(key) }
  at_first = tab.value("Name")
  tab.type("Name", "X")
  for _ in 0..3 { tab.press("ctrl+z") }
  expect tab.value("Name") == at_first
  tab.press("ctrl+shift+z")
  expect tab.value("Name") == "X"
  tab.click("Cancel")
  pass_through_old_cells(tab)
  expect (saved_plan(tab), impact(tab)) == before
}

test "partway through a time, undo and redo only take that time back or type it again" {
  set_time_limit(3m)
  tab = tab_with_history()
  var expected = saved_plan(tab)
  (cell, number, station) = each(("105D at Sakurazaka", 105, 2), ("106D at Yunotaira", 106, 6))
  at_first = tab.value(cell)
  tab.type(cell, "1000")
  for key in every_run_of_keys() {
    tab.press(key)
    expect tab.is_focused(cell)
      and tab.value(cell) == if key == "ctrl+z" { at_first } else { "1000" }
  }

  if each(false, true) {
    tab.press("ctrl+shift+z")
    expected.services[number].typed[station] = at(10, 0)
  }

  pass_through_old_cells(tab)
  expect saved_plan(tab) == expected
}

test "with no time being typed, the browser's own redo types none" {
  tab = tab_with_history()
  before = saved_plan(tab)
  tab.focus(each("109D at Takimi", "101D at Minase", "Stations"))
  tab.press("ctrl+y")
  pass_through_old_cells(tab)
  expect saved_plan(tab) == before
}
