// Undo and redo by keys, while there's text that the browser could undo.
import test_tabs { BrowserTab, css, open_tab }
import ./helpers { enter, impact, proposed, saved_plan }
import ./rules/sample

with test_tabs

// Only Chromium has the browser's own undo, and measuring moves a test there.
fn real_tab() -> BrowserTab {
  tab = open_tab("/")
  _ = tab.bounding_box(css("h1"))
  tab
}

fn tab_after_escape() -> BrowserTab {
  tab = real_tab()
  tab.type("105D at Sakurazaka", "940")
  tab.press("escape")
  tab
}

fn any_form() -> Text { each("Stations", css(".connection b", text: "8:09")) }

fn undo_in(tab: BrowserTab, form: Str) {
  tab.click(form)
  tab.press("ctrl+z")
  tab.click("Cancel")
}

test "Ctrl+Z in a form starts no preview, and hides no proposal's losses" {
  tab = real_tab()
  enter(tab, "105D at Minase", "919")
  undo_in(tab, "Stations")
  expect tab.value("105D at Minase") == "9:19" and impact(tab)[0] == "Last edit"
  tab.hover(proposed("Hold 104D 15 min at Kawabata, to 7:53"))
  expect tab.texts(css(".impact .lost"))
    == ["Would lose: Morning express, 8:09", "Would lose: Valley pupils to school, 8:15"]
}

test "a time that was escaped from still fills in after Ctrl+Z in a form" {
  tab = tab_after_escape()
  undo_in(tab, any_form())
  tab.click("105D at Minase")
  for _ in 0..2 { tab.press("down") }
  enter(tab, "105D at Minase", "922")
  expect tab.value("105D at Sakurazaka") == "9:33" and tab.is_visible("10 of 10 kept")
}

test "too many Ctrl+Zs partway through a time fix no time, there or in another cell" {
  tab = tab_after_escape()
  tab.type("106D at Yunotaira", "1000")
  for _ in 0..3 { tab.press("ctrl+z") }
  tab.click(css("h1"))
  expect tab.value("105D at Sakurazaka") == "9:31" and saved_plan(tab) == sample.plan()
}
