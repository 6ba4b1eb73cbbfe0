import test_tabs { open_tab }
import ../helpers { impact }

with test_tabs

test "a loss shows before the edit is made, after it, and when it's undone" {
  tab = open_tab("/")
  tab.type("102D at Tanoguchi", "640")
  expect impact(tab) == ["Preview", "Would lose no connections"]
  tab.type("102D at Tanoguchi", "641")
  expect impact(tab) == ["Preview", "Would lose: First train to the city, 6:47"]
  tab.press("enter")
  expect impact(tab) == ["Last edit", "Lost: First train to the city, 6:47"]
  tab.click("Undo")
  expect impact(tab) == ["Undone", "Lost no connections", "Restored: First train to the city"]
}

test "it names the problems that an edit would raise, and counts those it would solve" {
  tab = open_tab("/")
  tab.type("103D at Sakurazaka", "74")
  expect impact(tab) == ["Typing", "Type a time such as 7:05 or 705."]
  tab.type("103D at Sakurazaka", "741")
  expect impact(tab)
    == ["Preview", "Would lose: Town pupils to school, 8:15", "103D is too fast to Sakurazaka"]
  tab.type("103D at Sakurazaka", "748")
  expect impact(tab) == ["Preview", "Would lose no connections"]
  tab.type("103D at Sakurazaka", "749")
  expect impact(tab) == ["Preview", "Would lose no connections", "Would solve 1 problem"]
}
