import test_tabs { css, open_tab }
import ../helpers { impact, show_day, tab_with }
import ../rules/days { DayKind }
import ../rules/fixtures { sample_with }

with test_tabs

test "a loss shows before the edit is made, after it, and when it's undone" {
  tab = open_tab("/")
  tab.type("102D at Tanoguchi", "640")
  expect impact(tab) == ["Preview", "Would lose no connections"]
  tab.type("102D at Tanoguchi", "641")
  expect impact(tab) == ["Preview", "Would lose: First train to the city, 6:47"]
  tab.press("enter")
  expect impact(tab) == ["Last edit", "Lost: First train to the city, 6:47"]
  tab.click("Undo")
  expect impact(tab) == ["Undone", "Lost no connections", "Restored: First train to the city"]
}

test "it names the problems that an edit would raise, and counts those it would solve" {
  tab = open_tab("/")
  tab.type("103D at Sakurazaka", "74")
  expect impact(tab) == ["Typing", "Type a time such as 7:05 or 705."]
  tab.type("103D at Sakurazaka", "741")
  expect impact(tab)
    == ["Preview", "Would lose: Town pupils to school, 8:15", "103D is too fast to Sakurazaka"]
  tab.type("103D at Sakurazaka", "748")
  expect impact(tab) == ["Preview", "Would lose no connections"]
  tab.type("103D at Sakurazaka", "749")
  expect impact(tab) == ["Preview", "Would lose no connections", "Would solve 1 problem"]
}

test "it gives each loss on either day once, whichever is shown" {
  tab = open_tab("/")
  show_day(tab, each(DayKind.school, DayKind.holidays))
  tab.type("104D at Okukiri", "730")
  expect tab.texts(css(".impact .lost"))
    == ["Would lose: Morning express, 8:09", "Would lose: Valley pupils to school, 8:15"]
}

test "it names the day of what happens on just one, even if the other is shown" {
  tab = tab_with(sample_with([113, 116], :school_only))
  tab.click("115D at Minase")
  tab.click("Delete")
  expect impact(tab)
    == ["Last edit", "Lost: Last train from the city, 20:26", "Car B doesn't get home"]
  tab.click("113D at Minase")
  tab.click("Delete")
  show_day(tab, :holidays)
  expect impact(tab) == [
    "Last edit",
    "Lost on School days: Evening express, 17:57",
    "116D has no car on School days",
  ]
  tab.click("Undo")
  expect impact(tab) == [
    "Undone",
    "Lost no connections",
    "Restored on School days: Evening express",
    "Solved 1 problem on School days",
  ]
}

test "taking a day from a connection isn't a loss, and nor is giving it one that it's missed on" {
  tab = tab_with(sample_with([113], :school_only))
  for days in ["School days only", "Every day", "Holidays only"] {
    tab.click(css(".connection b", text: "17:57"))
    tab.type("Days", days)
    tab.click("Save")
    expect impact(tab) == ["Last edit", "Lost no connections"]
  }
}
