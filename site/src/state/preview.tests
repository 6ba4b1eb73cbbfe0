import test_tabs { BrowserTab, css, open_tab }
import ../helpers { impact, proposed, saved_plan }
import ../rules/clock { at }
import ../rules/sample

with test_tabs

const hold_103 = "Hold 103D 7 min at Sakurazaka, to 7:49"

test "a proposal is previewed together with the time that's being typed" {
  tab = open_tab("/")
  tab.type("103D at Okukiri", "820")
  tab.hover(proposed(hold_103))
  expect tab.value("103D at Sakurazaka") == "7:49"
  expect impact(tab) == [
    "Preview",
    "Would lose: Town pupils to school, 8:15",
    "Would solve 1 problem",
    "103D is too fast to Okukiri",
  ]
  expect tab.texts(css(".proposal"))[0]
    == "{hold_103} Loses: Town pupils to school Then 103D is too fast to Okukiri"
  tab.click(proposed(hold_103))
  expect saved_plan(tab).services[103]
    == sample.plan().services[103].with_time(2, at(7, 49)).with_time(8, at(8, 20))
}

test "pointing saves nothing, so Escape still drops the time" {
  tab = open_tab("/")
  tab.type("103D at Okukiri", "820")
  tab.hover(proposed(hold_103))
  tab.hover(css("h1"))
  expect tab.value("103D at Sakurazaka") == "7:42" and tab.value("103D at Okukiri") == "820"
  tab.press("escape")
  expect saved_plan(tab) == sample.plan() and impact(tab)[0] == "Try it"
  expect tab.texts(css(".proposal"))[0] == "{hold_103} Loses no connections"
}

test "Delete names its losses while a time is being typed" {
  tab = open_tab("/")
  tab.type("105D at Minase", "919")
  tab.hover("Delete")
  expect tab.texts(css(".impact .lost"))
    == ["Would lose: Hot-spring visitors, 9:11", "Would lose: Midday rapid, 13:02"]
}

test "Add the waits previews the wait that a time being typed will need" {
  tab = open_tab("/")
  tab.type("110D at Okukiri", "1345")
  tab.hover("Add the waits")
  expect tab.value("103D at Sakurazaka") == "7:49" and tab.value("109D at Kawabata") == "14:10"
  expect impact(tab) == ["Preview", "Would lose no connections", "Would solve 1 problem"]
  tab.click("Add the waits")
  var expected = sample.plan()
  expected.services[103].typed[2] = at(7, 49)
  expected.services[109].typed[4] = at(14, 10)
  expected.services[110].typed[8] = at(13, 45)
  expect saved_plan(tab) == expected and tab.is_visible("All clear")
}
