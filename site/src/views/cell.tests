import json
import test_tabs { css, open_tab }
import ../helpers { column, enter, impact, trains }
import ../rules/fixtures { short_line }
import ../rules/plan { Plan }

with test_tabs

const at_first = "7:31 7:36 7:42 7:47 7:54 8:00 8:07 8:13 8:19"
const with_wait = "7:31 7:36 7:49 7:54 8:01 8:07 8:14 8:20 8:26"

test "a typed time is carried down the line, and lasts through a reload" {
  tab = open_tab("/")
  expect column(tab, "103D") == at_first and tab.count(css("td.conflict")) == 6
  enter(tab, "103D at Sakurazaka", "749")
  expect column(tab, "103D") == with_wait and tab.count(css("td.conflict")) == 0
  expect tab.count(css("td.typed.passes #cell-103-2")) == 1
  expect tab.is_focused("103D at Nakahara")
  tab.reload()
  expect column(tab, "103D") == with_wait
}

test "a later typed time stays fixed, and is marked once it can't be made" {
  tab = open_tab("/")
  enter(tab, "107D at Minase", "1210")
  expect tab.count(css("td.too-fast")) == 0
  enter(tab, "107D at Minase", "1211")
  expect column(tab, "107D") == "12:11 12:16 12:22 12:27 12:33 12:39 12:46 12:52 12:58"
  expect tab.value(css("td.too-fast input")) == "12:33"
  enter(tab, "107D at Kawabata", "")
  expect tab.value("107D at Kawabata") == "12:34" and tab.count(css("td.too-fast")) == 0
}

test "times fill in while one is being typed, and Escape takes it back" {
  tab = open_tab("/")
  tab.type("103D at Sakurazaka", "7:49")
  expect column(tab, "103D") == with_wait and tab.count(css("td.moved")) == 7
  tab.press("escape")
  expect column(tab, "103D") == at_first and tab.is_disabled("Undo")
}

test "a mistyped time waits to be corrected, and is dropped on leaving" {
  tab = open_tab("/")
  enter(tab, "103D at Sakurazaka", "7:9")
  expect impact(tab) == ["Not changed", "Type a time such as 7:05 or 705."]
  expect tab.is_focused("103D at Sakurazaka") and tab.value("103D at Sakurazaka") == "7:9"
  tab.click("105D at Minase")
  expect column(tab, "103D") == at_first and tab.is_disabled("Undo")
}

test "leaving a cell keeps its time, as one step to undo and redo" {
  tab = open_tab("/")
  tab.type("103D at Sakurazaka", "749")
  tab.click("105D at Minase")
  tab.press("ctrl+z")
  expect column(tab, "103D") == at_first and tab.is_disabled("Undo")
  tab.click("Redo")
  expect column(tab, "103D") == with_wait
}

test "the keys undo and redo, from a cell or from a button" {
  tab = open_tab("/")
  enter(tab, "103D at Sakurazaka", "749")
  tab.focus(each("105D at Minase", "Stations"))
  tab.press("ctrl+z")
  expect column(tab, "103D") == at_first
  tab.press("ctrl+shift+z")
  expect column(tab, "103D") == with_wait
}

test "the keys move about the grid, and typing replaces a whole time" {
  tab = open_tab("/")
  tab.click("104D at Okukiri")
  for key in ["enter", "right", "up", "9", "escape", "8", "1", "0", "down"] { tab.press(key) }
  expect tab.value("103D at Yunotaira") == "8:10" and tab.is_focused("103D at Takimi")
}

test "a click lands on its cell even if the edit before it moves that column" {
  tab = open_tab("/")
  tab.type("103D at Minase", "700")
  target = each("103D at Takimi", "104D at Takimi")
  tab.click(target)
  expect tab.is_focused(target)
}

test "a time in a blank column starts a train, which takes its place in order" {
  tab = open_tab("/")
  enter(tab, "New up train at Okukiri", "1030")
  expect column(tab, "118D") == "11:18 11:14 11:08 11:03 10:56 10:50 10:43 10:37 10:30"
  expect trains(tab)[5..8] == ["106D", "118D", "107D"]
  expect tab.texts(css("td.next"))[4..9]
    == ["118D 10:30", "107D 12:05", "109D 13:43", "110D 13:40", "No car"]
  expect tab.is_focused("118D at Takimi") and column(tab, "New up train") == ""
}

test "Undo can't erase what another tab did" {
  (one, other) = (open_tab("/"), open_tab("/"))
  enter(one, "103D at Sakurazaka", "749")
  enter(other, "105D at Minase", "921")
  expect one.value("105D at Minase") == "9:21" and column(other, "103D") == with_wait
  expect one.is_disabled("Undo")
}

test "typing is dropped if another tab takes its station away" {
  tab = open_tab("/")
  tab.type("New up train at Okukiri", "2200")
  shorter = Plan { line: short_line, home_a: 0, home_b: 0, services: Map(), connections: Map() }
  tab.store(:local, "plan", json.encode(shorter))
  enter(tab, "New down train at Aki", "600")
  expect trains(tab) == ["101D"]
}

test "the keys still work after a time in a blank column is rubbed out" {
  tab = open_tab("/")
  tab.click("New down train at Minase")
  for key in ["7", "backspace", "down", "down"] { tab.press(key) }
  expect tab.is_focused("New down train at Sakurazaka") and tab.is_disabled("Undo")
}

test "whatever was typed in any kind of column, the cursor stays with the focus" {
  tab = open_tab("/")
  tab.click("{each("103D", "New down train", "New up train")} at Kawabata")
  tab.press("7")
  tab.type(css("td input:focus"), each("", "soon", "2200"))
  tab.press(each("enter", "up", "escape"))
  expect tab.attribute(css("td input:focus"), "tabindex") == "0"
}

test "a reload asks first while a time is being typed" {
  tab = open_tab("/")
  tab.type("103D at Sakurazaka", "749")
  tab.reload()
  expect tab.browser_messages() == ["Leave site?"]
}
