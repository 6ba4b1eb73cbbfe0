import test_tabs { css, open_tab }
import ../helpers {
  card, change, column, enter, impact, labeled, show_day, the_conflict, trains, wide_tab,
}

with test_tabs

test "the bar gives a cell's arrival, and the train that's passed there" {
  tab = open_tab("/")
  tab.click("107D at Kawabata")
  expect tab.texts(css(".train-bar p")) == ["107D Kawabata 12:27 to 12:33, passes 108D"]
}

test "each nudge moves all of a train's typed times" {
  tab = open_tab("/")
  tab.click("107D at Minase")
  for button in ["−1 min", "+1 min", "+1 min", "+1 min"] { tab.click(button) }
  expect column(tab, "107D") == "12:07 12:12 12:18 12:23 12:35 12:41 12:48 12:54 13:00"
}

test "a train can't be nudged out of the day, or cut down to nothing" {
  tab = open_tab("/")
  enter(tab, "101D at Minase", "400")
  tab.click("101D at Minase")
  expect ["−1 min", "Start here", "End here"].all(button => tab.is_disabled(button))
}

test "a car that turns back early has to start its next trip from there" {
  tab = open_tab("/")
  tab.click("107D at Kawabata")
  tab.click("End here")
  expect column(tab, "107D") == "12:05 12:10 12:16 12:21 12:27"
  expect tab.is_visible("It leaves Okukiri at 13:40, but Car B can only leave from Kawabata.")
  tab.click("110D at Kawabata")
  tab.click("Start here")
  expect column(tab, "110D") == "14:28 14:24 14:18 14:13 14:06"
  expect tab.texts(css(".problem h3")) == [the_conflict]
}

test "a train that's extended again keeps its typed arrival, as a departure that's too fast" {
  tab = open_tab("/")
  tab.click("107D at Kawabata")
  tab.click("End here")
  enter(tab, "107D at Kawabata", "1227")
  enter(tab, "107D at Okukiri", "1258")
  expect column(tab, "107D") == "12:05 12:10 12:16 12:21 12:27 12:33 12:40 12:46 12:58"
  expect card(tab, "107D is too fast to Kawabata", "p")
    == ["You typed 12:27, but the earliest it can manage is 12:28."]
}

test "a car that's left at a halt is in the other's way" {
  tab = open_tab("/")
  tab.click("115D at Nakahara")
  tab.click("End here")
  expect tab.texts(css(".problem h3"))[1..]
    == ["116D and Car B (parked) conflict", "Car B doesn't get home"]
}

test "a return trip leaves as soon as the car has turned round" {
  tab = open_tab("/")
  tab.click("115D at Minase")
  tab.click("Add return")
  expect tab.value("118D at Okukiri") == "21:25" and tab.value("118D at Minase") == "22:13"
}

test "a train that's given to the other car needs that car to be there" {
  tab = open_tab("/")
  tab.click("116D at Minase")
  tab.click("Use Car B")
  expect tab.is_visible("It leaves Okukiri at 20:30, but Car B can only leave from Minase.")
}

test "Delete shows what it would lose first, and can be undone" {
  tab = open_tab("/")
  tab.click("115D at Minase")
  tab.hover("Delete")
  expect impact(tab)
    == ["Preview", "Would lose: Last train from the city, 20:26", "Car B doesn't get home"]
  tab.click("Delete")
  expect not tab.is_visible("115D at Minase") and not tab.is_visible("Delete")
  tab.click("Undo")
  expect tab.value("115D at Minase") == "20:33"
}

test "a double click nudges twice, but adds only one return trip" {
  tab = open_tab("/")
  tab.click("115D at Minase")
  tab.double_click("+1 min")
  tab.double_click("Add return")
  expect tab.value("115D at Minase") == "20:35" and trains(tab).size == 17
}

test "a train's days are previewed, labeled and undone like any edit" {
  tab = open_tab("/")
  at_first = column(tab, "107D")
  tab.click("107D at Minase")
  expect tab.texts(css(".train-bar [aria-pressed=true]")) == ["Every day"]
  tab.hover("School days only")
  expect impact(tab) == ["Preview", "Would lose no connections", "110D has no car on Holidays"]
  expect labeled(tab) == ["107D", "School days only"] and tab.is_disabled("Undo")
  tab.click("School days only")
  expect tab.texts(css(".train-bar [aria-pressed=true]")) == ["School days only"]
  expect tab.is_disabled("Split by day") and column(tab, "107D") == at_first
  tab.click("Holidays only")
  expect not trains(tab).has("107D")
  show_day(tab, :holidays)
  expect labeled(tab) == ["107D", "Holidays only"] and column(tab, "107D") == at_first
  for _ in 0..2 { tab.click("Undo") }
  expect labeled(tab) == [] and tab.is_disabled("Undo")
}

test "a split is previewed, copies every typed time, and is one step to undo" {
  tab = open_tab("/")
  at_first = column(tab, "107D")
  show_day(tab, :holidays)
  tab.click("107D at Kawabata")
  tab.hover("Split by day")
  expect impact(tab) == ["Preview", "Would lose no connections"] and tab.is_disabled("Undo")
  tab.click("Split by day")
  expect labeled(tab) == ["117D", "Holidays only"] and column(tab, "117D") == at_first
  expect tab.texts(css(".train-bar p")) == ["117D Kawabata 12:27 to 12:33, passes 108D"]
  show_day(tab, :school)
  expect labeled(tab) == ["107D", "School days only"] and column(tab, "107D") == at_first
  tab.click("Undo")
  expect labeled(tab) == [] and tab.is_disabled("Undo")
}

test "every other button keeps a train's days, and a return is given them" {
  tab = open_tab("/")
  change(tab, "115D", "School days only")
  tab.click("115D at Kawabata")
  button = each("+1 min", "Use Car A", "Start here", "End here", "Add return")
  tab.click(button)
  expect labeled(tab).count(text => text == "School days only")
    == if button == "Add return" { 2 } else { 1 }
}

test "a preview of a train's days moves no button" {
  tab = open_tab("/")
  tab.resize(each(390, 1440), 1000)
  tab.click("113D at Minase")
  at_first = tab.bounding_box("School days only")
  tab.hover("School days only")
  expect impact(tab)[0] == "Preview" and tab.bounding_box("School days only") == at_first
}

test "picking a train doesn't move the diagram, and its buttons fit a phone" {
  tab = wide_tab()
  at_first = tab.bounding_box(css(".diagram"))
  tab.click("103D at Minase")
  expect tab.bounding_box(css(".diagram")) == at_first
  tab.resize(320, 800)
  expect not tab.overflows_horizontally(css("html, .train-bar, .day-actions, .day-actions *"))
}
