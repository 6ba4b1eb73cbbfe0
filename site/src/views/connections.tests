import test_tabs { css, open_tab }
import ../helpers { choose, enter }

with test_tabs

test "each connection names its train, and the time left after the walk" {
  tab = open_tab("/")
  expect tab.is_visible("10 of 10 kept")
  expect tab.texts(css(".connection small")) == [
    "102D arrives 6:38, 6 min to spare",
    "104D arrives 8:00, 6 min to spare",
    "104D arrives 7:49, 14 min to spare",
    "103D arrives 7:41, 22 min to spare",
    "105D leaves 9:20, 6 min to spare",
    "108D arrives 12:55, 4 min to spare",
    "111D leaves 16:01, 9 min to spare",
    "112D leaves 16:01, 9 min to spare",
    "113D leaves 18:05, 5 min to spare",
    "115D leaves 20:33, 4 min to spare",
  ]
}

test "a missed connection says why" {
  tab = open_tab("/")
  enter(tab, "102D at Minase", "646")
  enter(tab, "105D at Minase", "910")
  enter(tab, "108D at Minase", "1254")
  enter(tab, "115D at Minase", "2050")
  expect tab.is_visible("6 of 10 kept")
  expect tab.texts(css(".missed small")) == [
    "102D arrives 6:46, 2 min too late",
    "105D leaves 9:10, 4 min too soon",
    "108D can't run as it's typed",
    "115D leaves 20:50, a wait of 21 min",
  ]
}

test "a connection that no train goes near is missed, and says so" {
  tab = open_tab("/")
  choose(tab, "Clear trains and connections")
  tab.click("Add a connection")
  tab.type("Name", "Express")
  enter(tab, "It leaves at", "809")
  expect tab.texts(css(".missed small")) == ["No train runs from Okukiri to Minase"]
  expect tab.is_visible("0 of 1 kept")
}
