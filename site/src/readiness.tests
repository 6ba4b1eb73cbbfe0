// When a car is ready for its next trip, which may be after an impossible time, or tomorrow.
import test_tabs { BrowserTab, css, open_tab }
import ./helpers { card, choose, column, enter, impact, link, losses, proposed, trains }

with test_tabs

test "a trip has no car until its car has arrived and turned round" {
  tab = open_tab("/")
  enter(tab, "104D at Okukiri", "644")
  expect tab.is_visible("It leaves Okukiri at 6:44, but Car A isn't ready until 6:45.")
  expect tab.is_visible("It leaves Minase at 9:20, but Car A can only leave from Okukiri.")
  expect tab.count(css(".no-car")) == 2
  tab.click(proposed("Run 104D 1 min later"))
  tab.hover(css("h1"))
  expect tab.count(css(".no-car")) == 0
}

fn carless(tab: BrowserTab) -> List<Text> {
  trains(tab).filter(train => link(tab, train) == "No car")
}

test "a car isn't given a trip that it could only make by running too fast" {
  tab = open_tab("/")
  tab.type("107D at Minase", "1300")
  expect losses(tab) == ["Would lose: Valley pupils home, 15:40"]
  tab.press("enter")
  expect column(tab, "107D") == "13:00 13:05 13:11 13:16 12:33 12:39 12:46 12:52 12:58"
  expect tab.count(css(".too-fast")) == 1 and tab.count(css(".too-fast #cell-107-4")) == 1
  expect carless(tab) == ["110D", "111D"] and link(tab, "107D") == "114D 17:58"
  expect card(tab, "110D has no car", "p")
    == ["It leaves Okukiri at 13:40, but Car B isn't ready until 13:52."]
  expect card(tab, "110D has no car", "strong") == ["Run 110D 12 min later"]
  expect card(tab, "110D has no car", "small").has("Restores: Valley pupils home")
  tab.click(proposed("Run 110D 12 min later"))
  expect carless(tab) == [] and impact(tab).has("Restored: Valley pupils home")
}

test "a return trip waits until the car could really have arrived and turned round" {
  tab = open_tab("/")
  enter(tab, "107D at Minase", "1300")
  tab.click("Add return")
  expect tab.value("118D at Okukiri") == "13:52"
}

test "a car that runs too fast keeps its next trip, if it could make that anyway" {
  tab = open_tab("/")
  enter(tab, "107D at Minase", "1248")
  expect carless(tab) == [] and link(tab, "107D") == "110D 13:40" and losses(tab) == []
  enter(tab, "107D at Minase", "1249")
  expect carless(tab) == ["110D", "111D"]
  expect tab.is_visible("It leaves Okukiri at 13:40, but Car B isn't ready until 13:41.")
}

test "after an impossible time, a train still keeps a later one that it can" {
  tab = open_tab("/")
  enter(tab, "107D at Minase", "1300")
  enter(tab, "107D at Yunotaira", "1340")
  expect tab.is_visible("It leaves Okukiri at 13:40, but Car B isn't ready until 13:56.")
}

test "an impossible time loses the connections of the trips that its car then misses" {
  tab = open_tab("/")
  enter(tab, "101D at Kawabata", "616")
  enter(tab, "101D at Minase", "640")
  expect tab.is_visible("It leaves Okukiri at 7:12, but Car A isn't ready until 7:32.")
  expect carless(tab) == ["104D", "105D"]
  expect losses(tab) == [
    "Lost: Morning express, 8:09",
    "Lost: Valley pupils to school, 8:15",
    "Lost: Hot-spring visitors, 9:11",
  ]
}

test "a car isn't sent home before it could really have arrived" {
  tab = open_tab("/")
  tab.click("116D at Okukiri")
  tab.click("Delete")
  enter(tab, "113D at Kawabata", "1810")
  expect card(tab, "Car A doesn't get home", "strong")
    == ["Add a trip from Okukiri to Minase at 18:57"]
}

// Car A leaves Minase at 4:00 each morning, and takes 48 minutes to come back from Okukiri.
fn tab_with_last_train_at(start: Str) -> BrowserTab {
  tab = open_tab("/", browser: start)
  choose(tab, "Clear trains and connections")
  enter(tab, "New down train at Minase", "400")
  enter(tab, "New up train at Okukiri", "2000")
  tab.click("102D at Okukiri")
  tab.click("Use Car A")
  enter(tab, "102D at Okukiri", start)
  tab
}

test "a train that's still out when the next day begins is a problem" {
  tab = tab_with_last_train_at("2750")
  expect not tab.is_visible("All clear")
  expect card(tab, "102D runs into the next day", "p")[0]
    == "It's still out at 28:38, which is 4:38 the next day. The last time that can be checked is 27:59."
}

test "a car has to be turned round in time for the next morning's first trip" {
  expect tab_with_last_train_at("2708").is_visible("All clear")
  tab = tab_with_last_train_at("2709")
  expect tab.texts(css(".problem h3")) == ["Car A isn't ready for the next day"]
  expect tab.is_visible("101D leaves Minase at 4:00, but Car A isn't ready until 4:01.")
}

// 102D can't really be in until 28:18, but running into the next day goes by the times shown.
test "an impossible time doesn't get a car ready for the morning" {
  tab = tab_with_last_train_at("2730")
  enter(tab, "102D at Kawabata", "2726")
  expect tab.value("102D at Minase") == "27:48"
  expect tab.texts(css(".problem h3"))
    == ["Car A isn't ready for the next day", "102D is too fast to Kawabata"]
  expect tab.is_visible("101D leaves Minase at 4:00, but Car A isn't ready until 4:22.")
}
