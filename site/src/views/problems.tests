import test_tabs { BrowserTab, css, open_tab, role }
import ../helpers {
  card, choose, column, day_shown, enter, headings, hold_103, hold_104, impact, link, losses,
  proposed, saved_plan, show_day, tab_with, the_conflict, trains,
}
import ../rules/clock { at }
import ../rules/fixtures { sample_with }
import ../rules/sample

with test_tabs

test "a conflict is described, with a wait for each train and what it would lose" {
  tab = open_tab("/")
  expect tab.texts(css(".problem h3")) == [the_conflict]
  expect tab.is_visible(
    "Both are on the single track between Sakurazaka and Kawabata from 7:42 to 7:49."
  )
  expect tab.texts(css(".proposal > *")) == [
    hold_103,
    "Loses no connections",
    hold_104,
    "Loses: Morning express",
    "Loses: Valley pupils to school",
  ]
}

test "pointing at a wait previews it, and pressing makes it" {
  tab = open_tab("/")
  tab.hover(proposed(hold_104))
  expect tab.value("104D at Minase") == "8:15" and tab.is_disabled("Undo")
  tab.hover(css("h1"))
  expect tab.value("104D at Minase") == "8:00"
  tab.click(proposed(hold_103))
  expect tab.value("103D at Okukiri") == "8:26" and tab.is_visible("All clear")
  tab.press("ctrl+z")
  expect tab.value("103D at Okukiri") == "8:19" and not tab.is_visible("All clear")
}

test "taking a proposal keeps a time that was still being typed" {
  tab = open_tab("/")
  tab.type("105D at Minase", "921")
  tab.click(proposed(hold_103))
  tab.reload()
  expect tab.value("105D at Minase") == "9:21" and tab.value("103D at Sakurazaka") == "7:49"
}

test "a wait says so if it replaces a typed time, or makes a later one impossible" {
  tab = open_tab("/")
  enter(tab, "103D at Sakurazaka", "743")
  enter(tab, "103D at Kawabata", "755")
  expect tab.is_visible("Hold 103D 6 min at Sakurazaka, to 7:49, in place of your 7:43")
  tab.click(css(".proposal small", text: "Then 103D is too fast to Kawabata"))
  expect tab.is_visible("You typed 7:55, but the earliest it can manage is 8:01.")
  tab.click(proposed("Let 103D fill in as 8:01"))
  expect tab.is_visible("All clear")
}

test "a trip has no car until its car has arrived and turned round" {
  tab = open_tab("/")
  enter(tab, "104D at Okukiri", "644")
  expect tab.is_visible("It leaves Okukiri at 6:44, but Car A isn't ready until 6:45.")
  expect tab.is_visible("It leaves Minase at 9:20, but Car A can only leave from Okukiri.")
  expect tab.count(css(".no-car")) == 2
  tab.click(proposed("Run 104D 1 min later"))
  tab.hover(css("h1"))
  expect tab.count(css(".no-car")) == 0
}

test "a double click takes one proposal, and not the next that slides under it" {
  tab = open_tab("/")
  enter(tab, "105D at Minase", "925")
  tab.double_click(proposed(hold_103))
  expect tab.texts(css(".problem h3")) == ["105D and 106D conflict"]
}

test "a click doesn't take a different proposal that the typing before it has put in its place" {
  tab = open_tab("/")
  tab.type("101D at Minase", "558")
  tab.point_at(proposed(hold_103), 20.0, 8.0)
  tab.pointer_down()
  tab.pointer_up()
  expect tab.texts(css(".problem h3")) == ["102D and 101D conflict"]
  var expected = sample.plan()
  expected.services[101].typed[0] = at(5, 58)
  expected.services[103].typed[2] = at(7, 49)
  expect saved_plan(tab) == expected
}

test "Show goes to a problem's cell and its moment, and a proposal says what it restores" {
  tab = open_tab("/")
  enter(tab, "115D at Minase", "2034")
  tab.click("Show")
  expect tab.is_focused("104D at Sakurazaka") and tab.texts(role(:timer)) == ["7:42"]
  enter(tab, "115D at Takimi", "2110")
  expect tab.is_visible("Restores: Last train from the city")
}

const both_car_a =
  "Both are Car A. One car can't be both, so one trip has to be moved or given to Car B."

test "a train isn't held for its own return trip, but is for the other car" {
  tab = open_tab("/")
  enter(tab, "101D at Minase", "705")
  expect card(tab, "101D and 104D conflict", "p") == [
    "Both are on the single track between Kawabata and Yunotaira from 7:28 to 7:37.",
    both_car_a,
  ]
  expect tab.count(css("td.conflict #cell-101-5, td.conflict #cell-104-5")) == 2
  expect tab.count(css(`.overlap[y="117"]`)) == 1
  expect card(tab, "104D has no car", "strong") == ["Run 104D 45 min later"]
  expect card(tab, the_conflict, "strong") == [hold_103, hold_104]
  expect card(tab, "101D and 104D conflict", "strong") == []
}

test "neither of one car's trips is held where they overlap at a terminus" {
  tab = open_tab("/")
  enter(tab, "109D at Minase", "1440")
  expect card(tab, "109D and 112D conflict", "p") == [
    "Both are on the single track between Yunotaira and Okukiri from 15:23 to 15:28.",
    both_car_a,
  ]
  expect card(tab, "112D has no car", "strong") == ["Run 112D 9 min later"]
  expect card(tab, "109D and 112D conflict", "strong") == []
}

const against_parked = "103D and Car A (parked) conflict"

// Car A stands at Tanoguchi from 6:04 to 7:00, and also has 103D, which leaves Minase at 6:20.
fn tab_with_parked_car() -> BrowserTab {
  tab = open_tab("/")
  choose(tab, "Clear trains and connections")
  enter(tab, "New down train at Minase", "600")
  tab.click("101D at Tanoguchi")
  tab.click("End here")
  enter(tab, "New down train at Minase", "620")
  enter(tab, "New up train at Tanoguchi", "700")
  tab
}

test "a train isn't held for its own parked car" {
  tab = tab_with_parked_car()
  expect card(tab, against_parked, "p")
    == ["Both are on the single track between Minase and Sakurazaka from 6:20 to 6:30.", both_car_a]
  expect card(tab, against_parked, "strong") == []
}

test "a train is held for the other car, if that's parked in its way" {
  tab = tab_with_parked_car()
  tab.click("Stations")
  tab.type("Car B overnight", "Minase")
  tab.click("Save")
  tab.click("103D at Minase")
  tab.click("Use Car B")
  expect card(tab, against_parked, "p")
    == ["Both are on the single track between Minase and Sakurazaka from 6:20 to 6:30."]
  expect card(tab, against_parked, "strong")
    == ["Hold 103D 40 min at Minase, to 7:00, in place of your 6:20"]
}

test "a card names the car that's on both sides, until one trip is given to the other" {
  tab = open_tab("/")
  enter(tab, "107D at Okukiri", "1345")
  expect card(tab, "107D and 110D conflict", "p")[1..]
    == ["Both are Car B. One car can't be both, so one trip has to be moved or given to Car A."]
  tab.click("110D at Okukiri")
  tab.click("Use Car A")
  expect card(tab, "107D and 110D conflict", "p").size == 1
  expect card(tab, "107D and 110D conflict", "strong").size == 2
}

test "two cars that no wait can part still have no quick fix" {
  tab = open_tab("/")
  tab.click("115D at Nakahara")
  tab.click("End here")
  expect card(tab, "116D and Car B (parked) conflict", "p")[1..]
    == ["There's no quick fix for this one."]
}

test "two cars that spend the night at halts in one section are listed, with no train to show" {
  tab = open_tab("/")
  choose(tab, "Clear trains and connections")
  tab.click("Stations")
  tab.click("Passing at station 3")
  tab.type("Car A overnight", "Tanoguchi")
  tab.type("Car B overnight", "Nakahara")
  tab.click("Save")
  expect card(tab, "Car A (parked) and Car B (parked) conflict", "p") == [
    "Both are on the single track between Minase and Kawabata from last night to tomorrow.",
    "There's no quick fix for this one.",
  ]
  expect not tab.is_visible("Show")
}

// Car A leaves Minase at 4:00 each morning, and takes 48 minutes to come back from Okukiri.
fn tab_with_last_train_at(start: Str) -> BrowserTab {
  tab = open_tab("/", browser: start)
  choose(tab, "Clear trains and connections")
  enter(tab, "New down train at Minase", "400")
  enter(tab, "New up train at Okukiri", "2000")
  tab.click("102D at Okukiri")
  tab.click("Use Car A")
  enter(tab, "102D at Okukiri", start)
  tab
}

test "a train that's still out when the next day begins is a problem" {
  tab = tab_with_last_train_at("2750")
  expect not tab.is_visible("All clear")
  expect card(tab, "102D runs into the next day", "p")[0]
    == "It's still out at 28:38, which is 4:38 the next day. The last time that can be checked is 27:59."
}

test "a car has to be turned round in time for the next morning's first trip" {
  expect tab_with_last_train_at("2708").is_visible("All clear")
  tab = tab_with_last_train_at("2709")
  expect tab.texts(css(".problem h3")) == ["Car A isn't ready for the next day"]
  expect tab.is_visible("101D leaves Minase at 4:00, but Car A isn't ready until 4:01.")
}

test "a train isn't held to a time before it could get there" {
  tab = open_tab("/")
  enter(tab, "103D at Sakurazaka", "742")
  enter(tab, "103D at Minase", "745")
  expect tab.is_visible("You typed 7:42, but the earliest it can manage is 7:56.")
  expect card(tab, the_conflict, "strong")[0]
    == "Hold 103D 14 min at Sakurazaka, to 7:56, in place of your 7:42"
}

test "one meeting has one card, even if a time at a halt goes backward" {
  tab = open_tab("/")
  enter(tab, "103D at Nakahara", "741")
  expect tab.texts(css(".problem h3")) == [the_conflict, "103D is too fast to Nakahara"]
  expect card(tab, the_conflict, "p")[0]
    == "Both are on the single track between Sakurazaka and Kawabata from 7:41 to 7:47."
}

test "Show goes to one of the train's own times, if it ends inside the section" {
  tab = open_tab("/")
  tab.click("104D at Nakahara")
  tab.click("End here")
  tab.click(css(".problem:nth-child(1) .show"))
  expect tab.texts(css(".train-bar p")) == ["104D Reaches Nakahara 7:44"]
}

fn carless(tab: BrowserTab) -> List<Text> {
  trains(tab).filter(train => link(tab, train) == "No car")
}

test "a car isn't given a trip that it could only make by running too fast" {
  tab = open_tab("/")
  tab.type("107D at Minase", "1300")
  expect losses(tab) == ["Would lose: Valley pupils home, 15:40"]
  tab.press("enter")
  expect column(tab, "107D") == "13:00 13:05 13:11 13:16 12:33 12:39 12:46 12:52 12:58"
  expect tab.count(css(".too-fast")) == 1 and tab.count(css(".too-fast #cell-107-4")) == 1
  expect carless(tab) == ["110D", "111D"] and link(tab, "107D") == "114D 17:58"
  expect card(tab, "110D has no car", "p")
    == ["It leaves Okukiri at 13:40, but Car B isn't ready until 13:52."]
  expect card(tab, "110D has no car", "strong") == ["Run 110D 12 min later"]
  expect card(tab, "110D has no car", "small").has("Restores: Valley pupils home")
  tab.click(proposed("Run 110D 12 min later"))
  expect carless(tab) == [] and impact(tab).has("Restored: Valley pupils home")
}

test "a return trip waits until the car could really have arrived and turned round" {
  tab = open_tab("/")
  enter(tab, "107D at Minase", "1300")
  tab.click("Add return")
  expect tab.value("118D at Okukiri") == "13:52"
}

test "a car that runs too fast keeps its next trip, if it could make that anyway" {
  tab = open_tab("/")
  enter(tab, "107D at Minase", "1248")
  expect carless(tab) == [] and link(tab, "107D") == "110D 13:40" and losses(tab) == []
  enter(tab, "107D at Minase", "1249")
  expect carless(tab) == ["110D", "111D"]
  expect tab.is_visible("It leaves Okukiri at 13:40, but Car B isn't ready until 13:41.")
}

test "after an impossible time, a train still keeps a later one that it can" {
  tab = open_tab("/")
  enter(tab, "107D at Minase", "1300")
  enter(tab, "107D at Yunotaira", "1340")
  expect tab.is_visible("It leaves Okukiri at 13:40, but Car B isn't ready until 13:56.")
}

test "an impossible time loses the connections of the trips that its car then misses" {
  tab = open_tab("/")
  enter(tab, "101D at Kawabata", "616")
  enter(tab, "101D at Minase", "640")
  expect tab.is_visible("It leaves Okukiri at 7:12, but Car A isn't ready until 7:32.")
  expect carless(tab) == ["104D", "105D"]
  expect losses(tab) == [
    "Lost: Morning express, 8:09",
    "Lost: Valley pupils to school, 8:15",
    "Lost: Hot-spring visitors, 9:11",
  ]
}

test "a car isn't sent home before it could really have arrived" {
  tab = open_tab("/")
  tab.click("116D at Okukiri")
  tab.click("Delete")
  enter(tab, "113D at Kawabata", "1810")
  expect card(tab, "Car A doesn't get home", "strong")
    == ["Add a trip from Okukiri to Minase at 18:57"]
}

// 102D can't really be in until 28:18, but running into the next day goes by the times shown.
test "an impossible time doesn't get a car ready for the morning" {
  tab = tab_with_last_train_at("2730")
  enter(tab, "102D at Kawabata", "2726")
  expect tab.value("102D at Minase") == "27:48"
  expect tab.texts(css(".problem h3"))
    == ["Car A isn't ready for the next day", "102D is too fast to Kawabata"]
  expect tab.is_visible("101D leaves Minase at 4:00, but Car A isn't ready until 4:22.")
}

test "each of a train's impossible times has its own proposal" {
  tab = open_tab("/")
  enter(tab, "101D at Sakurazaka", "600")
  enter(tab, "101D at Kawabata", "605")
  expect card(tab, "101D is too fast to Sakurazaka", "strong") == ["Let 101D fill in as 6:04"]
  expect card(tab, "101D is too fast to Kawabata", "strong") == ["Let 101D fill in as 6:12"]
}

test "each car that's away is offered its own trip home" {
  tab = open_tab("/")
  for cell in ["115D at Minase", "116D at Okukiri"] {
    tab.click(cell)
    tab.click("Delete")
  }

  expect card(tab, "Car A doesn't get home", "strong")
    == ["Add a trip from Okukiri to Minase at 18:57"]
  expect card(tab, "Car B doesn't get home", "strong")
    == ["Add a trip from Minase to Okukiri at 18:54"]
}

test "a trip whose car is there but isn't ready is offered the other car" {
  tab = open_tab("/")
  enter(tab, "115D at Minase", "2120")
  tab.click("Use Car A")
  expect card(tab, "115D has no car", "p")
    == ["It leaves Minase at 21:20, but Car A isn't ready until 21:22."]
  expect card(tab, "115D has no car", "strong") == ["Give 115D to Car B", "Run 115D 2 min later"]
}

test "both days' problems are listed whichever is shown, and Show switches only if it has to" {
  tab = tab_with(sample_with([111], :school_only))
  listed: List<Text> = [the_conflict, "114D has no car", "Holidays"]
  expect headings(tab) == listed and tab.is_visible("2 to solve")
  tab.click(css(".problem:nth-child(2) .show"))
  expect day_shown(tab) == ["Holidays"] and tab.is_focused("114D at Okukiri")
  expect headings(tab) == listed
  tab.click(css(".problem:nth-child(1) .show"))
  expect day_shown(tab) == ["Holidays"] and tab.is_focused("104D at Sakurazaka")
}

test "Show reaches a train that wasn't in the grid" {
  tab = tab_with(sample_with([103], :holidays_only))
  show_day(tab, :holidays)
  enter(tab, "103D at Nakahara", "741")
  show_day(tab, :school)
  position =
    tab.texts(css(".problem h3")).find("103D is too fast to Nakahara") else panic("it's listed")
  tab.click(css(".problem:nth-child({position + 1}) .show"))
  expect tab.is_focused("103D at Nakahara")
}

test "a one-day problem that isn't about a train still has a Show, for its day" {
  tab = tab_with(sample_with([116], :school_only))
  expect headings(tab)[1..] == ["Car A doesn't get home", "Holidays"]
  tab.click(css(".problem:nth-child(2) .show"))
  expect day_shown(tab) == ["Holidays"] and tab.texts(role(:timer)) == ["7:34"]
}
