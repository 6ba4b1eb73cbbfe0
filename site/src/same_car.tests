// Two trips of one car can conflict, but neither waits for the other, and they never pass.
import test_tabs { BrowserTab, css, open_tab }
import ./helpers { card, choose, enter, hold_103, hold_104, the_conflict }

with test_tabs

const both_car_a =
  "Both are Car A. One car can't be both, so one trip has to be moved or given to Car B."

test "a train isn't held for its own return trip, but is for the other car" {
  tab = open_tab("/")
  enter(tab, "101D at Minase", "705")
  expect card(tab, "101D and 104D conflict", "p") == [
    "Both are on the single track between Kawabata and Yunotaira from 7:28 to 7:37.",
    both_car_a,
  ]
  expect tab.count(css("td.conflict #cell-101-5, td.conflict #cell-104-5")) == 2
  expect tab.count(css(`.overlap[y="117"]`)) == 1
  expect card(tab, "104D has no car", "strong") == ["Run 104D 45 min later"]
  expect card(tab, the_conflict, "strong") == [hold_103, hold_104]
  expect card(tab, "101D and 104D conflict", "strong") == []
}

test "neither of one car's trips is held where they overlap at a terminus" {
  tab = open_tab("/")
  enter(tab, "109D at Minase", "1440")
  expect card(tab, "109D and 112D conflict", "p") == [
    "Both are on the single track between Yunotaira and Okukiri from 15:23 to 15:28.",
    both_car_a,
  ]
  expect card(tab, "112D has no car", "strong") == ["Run 112D 9 min later"]
  expect card(tab, "109D and 112D conflict", "strong") == []
}

const against_parked = "103D and Car A (parked) conflict"

// Car A stands at Tanoguchi from 6:04 to 7:00, and also has 103D, which leaves Minase at 6:20.
fn tab_with_parked_car() -> BrowserTab {
  tab = open_tab("/")
  choose(tab, "Clear trains and connections")
  enter(tab, "New down train at Minase", "600")
  tab.click("101D at Tanoguchi")
  tab.click("End here")
  enter(tab, "New down train at Minase", "620")
  enter(tab, "New up train at Tanoguchi", "700")
  tab
}

test "a train isn't held for its own parked car" {
  tab = tab_with_parked_car()
  expect card(tab, against_parked, "p")
    == ["Both are on the single track between Minase and Sakurazaka from 6:20 to 6:30.", both_car_a]
  expect card(tab, against_parked, "strong") == []
}

test "a train is held for the other car, if that's parked in its way" {
  tab = tab_with_parked_car()
  tab.click("Stations")
  tab.type("Car B overnight", "Minase")
  tab.click("Save")
  tab.click("103D at Minase")
  tab.click("Use Car B")
  expect card(tab, against_parked, "p")
    == ["Both are on the single track between Minase and Sakurazaka from 6:20 to 6:30."]
  expect card(tab, against_parked, "strong")
    == ["Hold 103D 40 min at Minase, to 7:00, in place of your 6:20"]
}

test "a card names the car that's on both sides, until one trip is given to the other" {
  tab = open_tab("/")
  enter(tab, "107D at Okukiri", "1345")
  expect card(tab, "107D and 110D conflict", "p")[1..]
    == ["Both are Car B. One car can't be both, so one trip has to be moved or given to Car A."]
  tab.click("110D at Okukiri")
  tab.click("Use Car A")
  expect card(tab, "107D and 110D conflict", "p").size == 1
  expect card(tab, "107D and 110D conflict", "strong").size == 2
}

test "a train that waits until its own return trip arrives isn't shown passing it" {
  tab = open_tab("/")
  enter(tab, "101D at Minase", "705")
  enter(tab, "101D at Kawabata", "737")
  expect tab.value("101D at Kawabata") == "7:37"
  tab.click("101D at Kawabata")
  expect tab.texts(css(".train-bar p")) == ["101D Kawabata 7:27 to 7:37"]
  expect tab.count(css(".passes #cell-101-4, .passes #cell-104-4")) == 0

  // The sample has seven rings, and 101D no longer passes 102D.
  expect tab.count(css(".meet")) == 6
}

test "two trips of one car that leave a loop together aren't shown passing" {
  tab = open_tab("/")
  enter(tab, "101D at Minase", "715")
  expect tab.value("101D at Kawabata") == "7:38" and tab.value("104D at Kawabata") == "7:38"
  expect tab.texts(css(".problem h3")).has("104D has no car")
  expect tab.count(css(".passes #cell-101-4, .passes #cell-104-4")) == 0
  expect tab.count(css(".meet")) == 6
}
