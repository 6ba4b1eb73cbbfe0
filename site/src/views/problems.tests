import test_tabs { css, open_tab, role }
import ../helpers {
  card, choose, day_shown, enter, headings, hold_103, hold_104, proposed, show_day, tab_with,
  the_conflict,
}
import ../rules/fixtures { sample_with }

with test_tabs

test "a conflict is described, with a wait for each train and what it would lose" {
  tab = open_tab("/")
  expect tab.texts(css(".problem h3")) == [the_conflict]
  expect tab.is_visible(
    "Both are on the single track between Sakurazaka and Kawabata from 7:42 to 7:49."
  )
  expect tab.texts(css(".proposal > *")) == [
    hold_103,
    "Loses no connections",
    hold_104,
    "Loses: Morning express",
    "Loses: Valley pupils to school",
  ]
}

test "pointing at a wait previews it, and pressing makes it" {
  tab = open_tab("/")
  tab.hover(proposed(hold_104))
  expect tab.value("104D at Minase") == "8:15" and tab.is_disabled("Undo")
  tab.hover(css("h1"))
  expect tab.value("104D at Minase") == "8:00"
  tab.click(proposed(hold_103))
  expect tab.value("103D at Okukiri") == "8:26" and tab.is_visible("All clear")
  tab.press("ctrl+z")
  expect tab.value("103D at Okukiri") == "8:19" and not tab.is_visible("All clear")
}

test "the sample's first proposal has the two cars pass at Sakurazaka" {
  tab = open_tab("/")
  first = tab.texts(css(".proposal strong"))[0]
  expect first == hold_103
  tab.click(proposed(first))
  expect tab.is_visible("All clear")
  expect tab.count(css(".passes #cell-103-2, .passes #cell-104-2")) == 2
  expect tab.count(css(".meet")) == 8
}

test "a wait says so if it replaces a typed time, or makes a later one impossible" {
  tab = open_tab("/")
  enter(tab, "103D at Sakurazaka", "743")
  enter(tab, "103D at Kawabata", "755")
  expect tab.is_visible("Hold 103D 6 min at Sakurazaka, to 7:49, in place of your 7:43")
  tab.click(css(".proposal small", text: "Then 103D is too fast to Kawabata"))
  expect tab.is_visible("You typed 7:55, but the earliest it can manage is 8:01.")
  tab.click(proposed("Let 103D fill in as 8:01"))
  expect tab.is_visible("All clear")
}

test "a double click takes one proposal, and not the next that slides under it" {
  tab = open_tab("/")
  enter(tab, "105D at Minase", "925")
  tab.double_click(proposed(hold_103))
  expect tab.texts(css(".problem h3")) == ["105D and 106D conflict"]
}

test "Show goes to a problem's cell and its moment, and a proposal says what it restores" {
  tab = open_tab("/")
  enter(tab, "115D at Minase", "2034")
  tab.click("Show")
  expect tab.is_focused("104D at Sakurazaka") and tab.texts(role(:timer)) == ["7:42"]
  enter(tab, "115D at Takimi", "2110")
  expect tab.is_visible("Restores: Last train from the city")
}

test "two cars that no wait can part still have no quick fix" {
  tab = open_tab("/")
  tab.click("115D at Nakahara")
  tab.click("End here")
  expect card(tab, "116D and Car B (parked) conflict", "p")[1..]
    == ["There's no quick fix for this one."]
}

test "two cars that spend the night at halts in one section are listed, with no train to show" {
  tab = open_tab("/")
  choose(tab, "Clear trains and connections")
  tab.click("Stations")
  tab.click("Passing at station 3")
  tab.type("Car A overnight", "Tanoguchi")
  tab.type("Car B overnight", "Nakahara")
  tab.click("Save")
  expect card(tab, "Car A (parked) and Car B (parked) conflict", "p") == [
    "Both are on the single track between Minase and Kawabata from last night to tomorrow.",
    "There's no quick fix for this one.",
  ]
  expect not tab.is_visible("Show")
}

test "a train isn't held to a time before it could get there" {
  tab = open_tab("/")
  enter(tab, "103D at Sakurazaka", "742")
  enter(tab, "103D at Minase", "745")
  expect tab.is_visible("You typed 7:42, but the earliest it can manage is 7:56.")
  expect card(tab, the_conflict, "strong")[0]
    == "Hold 103D 14 min at Sakurazaka, to 7:56, in place of your 7:42"
}

test "one meeting has one card, even if a time at a halt goes backward" {
  tab = open_tab("/")
  enter(tab, "103D at Nakahara", "741")
  expect tab.texts(css(".problem h3")) == [the_conflict, "103D is too fast to Nakahara"]
  expect card(tab, the_conflict, "p")[0]
    == "Both are on the single track between Sakurazaka and Kawabata from 7:41 to 7:47."
}

test "Show goes to one of the train's own times, if it ends inside the section" {
  tab = open_tab("/")
  tab.click("104D at Nakahara")
  tab.click("End here")
  tab.click(css(".problem:nth-child(1) .show"))
  expect tab.texts(css(".train-bar p")) == ["104D Reaches Nakahara 7:44"]
}

test "each of a train's impossible times has its own proposal" {
  tab = open_tab("/")
  enter(tab, "101D at Sakurazaka", "600")
  enter(tab, "101D at Kawabata", "605")
  expect card(tab, "101D is too fast to Sakurazaka", "strong") == ["Let 101D fill in as 6:04"]
  expect card(tab, "101D is too fast to Kawabata", "strong") == ["Let 101D fill in as 6:12"]
}

test "each car that's away is offered its own trip home" {
  tab = open_tab("/")
  for cell in ["115D at Minase", "116D at Okukiri"] {
    tab.click(cell)
    tab.click("Delete")
  }

  expect card(tab, "Car A doesn't get home", "strong")
    == ["Add a trip from Okukiri to Minase at 18:57"]
  expect card(tab, "Car B doesn't get home", "strong")
    == ["Add a trip from Minase to Okukiri at 18:54"]
}

test "a trip whose car is there but isn't ready is offered the other car" {
  tab = open_tab("/")
  enter(tab, "115D at Minase", "2120")
  tab.click("Use Car A")
  expect card(tab, "115D has no car", "p")
    == ["It leaves Minase at 21:20, but Car A isn't ready until 21:22."]
  expect card(tab, "115D has no car", "strong") == ["Give 115D to Car B", "Run 115D 2 min later"]
}

test "both days' problems are listed whichever is shown, and Show switches only if it has to" {
  tab = tab_with(sample_with([111], :school_only))
  listed: List<Text> = [the_conflict, "114D has no car", "Holidays"]
  expect headings(tab) == listed and tab.is_visible("2 to solve")
  tab.click(css(".problem:nth-child(2) .show"))
  expect day_shown(tab) == ["Holidays"] and tab.is_focused("114D at Okukiri")
  expect headings(tab) == listed
  tab.click(css(".problem:nth-child(1) .show"))
  expect day_shown(tab) == ["Holidays"] and tab.is_focused("104D at Sakurazaka")
}

test "Show reaches a train that wasn't in the grid" {
  tab = tab_with(sample_with([103], :holidays_only))
  show_day(tab, :holidays)
  enter(tab, "103D at Nakahara", "741")
  show_day(tab, :school)
  position =
    tab.texts(css(".problem h3")).find("103D is too fast to Nakahara") else panic("it's listed")
  tab.click(css(".problem:nth-child({position + 1}) .show"))
  expect tab.is_focused("103D at Nakahara")
}

test "a one-day problem that isn't about a train still has a Show, for its day" {
  tab = tab_with(sample_with([116], :school_only))
  expect headings(tab)[1..] == ["Car A doesn't get home", "Holidays"]
  tab.click(css(".problem:nth-child(2) .show"))
  expect day_shown(tab) == ["Holidays"] and tab.texts(role(:timer)) == ["7:34"]
}
