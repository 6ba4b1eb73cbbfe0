// A scheduler's whole jobs with "Add the waits", each from the sample.
import test_tabs { BrowserTab, css, open_tab }
import ./helpers {
  card, change, choose, column, day_shown, enter, headings, hold_103, hold_104, impact, show_day,
  tab_with, the_conflict, trains, wide_tab,
}
import ./rules/fixtures { hourly, sample_with }

with test_tabs

const button = "Add the waits"

test "the sample's wait is previewed and added, and then the button is gone" {
  tab = open_tab("/")
  tab.hover(button)
  expect impact(tab) == ["Preview", "Would lose no connections", "Would solve 1 problem"]
  tab.click(button)
  expect tab.value("103D at Sakurazaka") == "7:49" and tab.value("103D at Okukiri") == "8:26"
  expect tab.is_visible("All clear") and not tab.is_visible(button)
}

fn tab_with_three_conflicts() -> BrowserTab {
  tab = open_tab("/")
  enter(tab, "110D at Okukiri", "1345")
  enter(tab, "116D at Okukiri", "2036")
  tab
}

fn three_departures(tab: BrowserTab) -> List<Text> {
  ["103D at Sakurazaka", "109D at Kawabata", "115D at Kawabata"].map(cell => tab.value(cell))
}

test "one press solves three conflicts, and one Undo brings them all back" {
  tab = tab_with_three_conflicts()
  cards = headings(tab)
  up_trains = (column(tab, "110D"), column(tab, "116D"))
  expect cards.size == 3
  tab.click(button)
  expect tab.is_visible("All clear") and three_departures(tab) == ["7:49", "14:10", "21:01"]
  expect (column(tab, "110D"), column(tab, "116D")) == up_trains
  expect impact(tab) == ["Last edit", "Lost no connections", "Solved 3 problems"]
  tab.click("Undo")
  expect headings(tab) == cards and three_departures(tab) == ["7:42", "14:06", "20:56"]
  expect tab.value("110D at Okukiri") == "13:45" and tab.value("116D at Okukiri") == "20:36"
}

test "pointing or focusing previews every wait in the grid, the diagram and the bar" {
  tab = tab_with_three_conflicts()
  expect tab.count(css(".overlap")) == 3
  if each(true, false) { tab.hover(button) } else { tab.focus(button) }
  expect three_departures(tab) == ["7:49", "14:10", "21:01"] and tab.count(css(".overlap")) == 0
  expect impact(tab) == ["Preview", "Would lose no connections", "Would solve 3 problems"]
  expect headings(tab).size == 3
  tab.click("101D at Minase")
  expect three_departures(tab) == ["7:42", "14:06", "20:56"] and tab.count(css(".overlap")) == 3
}

test "a split train is held on both days, whichever is shown" {
  tab = open_tab("/")
  change(tab, "103D", "Split by day")
  tab.click(button)
  expect tab.is_visible("All clear") and day_shown(tab) == ["School days"]
  expect tab.value("103D at Sakurazaka") == "7:49"
  show_day(tab, :holidays)
  expect tab.value("117D at Sakurazaka") == "7:49"
}

test "a conflict whose waits both lose something is left, and a later one is still settled" {
  tab = open_tab("/")
  tab.click("Add a connection")
  tab.type("Name", "Valley bus")
  tab.type("Days", "Holidays only")
  tab.type("People need to", "Catch a mainline train")
  tab.type("From", "Minase")
  tab.type("To", "Okukiri")
  tab.type("It leaves at", "824")
  tab.type("Minutes to walk", "3")
  tab.click("Save")
  proposals = card(tab, the_conflict, ".proposal > *")
  expect proposals == [
    hold_103,
    "Loses: Valley bus",
    hold_104,
    "Loses: Morning express",
    "Loses: Valley pupils to school",
  ]
  expect tab.is_disabled(button)
  enter(tab, "110D at Okukiri", "1345")
  tab.click(button)
  expect tab.value("109D at Kawabata") == "14:10" and tab.is_disabled(button)
  expect headings(tab) == [the_conflict] and card(tab, the_conflict, ".proposal > *") == proposals
  show_day(tab, :holidays)
  expect tab.is_visible("7 of 7 kept")
}

test "the button is disabled if one wait would strand a train and the other loses connections" {
  tab = open_tab("/")
  enter(tab, "106D at Okukiri", "825")
  expect card(tab, the_conflict, "small").has("Then 106D has no car") and tab.is_disabled(button)
}

test "no other kind of proposal is taken, and the button goes with the last conflict" {
  tab = open_tab("/")
  change(tab, "111D", "School days only")
  tab.click(button)
  expect tab.value("103D at Sakurazaka") == "7:49" and not tab.is_visible(button)
  expect headings(tab) == ["114D has no car", "Holidays"] and trains(tab).size == 16
  show_day(tab, :holidays)
  expect trains(tab).size == 15
}

test "one press clears an hourly service" {
  set_time_limit(5m)
  tab = open_tab("/")
  choose(tab, "Clear trains and connections")
  for hour in 6..=21 {
    enter(tab, "New down train at Minase", "{hour}00")
    enter(tab, "New up train at Okukiri", "{hour}00")
  }

  expect trains(tab).size == 32 and headings(tab).size == 16
  tab.click(button)
  expect tab.is_visible("All clear")
  for hour in 6..=21 {
    down = 101 + 2 * (hour - 6)
    expect tab.value("{down}D at Kawabata") == "{hour}:25"
    expect tab.value("{down}D at Okukiri") == "{hour}:50"
    expect tab.value("{down + 1}D at Minase") == "{hour}:48"
  }
}

test "the button is there for a conflict that's only on the other day" {
  tab = tab_with(sample_with([103], :holidays_only))
  expect card(tab, the_conflict, ".days") == ["Holidays"]
  tab.click(button)
  expect not headings(tab).has(the_conflict)
  show_day(tab, :holidays)
  expect tab.value("103D at Sakurazaka") == "7:49"
}

test "a wait that would replace a typed time is left on its card" {
  tab = open_tab("/")
  enter(tab, "103D at Sakurazaka", "743")
  expect card(tab, the_conflict, ".proposal > *")[..2]
    == ["Hold 103D 6 min at Sakurazaka, to 7:49, in place of your 7:43", "Loses no connections"]
  expect tab.is_disabled(button)
}

test "a wait is added even if it makes a listed problem worse" {
  tab = open_tab("/")
  enter(tab, "103D at Okukiri", "818")
  tab.click(button)
  expect impact(tab) == ["Last edit", "Lost no connections", "Solved 1 problem"]
  expect tab.texts(css(".problem p")) == ["You typed 8:18, but the earliest it can manage is 8:26."]
}

test "a press keeps a time that was still being typed, and settles its conflict too" {
  tab = open_tab("/")
  tab.hover(button)
  tab.type("110D at Okukiri", "1345")
  tab.click(button)
  expect tab.is_visible("All clear") and tab.value("109D at Kawabata") == "14:10"
  tab.click("Undo")
  expect headings(tab).size == 2 and tab.value("110D at Okukiri") == "13:45"
}

test "a press keeps what another tab has changed since the preview" {
  (tab, other) = (open_tab("/"), open_tab("/"))
  tab.hover(button)
  enter(other, "110D at Okukiri", "1345")
  tab.click(button)
  expect other.is_visible("All clear") and other.value("110D at Okukiri") == "13:45"
}

test "the keys press it and undo it, whether it then goes or is disabled" {
  tab = wide_tab()
  is_one_left = each(true, false)
  if is_one_left { enter(tab, "103D at Sakurazaka", "743") }
  enter(tab, "110D at Okukiri", "1345")
  tab.focus(button)
  tab.press("enter")
  expect tab.value("109D at Kawabata") == "14:10" and tab.is_visible(button) == is_one_left
  tab.press("ctrl+z")
  expect tab.value("109D at Kawabata") == "14:06" and impact(tab)[0] == "Undone"
  tab.hover(button)
  expect tab.value("109D at Kawabata") == "14:10" and impact(tab)[0] == "Preview"
}

test "the button fits a phone, holds still for its preview, and isn't printed" {
  set_time_limit(2m)
  tab = tab_with(hourly())
  tab.resize(each(320, 390), 800)
  expect not tab.overflows_horizontally(css(`html, [aria-label="Problems"] header`))
  tab.hover(css(".problem:first-child h3"))
  at_first = tab.bounding_box(button)
  tab.hover(button)
  expect impact(tab)[0] == "Preview" and tab.bounding_box(button) == at_first
  tab.set_printing(true)
  expect not tab.is_visible(button) and headings(tab).size == 16
}
