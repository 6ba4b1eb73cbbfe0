// A scheduler's whole jobs with school days and holidays, each from the sample.
import test_tabs { BrowserTab, css, open_blank_tab, open_tab }
import ./helpers {
  card, change, choose, day_shown, enter, headings, hold_104, impact, labeled, link, losses,
  open_text, proposed, show_day, the_conflict, trains,
}
import ./rules/fixtures { old_sample }

with test_tabs

test "the sample's conflict has one card, and a loss on both days is given once" {
  tab = open_tab("/")
  expect trains(tab).size == 16 and tab.count(css(".connection")) == 10
  expect headings(tab) == [the_conflict]
  show_day(tab, :holidays)
  expect trains(tab).size == 16 and tab.count(css(".connection")) == 6
  expect headings(tab) == [the_conflict] and tab.is_disabled("Undo")
  tab.type("104D at Okukiri", "730")
  expect losses(tab)
    == ["Would lose: Morning express, 8:09", "Would lose: Valley pupils to school, 8:15"]
}

test "a train for the pupils strands its return on holidays, until that's for them too" {
  tab = open_tab("/")
  links = tab.texts(css("td.next"))
  change(tab, "111D", "School days only")
  expect tab.texts(css("td.next")) == links
  expect headings(tab) == [the_conflict, "114D has no car", "Holidays"]
  tab.click(proposed("Add a trip from Minase to Okukiri at 17:06"))
  expect not trains(tab).has("117D")
  show_day(tab, :holidays)
  expect labeled(tab) == ["117D", "Holidays only"]
  tab.click("Undo")
  show_day(tab, :school)
  change(tab, "114D", "School days only")
  expect headings(tab) == [the_conflict] and link(tab, "110D") == "111D 15:50"
  expect tab.count(css(".passes #cell-113-4")) == 1
  show_day(tab, :holidays)
  expect trains(tab).size == 14 and link(tab, "110D") == "115D 20:33"
  expect tab.count(css(".passes #cell-113-4")) == 0
}

test "a connection is lost on holidays alone, until it's for school days only" {
  tab = open_tab("/")
  tab.click("113D at Minase")
  tab.hover("School days only")
  expect losses(tab) == ["Would lose on Holidays: Evening express, 17:57"]
  tab.click("School days only")
  expect tab.is_visible("10 of 10 kept")
  expect tab.texts(css(".day-switch button")) == ["School days", "Holidays 1 missed"]
  expect headings(tab) == [the_conflict, "116D has no car", "Holidays"]
  tab.click(css(".problem:nth-child(2) .show"))
  expect day_shown(tab) == ["Holidays 1 missed"]
  tab.click(css(".connection b", text: "17:57"))
  tab.type("Days", "School days only")
  tab.click("Save")
  expect impact(tab) == ["Last edit", "Lost no connections"] and tab.is_visible("5 of 5 kept")
}

test "a split train's conflict has a card for each day, and its copy can run later" {
  tab = open_tab("/")
  change(tab, "103D", "Split by day")
  expect impact(tab)[..2] == ["Last edit", "Lost no connections"]
  expect headings(tab) == [the_conflict, "School days", "104D and 117D conflict", "Holidays"]
  expect card(tab, "104D and 117D conflict", ".proposal > *") == [
    "Hold 117D 7 min at Sakurazaka, to 7:49",
    "Loses no connections",
    hold_104,
    "Loses: Morning express",
    "Loses: Valley pupils to school",
  ]
  show_day(tab, :holidays)
  enter(tab, "117D at Minase", "800")
  expect impact(tab) == ["Last edit", "Lost no connections", "Solved 1 problem on Holidays"]
  expect headings(tab) == [the_conflict, "School days"]
  show_day(tab, :school)
  expect tab.value("103D at Minase") == "7:31"
}

test "each day has its own train for a connection, and a wait changes an every-day train on both" {
  tab = open_tab("/")
  change(tab, "108D", "Split by day")
  expect tab.is_visible("108D arrives 12:55, 4 min to spare")
  show_day(tab, :holidays)
  expect tab.is_visible("118D arrives 12:55, 4 min to spare")
  enter(tab, "118D at Okukiri", "1215")
  expect losses(tab) == ["Lost on Holidays: Midday rapid, 13:02"]
  expect headings(tab) == [the_conflict, "107D and 118D conflict", "Holidays"]
  expect card(tab, "107D and 118D conflict", "p")
    == ["Both are on the single track between Kawabata and Yunotaira from 12:33 to 12:40."]
  tab.click(proposed("Hold 107D 7 min at Kawabata, to 12:40, in place of your 12:33"))
  expect tab.value("107D at Kawabata") == "12:40"
  show_day(tab, :school)
  expect tab.value("107D at Kawabata") == "12:40"
}

test "a holiday's last trip has to leave its car ready for a school day's first" {
  late = "Car A isn't ready for the next day"
  tab = open_tab("/")
  for train in ["101D", "116D"] { change(tab, train, "Split by day") }
  enter(tab, "101D at Minase", "400")
  show_day(tab, :holidays)
  expect labeled(tab) == ["117D", "Holidays only", "118D", "Holidays only"]
  enter(tab, "118D at Okukiri", "2710")
  expect card(tab, late, ".days") == ["Holidays"]
  expect card(tab, late, "p")[0] == "101D leaves Minase at 4:00, but Car A isn't ready until 4:02."
  show_day(tab, :school)
  tab.click(css(".problem:nth-child(1) .show"))
  expect day_shown(tab) == ["Holidays"] and tab.is_focused("118D at Okukiri")
  enter(tab, "118D at Okukiri", "2708")
  expect not headings(tab).has(late)
}

fn expect_late_trains_have_their_days(tab: BrowserTab) {
  show_day(tab, :school)
  expect labeled(tab) == ["115D", "School days only"] and trains(tab)[15..] == ["115D", "119D"]
  show_day(tab, :holidays)
  expect labeled(tab) == ["117D", "Holidays only", "118D", "Holidays only"]
  expect trains(tab)[15..] == ["117D", "118D", "119D"]
}

test "days are copied, counted once, and kept through a reload and in a file" {
  tab = open_tab("/")
  change(tab, "115D", "Split by day")
  show_day(tab, :holidays)
  change(tab, "117D", "Add return")
  expect tab.value("118D at Okukiri") == "21:25"
  enter(tab, "New down train at Minase", "2200")
  expect_late_trains_have_their_days(tab)
  choose(tab, "Copy for a spreadsheet")
  lines = (tab.copied() else "").lines()
  expect lines[0] == "Holidays" and lines[1].ends_with("116D\t117D\t118D\t119D")
  expect not lines[1].contains("115D")
  choose(tab, "Clear trains and connections")
  expect tab.is_visible("This removes your 19 trains and 10 connections.")
  tab.click("Cancel")
  tab.reload()
  expect_late_trains_have_their_days(tab)
  choose(tab, "Save as a file")
  choose(tab, "Clear trains and connections")
  tab.click("Clear")
  show_day(tab, :school)
  expect trains(tab) == [] and tab.is_visible("0 of 0 kept")
  open_text(tab, tab.downloads()[0].text())
  tab.click("Open")
  expect_late_trains_have_their_days(tab)
}

test "a timetable from before there were days opens with everything on both" {
  tab = open_blank_tab()
  is_file = each(true, false)
  if not is_file { tab.store(:local, "plan", old_sample) }
  tab.visit("/")
  if is_file { open_text(tab, old_sample) }
  for _ in 0..2 {
    expect trains(tab).size == 16 and tab.is_visible("10 of 10 kept")
    expect headings(tab) == [the_conflict] and labeled(tab) == []
    show_day(tab, :holidays)
  }
}

test "two tabs show their own days, and each sees the other's edits" {
  (school, holidays) = (open_tab("/"), open_tab("/"))
  show_day(holidays, :holidays)
  holidays.type("103D at Minase", "800")
  change(school, "103D", "Split by day")
  expect day_shown(holidays) == ["Holidays"] and holidays.value("117D at Minase") == "7:31"
  enter(holidays, "117D at Minase", "800")
  expect day_shown(school) == ["School days"] and school.value("103D at Minase") == "7:31"
  expect headings(school) == [the_conflict, "School days"]
}
