import test_tabs { css, open_tab }
import ../helpers { choose, day_shown, link, show_day, tab_with, trains }
import ../rules/clock
import ../rules/fixtures { sample_with }
import ../rules/plan { Plan }
import ../rules/sample

with test_tabs

test "the page opens on School days, and switching isn't an edit" {
  tab = open_tab("/")
  expect tab.texts(css(".day-switch button")) == ["School days", "Holidays"]
  expect day_shown(tab) == ["School days"]
  expect trains(tab).size == 16 and tab.is_visible("10 of 10 kept")
  show_day(tab, :holidays)
  expect day_shown(tab) == ["Holidays"] and tab.is_disabled("Undo")
  expect trains(tab).size == 16 and tab.is_visible("6 of 6 kept")
  tab.reload()
  expect day_shown(tab) == ["School days"]
}

test "the grid, its links and passes, the diagram and the cars are those of the day shown" {
  tab = tab_with(sample_with([111, 114], :school_only))
  tab.type("Time of day", "{clock.at(16, 0)}")
  expect link(tab, "110D") == "111D 15:50" and tab.count(css(".passes #cell-113-4")) == 1
  expect [".thread", ".meet", ".target"].map(part => tab.count(css(part))) == [16, 7, 10]
  expect tab.texts(css(".railcar text")) == ["112D", "111D"]
  show_day(tab, :holidays)
  expect trains(tab).size == 14
  expect link(tab, "110D") == "115D 20:33" and tab.count(css(".passes #cell-113-4")) == 0
  expect [".thread", ".meet", ".target"].map(part => tab.count(css(part))) == [14, 5, 6]
  expect tab.texts(css(".railcar text")) == ["112D", "Car B"]
}

test "the switch counts each day's missed connections, and follows a preview" {
  tab = tab_with(sample_with([113], :school_only))
  expect tab.texts(css(".day-switch button")) == ["School days", "Holidays 1 missed"]
  tab.type("104D at Okukiri", "730")
  expect tab.texts(css(".day-switch button")) == ["School days 2 missed", "Holidays 2 missed"]
}

// At 17:00, Car B is at Minase only on Holidays. Car A is there on both days, but came later.
test "a new train is for every day, and gets its car by the day that it was typed on" {
  (typed_on, car) = each((DayKind.school, "a"), (DayKind.holidays, "b"))
  tab = tab_with(sample_with([111, 114], :school_only))
  show_day(tab, typed_on)
  tab.type("New down train at Minase", "1700")
  for kind in [typed_on.other(), typed_on] {
    show_day(tab, kind)
    expect tab.texts(css("th.train.car-{car} strong")).has("117D")
  }
}

test "a copy and a print are of the day shown, and name it" {
  tab = tab_with(sample_with([101], :school_only))
  show_day(tab, :holidays)
  choose(tab, "Copy for a spreadsheet")
  lines = (tab.copied() else "").lines()
  expect lines[0] == "Holidays" and lines[1].starts_with("Train\t102D\t104D\t")
  expect not tab.is_visible("Timetable for Holidays")
  tab.set_printing(true)
  expect ["Timetable", "Diagram", "Connections"].all(part => tab.is_visible("{part} for Holidays"))
  expect trains(tab).size == 15 and not tab.is_visible(css(".day-switch"))
}

test "the switch fits a phone, with a count on each day" {
  tab = tab_with(Plan { ..sample.plan(), services: Map() })
  tab.resize(each(320, 390), 800)
  expect tab.texts(css(".day-switch button")) == ["School days 10 missed", "Holidays 6 missed"]
  expect not tab.overflows_horizontally(css("html, .day-switch, .day-switch button"))
}
