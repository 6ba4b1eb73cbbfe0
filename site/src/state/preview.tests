import json
import test_tabs { BrowserTab, css, open_tab }
import ../helpers {
  card, change, day_shown, enter, hold_103, impact, losses, phone, point_toward, proposed,
  saved_plan, show_day, tab_with, trains, wide_tab,
}
import ../rules/both_days { BothDays }
import ../rules/clock { at }
import ../rules/impact as impacts { Impact }
import ../rules/sample
import ../rules/service { Service }

with test_tabs

test "a proposal is previewed together with the time that's being typed" {
  tab = open_tab("/")
  tab.type("103D at Okukiri", "820")
  tab.hover(proposed(hold_103))
  expect tab.value("103D at Sakurazaka") == "7:49"
  expect impact(tab) == [
    "Preview",
    "Would lose: Town pupils to school, 8:15",
    "Would solve 1 problem",
    "103D is too fast to Okukiri",
  ]
  expect tab.texts(css(".proposal"))[0]
    == "{hold_103} Loses: Town pupils to school Then 103D is too fast to Okukiri"
  tab.click(proposed(hold_103))
  expect saved_plan(tab).services[103]
    == sample.plan().services[103].with_time(2, at(7, 49)).with_time(8, at(8, 20))
}

test "pointing saves nothing, so Escape still drops the time" {
  tab = open_tab("/")
  tab.type("103D at Okukiri", "820")
  tab.hover(proposed(hold_103))
  tab.hover(css("h1"))
  expect tab.value("103D at Sakurazaka") == "7:42" and tab.value("103D at Okukiri") == "820"
  tab.press("escape")
  expect saved_plan(tab) == sample.plan() and impact(tab)[0] == "Try it"
  expect tab.texts(css(".proposal"))[0] == "{hold_103} Loses no connections"
}

test "Delete names its losses while a time is being typed" {
  tab = open_tab("/")
  tab.type("105D at Minase", "919")
  tab.hover("Delete")
  expect losses(tab) == ["Would lose: Hot-spring visitors, 9:11", "Would lose: Midday rapid, 13:02"]
}

test "Add the waits previews the wait that a time being typed will need" {
  tab = open_tab("/")
  tab.type("110D at Okukiri", "1345")
  tab.hover("Add the waits")
  expect tab.value("103D at Sakurazaka") == "7:49" and tab.value("109D at Kawabata") == "14:10"
  expect impact(tab) == ["Preview", "Would lose no connections", "Would solve 1 problem"]
  tab.click("Add the waits")
  var expected = sample.plan()
  expected.services[103].typed[2] = at(7, 49)
  expected.services[109].typed[4] = at(14, 10)
  expected.services[110].typed[8] = at(13, 45)
  expect saved_plan(tab) == expected and tab.is_visible("All clear")
}

// The one time solves the conflict, and the other changes how long the wait would be.
test "if the time would take a proposal away, it says so, and the click only keeps the time" {
  tab = open_tab("/")
  (text, time) = each(("738", at(7, 38)), ("732", at(7, 32)))
  tab.type("103D at Minase", text)
  alone = impact(tab)
  tab.hover(proposed(hold_103))
  expect impact(tab) == alone and tab.is_visible("Only keeps your time, which takes this away")
  tab.click(proposed(hold_103))
  expect saved_plan(tab) == sample.plan().with_service(103, Service(:b, 0, 8, time))
}

test "taking a proposal keeps a time that was still being typed" {
  tab = open_tab("/")
  tab.type("105D at Minase", "921")
  tab.click(proposed(hold_103))
  tab.reload()
  expect tab.value("105D at Minase") == "9:21" and tab.value("103D at Sakurazaka") == "7:49"
}

test "a click doesn't take a different proposal that the typing before it has put in its place" {
  tab = open_tab("/")
  tab.type("101D at Minase", "558")
  tab.point_at(proposed(hold_103), 20.0, 8.0)
  tab.pointer_down()
  tab.pointer_up()
  expect tab.texts(css(".problem h3")) == ["102D and 101D conflict"]
  var expected = sample.plan()
  expected.services[101].typed[0] = at(5, 58)
  expected.services[103].typed[2] = at(7, 49)
  expect saved_plan(tab) == expected
}

test "a proposal that has less to say with the time stays under the pointer" {
  tab = tab_with(sample.plan().with_connection(11, sample.plan().connections[2]))
  expect tab.count(css(".proposal:last-child small")) == 3
  tab.type("103D at Minase", "738")
  at_first = tab.bounding_box(css(".proposal:last-child"))
  tab.point_at(css(".proposal:last-child"), 20.0, at_first.height - 3.0)
  expect tab.count(css(".proposal:hover small")) == 2
  expect tab.bounding_box(css(".proposal:hover")) == at_first
}

// Reads the grid's times, whatever the order of its columns. It leaves out one station, where a
// cell has what was typed.
fn times_shown(tab: BrowserTab, but_for: Str) -> List<List<Text>> {
  rows = tab.screen().lines().filter(line => line.contains("<New up train at "))
  rows
    .filter(row => not row.contains(" at {but_for}:"))
    .map(
      row => row.split('"')
        .list()
        .filter(part => clock.parse(part) is not none)
        .map(part => "{part}")
        .sorted()
    )
}

fn chips(tab: BrowserTab, selector: Str) -> List<Text> {
  tab.texts(css(selector)).map(text => "{text.cut_text(": ").1 else text}")
}

// Presses where the pointer is. Whatever the bar and the grid were showing has to come true.
fn press_as_previewed(tab: BrowserTab, station: Str) {
  before = BothDays(saved_plan(tab))
  (times, connections) = (times_shown(tab, station), tab.texts(css(".connection")))
  (losses, raised) = (chips(tab, ".impact .lost"), chips(tab, ".impact .raised"))
  expect times.size == 8 and saved_plan(tab) == before.plan()
  tab.pointer_down()
  tab.pointer_up()
  lost = Impact(before, BothDays(saved_plan(tab))).lost
  expect losses == lost.map(it => "{it.connection.name}, {clock.show(it.connection.time)}")
  expect times == times_shown(tab, station) and connections == tab.texts(css(".connection"))
  if saved_plan(tab) != before.plan() {
    expect (chips(tab, ".impact .lost"), chips(tab, ".impact .raised")) == (losses, raised)
  }
}

test "whatever is being typed, every button does just what it previewed" {
  set_time_limit(10m)
  (train, station, text) = each(
    ("103D", "Okukiri", "820"),  // A wait makes this one impossible.
    ("104D", "Okukiri", "730"),  // This loses connections, and takes both waits away.
    ("101D", "Minase", "558"),   // This puts a new card above the waits.
    ("107D", "Kawabata", ""),
    ("105D", "Kawabata", "9:9"),
    ("New up train", "Kawabata", "2200"),
  )
  tab = wide_tab()
  tab.click("{train} at {station}")
  buttons = tab.texts(css(".train-bar button, .proposal strong, button.add.small:not(.icon)"))
  expect buttons.size >= 3
  for button in buttons {
    tab.store(:local, "plan", json.encode(sample.plan()))
    tab.hover(css("h1"))
    tab.type("{train} at {station}", text)
    point_toward(tab, css("button, .proposal strong", text: button))
    if button.starts_with("Hold") {
      said = chips(tab, ".proposal:hover small:not(.good, .muted)")
        .filter(line => not line.starts_with("Then"))
      expect said == chips(tab, ".impact .lost").map(loss => "{loss.cut_last(',').0}")
    }

    press_as_previewed(tab, station)
  }
}

test "a button that the pointer was resting on is previewed with what's typed afterward" {
  tab = wide_tab()
  tab.click("103D at Minase")
  point_toward(tab, each("Delete", "+1 min"))
  if each(false, true) { tab.press("right") }
  for key in ["9", "1", "9"] { tab.press(key) }
  press_as_previewed(tab, "Minase")
}

test "a disabled button only keeps the time, even if that enables it" {
  tab = wide_tab()
  enter(tab, "101D at Minase", "400")
  tab.type("101D at Minase", "410")
  point_toward(tab, "−1 min")
  press_as_previewed(tab, "Minase")
  expect tab.value("101D at Minase") == "4:10"
}

test "on a touch screen, where nothing is pointed at, every proposal allows for the time" {
  tab = phone()
  tab.type("103D at Okukiri", "820")
  expect tab.texts(css(".proposal"))[0]
    == "{hold_103} Loses: Town pupils to school Then 103D is too fast to Okukiri"
  tab.tap(proposed(hold_103))
  expect tab.value("103D at Sakurazaka") == "7:49" and tab.value("103D at Okukiri") == "8:20"
}

test "a button that has been pressed has no preview until it has been left" {
  tab = wide_tab()
  tab.click("107D at Minase")
  tab.point_at("+1 min", 10.0, 10.0)
  expect tab.value("107D at Minase") == "12:06" and impact(tab)[0] == "Preview"
  tab.pointer_down()
  tab.pointer_up()
  tab.point_at("+1 min", 14.0, 12.0)
  expect tab.value("107D at Minase") == "12:06" and impact(tab)[0] == "Last edit"
  tab.hover(css("h1"))
  tab.hover("+1 min")
  expect tab.value("107D at Minase") == "12:07" and impact(tab)[0] == "Preview"
  tab.hover(css("h1"))
  expect tab.value("107D at Minase") == "12:06"
}

test "a return follows the time that's being typed, and they're two steps to undo" {
  tab = open_tab("/")
  tab.type("115D at Minase", "2036")
  tab.click("Add return")
  expect tab.value("115D at Minase") == "20:36" and tab.value("118D at Okukiri") == "21:28"
  tab.click("Undo")
  expect not trains(tab).has("118D") and tab.value("115D at Minase") == "20:36"
  tab.click("Undo")
  expect tab.value("115D at Minase") == "20:33" and tab.is_disabled("Undo")
}

const trip_home = "Add a trip from Okukiri to Minase at 18:57"

test "a proposed trip is added along with a time that doesn't affect it" {
  tab = open_tab("/")
  change(tab, "116D", "Delete")
  tab.type("105D at Minase", "919")
  tab.click(proposed(trip_home))
  expect tab.value("105D at Minase") == "9:19" and tab.value("116D at Okukiri") == "18:57"
}

test "a proposed trip isn't added if the time would make it leave later" {
  tab = open_tab("/")
  change(tab, "116D", "Delete")
  tab.type("113D at Minase", "1806")
  tab.hover(proposed(trip_home))
  expect tab.is_visible("Only keeps your time, which takes this away")
  tab.click(proposed(trip_home))
  expect saved_plan(tab)
    == sample.plan().without_service(116).with_service(113, Service(:a, 0, 8, at(18, 6)))
  expect card(tab, "Car A doesn't get home", "strong")
    == ["Add a trip from Okukiri to Minase at 18:58"]
}

test "a split gives both trains the time that's being typed, and one Undo keeps that time" {
  tab = open_tab("/")
  show_day(tab, :holidays)
  tab.type("107D at Kawabata", "1234")
  tab.click("Split by day")
  expect tab.texts(css(".train-bar p")) == ["117D Kawabata 12:27 to 12:34, passes 108D"]
  show_day(tab, :school)
  expect tab.value("107D at Kawabata") == "12:34"
  show_day(tab, :holidays)
  tab.click("Undo")
  expect day_shown(tab) == ["Holidays"] and not trains(tab).has("117D")
  expect tab.value("107D at Kawabata") == "12:34"
}
