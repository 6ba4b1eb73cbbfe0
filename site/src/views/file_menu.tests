import test_tabs { BrowserTab, css, open_tab }
import ../helpers {
  choose, enter, impact, open_text, proposed, saved_plan, tab_with, the_conflict, trains,
}
import ../rules/line { Line }

with test_tabs

test "a saved file brings the timetable back" {
  tab = open_tab("/")
  enter(tab, "103D at Sakurazaka", "749")
  choose(tab, "Save as a file")
  choose(tab, "Restore the sample")
  tab.click("Restore")
  expect tab.value("103D at Sakurazaka") == "7:42"
  open_text(tab, tab.downloads()[0].text())
  expect tab.value("103D at Sakurazaka") == "7:49"
}

test "a damaged file is refused" {
  good = json.encode(sample.plan())
  tab = open_tab("/")
  open_text(
    tab,
    each(
      "",
      "[]",
      good.replace("[4,753]", "[40,753]"),
      good.replace(`"to":8`, `"to":9`),
      good.replace(`"from":8`, `"from":7`),
    ),
  )
  expect tab.is_visible("That isn't a timetable that this page can read.")
    and tab.is_disabled("Undo")
}

test "a timetable can be begun from nothing" {
  tab = open_tab("/")
  choose(tab, "Clear trains and connections")
  expect trains(tab) == [] and tab.is_visible("0 of 0 kept")
  enter(tab, "New down train at Minase", "600")
  expect tab.is_visible("It ends the day at Okukiri, but starts the next at Minase.")
  tab.click(proposed("Add a trip from Okukiri to Minase at 6:52"))
  expect tab.is_visible("All clear")
  choose(tab, "Copy for a spreadsheet")
  copied = tab.copied() else ""
  expect copied.lines()[..4]
    == ["School days", "Train\t101D\t102D", "Car\tA\tA", "Minase\t6:00\t7:40"]
}

test "a connection can be added to a file that has the highest id there is" {
  express = sample.plan().connections[2]
  tab = open_tab("/")
  open_text(tab, json.encode(sample.plan().with_connection(1 << 56, express)))
  tab.click("Add a connection")
  tab.type("Name", "Slow train")
  enter(tab, "It leaves at", "812")
  expect tab.is_visible("12 of 12 kept")
}

test "another timetable's connection isn't taken for the one that has its id" {
  tab = open_tab("/")
  choose(tab, "Clear trains and connections")
  tab.click("Add a connection")
  tab.type("Name", "Express")
  enter(tab, "It leaves at", "809")
  choose(tab, "Restore the sample")
  tab.click("Restore")
  expect impact(tab) == ["Last edit", "Lost no connections", the_conflict]
  tab.click("Undo")
  expect impact(tab) == ["Undone", "Lost no connections", "Solved 1 problem"]
}

fn question(tab: BrowserTab) -> List<Text> { tab.texts(css("dialog[open] :is(h2, p)")) }

fn edited_tab() -> BrowserTab {
  tab = open_tab("/")
  enter(tab, "101D at Minase", "555")
  tab
}

test "Clear asks first, and only a yes removes anything" {
  tab = edited_tab()
  choose(tab, "Clear trains and connections")
  expect question(tab)
    == ["Clear the timetable?", "This removes your 16 trains and 10 connections."]
  tab.click("Cancel")
  tab.reload()
  expect tab.value("101D at Minase") == "5:55"
  choose(tab, "Clear trains and connections")
  tab.click("Clear")
  expect trains(tab) == [] and tab.is_visible("0 of 0 kept")
  tab.click("Undo")
  expect tab.value("101D at Minase") == "5:55" and trains(tab).size == 16
  expect tab.is_visible("10 of 10 kept")
}

test "Restore the sample asks first" {
  tab = edited_tab()
  choose(tab, "Restore the sample")
  expect question(tab)
    == ["Restore the sample?", "This replaces your 16 trains and 10 connections."]
  tab.click("Restore")
  expect tab.value("101D at Minase") == "5:53"
}

test "Open asks about what's here, and the same file can be chosen again after Cancel" {
  tab = edited_tab()
  smaller = json.encode(sample.plan().without_service(116).without_connection(1))
  for answer in ["Cancel", "Open"] {
    open_text(tab, smaller)
    expect question(tab)
      == ["Open Kirigawa Line?", "This replaces your 16 trains and 10 connections."]
    tab.click(answer)
  }

  expect tab.value("101D at Minase") == "5:53" and tab.is_visible("9 of 9 kept")
}

// Each of these differs from the sample in just one way.
fn any_work() -> Plan {
  plan = sample.plan()
  each(
    plan.with_service(101, plan.services[101].with_time(2, 364)),
    plan.without_connection(1),
    Plan { ..plan, home_a: 2 },
    Plan { ..plan, line: Line { ..plan.line, turnaround: 5 } },
  )
}

// Begins each way of replacing the timetable in turn, and returns the button that says yes.
fn begin_any_replacement(tab: BrowserTab) -> Text {
  yes = each("Clear", "Restore", "Open")
  match yes {
    "Clear" => choose(tab, "Clear trains and connections")
    "Restore" => choose(tab, "Restore the sample")
    else => open_text(tab, json.encode(sample.plan().without_service(116)))
  }

  yes
}

test "no kind of work is replaced without a yes, and Undo brings it back after one" {
  set_time_limit(3m)
  work = any_work()
  tab = tab_with(work)
  yes = begin_any_replacement(tab)
  expect saved_plan(tab) == work
  tab.click(yes)
  expect saved_plan(tab) != work
  tab.click("Undo")
  expect saved_plan(tab) == work
}

test "Cancel or Escape changes nothing, not even what Undo and Redo would do" {
  set_time_limit(3m)
  tab = edited_tab()
  enter(tab, "101D at Minase", "556")
  tab.click("Undo")
  work = saved_plan(tab)
  _ = begin_any_replacement(tab)
  tab.press("ctrl+z")
  if each(true, false) { tab.click("Cancel") } else { tab.press("escape") }
  expect saved_plan(tab) == work and question(tab) == []
  tab.click("Redo")
  expect tab.value("101D at Minase") == "5:56"
}

test "a yes doesn't replace what another tab has saved since the question was asked" {
  set_time_limit(3m)
  tab = edited_tab()
  yes = begin_any_replacement(tab)
  theirs = sample.plan().without_connection(1)
  tab.store(:local, "plan", json.encode(theirs), is_heard: each(true, false))
  tab.click(yes)
  expect saved_plan(tab) == theirs and tab.is_visible("9 of 9 kept")
  expect tab.is_visible("Another tab had changed the timetable, so that wasn't done. Try it again.")
}

test "nothing is asked if the timetable is exactly the sample, even after edits" {
  tab = edited_tab()
  enter(tab, "101D at Minase", "553")
  if each(true, false) {
    choose(tab, "Clear trains and connections")
  } else {
    open_text(tab, json.encode(Plan { ..sample.plan(), services: Map() }))
  }

  expect question(tab) == [] and trains(tab) == []
}

test "nothing is asked if nothing would change" {
  empty = Plan { ..sample.plan(), services: Map(), connections: Map() }
  command = each("Clear trains and connections", "Restore the sample", "Open")
  tab = tab_with(if command == "Restore the sample" { sample.plan() } else { empty })
  if command == "Open" { open_text(tab, json.encode(empty)) } else { choose(tab, command) }
  expect question(tab) == [] and tab.is_visible("That's what is already here.")
  expect tab.is_disabled("Undo")
}

test "a file that isn't a timetable is refused with no question" {
  tab = edited_tab()
  open_text(tab, "[]")
  expect question(tab) == [] and tab.is_visible("That isn't a timetable that this page can read.")
  expect tab.value("101D at Minase") == "5:55"
}

test "the question says so if the stations would be replaced too" {
  var plan = Plan { ..sample.plan(), connections: Map() }
  plan.services.retain((number, _) => number == 101)
  if each(true, false) { plan.line.stations[1].run = 9 } else { plan.home_b = 0 }
  tab = tab_with(plan)
  choose(tab, "Restore the sample")
  expect question(tab)[1]
    == "This replaces your 1 train and 0 connections. It also replaces what's under Stations."
}
