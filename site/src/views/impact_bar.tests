import test_tabs { BoundingBox, BrowserTab, css, open_tab, wait }
import ../helpers { enter, impact, losses, phone, point_to, saved_plan, show_day, tab_with }
import ../rules/days { DayKind }
import ../rules/fixtures { sample_with }

with test_tabs

test "a loss shows before the edit is made, after it, and when it's undone" {
  tab = open_tab("/")
  tab.type("102D at Tanoguchi", "640")
  expect impact(tab) == ["Preview", "Would lose no connections"]
  tab.type("102D at Tanoguchi", "641")
  expect impact(tab) == ["Preview", "Would lose: First train to the city, 6:47"]
  tab.press("enter")
  expect impact(tab) == ["Last edit", "Lost: First train to the city, 6:47"]
  tab.click("Undo")
  expect impact(tab) == ["Undone", "Lost no connections", "Restored: First train to the city"]
}

test "it names the problems that an edit would raise, and counts those it would solve" {
  tab = open_tab("/")
  tab.type("103D at Sakurazaka", "74")
  expect impact(tab) == ["Typing", "Type a time such as 7:05 or 705."]
  tab.type("103D at Sakurazaka", "741")
  expect impact(tab)
    == ["Preview", "Would lose: Town pupils to school, 8:15", "103D is too fast to Sakurazaka"]
  tab.type("103D at Sakurazaka", "748")
  expect impact(tab) == ["Preview", "Would lose no connections"]
  tab.type("103D at Sakurazaka", "749")
  expect impact(tab) == ["Preview", "Would lose no connections", "Would solve 1 problem"]
}

test "it gives each loss on either day once, whichever is shown" {
  tab = open_tab("/")
  show_day(tab, each(DayKind.school, DayKind.holidays))
  tab.type("104D at Okukiri", "730")
  expect losses(tab)
    == ["Would lose: Morning express, 8:09", "Would lose: Valley pupils to school, 8:15"]
}

test "it names the day of what happens on just one, even if the other is shown" {
  tab = tab_with(sample_with([113, 116], :school_only))
  tab.click("115D at Minase")
  tab.click("Delete")
  expect impact(tab)
    == ["Last edit", "Lost: Last train from the city, 20:26", "Car B doesn't get home"]
  tab.click("113D at Minase")
  tab.click("Delete")
  show_day(tab, :holidays)
  expect impact(tab) == [
    "Last edit",
    "Lost on School days: Evening express, 17:57",
    "116D has no car on School days",
  ]
  tab.click("Undo")
  expect impact(tab) == [
    "Undone",
    "Lost no connections",
    "Restored on School days: Evening express",
    "Solved 1 problem on School days",
  ]
}

test "taking a day from a connection isn't a loss, and nor is giving it one that it's missed on" {
  tab = tab_with(sample_with([113], :school_only))
  for days in ["School days only", "Every day", "Holidays only"] {
    tab.click(css(".connection b", text: "17:57"))
    tab.type("Days", days)
    tab.click("Save")
    expect impact(tab) == ["Last edit", "Lost no connections"]
  }
}

// Taps this point of the window, whatever is there.
fn tap_at(tab: BrowserTab, x: F64, y: F64) {
  tab.finger_down(css(".page"), x, y - tab.bounding_box(css(".page")).y)
  tab.finger_up()
}

test "a tap on the bar doesn't press the button behind it" {
  tab = phone()
  enter(tab, "101D at Minase", "610")
  before = (saved_plan(tab), impact(tab))
  chip = tab.bounding_box(css(".impact .chip", text: "102D and 101D conflict"))
  expect chip.overlaps(tab.bounding_box("Holidays only"))
  tap_at(tab, chip.x + chip.width / 2.0, chip.y + chip.height / 2.0)
  expect (saved_plan(tab), impact(tab)) == before and tab.value("101D at Minase") == "6:10"
}

test "Delete is neither previewed nor pressed through the bar" {
  tab = open_tab("/")
  tab.resize(1280, 600)
  enter(tab, "101D at Minase", "610")
  before = (saved_plan(tab), impact(tab))
  delete = tab.bounding_box("Delete")
  y = delete.y + delete.height - 3.0
  expect y > tab.bounding_box(css(".impact")).y
  point_to(tab, delete.x + 20.0, y)
  expect impact(tab) == before.1
  tab.pointer_down()
  tab.pointer_up()
  expect (saved_plan(tab), impact(tab)) == before
}

const controls = "main :is(button, input)"

test "wherever the bar hides a control, and whatever it says, a press there changes nothing" {
  set_time_limit(5m)
  is_finger = each(true, false)
  tab = if is_finger { phone() } else { open_tab("/") }
  tab.resize(390, 500)
  tab.type("104D at Okukiri", "730")

  // The bar then previews the time, reports on it, or previews a button that has the focus.
  if each(none, some("enter"), some("tab")) is some(key) { tab.press(key) }
  before = (saved_plan(tab), impact(tab))
  for row in [css("tbody tr:last-child"), "Delete", "Holidays only", css(".proposal")] {
    bar = tab.bounding_box(css(".impact"))
    tab.scroll_by(css(".page"), 0.0, tab.bounding_boxes(row)[0].y - bar.y - 4.0)
    hidden = tab.bounding_boxes(css(controls)).filter(box => box.overlaps(bar))
    expect not hidden.is_empty()
    for box in hidden {
      (x, y) = (max(box.x, 0.0) + 5.0, max(box.y, bar.y) + 1.0)
      if x >= bar.width or y >= bar.y + bar.height { continue }
      if is_finger {
        tap_at(tab, x, y)
      } else {
        point_to(tab, x, y)
        expect impact(tab) == before.1
        tab.pointer_down()
        tab.pointer_up()
      }

      expect (saved_plan(tab), impact(tab)) == before
    }
  }
}

// The bar covers the button's last few pixels, and has to grow to preview it.
fn sink_delete(tab: BrowserTab) -> BoundingBox {
  tab.click("101D at Minase")
  tab.press("enter")
  delete = tab.bounding_box("Delete")
  resting_height = tab.bounding_box(css(".impact")).height
  tab.resize(390, (delete.y + delete.height - 6.0 + resting_height).to_int_clamped(0, 1000))
  expect tab.bounding_box("Delete") == delete
  delete
}

test "a button keeps the pointer as the bar grows over it, but not where it was hidden already" {
  tab = open_tab("/")
  tab.resize(390, 844)
  delete = sink_delete(tab)
  for down in [2.0, 5.0, 10.0, 15.0] {
    point_to(tab, delete.x + 20.0, delete.y + down)
    always(() => impact(tab)[0] == "Preview", () => wait(300ms))
    expect tab.bounding_box(css(".impact")).y < delete.y
  }

  point_to(tab, delete.x + 20.0, delete.y + delete.height - 2.0)
  expect impact(tab)[0] == "Try it"
  tab.pointer_down()
  tab.pointer_up()
  expect tab.is_disabled("Undo")
}

test "a button that's just clear of the bar can be pressed, though its preview would cover it" {
  is_finger = each(true, false)
  tab = if is_finger { phone() } else { open_tab("/") }
  tab.resize(390, 844)
  delete = sink_delete(tab)
  if is_finger {
    tap_at(tab, delete.x + 20.0, delete.y + 8.0)
  } else {
    point_to(tab, delete.x + 20.0, delete.y + 8.0)
    tab.pointer_down()
    tab.pointer_up()
  }

  expect not saved_plan(tab).services.has(101)
}
