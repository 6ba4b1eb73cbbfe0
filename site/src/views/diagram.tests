import test_tabs { css, open_tab }
import ../helpers { enter }

with test_tabs

// The morning runs from 5:00 at x = 96 to 11:00 at x = 1056, so three minutes are 8 wide. The
// stations are at y = 32, 50, 72, 90, 117, 139, 166, 188 and 215.
test "trains, conflicts and links are drawn where their times say" {
  tab = open_tab("/")
  tab.resize(1440, 900)
  tab.click("Morning")
  points = tab.attribute(css("#thread-103 .path"), "points") else ""
  expect points.starts_with("498.7,32 498.7,32 509.3,50 512.0,50 525.3,72 528.0,72")
  expect points.ends_with("626.7,215")
  expect ["x", "y", "height"].map(name => tab.attribute(css(".overlap"), name) else "")
    == ["528", "72", "45"]
  expect tab.count(css(".turn")) == 14
  expect tab.count(css(`.turn.car-a[d^="M 576"][d*="H 789.3"]`)) == 1
  expect tab.count(css(`.meet[cx="296"][cy="117"]`)) == 1
}

test "the diagram follows a preview, and keeps the old line beside the new" {
  tab = open_tab("/")
  expect [".overlap", ".meet", ".before"].map(part => tab.count(css(part))) == [1, 7, 0]
  tab.type("104D at Kawabata", "753")
  expect [".overlap", ".meet", ".before", ".unmet"].map(part => tab.count(css(part)))
    == [0, 8, 1, 2]
}

test "impossible running and trips with no car stand out" {
  tab = open_tab("/")
  enter(tab, "101D at Nakahara", "605")
  enter(tab, "116D at Okukiri", "1850")
  expect tab.count(css(".rushed")) == 1 and tab.count(css("#thread-101 .rushed")) == 1
  expect tab.attribute(css(".carless"), "id") == "thread-116"
}

test "each mainline train and school bell is marked at its own station and time" {
  tab = open_tab("/")
  tab.resize(1440, 900)
  tab.click("Morning")
  expect tab.count(css(`.target[transform="translate(600 36)"]`)) == 1  // The express, at 8:09.
  expect tab.count(css(`.target[transform="translate(616 76)"]`)) == 1  // The bell, at 8:15.
}

test "each choice of hours labels just those hours" {
  (period, first, last) = each(("All day", 5, 22), ("Midday", 10, 16), ("Evening", 15, 22))
  tab = open_tab("/")
  tab.resize(1440, 900)
  if period != "All day" { tab.click(period) }
  expect tab.texts(css(".diagram > .axis"))
    == List.filled_by(last - first + 1, i => "{first + i}:00")
}
