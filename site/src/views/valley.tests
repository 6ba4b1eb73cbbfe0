import test_tabs { css, open_tab, role, wait }

with test_tabs

test "the slider puts the cars where the timetable has them" {
  tab = open_tab("/")
  tab.resize(1440, 900)
  tab.type("Time of day", "{clock.at(12, 32)}")

  // Kawabata is in the middle of a picture that's 930 wide.
  expect tab.attribute(css(".railcar.car-a"), "transform") == "translate(465 53)"
  expect tab.attribute(css(".railcar.car-b"), "transform") == "translate(465 66)"
  expect tab.texts(css(".railcar text")) == ["108D", "107D"] and tab.count(css(".blocked")) == 0
  tab.type("Time of day", "{clock.at(7, 45)}")
  expect tab.count(css(`.blocked[x1="254.5"][x2="465"]`)) == 1
}

test "the day runs, pauses, stops at the last arrival, and can be run again" {
  tab = open_tab("/")
  tab.set_frame_rate(20)
  tab.type("Time of day", "{clock.at(21, 0)}")
  tab.click("Run the day")
  wait(1130ms)
  tab.click("Pause")
  wait(5s)
  expect tab.texts(role(:timer)) == ["21:06"]
  tab.click("Run the day")
  wait(5s)
  expect tab.texts(role(:timer)) == ["21:21"]
  tab.click("Run the day")
  expect tab.texts(role(:timer)) == ["4:00"]
}
