import test_tabs { css, open_tab }

with test_tabs

test "the grid links each arrival to that car's next trip" {
  tab = open_tab("/")
  expect tab.texts(css("th.train strong"))[..4] == ["102D", "101D", "104D", "103D"]
  links = tab.texts(css("td.next"))
  expect links[..4] == ["103D 7:31", "104D 7:12", "105D 9:20", "106D 9:43"]
  expect links[14..16] == ["Day ends", "Day ends"]
}

test "the page fits a phone" {
  tab = open_tab("/")
  tab.resize(390, 800)
  tab.click("103D at Minase")
  expect not tab.overflows_horizontally(css("html"))
}

test "random use never makes the page panic" {
  set_time_limit(120s)
  open_tab("/").run_random_steps(150)
}

test "the page says so if it can't read what was saved" {
  tab = open_tab("/")
  tab.store(:local, "plan", "damaged")
  tab.reload()
  expect tab.is_visible("Your saved timetable couldn't be read, so this is the sample.")
}
