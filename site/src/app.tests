import test_tabs { css, open_tab }

with test_tabs

test "the grid links each arrival to that car's next trip" {
  tab = open_tab("/")
  expect tab.texts(css("th.train strong"))[..4] == ["102D", "101D", "104D", "103D"]
  links = tab.texts(css("td.next"))
  expect links[..4] == ["103D 7:31", "104D 7:12", "105D 9:20", "106D 9:43"]
  expect links[14..16] == ["Day ends", "Day ends"]
}
