import ./sample

test "a trip that its car can't work is listed without one" {
  rows = rows_of(Day(sample.plan().without_service(101), :school))
  expect rows[0] == ["School days"]
  expect rows[1][..4] == ["Train", "102D", "104D", "103D"]
  expect rows[2][..4] == ["Car", "B", "None", "B"]
}
