// An up train, with a time typed at every other station.
fn up_train() -> Service {
  Service(:b, 6, 0, 600).with_time(4, 620).with_time(2, 640).with_time(0, 660)
}

fn times(service: Service?) -> List<Int> {
  typed = (service else panic("the change was refused")).typed
  [6, 5, 4, 3, 2, 1, 0].map(station => Int(typed.get(station) else return 0))
}

test "a train can be moved to either end of the day, and no further" {
  expect times(up_train().shifted(-360)) == [240, 0, 260, 0, 280, 0, 300]
  expect times(up_train().shifted(1019)) == [1619, 0, 1639, 0, 1659, 0, 1679]
  expect up_train().shifted(each(-361, 1020)) is none
}

test "a train that starts further on keeps the times that are still ahead of it" {
  expect times(up_train().starting_at(5, 610)) == [0, 610, 620, 0, 640, 0, 660]
  expect times(up_train().starting_at(2, 640)) == [0, 0, 0, 0, 640, 0, 660]
}

test "a train that ends sooner doesn't take a departure for its arrival" {
  expect times(up_train().ending_at(each(2, 3))) == [600, 0, 620, 0, 0, 0, 0]
}

test "a train can only be cut at a station on its way" {
  station = each(0, 6, 7)
  expect up_train().starting_at(station, 600) is none and up_train().ending_at(station) is none
}
