import ./fixtures { plain_trip, short_line }

fn down_trip_with(station: Size, time: Int) -> Trip {
  var service = Service(:a, 0, 4, 600)
  service.typed[station] = time
  fill_in(short_line, 1, service)
}

fn times(trip: Trip) -> List<Int> { trip.calls.map(call => call.time) }

test "times fill in from running times and stops, in both directions" {
  expect times(plain_trip(1, :a, 0, 4, 600)) == [600, 605, 612, 619, 626]
  expect times(plain_trip(2, :a, 4, 0, 600)) == [600, 608, 616, 622, 626]
  expect times(plain_trip(3, :a, 1, 2, 600)) == [600, 605]
}

test "a typed wait is carried down the line" {
  trip = down_trip_with(2, 620)
  expect times(trip) == [600, 605, 620, 627, 634]
  expect trip.calls[2].arrival == 610 and trip.calls[2].earliest == 612
}

test "a time that's a minute too soon stays, and is marked" {
  trip = down_trip_with(2, 611)
  expect times(trip) == [600, 605, 611, 618, 625]
  expect trip.calls.map(call => call.is_too_fast()) == [false, false, true, false, false]
  expect not down_trip_with(2, 612).is_too_fast()
}

test "a typed arrival can slow a train, but can't hurry it" {
  expect down_trip_with(4, 630).last().arrival == 630
  expect down_trip_with(4, 620).last().arrival == 626
}

test "a train really arrives as much later as it was too fast, less any wait that absorbs that" {
  hurried = Service(:a, 0, 4, 600).with_time(1, 601)
  expect fill_in(short_line, 1, hurried).real_arrival() == 626
  (time, arrival) = each((608, 626), (612, 626), (613, 627))
  expect fill_in(short_line, 1, hurried.with_time(2, time)).real_arrival() == arrival
  expect fill_in(short_line, 1, hurried.with_time(4, 630)).real_arrival() == 630
}
