import ./fixtures { plain_trip }

// This reaches Ena at 626, so its car can leave there at 629.
fn outward() -> Trip { plain_trip(1, :a, 0, 4, 600) }

fn duty_of(trips: [Trip]) -> Duty { Duty(:a, 0, 3, trips) }

test "each arrival is linked to the car's next trip, whatever order they're listed in" {
  duty = duty_of([plain_trip(2, :a, 4, 0, 629), plain_trip(4, :b, 4, 0, 627), outward()])
  expect duty.trip_after(1)?.number == 2
  expect duty.trip_after(2) is none
  expect duty.stranded.is_empty() and duty.ends_at() == 0
}

test "a car can't leave before it has turned round" {
  duty = duty_of([outward(), plain_trip(2, :a, 4, 0, 628)])
  expect duty.stranded.map(left => (left.trip.number, left.station, left.ready)) == [(2, 4, 629)]
}

test "a trip from the wrong station doesn't move the car" {
  duty = duty_of([outward(), plain_trip(2, :a, 2, 0, 700), plain_trip(4, :a, 4, 1, 800)])
  expect duty.strands(2) and not duty.works(2)
  expect duty.trip_after(1)?.number == 4
  expect duty.ends_at() == 1
}

test "the earlier trip gets the car, even if it has the higher number" {
  duty = duty_of([outward(), plain_trip(3, :a, 0, 2, 599)])
  expect duty.trips.map(trip => trip.number) == [3]
  expect duty.stranded.map(left => (left.trip.number, left.station, left.ready)) == [(1, 2, 612)]
}

test "of two trips that leave together, the car works only one" {
  duty = duty_of([plain_trip(3, :a, 0, 2, 600), outward()])
  expect duty.works(1) and duty.strands(3)
}

test "a car with no trips stands at home all day" {
  expect duty_of([]).stands()
    == [Stand { car: :a, station: 0, from: last_night, really_from: last_night, until: tomorrow }]
}
