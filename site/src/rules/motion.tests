import ./fixtures { plain_trip }

test "a car waits at home, runs, stops, and stays where it last arrived" {
  duty = Duty(:a, 0, 3, [plain_trip(1, :a, 0, 4, 600), plain_trip(2, :a, 4, 2, 700)])
  places = [590.0, 602.0, 611.0, 650.0, 703.5, 900.0].map(now => place_of(duty, now))
  expect places.map(place => place.position) == [0.0, 0.5, 2.0, 4.0, 3.5, 2.0]
  expect places.map(place => place.train else 0) == [0, 1, 1, 0, 2, 0]
}
