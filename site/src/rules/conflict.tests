import ./fixtures { Position, place_of, plain_trip, short_line }
import ./line { Station }
import ./service { Service }
import ./trip { fill_in }

// Train 1 is in Aki–Chiba from 600 to 610, and in Chiba–Ena from 612 to 626.
fn against_train_1(trips: List<Trip>, stands: List<Stand> = []) -> List<(Size, Int, Int)> {
  found = find(short_line, trips + [plain_trip(1, :a, 0, 4, 600)], stands)
  found.map(conflict => (conflict.section(), conflict.from(), conflict.until()))
}

test "trains that meet at a passing station don't conflict" {
  expect against_train_1([plain_trip(2, :b, 4, 0, each(594..=598))]) == []
}

test "a minute either side of that, they do" {
  expect against_train_1([plain_trip(2, :b, 4, 0, 593)]) == [(0, 609, 610)]
  expect against_train_1([plain_trip(2, :b, 4, 0, 599)]) == [(2, 612, 613)]
}

test "a meeting at a halt is one conflict" {
  expect against_train_1([plain_trip(2, :b, 4, 0, 611)]) == [(2, 612, 625)]
}

test "a train can't follow another into a section" {
  expect against_train_1([plain_trip(3, :b, 0, 4, 609)]) == [(0, 609, 610), (2, 621, 626)]
}

test "a car that stands at a halt blocks its section, but not at a passing station" {
  at_halt = Stand { car: :b, station: 3, from: 0, really_from: 0, until: 620 }
  expect against_train_1([], stands: [at_halt]) == [(2, 612, 620)]
  expect against_train_1([], stands: [Stand { ..at_halt, station: 2 }]) == []
}

type UpToHalfAnHour = Int where 0 <= it <= 30
data PlainTrain { from: Position, to: Position, start: UpToHalfAnHour } where from != to

// This model knows nothing of sections. It only looks for a loop between the two trains.
test "trains conflict just when no loop separates them" (
  loops: [Bool; 5],
  a: PlainTrain,
  b: PlainTrain,
) {
  stations = List.filled_by(5, i => Station { ..short_line.stations[i], can_pass: loops[i] })
  line = Line { ..short_line, stations }
  one = fill_in(line, 1, Service(:a, a.from, a.to, 600 + a.start))
  other = fill_in(line, 2, Service(:b, b.from, b.to, 600 + b.start))
  found = find(line, [one, other], [])
  for minute in 600..660 {
    is_unsafe = match (place_of(one, minute), place_of(other, minute)) {
      (some(here), some(there)) => not [0, 1, 2, 3, 4].any(station => {
        loops[station] and min(here, there) <= 2 * station <= max(here, there)
      })
      else => false
    }

    expect found.any(conflict => conflict.from() <= minute < conflict.until()) == is_unsafe
  }
}
