import ./clock { Minute, at, day_length, day_start }
import ./duty { Stranded }
import ./edits { with_return_of }
import ./fixtures { Muddle, Offset, Position, drive, place_of, proposals_on, short_line }
import ./occupancy { Holder }
import ./problem { problems_of }
import ./sample
import ./service { Direction, Service }

fn names_lost_by(plan: Plan) -> List<Text> {
  lost = connection.lost(Day(sample.plan(), :school).outcomes, Day(plan, :school).outcomes)
  lost.map(outcome => outcome.connection.name)
}

test "the sample has one conflict, a car for every trip, and keeps every connection" {
  day = Day(sample.plan(), :school)
  expect day.conflicts.map(found => (found.section(), found.from(), found.until()))
    == [(2, at(7, 42), at(7, 49))]
  expect day.duty(:a).trips.map(trip => trip.number) == [101, 104, 105, 108, 109, 112, 113, 116]
  expect day.duty(:b).trips.map(trip => trip.number) == [102, 103, 106, 107, 110, 111, 114, 115]
  expect day.outcomes.count(outcome => outcome.is_kept()) == 10
}

test "either car blocks the line from a halt, before its first trip and after its last" {
  car = each(Car.a, Car.b)
  (home_a, home_b) = if car == :a { (1, 0) } else { (0, 1) }
  plan = Plan { ..sample.plan(), home_a, home_b, services: Map() }
    .with_service(101, Service(car.other(), 0, 2, at(6, 0)))
    .with_service(103, Service(car, 1, 3, at(7, 0)))
    .with_service(105, Service(car.other(), 2, 4, at(8, 0)))
  conflicts = Day(plan, :school).conflicts
  expect conflicts.map(found => (found.section(), found.from(), found.until()))
    == [(0, at(6, 0), at(6, 10)), (2, at(8, 0), at(8, 11))]
  expect conflicts.all(found => found.involves(:parked(car)))
}

test "two cars that are parked at one halt conflict, even with no trains" {
  day = Day(Plan { ..sample.plan(), home_a: 3, home_b: 3, services: Map() }, :school)
  expect day.conflicts.map(found => (found.section(), found.from(), found.until()))
    == [(2, duty.last_night, duty.tomorrow)]
}

test "a train passes another only where both are at the platform" {
  day = Day(sample.plan(), :school)
  trip = day.trip(105) else panic("the sample has a 105")
  expect day.passed_at(trip, 6)?.number == 106
  expect day.passed_at(trip, each(2, 4, 5)) is none
}

// 101D is at Kawabata from 6:15 to 6:16, and 102D is there from 25 to 26 minutes after its start.
fn passes_at_kawabata(start_of_102: Minute) -> List<Size> {
  day = Day(sample.plan().with_service(102, Service(:b, 8, 0, start_of_102)), :school)
  day.trips[..2].filter_map(trip => day.passed_at(trip, 4)?.number)
}

test "two trains pass if one arrives as the other leaves, but not a minute later" {
  expect passes_at_kawabata(at(5, each(49..=51))) == [101, 102]
  expect passes_at_kawabata(at(5, each(48, 52))) == []
}

test "a car's own trip at a loop doesn't hide the other car that it passes there" {
  plan = sample.plan()
    .with_service(101, Service(:a, 0, 8, at(7, 15)))
    .with_service(118, Service(:b, 8, 0, at(7, each(11..=13))))
  day = Day(plan, :school)
  passed = [101, 104, 118].map(number => day.passed_at(try day.trip(number), 4)?.number)
  expect passed == [some(118), none, some(101)]
}

test "deleting a train also loses what its car would have done next" {
  expect names_lost_by(sample.plan().without_service(101))
    == ["Morning express", "Valley pupils to school"]
}

test "a train with an impossible time keeps no connection" {
  var hurried = Service(:b, 8, 0, at(5, 50))
  hurried.typed[4] = at(6, 10)
  expect names_lost_by(sample.plan().with_service(102, hurried)) == ["First train to the city"]
}

test "a new train takes the first free number for its direction" {
  expect sample.plan().free_number(:down) == 117
  expect sample.plan().without_service(106).free_number(:up) == 106
}

// Follows a car through the day without its Duty, and returns none while it's on a trip.
fn parked_at(day: Day, car: Car, minute: Int) -> Int? {
  var station = if car == :a { day.plan.home_a } else { day.plan.home_b }, ready = 0
  for trip in day.trips {
    [start, .., end] = trip.calls else panic("a trip has two ends")
    if trip.car != car or start.station != station or not (ready <= start.time <= minute) {
      continue
    }

    if minute < end.arrival { return none }
    station = end.station
    ready = drive(day.plan.line, trip) + day.plan.line.turnaround
  }

  station
}

fn places_at(day: Day, minute: Int) -> List<(Holder, Int)> {
  day.trips.filter_map(trip => (Holder.train(trip.number), try place_of(trip, minute)))
    + Car.all.filter_map(car => (Holder.parked(car), 2 * try parked_at(day, car, minute)))
}

// The claims take the meaning of a section from the code. This model knows nothing of sections.
test "trains and parked cars conflict just when no loop separates them" (muddle: Muddle) {
  day = Day(muddle.plan(), :school)
  for minute in 599..710 {
    places = places_at(day, minute)
    flagged = day.conflicts.filter(found => found.from() <= minute < found.until())
    for i, (one, here) in places {
      for (other, there) in places[..i] {
        has_loop_between = [0, 1, 2, 3, 4].any(station => {
          muddle.loops[station] and min(here, there) <= 2 * station <= max(here, there)
        })

        expect flagged.count(found => found.involves(one) and found.involves(other))
          == if has_loop_between { 0 } else { 1 }
      }
    }
  }
}

test "no meeting is listed twice, whatever times are typed" (
  muddle: Muddle,
  mistyped: [(Position, Offset); 4],
) {
  var plan = muddle.plan()
  for i, number in plan.services.keys() {
    (station, offset) = mistyped[i]
    plan = plan.with_service(number, plan.services[number].with_time(station, 600 + offset))
  }

  conflicts = Day(plan, :school).conflicts
  for i, one in conflicts {
    for other in conflicts[..i] {
      is_same_pair = other.involves(one.first.holder) and other.involves(one.second.holder)
      if is_same_pair and other.section() == one.section() { expect other.until() < one.from() }
    }
  }
}

test "there's a free id and a free number, whichever are taken" (taken: [Size; 4]) {
  var plan = sample.plan()
  for id in taken {
    plan = plan.with_connection(id, plan.connections[1]).with_service(id, plan.services[101])
  }

  expect not plan.connections.has(plan.free_connection_id())
  expect not plan.services.has(plan.free_number(each(Direction.down, Direction.up)))
}

// One car shuttles from end to end, and each trip has two more times typed near its first.
data Shuttle { gap: Offset, typed: [(Position, Offset); 2] }

fn day_of(shuttles: [Shuttle], last_start: Minute) -> Day {
  var plan = Plan { line: short_line, home_a: 0, home_b: 4, services: Map(), connections: Map() }
  var start = day_start
  for i, shuttle in shuttles {
    start = if i == shuttles.size - 1 { last_start } else { start + 20 + shuttle.gap }
    var service = if i % 2 == 0 { Service(:a, 0, 4, start) } else { Service(:a, 4, 0, start) }
    for (station, offset) in shuttle.typed {
      time = Minute.of(start + offset - 20) else continue
      service = service.with_time(station, time)
    }

    plan = plan.with_new_service(service)
  }

  Day(plan, :school)
}

test "whatever is typed, a car is ready just when it has been driven in and turned round" (
  shuttles: [Shuttle; 4],
) {
  day = day_of(shuttles[..each(3, 4)], each(at(12, 0), at(27, 59)))
  (line, duty) = (day.plan.line, day.duty(:a))
  var station = 0, ready = 0
  for trip in day.trips {
    turned = drive(line, trip) + line.turnaround
    back = with_return_of(day.plan, trip)?.services.values().last()
    expect back?.start() == Minute.of(turned)

    can_work = trip.first().station == station and trip.first().time >= ready
    expect duty.works(trip.number) == can_work
    if can_work {
      (station, ready) = (trip.last().station, turned)
    } else if ready > 0 {
      expect duty.stranded.has(Stranded { trip, station, ready })
    }
  }

  problems = problems_of(day)
  first = duty.trips.first() else return
  if station == 0 {
    late = problems.filter_map(it => if it is :not_ready(_, until) { until } else { none })
    expect late == [ready - day_length].filter(until => until > first.first().time)
  } else {
    for proposal in proposals_on(day, :away(:a, station)) {
      expect proposal.remedy is :add_trip(home) and home.start() == ready
    }
  }
}
