// What's wrong with a day.
import ./clock { day_end, day_length }
import ./conflict { Conflict }
import ./day { Day }
import ./duty { Duty, Stranded }
import ./entry { Cell }
import ./service { Car }
import ./trip { Call, Trip }

// The last three would spoil tomorrow. An `overrun` is a train that's still out when the day ends.
// A car that's `not_ready` is home, but too late for its first trip on one kind of day or both, and
// one that's `away` isn't home.
pub type Problem =
  | conflict(Conflict)
  | too_fast(number: Size, call: Call)
  | no_car(Stranded)
  | overrun(Trip)
  | not_ready(first: Trip, ready: Int)
  | away(car: Car, station: Size)

pub spec fn Problem.is_in(self, day: Day) -> Bool {
  match self {
    :conflict(found) => day.conflicts.has(found)
    :too_fast(number, call) => call.is_too_fast()
      and any trip in day.trips { trip.number == number and trip.calls.has(call) }
    :no_car(left) => any duty in day.duties { duty.stranded.has(left) }
    :overrun(trip) => day.trips.has(trip) and trip.latest_time() >= day_end
    :not_ready(_, _) => any duty in day.duties { @is_unreadiness_of(day, duty) }
    :away(car, station) => any duty in day.duties {
      duty.car == car and duty.trips.last()?.last().station == station and station != duty.home
    }
  }
}

spec fn Problem.is_unreadiness_of(self, day: Day, duty: Duty) -> Bool {
  self is :not_ready(first, ready)
    and first.first().time < ready
    and day.first_trip_tomorrow(duty.car) == first
    and duty.trips.last() is some(last)
    and last.last().station == duty.home
    and ready + day_length == last.real_arrival() + duty.turnaround
}

// Lists the problems in order of time, since an early one is often the cause of later ones.
pub fn problems_of(day: Day) -> List<Problem> {
  // This is the rule: every problem of the day is listed, and nothing else is.
  claim every problem: Problem { result.has(problem) == problem.is_in(day) }

  // The rest follow from it, and stay because they pin down what `is_in` counts overnight. First, a
  // day that's all clear can be run again tomorrow. No train is left on the line to meet the
  // morning's, and each car can get from its last trip to its first.
  claim if result.is_empty() {
    every trip in day.trips {
      every call in trip.calls { call.arrival < day_end and call.time < day_end }
    }
  }

  claim every duty in day.duties {
    if result.is_empty() and not duty.trips.is_empty() {
      (leaves, last) = (duty.trips[0].first(), duty.trips[duty.trips.size - 1])
      leaves.station == last.last().station
        and leaves.time + day_length >= last.real_arrival() + duty.turnaround
    }
  }

  claim every duty in day.duties {
    if result.is_empty() {
      duty.ends_at() == duty.home and not is_home_too_late(day, duty)
    }
  }

  // Whatever else is listed, a car that's home too late for either kind of morning is too.
  claim every duty in day.duties {
    if is_home_too_late(day, duty) {
      any problem in result {
        problem is :not_ready(first, _) and day.first_trip_tomorrow(duty.car) == first
      }
    }
  }

  // No other car is said not to be ready.
  claim every problem in result {
    if problem is :not_ready(first, _) {
      any duty in day.duties {
        day.first_trip_tomorrow(duty.car) == first and is_home_too_late(day, duty)
      }
    }
  }

  conflicts = day.conflicts.map(found => Problem.conflict(found))
  too_fast = day.trips.flat_map(too_fast_in)

  no_car = day.duties.flat_map(duty => duty.stranded.map(left => Problem.no_car(left)))
  overruns =
    day.trips.filter(trip => trip.latest_time() >= day_end).map(trip => Problem.overrun(trip))
  not_ready = day.duties.filter_map(duty => not_ready_in(day, duty))
  strays = day.duties.filter(duty => duty.ends_at() != duty.home)
  away = strays.map(duty => Problem.away(duty.car, duty.ends_at()))
  prove every problem in too_fast { problem.is_in(day) }
  prove every problem in no_car { problem.is_in(day) }
  prove every problem in away { problem.is_in(day) }
  prove every trip in day.trips {
    every call in trip.calls {
      if call.is_too_fast() { too_fast.has(:too_fast(trip.number, call)) }
    }
  }

  prove every duty in day.duties {
    every left in duty.stranded { no_car.has(:no_car(left)) }
  }

  prove every problem: Problem {
    not_ready.has(problem) == any duty in day.duties { problem.is_unreadiness_of(day, duty) }
  }

  today = conflicts + too_fast + no_car
  overnight = overruns + not_ready + away
  prove every problem: Problem {
    overnight.has(problem)
      == (problem is :overrun(_) | :not_ready(_, _) | :away(_, _) and problem.is_in(day))
  }

  (today + overnight).sorted_by(problem => problem.time())
}

pub spec fn is_home_too_late(day: Day, duty: Duty) -> Bool {
  duty.trips.last() is some(last) and last.last().station == duty.home and any first: Trip {
    day.may_begin_with(duty.car, first)
      and not last.can_arrive_by(first.first().time + day_length - duty.turnaround)
  }
}

fn not_ready_in(day: Day, duty: Duty) -> Problem? {
  claim (result is not none) == is_home_too_late(day, duty)
  claim if result is some(problem) {
    problem is :not_ready(first, _) and day.first_trip_tomorrow(duty.car) == first
  }

  claim every problem: Problem { (result == problem) == problem.is_unreadiness_of(day, duty) }

  (first, last) = (try day.first_trip_tomorrow(duty.car), try duty.trips.last())
  ready = last.car_ready_at(duty.turnaround) - day_length
  if last.last().station == duty.home and first.first().time < ready {
    Problem.not_ready(first, ready)
  } else {
    none
  }
}

fn too_fast_in(trip: Trip) -> List<Problem> {
  claim every call in trip.calls {
    if call.is_too_fast() { result.has(:too_fast(trip.number, call)) }
  }

  claim every problem in result {
    problem is :too_fast(number, call)
      and number == trip.number
      and trip.calls.has(call)
      and call.is_too_fast()
  }

  trip.calls.filter(call => call.is_too_fast()).map(call => Problem.too_fast(trip.number, call))
}

pub fn Problem.time(self) -> Int {
  match self {
    :conflict(found) => found.from()
    :too_fast(_, call) => call.time
    :no_car(left) => left.trip.first().time
    :overrun(trip) => trip.latest_time()
    :not_ready(first, _) => first.first().time
    :away(_, _) => duty.tomorrow
  }
}

// Returns the cell to look at, if the problem is about a train.
pub fn Problem.cell(self, day: Day) -> Cell? {
  match self {
    :conflict(found) => {
      :train(number) = found.first.holder else return none
      service = try day.plan.services.get(number)
      Cell { column: :train(number), station: max(found.section(), min(service.from, service.to)) }
    }
    :too_fast(number, call) => Cell { column: :train(number), station: call.station }
    :no_car(left) => start_of(left.trip)
    :overrun(trip) => start_of(trip)
    // If the morning's train isn't in this day's grid, the one that ends late is.
    :not_ready(first, _) =>
      start_of(day.trip(first.number) else try day.duty(first.car).trips.last())
    :away(_, _) => none
  }
}

fn start_of(trip: Trip) -> Cell {
  Cell { column: :train(trip.number), station: trip.first().station }
}
