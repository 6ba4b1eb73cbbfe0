// What's wrong with a day, and what an edit would do to it.
import ./clock { day_end, day_length }
import ./conflict { Conflict }
import ./connection { Outcome }
import ./day { Day }
import ./duty { Duty, Stranded }
import ./entry { Cell }
import ./service { Car }
import ./trip { Call, Trip }

// The last three would spoil tomorrow. An `overrun` is a train that's still out when the day ends.
// A car that's `not_ready` is home, but too late for its first trip on one kind of day or both, and
// one that's `away` isn't home.
pub type Problem =
  | conflict(Conflict)
  | too_fast(number: Size, call: Call)
  | no_car(Stranded)
  | overrun(Trip)
  | not_ready(first: Trip, ready: Int)
  | away(car: Car, station: Size)

pub spec fn Problem.is_in(self, day: Day) -> Bool {
  match self {
    :conflict(found) => day.conflicts.has(found)
    :too_fast(number, call) => call.is_too_fast()
      and any trip in day.trips { trip.number == number and trip.calls.has(call) }
    :no_car(left) => any duty in day.duties { duty.stranded.has(left) }
    :overrun(trip) => day.trips.has(trip) and trip.latest_time() >= day_end
    :not_ready(_, _) => any duty in day.duties { @is_unreadiness_of(day, duty) }
    :away(car, station) => any duty in day.duties {
      duty.car == car and duty.trips.last()?.last().station == station and station != duty.home
    }
  }
}

spec fn Problem.is_unreadiness_of(self, day: Day, duty: Duty) -> Bool {
  self is :not_ready(first, ready)
    and first.first().time < ready
    and day.first_trip_tomorrow(duty.car) == first
    and duty.trips.last() is some(last)
    and last.last().station == duty.home
    and ready + day_length == last.real_arrival() + duty.turnaround
}

// This problem, which is from the day `first_seen`, is in `day` too, though perhaps at other times.
pub spec fn Problem.remains_in(self, day: Day, first_seen: Day) -> Bool {
  any other: Problem {
    other.is_in(day) and @is_like(other, day.plan.line.has_layout_of(first_seen.plan.line))
  }
}

// Lists the problems in order of time, since an early one is often the cause of later ones.
pub fn problems_of(day: Day) -> List<Problem> {
  claim every found in day.conflicts { result.has(:conflict(found)) }
  claim every trip in day.trips {
    every call in trip.calls {
      if call.is_too_fast() { result.has(:too_fast(trip.number, call)) }
    }
  }

  claim every duty in day.duties {
    every left in duty.stranded { result.has(:no_car(left)) }
  }

  // A car that doesn't get home is listed too, and nothing else is.
  claim every problem: Problem { result.has(problem) == problem.is_in(day) }

  // A day that's all clear can be run again tomorrow. No train is left on the line to meet the
  // morning's, and each car can get from its last trip to its first.
  claim if result.is_empty() {
    every trip in day.trips {
      every call in trip.calls { call.arrival < day_end and call.time < day_end }
    }
  }

  claim every duty in day.duties {
    if result.is_empty() and not duty.trips.is_empty() {
      (leaves, last) = (duty.trips[0].first(), duty.trips[duty.trips.size - 1])
      leaves.station == last.last().station
        and leaves.time + day_length >= last.real_arrival() + duty.turnaround
    }
  }

  claim every duty in day.duties {
    if result.is_empty() {
      duty.ends_at() == duty.home and not is_home_too_late(day, duty)
    }
  }

  // Whatever else is listed, a car that's home too late for either kind of morning is too.
  claim every duty in day.duties {
    if is_home_too_late(day, duty) {
      any problem in result {
        problem is :not_ready(first, _) and day.first_trip_tomorrow(duty.car) == first
      }
    }
  }

  // No other car is said not to be ready.
  claim every problem in result {
    if problem is :not_ready(first, _) {
      any duty in day.duties {
        day.first_trip_tomorrow(duty.car) == first and is_home_too_late(day, duty)
      }
    }
  }

  conflicts = day.conflicts.map(found => Problem.conflict(found))
  too_fast = day.trips.flat_map(too_fast_in)

  no_car = day.duties.flat_map(duty => duty.stranded.map(left => Problem.no_car(left)))
  overruns =
    day.trips.filter(trip => trip.latest_time() >= day_end).map(trip => Problem.overrun(trip))
  not_ready = day.duties.filter_map(duty => not_ready_in(day, duty))
  strays = day.duties.filter(duty => duty.ends_at() != duty.home)
  away = strays.map(duty => Problem.away(duty.car, duty.ends_at()))
  prove every problem in too_fast { problem.is_in(day) }
  prove every problem in no_car { problem.is_in(day) }
  prove every problem in away { problem.is_in(day) }
  prove every trip in day.trips {
    every call in trip.calls {
      if call.is_too_fast() { too_fast.has(:too_fast(trip.number, call)) }
    }
  }

  prove every duty in day.duties {
    every left in duty.stranded { no_car.has(:no_car(left)) }
  }

  prove every problem: Problem {
    not_ready.has(problem) == any duty in day.duties { problem.is_unreadiness_of(day, duty) }
  }

  today = conflicts + too_fast + no_car
  overnight = overruns + not_ready + away
  prove every problem: Problem {
    overnight.has(problem)
      == (problem is :overrun(_) | :not_ready(_, _) | :away(_, _) and problem.is_in(day))
  }

  (today + overnight).sorted_by(problem => problem.time())
}

spec fn is_home_too_late(day: Day, duty: Duty) -> Bool {
  duty.trips.last() is some(last) and last.last().station == duty.home and any first: Trip {
    day.may_begin_with(duty.car, first)
      and not last.can_arrive_by(first.first().time + day_length - duty.turnaround)
  }
}

fn not_ready_in(day: Day, duty: Duty) -> Problem? {
  claim (result is not none) == is_home_too_late(day, duty)
  claim if result is some(problem) {
    problem is :not_ready(first, _) and day.first_trip_tomorrow(duty.car) == first
  }

  claim every problem: Problem { (result == problem) == problem.is_unreadiness_of(day, duty) }

  (first, last) = (try day.first_trip_tomorrow(duty.car), try duty.trips.last())
  ready = last.car_ready_at(duty.turnaround) - day_length
  if last.last().station == duty.home and first.first().time < ready {
    Problem.not_ready(first, ready)
  } else {
    none
  }
}

fn too_fast_in(trip: Trip) -> List<Problem> {
  claim every call in trip.calls {
    if call.is_too_fast() { result.has(:too_fast(trip.number, call)) }
  }

  claim every problem in result {
    problem is :too_fast(number, call)
      and number == trip.number
      and trip.calls.has(call)
      and call.is_too_fast()
  }

  trip.calls.filter(call => call.is_too_fast()).map(call => Problem.too_fast(trip.number, call))
}

pub fn Problem.time(self) -> Int {
  match self {
    :conflict(found) => found.from()
    :too_fast(_, call) => call.time
    :no_car(left) => left.trip.first().time
    :overrun(trip) => trip.latest_time()
    :not_ready(first, _) => first.first().time
    :away(_, _) => duty.tomorrow
  }
}

// Returns the cell to look at, if the problem is about a train.
pub fn Problem.cell(self, day: Day) -> Cell? {
  match self {
    :conflict(found) => {
      :train(number) = found.first.holder else return none
      service = try day.plan.services.get(number)
      Cell { column: :train(number), station: max(found.section(), min(service.from, service.to)) }
    }
    :too_fast(number, call) => Cell { column: :train(number), station: call.station }
    :no_car(left) => start_of(left.trip)
    :overrun(trip) => start_of(trip)
    // If the morning's train isn't in this day's grid, the one that ends late is.
    :not_ready(first, _) =>
      start_of(day.trip(first.number) else try day.duty(first.car).trips.last())
    :away(_, _) => none
  }
}

fn start_of(trip: Trip) -> Cell {
  Cell { column: :train(trip.number), station: trip.first().station }
}

// A problem is still the same one if only its times have changed. Places can't be compared between
// two layouts, so there it's enough that the same trains have it.
pub fn Problem.is_like(self, other: Problem, is_same_layout: Bool) -> Bool {
  match self {
    :conflict(found) => other is :conflict(theirs)
      and (theirs.section() == found.section() or not is_same_layout)
      and theirs.involves(found.first.holder)
      and theirs.involves(found.second.holder)
    :too_fast(number, call) => other is :too_fast(theirs, their_call)
      and theirs == number
      and (their_call.station == call.station or not is_same_layout)
    :no_car(left) => other is :no_car(theirs) and theirs.trip.number == left.trip.number
    :overrun(trip) => other is :overrun(theirs) and theirs.number == trip.number
    :not_ready(first, _) => other is :not_ready(theirs, _) and theirs.car == first.car
    :away(car, _) => other is :away(theirs, _) and theirs == car
  }
}

pub fn Problem.is_solved(self, before: Day, after: Day) -> Bool {
  claim result == (@is_in(before) and not @remains_in(after, before))

  is_same_layout = after.plan.line.has_layout_of(before.plan.line)
  problems_of(before).has(self)
    and not problems_of(after).any(other => @is_like(other, is_same_layout))
}

pub data Impact {
  lost: List<Outcome>,
  gained: List<Outcome>,
  raised: List<Problem>,
  solved: List<Problem>,
}

// A connection isn't lost if it has been removed or is no longer for this day, and nor is another
// that has taken its id.
pub spec fn is_lost(id: Size, before: Day, after: Day) -> Bool {
  before.keeps(id)
    and after.plan.connections.get(id)?.name == before.plan.connections.get(id)?.name
    and after.misses(id)
}

pub spec fn raises_nothing(before: Day, after: Day) -> Bool {
  every problem: Problem {
    if problem.is_in(after) { problem.remains_in(before, after) }
  }
}

// Looks at just the train, time or car that the problem is about, and not at any list of problems.
spec fn Problem.is_put_right_in(self, day: Day) -> Bool {
  match self {
    :conflict(found) => not any still in day.conflicts {
      still.section() == found.section()
        and still.involves(found.first.holder)
        and still.involves(found.second.holder)
    }
    :too_fast(number, call) => not any trip in day.trips {
      trip.number == number
        and any now in trip.calls { now.station == call.station and now.is_too_fast() }
    }
    :no_car(left) => not any duty in day.duties { duty.strands(left.trip.number) }
    :overrun(late) => not any trip in day.trips {
      trip.number == late.number and trip.latest_time() >= day_end
    }
    :not_ready(first, _) => not any duty in day.duties {
      day.first_trip_tomorrow(duty.car)?.car == first.car and is_home_too_late(day, duty)
    }
    :away(car, _) => not any duty in day.duties { duty.car == car and duty.ends_at() != duty.home }
  }
}

pub fn Impact.new(before: Day, after: Day) -> Impact {
  claim every id: Size {
    (any lost in result.lost { lost.id == id }) == is_lost(id, before, after)
  }

  claim every lost in result.lost { after.outcomes.has(lost) }

  // What an edit gains is what undoing it would lose.
  claim every id: Size {
    (any gained in result.gained { gained.id == id }) == is_lost(id, after, before)
  }

  claim every gained in result.gained { before.outcomes.has(gained) }

  // What's named as lost really was kept before, and what's named as restored really is kept now.
  claim every lost in result.lost {
    any was in before.outcomes {
      was.is_kept() and was.connection.name == lost.connection.name
    }
  }

  claim every gained in result.gained {
    any now in after.outcomes {
      now.is_kept() and now.connection.name == gained.connection.name
    }
  }

  // A problem is solved only once it has gone, and is raised only if it's new.
  claim every problem: Problem {
    result.solved.has(problem) == (problem.is_in(before) and not problem.remains_in(after, before))
  }

  claim every problem: Problem {
    result.raised.has(problem) == (problem.is_in(after) and not problem.remains_in(before, after))
  }

  // Two trains aren't said to be parted while they still conflict in the same place. If stations
  // have come or gone, any section may be that place.
  claim every found in before.conflicts {
    every still in after.conflicts {
      if still.involves(found.first.holder)
          and still.involves(found.second.holder)
          and (still.section() == found.section()
            or before.plan.line.last() != after.plan.line.last()) {
        not result.solved.has(:conflict(found))
      }
    }
  }

  // Putting one problem right counts as solving it, even if another of its kind remains.
  claim every problem: Problem {
    if problem.is_in(before)
        and problem.is_put_right_in(after)
        and after.plan.line.has_layout_of(before.plan.line) {
      result.solved.has(problem)
    }
  }

  (earlier, later) = (problems_of(before), problems_of(after))
  prove every problem in earlier {
    if problem.is_put_right_in(after) {
      not any other in later { problem.is_like(other, true) }
    }
  }

  is_same_layout = after.plan.line.has_layout_of(before.plan.line)
  Impact {
    lost: connection.lost(before.outcomes, after.outcomes),
    gained: connection.lost(after.outcomes, before.outcomes),
    raised: later.filter(
      problem => not earlier.any(other => problem.is_like(other, is_same_layout))
    ),
    solved: earlier.filter(
      problem => not later.any(other => problem.is_like(other, is_same_layout))
    ),
  }
}
