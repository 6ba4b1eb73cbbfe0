// The journeys that people depend on, and whether a timetable keeps them.
import json { Json }
import ./clock { Minute }
import ./days { Days }
import ./line { Minutes, Name }
import ./trip { Call, Trip }

// Where the time is a deadline, people must arrive by it. Otherwise they set off after it.
pub table Kind  | is_school: Bool | is_deadline: Bool {
  to_mainline   | false           | true
  from_mainline | false           | false
  to_school     | true            | true
  from_school   | true            | false
}

pub Kind is Json

// `time` is that of the mainline train or the school bell, which is `walk` minutes from our
// platform.
pub data Connection is Json {
  name: Name,
  kind: Kind,
  from: Size,
  to: Size,
  time: Minute,
  walk: Minutes,
  longest_wait: Minutes,
  days: Days = :every_day,
} where from != to

// This is a train that goes the right way. `time` is its arrival for a deadline, and otherwise its
// departure. `spare` is negative if there isn't time for the walk.
pub data Ride { number: Size, time: Int, spare: Int }

pub type Verdict = kept(Ride) | cannot_run(Ride) | missed(nearest: Ride) | no_train

// People can board at call `i` of the trip, and get off at call `j`.
spec fn Connection.can_ride(self, trip: Trip, i: Int, j: Int) -> Bool {
  0 <= i < j < trip.calls.size and trip.calls[i].station == @from and trip.calls[j].station == @to
}

// This is how long people wait, apart from the walk.
spec fn Connection.wait(self, boards: Call, alights: Call) -> Int {
  match @kind {
    :to_mainline | :to_school => @time - (alights.arrival + @walk)
    :from_mainline | :from_school => boards.time - (@time + @walk)
  }
}

spec fn Connection.is_on_route_of(self, trip: Trip) -> Bool {
  any j in 0..trip.calls.size {
    any i in 0..j { @can_ride(trip, i, j) }
  }
}

pub spec fn Connection.is_served_by(self, trip: Trip) -> Bool {
  any j, alights in trip.calls {
    any i, boards in trip.calls {
      @can_ride(trip, i, j) and 0 <= @wait(boards, alights) <= @longest_wait
    }
  }
}

fn Connection.ride_on(self, trip: Trip) -> Ride? {
  // Nobody is promised a train that skips their station, goes the wrong way or leaves no time to
  // walk. This follows from the claims below, and stays because it pins down `can_ride` and `wait`.
  claim if result is some(ride) and ride.spare >= 0 {
    any j, alights in trip.calls {
      any i, boards in trip.calls {
        i < j
          and boards.station == @from
          and alights.station == @to
          and if @kind.is_deadline {
            alights.arrival + @walk <= @time
          } else {
            @time + @walk <= boards.time
          }
      }
    }
  }

  // Nor is a train that goes their way overlooked, and the ride has that train's own times.
  claim (result is not none) == @is_on_route_of(trip)
  claim every j, alights in trip.calls {
    every i, boards in trip.calls {
      if @can_ride(trip, i, j) {
        result is some(ride)
          and ride.number == trip.number
          and ride.spare == @wait(boards, alights)
          and ride.time == if @kind.is_deadline { alights.arrival } else { boards.time }
      }
    }
  }

  claim (result is some(ride) and @suits(ride)) == @is_served_by(trip)

  boards = try trip.calls.find_where(call => call.station == @from)
  alights = try trip.calls.find_where(call => call.station == @to)
  if alights < boards { return none }
  time = if @kind.is_deadline { trip.calls[alights].arrival } else { trip.calls[boards].time }
  gap = if @kind.is_deadline { @time - time } else { time - @time }
  Ride { number: trip.number, time, spare: gap - @walk }
}

fn Connection.suits(self, ride: Ride) -> Bool { 0 <= ride.spare <= @longest_wait }

fn Connection.best_ride(self, trips: [Trip]) -> Ride? {
  claim (result is not none) == any trip in trips { @ride_on(trip) is some(ride) and @suits(ride) }

  trips.filter_map(trip => @ride_on(trip)).filter(ride => @suits(ride)).min_by(ride => ride.spare)
}

// `running` has those of the `planned` trips that have a car and can keep their times.
pub fn Connection.judge(self, planned: [Trip], running: [Trip]) -> Verdict {
  // Each verdict is given just when it's true of the trains' own calls.
  claim (result is :kept(_)) == any trip in running { @is_served_by(trip) }
  claim if result is not :kept(_) {
    (result is :cannot_run(_)) == (any trip in planned { @is_served_by(trip) })
      and (result is :no_train) == every trip in planned { not @is_on_route_of(trip) }
  }

  // The train that's named is one that keeps it.
  claim if result is :kept(ride) {
    any trip in running { @is_served_by(trip) and @ride_on(trip) == ride }
  }

  if @best_ride(running) is some(ride) { return :kept(ride) }
  if @best_ride(planned) is some(ride) { return :cannot_run(ride) }
  rides = planned.filter_map(trip => @ride_on(trip))
  nearest = rides.min_by(ride => max(-ride.spare, ride.spare - @longest_wait)) else return :no_train
  :missed(nearest)
}

pub data Outcome { key id: Size, connection: Connection, verdict: Verdict }

pub fn Outcome.is_kept(self) -> Bool { @verdict is :kept(_) }

// Every timetable numbers its connections from 1, so an id alone may be another file's.
fn Outcome.is_for_same(self, other: Outcome) -> Bool {
  @id == other.id and @connection.name == other.connection.name
}

// To find what a change gains, swap the arguments.
pub fn lost(before: [Outcome], after: [Outcome]) -> List<Outcome> {
  claim every now: Outcome {
    result.has(now)
      == (after.has(now)
        and not now.is_kept()
        and any was in before { was.is_for_same(now) and was.is_kept() })
  }

  after.filter(
    now => not now.is_kept() and before.any(was => was.is_for_same(now) and was.is_kept())
  )
}
