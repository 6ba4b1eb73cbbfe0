// A trip is a service with all of its times filled in.
import ./line { Line }
import ./service { Car, Direction, Service }

// `time` is what the grid shows, which is the departure, or at the last call the arrival.
// `earliest` is the soonest that this could be, given when the train left the station before.
pub data Call { station: Size, arrival: Int, time: Int, earliest: Int, is_typed: Bool }

pub fn Call.is_too_fast(self) -> Bool { @time < @earliest }

pub type Trip { pub readonly number: Size, pub readonly car: Car, pub readonly calls: List<Call> }
  where calls.size >= 2
  // It calls at no station twice.
  claim every j in 0..@calls.size {
    every i in 0..j { @calls[i].station != @calls[j].station }
  }
  // It's shown to arrive at its last time, unless that's too soon after the one before.
  claim @last().arrival == max(@last().time, @last().earliest)

pub fn Trip.first(self) -> Call { @calls[0] }

pub fn Trip.last(self) -> Call { @calls[@calls.size - 1] }

// Of two trips that leave together, the one with the lower number counts as the earlier.
pub spec fn Trip.leaves_before(self, other: Trip) -> Bool {
  @first().time < other.first().time
    or (@first().time == other.first().time and @number < other.number)
}

pub spec fn are_in_order(trips: [Trip]) -> Bool {
  every j in 0..trips.size {
    every i in 0..j { not trips[j].leaves_before(trips[i]) }
  }
}

pub fn Trip.direction(self) -> Direction {
  if @first().station < @last().station { :down } else { :up }
}

pub fn Trip.call_at(self, station: Size) -> Call? {
  claim every call: Call {
    (result == call) == (@calls.has(call) and call.station == station)
  }

  @calls.first_where(call => call.station == station)
}

pub fn Trip.is_too_fast(self) -> Bool { @calls.any(call => call.is_too_fast()) }

// After an impossible time, this may be later than the last arrival.
pub fn Trip.latest_time(self) -> Int {
  claim every call in @calls { call.arrival <= result and call.time <= result }
  claim any call in @calls { call.arrival == result or call.time == result }

  @calls.map(call => max(call.arrival, call.time)).max() else panic("a trip has calls")
}

// Adds up the runs and stops from the first call to this one.
spec fn Trip.minutes_to(self, leg: Int) -> Int {
  require 0 <= leg < @calls.size

  if leg == 0 {
    0
  } else {
    @minutes_to(leg - 1) + @calls[leg].earliest - @calls[leg - 1].time
  }
}

// A train leaves no station before the time shown, and then needs every run and stop that's left.
pub spec fn Trip.can_arrive_by(self, time: Int) -> Bool {
  every leg, call in @calls {
    call.time + @minutes_to(@calls.size - 1) - @minutes_to(leg) <= time
  }
}

// When the train could really be in. At each station it keeps the time shown if it can, and is
// otherwise as early as its runs and stops allow. A car's readiness goes by this.
pub fn Trip.real_arrival(self) -> Int {
  claim every time: Int { @can_arrive_by(time) == (result <= time) }
  claim result >= @last().arrival
  claim if not @is_too_fast() { result == @last().arrival }

  var reached = @first().time
  for leg in 1..@calls.size {
    invariant every done in 0..leg {
      @calls[done].time + @minutes_to(leg - 1) - @minutes_to(done) <= reached
    }

    invariant any done in 0..leg {
      @calls[done].time + @minutes_to(leg - 1) - @minutes_to(done) == reached
    }

    invariant if not @is_too_fast() { reached == @calls[leg - 1].time }

    needed = @calls[leg].earliest - @calls[leg - 1].time
    reached = max(@calls[leg].time, reached + needed)
  }

  reached
}

// When this trip's car could leave on another, once it's really in and has turned round.
pub fn Trip.car_ready_at(self, turnaround: Size) -> Int { @real_arrival() + turnaround }

// The least time between two neighboring cells of a column is the run and then the stop.
spec fn minutes_needed(line: Line, service: Service, leg: Size) -> Int {
  require 1 <= leg <= service.leg_count()
  require service.from < line.stations.size and service.to < line.stations.size

  (before, here) = (service.station_after(leg - 1), service.station_after(leg))
  line.stations[max(before, here)].run
    + if here == service.to { 0 } else { line.stations[here].stop }
}

pub fn fill_in(line: Line, number: Size, service: Service) -> Trip {
  require service.from < line.stations.size and service.to < line.stations.size
  claim result.number == number and result.car == service.car
  claim result.calls.size == service.leg_count() + 1
  claim every leg, call in result.calls { call.station == service.station_after(leg) }

  // It runs between the service's two ends, and skips no station.
  claim result.first().station == service.from and result.last().station == service.to
  claim every leg in 1..result.calls.size {
    (result.calls[leg].station - result.calls[leg - 1].station).abs() == 1
  }

  // Typed times stay fixed.
  claim every call in result.calls {
    call.is_typed == service.typed.has(call.station)
      and if call.is_typed { call.time == service.typed[call.station] }
  }

  // Each other time follows from the one before it, and just the impossible times are marked.
  claim every leg in 1..result.calls.size {
    call = result.calls[leg]
    allowed = call.time - result.calls[leg - 1].time
    (call.is_typed or allowed == minutes_needed(line, service, leg))
      and call.is_too_fast() == (allowed < minutes_needed(line, service, leg))
      and call.earliest == result.calls[leg - 1].time + minutes_needed(line, service, leg)
  }

  // No train arrives before it has left, and none leaves before it has arrived without a mark.
  claim every leg in 1..result.calls.size {
    call = result.calls[leg]
    result.calls[leg - 1].time < call.arrival and (call.arrival <= call.time or call.is_too_fast())
  }

  // Conflicts and connections go by the arrival, which is one run after the departure before it.
  // Only a time that's typed at the last station can make it later.
  claim result.calls[0].arrival == result.calls[0].time and not result.calls[0].is_too_fast()
  claim every leg in 1..result.calls.size {
    (left, call) = (result.calls[leg - 1], result.calls[leg])
    reached = left.time + line.stations[max(left.station, call.station)].run
    call.arrival == if call.station == service.to { max(reached, call.time) } else { reached }
  }

  start = service.start()
  var calls: List<Call> = [
    Call { station: service.from, arrival: start, time: start, earliest: start, is_typed: true },
  ]
  for leg in 1..=service.leg_count() {
    calls.push(next_call(line, service, calls[leg - 1], service.station_after(leg)))
  }

  Trip { number, car: service.car, calls }
}

fn next_call(line: Line, service: Service, previous: Call, station: Size) -> Call {
  is_last = station == service.to
  reached = previous.time + line.stations[max(previous.station, station)].run
  earliest = if is_last { reached } else { reached + line.stations[station].stop }
  is_typed = service.typed.has(station)
  time: Int = if is_typed { service.typed[station] } else { earliest }

  // A typed arrival can slow a train down, but typing can't get it off the track any sooner.
  arrival = if is_last { max(reached, time) } else { reached }
  Call { station, arrival, time, earliest, is_typed }
}
