// A service is what the scheduler has typed in one column of the grid.
import json { Json }
import ./clock { Minute, day_end, day_start }
import ./days { Days }

pub table Car | letter: Str {
  a           | "A"
  b           | "B"
}

pub Car is Json

pub fn Car.other(self) -> Car {
  if self == :a { :b } else { :a }
}

// Down trains leave the junction, and up trains run toward it.
pub type Direction = down | up

// `typed` has the scheduler's times by station. Each is a departure, except the one at `to`.
pub data Service is Json {
  car: Car,
  from: Size,
  to: Size,
  typed: Map<Size, Minute>,
  days: Days = :every_day,
}
  where from != to
    and typed.has(from)
    and typed.all((station, _) => min(from, to) <= station <= max(from, to))

pub fn Service.new(
  car: Car,
  from: Size,
  to: Size,
  start: Minute,
  days: Days = :every_day,
) -> Service {
  var typed = Map<Size, Minute>()
  typed[from] = start
  Service { car, from, to, typed, days }
}

pub fn Service.direction(self) -> Direction {
  if @from < @to { :down } else { :up }
}

pub fn Service.start(self) -> Minute { @typed[@from] }

pub fn Service.leg_count(self) -> Size { (@to - @from).abs() }

pub fn Service.station_after(self, legs: Size) -> Size {
  require legs <= @leg_count()

  if @from < @to { @from + legs } else { @from - legs }
}

pub fn Service.calls_at(self, station: Size) -> Bool {
  min(@from, @to) <= station <= max(@from, @to)
}

// A time that's typed beyond either end of the service extends it to that station.
pub fn Service.with_time(self, station: Size, time: Minute) -> Service {
  claim result.calls_at(station) and result.typed.get(station) == time
  claim result.direction() == @direction() and result.car == @car and result.days == @days
  claim [@from, station].has(result.from) and [@to, station].has(result.to)
  claim every other: Size {
    (other == station or result.typed.get(other) == @typed.get(other))
      and if @calls_at(other) { result.calls_at(other) }
  }

  var typed = @typed
  typed[station] = time
  match @direction() {
    :down => Service { ..self, from: min(@from, station), to: max(@to, station), typed }
    :up => Service { ..self, from: max(@from, station), to: min(@to, station), typed }
  }
}

// Returns none for the first departure, since there's nothing to fill that in from.
pub fn Service.without_time(self, station: Size) -> Service? {
  claim (result is none) == (station == @from)
  claim if result is some(cleared) {
    (cleared.car, cleared.days, cleared.from, cleared.to) == (@car, @days, @from, @to)
      and every other: Size {
        cleared.typed.get(other) == if other == station { none } else { @typed.get(other) }
      }
  }

  if station == @from { return none }
  Service { ..self, typed: @typed.filter((other, _) => other != station) }
}

// Moves every typed time together. Returns none if one would fall outside the railway's day.
pub fn Service.shifted(self, minutes: Int) -> Service? {
  claim (result is not none) == every _, time in @typed { day_start <= time + minutes < day_end }
  claim if result is some(moved) {
    (moved.car, moved.days, moved.from, moved.to) == (@car, @days, @from, @to)
      and every station: Size {
        moved.typed.has(station) == @typed.has(station)
          and if @typed.has(station) { moved.typed[station] == @typed[station] + minutes }
      }
  }

  var typed = @typed
  for station, time in @typed {
    invariant every other: Size { typed.has(other) == @typed.has(other) }
    invariant every done, was in @typed { _rest.has(done) or typed[done] == was + minutes }

    typed[station] = try Minute.of(time + minutes)
  }

  Service { ..self, typed }
}

fn Service.passes_through(self, station: Size) -> Bool {
  min(@from, @to) < station < max(@from, @to)
}

// Says whether `one` comes before `other` in the direction of travel.
spec fn Service.reaches_first(self, one: Size, other: Size) -> Bool {
  if @from < @to { one < other } else { one > other }
}

// Cuts off the part before a station on the way, which the train then leaves at `time`.
pub fn Service.starting_at(self, station: Size, time: Int) -> Service? {
  claim (result is not none)
    == (@reaches_first(@from, station)
      and @reaches_first(station, @to)
      and day_start <= time < day_end)
  claim if result is some(cut) {
    (cut.car, cut.days, cut.from, cut.to) == (@car, @days, station, @to) and cut.start() == time
  }

  // Every time that was typed further on stays, and no other appears.
  claim if result is some(cut) {
    every other: Size {
      other == station
        or cut.typed.get(other)
          == if @reaches_first(station, other) { @typed.get(other) } else { none }
    }
  }

  if not @passes_through(station) { return none }
  var typed = @typed.filter((other, _) => min(station, @to) <= other <= max(station, @to))
  typed[station] = try Minute.of(time)
  Service { ..self, from: station, typed }
}

// Cuts off the part after a station on the way. A departure that was typed there goes too, or it
// would be taken for the arrival.
pub fn Service.ending_at(self, station: Size) -> Service? {
  claim (result is not none) == (@reaches_first(@from, station) and @reaches_first(station, @to))
  claim if result is some(cut) {
    (cut.car, cut.days, cut.from, cut.to) == (@car, @days, @from, station)
  }

  // Every time that was typed earlier stays, and no other appears.
  claim if result is some(cut) {
    every other: Size {
      cut.typed.get(other) == if @reaches_first(other, station) { @typed.get(other) } else { none }
    }
  }

  if not @passes_through(station) { return none }
  typed = @typed.filter(
    (other, _) => other != station and min(@from, station) <= other <= max(@from, station)
  )
  Service { ..self, to: station, typed }
}
