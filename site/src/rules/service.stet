// A service is what the scheduler has typed in one column of the grid.
import json { Json }
import ./clock { Minute }

pub table Car | letter: Str {
  a           | "A"
  b           | "B"
}

pub Car is Json

pub fn Car.other(self) -> Car {
  if self == :a { :b } else { :a }
}

// Down trains leave the junction, and up trains run toward it.
pub type Direction = down | up

// `typed` has the scheduler's times by station. Each is a departure, except the one at `to`.
pub data Service is Json { car: Car, from: Size, to: Size, typed: Map<Size, Minute> }
  where from != to and typed.has(from)

pub fn Service.new(car: Car, from: Size, to: Size, start: Minute) -> Service {
  var typed = Map<Size, Minute>()
  typed[from] = start
  Service { car, from, to, typed }
}

pub fn Service.direction(self) -> Direction {
  if @from < @to { :down } else { :up }
}

pub fn Service.start(self) -> Minute { @typed[@from] }

pub fn Service.leg_count(self) -> Size { (@to - @from).abs() }

pub fn Service.station_after(self, legs: Size) -> Size {
  require legs <= @leg_count()

  if @from < @to { @from + legs } else { @from - legs }
}
