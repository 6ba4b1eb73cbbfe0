// The train diagram's geometry. Time runs across it, and distance runs down.
import ../rules/day { Day }
import ../rules/line { Line }
import ../rules/trip { Trip }

pub const left = 96.0
const right_margin = 24.0
const top = 32.0
const usual_depth = 184.0
const least_gap = 14.0
const label_width = 40.0

pub table Period | label: Str {
  whole          | "All day"
  morning        | "Morning"
  midday         | "Midday"
  evening        | "Evening"
}

pub data Chart { width: F64, first_hour: Int, last_hour: Int, rows: List<F64> }

pub fn Chart.new(day: Day, period: Period, width: F64) -> Chart {
  times = day.trips.flat_map(trip => trip.calls.map(call => call.time))
    + day.outcomes.map(outcome => Int(outcome.connection.time))

  // The half hour before the first train leaves room for its number.
  opens = min(6, ((times.min() else (6 * 60)) - 30) / 60)
  closes = max(21, (times.max() else 0).ceil_div(60))
  (first_hour, last_hour) = match period {
    :whole => (opens, closes)
    :morning => (opens, 11)
    :midday => (10, 16)
    :evening => (15, closes)
  }

  Chart { width, first_hour, last_hour, rows: rows_for(day.plan.line) }
}

// Stations are spaced by running time, so far as their names have room.
fn rows_for(line: Line) -> List<F64> {
  total = line.stations[1..].sum(station => Int(station.run))
  var rows: List<F64> = [top]
  for previous, station in line.stations[1..] {
    rows.push(
      rows[previous] + max(least_gap, (usual_depth * F64(station.run) / F64(total)).round())
    )
  }

  rows
}

pub fn Chart.span(self) -> F64 { @width - left - right_margin }

pub fn Chart.per_minute(self) -> F64 { @span() / F64((@last_hour - @first_hour) * 60) }

pub fn Chart.hours_between_labels(self) -> Int {
  (label_width / (60.0 * @per_minute())).ceil().to_int_clamped(1, 24)
}

pub fn Chart.x(self, time: Int) -> F64 { left + F64(time - @first_hour * 60) * @per_minute() }

pub fn Chart.y(self, station: Size) -> F64 { @rows[station] }

pub fn Chart.height(self) -> F64 { @rows[@rows.size - 1] + 16.0 }

pub fn Chart.point(self, time: Int, station: Size) -> Text {
  "{@x(time).to_fixed(1)},{@y(station).to_fixed(0)}"
}

// A trip is drawn as it's typed, so one that's too fast has a stretch that's too steep.
pub fn Chart.points(self, trip: Trip) -> Text {
  trip.calls
    .map(
      call => "{@point(min(call.arrival, call.time), call.station)} {@point(call.time, call.station)}"
    )
    .join(" ")
}
