// One day's timetable as plain rows, for a spreadsheet.
import ./clock
import ./day { Day }
import ./trip { Trip }
import ./words

pub fn rows_of(day: Day) -> List<List<Text>> {
  var rows: List<List<Text>> = [
    [day.kind.label],
    row(day, "Train", trip => words.train(trip.number)),
    row(day, "Car", trip => car_of(day, trip)),
  ]
  for position, station in day.plan.line.stations {
    rows.push(row(day, station.name, trip => time_at(trip, position)))
  }

  rows
}

fn row(day: Day, heading: Text, cell: fn(Trip) -> Text) -> List<Text> {
  var cells = day.trips.map(cell)
  cells.insert(0, heading)
  cells
}

fn car_of(day: Day, trip: Trip) -> Text {
  if day.duty(trip.car).works(trip.number) { trip.car.letter } else { "None" }
}

fn time_at(trip: Trip, station: Size) -> Text {
  trip.call_at(station).map(call => clock.show(call.time)) else ""
}
