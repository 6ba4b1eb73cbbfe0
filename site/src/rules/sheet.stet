// The timetable as plain rows, for a spreadsheet.
import ./clock
import ./day { Day }
import ./trip { Trip }
import ./words

pub fn rows_of(day: Day) -> List<List<Text>> {
  var rows: List<List<Text>> = [
    row(day, "Train", trip => words.train(trip.number)),
    row(day, "Car", trip => if day.duty(trip.car).works(trip.number) {
      trip.car.letter
    } else {
      "None"
    }),
  ]
  for position, station in day.plan.line.stations {
    rows.push(
      row(
        day,
        station.name,
        trip => trip.call_at(position).map(call => clock.show(call.time)) else "",
      )
    )
  }

  rows
}

fn row(day: Day, heading: Text, cell: fn(Trip) -> Text) -> List<Text> {
  var cells = day.trips.map(cell)
  cells.insert(0, heading)
  cells
}
