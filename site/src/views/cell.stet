import ../rules/clock
import ../rules/trip { Trip }
import ../state/timetable

pub view TimeCell(trip: Trip, station: Size) {
  live call = trip.call_at(station)

  <td
    class.typed={@call?.is_typed else false}
    class.too-fast={@call?.is_too_fast() else false}
    class.conflict={timetable.today.is_in_conflict(trip, station)}
    class.passes={timetable.today.passed_at(trip, station) is not none}
  >
    if @call is some(call) { {clock.show(call.time)} }
  </td>
}
