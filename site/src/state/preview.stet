// An edit that's being tried, which the page shows before it's saved.
import ../rules/day { Day }
import ../rules/entry { Column }
import ../rules/plan { Plan }
import ../rules/trip { Trip }
import ./timetable
import ./typing

live trial: Plan? = if typing.reading is :accepted(next) { next } else { none }

pub live shown = if @trial is some(next) { Day(next) } else { timetable.today }

// A train that would be added is shown in the blank column for its direction.
pub fn trip_in(column: Column) -> Trip? {
  match column {
    :train(number) => @shown.trip(number)
    :blank(direction) => @shown.trips.first_where(trip => {
      trip.direction() == direction and not timetable.today.plan.services.has(trip.number)
    })
  }
}
