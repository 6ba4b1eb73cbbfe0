// An edit that's being tried, which the page shows before it's saved.
import ../rules/both_days { BothDays }
import ../rules/entry { Column }
import ../rules/plan { Plan }
import ../rules/trip { Trip }
import ./timetable
import ./typing

// An offer lapses as soon as the plan that it was made from has changed.
data Offer { plan: Plan, revision: Int }

var offered: Offer? = none

live trial: Plan? = match typing.reading {
  :accepted(next) => next
  :refused(_) => none
  :idle => if @offered is some(it) and it.revision == timetable.revision { it.plan } else { none }
}

pub live is_trying = @trial is not none
pub live both = if @trial is some(next) { BothDays(next) } else { timetable.both }
pub live shown = @both.on(timetable.day_shown)

pub fn offer(next: Plan?) {
  @offered = next.map(plan => Offer { plan, revision: timetable.revision })
}

pub fn withdraw() { @offered = none }

// A train that would be added is shown in the blank column for its direction.
pub fn trip_in(column: Column) -> Trip? {
  match column {
    :train(number) => @shown.trip(number)
    :blank(direction) => @shown.trips.first_where(trip => {
      trip.direction() == direction and not timetable.today.plan.services.has(trip.number)
    })
  }
}
