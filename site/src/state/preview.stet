// An edit that's being tried, which the page shows before it's saved.
import ../rules/both_days { BothDays }
import ../rules/entry { Column }
import ../rules/plan { Plan }
import ../rules/request { Request }
import ../rules/trip { Trip }
import ./screen
import ./timetable
import ./typing

// An offer lapses as soon as the plan that it was made for has changed.
data Offer { request: Request, revision: Int }

var offered: Offer? = none

// This is the edit of the button that's under the pointer, even if the pointer is at rest.
pub var pointed: Request? = none

// A time that's being typed is previewed anyway, so that has to include whatever a click would add.
live tried: Request? = if typing.draft is not none {
  @pointed
} else if @offered is some(it) and it.revision == timetable.revision {
  it.request
} else {
  none
}

live edited: Plan? = if @tried is some(request) { plan_after(request) } else { none }

// This is slow to work out, so it's kept for the next time that it's wanted.
live with_waits = Request.add_waits.applied_to(typing.as_typed)

pub live is_trying = @edited is not none or typing.reading is :accepted(_)

live as_tried = if @edited is some(next) { BothDays(next) } else { typing.as_typed }

// A print has only what's saved.
pub live as_drawn = if screen.is_printing { timetable.as_saved } else { @as_tried }
pub live day_as_drawn = @as_drawn.on(timetable.day_shown)

// An edit follows the time that's being typed. Returns none if that time rules it out.
pub fn plan_after(request: Request) -> Plan? {
  if request is :add_waits { return @with_waits }
  request.applied_to(typing.as_typed)
}

// Saves just what a preview of the edit shows. A typed time is a step of its own to undo.
pub fn make(request: Request) {
  (before, typed) = (copy timetable.plan, copy typing.as_typed.plan())
  next = plan_after(request)
  typing.leave()

  // The time is refused if another tab has got in first, and then so is the edit.
  if timetable.plan != typed { return }
  timetable.commit(next else return, since: before)
}

pub fn offer(request: Request?) {
  @offered = request.map(it => Offer { request: it, revision: timetable.revision })
}

pub fn withdraw() { @offered = none }

pub fn point_at(request: Request) { @pointed = request }

pub fn point_away() {
  @pointed = none
  withdraw()
}

// A train that would be added is shown in the blank column for its direction.
pub fn trip_in(column: Column) -> Trip? {
  match column {
    :train(number) => @day_as_drawn.trip(number)
    :blank(direction) => @day_as_drawn.trips.first_where(trip => {
      trip.direction() == direction and not timetable.plan.services.has(trip.number)
    })
  }
}
