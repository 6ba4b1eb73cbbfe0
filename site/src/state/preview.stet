// The timetable as the page draws it, with what's being typed and tried before that's saved.
import ../rules/both_days { BothDays }
import ../rules/entry { Column }
import ../rules/plan { Plan }
import ../rules/request { Request }
import ../rules/trip { Trip }
import ./screen
import ./timetable
import ./trial
import ./typing { Draft }

live edited: Plan? = if trial.request is some(request) { plan_after(request) } else { none }

// This is slow to work out, so it's kept for the next time that it's wanted.
live with_waits = Request.add_waits.applied_to(typing.as_typed)

pub live is_trying = @edited is not none or typing.reading is :accepted(_)

live as_tried = if @edited is some(next) { BothDays(next) } else { typing.as_typed }

// A print has only what's saved, so the views draw unsaved times and text from these two alone.
pub live as_drawn = if screen.is_printing { timetable.as_saved } else { @as_tried }
pub live draft_as_drawn: Draft? = if screen.is_printing { none } else { typing.draft }

pub live day_as_drawn = @as_drawn.on(timetable.day_shown)

// An edit follows the time that's being typed. Returns none if that time rules it out.
pub fn plan_after(request: Request) -> Plan? {
  if request is :add_waits { return @with_waits }
  request.applied_to(typing.as_typed)
}

// Saves just what a preview of the edit shows. A typed time is a step of its own to undo.
pub fn make(request: Request) {
  (before, next) = (copy timetable.plan, plan_after(request))

  // The time is refused if another tab has got in first, and then so is the edit.
  if not typing.leave() { return }
  timetable.commit(next else return, since: before)
}

// A train that would be added is shown in the blank column for its direction.
pub fn trip_in(column: Column) -> Trip? {
  match column {
    :train(number) => @day_as_drawn.trip(number)
    :blank(direction) => @day_as_drawn.trips.first_where(trip => {
      trip.direction() == direction and not timetable.plan.services.has(trip.number)
    })
  }
}
