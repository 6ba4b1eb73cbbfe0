// A train that's being dragged along the diagram.
import ../rules/entry { Cell }
import ../rules/request { Request }
import ../rules/trip { Trip }
import ./preview
import ./timetable
import ./trial
import ./typing

// A press has to move this many pixels before it counts as a drag.
const mouse_slack = 4.0
const finger_slack = 16.0

data Grip { number: Size, pointer: Int, start_x: F64, revision: Int, minutes: Int? = none }

var grip: Grip? = none

// If the plan changes during a drag, as it does at Undo, the drag has no more effect.
live moved: Request? = if @grip is some(held)
    and held.revision == timetable.revision
    and held.minutes is some(minutes) {
  Request.edit_train(:shift(held.number, minutes))
} else {
  none
}

pub fn grab(trip: Trip, event: PointerEvent) {
  typing.leave()
  typing.visit(Cell { column: :train(trip.number), station: trip.first().station })
  @grip = Grip {
    number: trip.number,
    pointer: event.id,
    start_x: event.client_x,
    revision: timetable.revision,
  }
}

pub fn move_to(event: PointerEvent, pixels_per_minute: F64) {
  held = @grip else return
  if event.id != held.pointer { return }
  distance = event.client_x - held.start_x
  slack = if event.touch { finger_slack } else { mouse_slack }
  if held.minutes is none and distance.abs() < slack { return }
  minutes = (distance / pixels_per_minute).round().to_int() else return
  @grip = Grip { ..held, minutes }
  trial.notice(if @moved is some(request) { :drag(request) } else { :let_go })
}

pub fn release(event: PointerEvent) {
  if @grip?.pointer != event.id { return }
  if copy @moved is some(request) { preview.make(request) }
  cancel()
}

// Escape comes here too, so it also ends a button's preview.
pub fn cancel() {
  @grip = none
  trial.notice(:let_go)
}
