// The edits that can be made to one train, by the buttons below the grid or by a drag.
import ./clock { Minute, day_end }
import ./days { Days }
import ./plan { Plan }
import ./service { Car, Service }
import ./trip { Trip, fill_in }

pub type Edit =
  | shift(number: Size, minutes: Int)
  | use_car(number: Size, car: Car)
  | start_at(number: Size, station: Size)
  | end_at(number: Size, station: Size)
  | add_return(number: Size)
  | delete(number: Size)
  | set_days(number: Size, days: Days)
  | split(number: Size)

// Returns none if it can't be made to this plan.
pub fn Edit.applied_to(self, plan: Plan) -> Plan? {
  match self {
    :shift(number, minutes) => plan.with_shift(number, minutes)
    :use_car(number, car) => plan.with_car(number, car)
    :start_at(number, station) => {
      call = try trip_of(plan, number)?.call_at(station)
      plan.changing(number, it => it.starting_at(station, call.time))
    }
    :end_at(number, station) => plan.changing(number, it => it.ending_at(station))
    :add_return(number) => with_return_of(plan, try trip_of(plan, number))
    :delete(number) => plan.without_service(number)
    :set_days(number, days) => plan.with_days(number, days)
    :split(number) => plan.with_split(number)
  }
}

// A train has the same times on all of its days.
fn trip_of(plan: Plan, number: Size) -> Trip? {
  fill_in(plan.line, number, try plan.services.get(number))
}

// Returns the plan with a trip that takes this one's car straight back, on the same days.
pub fn with_return_of(plan: Plan, trip: Trip) -> Plan? {
  require plan.services.has(trip.number)

  // It leaves in the first minute that the car could, and is refused only if that's out of the day.
  claim every start: Minute {
    if trip.can_arrive_by(start - plan.line.turnaround)
        and not trip.can_arrive_by(start - plan.line.turnaround - 1) {
      result is some(next) and any back: Service {
        next.adds(plan, back)
          and (back.car, back.from, back.to)
            == (trip.car, trip.last().station, trip.first().station)
          and back.start() == start
          and back.days == plan.services[trip.number].days
      }
    }
  }

  claim if result is not none { trip.can_arrive_by(day_end - 1 - plan.line.turnaround) }

  start = try Minute.of(trip.car_ready_at(plan.line.turnaround))
  days = plan.services[trip.number].days
  plan.with_new_service(
    Service(trip.car, trip.last().station, trip.first().station, start, days: days)
  )
}
