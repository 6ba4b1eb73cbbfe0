// What it means to type some text in a cell of the grid.
import ./clock { Minute }
import ./day { Day }
import ./plan { Plan }
import ./service { Car, Direction, Service }

// The grid ends with a blank column for each direction, where a typed time starts a new train.
pub type Column = train(number: Size) | blank(Direction)

pub data Cell { column: Column, station: Size }

pub table Refusal | message: Str {
  not_a_time      | "Type a time such as 7:05 or 705."
  needs_a_start   | "A train needs its first departure. Start it elsewhere, or delete it."
  nowhere_to_go   | "The line ends there. Use the new column for the other direction."
  train_is_gone   | "That train has been deleted."
}

// Returns the plan as it would be with this text in the cell. Blank text lets the time fill in.
pub fn enter(day: Day, cell: Cell, text: Str) -> Plan {
  // Typing in a train's cell sets or clears that time, and no other.
  claim if succeeds and cell.column is :train(number) {
    result.differs_only_in_train(day.plan, number) and every station: Size {
      result.typed_at(number, station)
        == if station != cell.station {
          day.plan.typed_at(number, station)
        } else if text.is_blank() {
          none
        } else {
          clock.parse(text)
        }
    }
  }

  // A time is accepted however impossible it is, since it's then marked.
  claim if cell.column is :train(number) and day.plan.services.has(number) {
    succeeds
      == if text.is_blank() {
        cell.station != day.plan.services[number].from
      } else {
        clock.parse(text) is not none
      }
  }

  // Typing never gives a train to the other car, changes its days, or turns it round.
  claim if succeeds and cell.column is :train(number) {
    result.services.get(number)?.car == day.plan.services.get(number)?.car
      and result.services.get(number)?.days == day.plan.services.get(number)?.days
      and result.services.get(number)?.direction() == day.plan.services.get(number)?.direction()
  }

  // A time in a blank column starts one train for every day, from that station at that time.
  claim if succeeds and cell.column is :blank(direction) and not text.is_blank() {
    any service: Service {
      result.adds(day.plan, service)
        and service.days == :every_day
        and service.from == cell.station
        and service.direction() == direction
        and clock.parse(text) == service.start()
    }
  }

  // Starting a train changes no other.
  claim if succeeds and cell.column is :blank(_) {
    every number, kept in day.plan.services { result.services.get(number) == kept }
  }

  match cell.column {
    :train(number) => {
      service = day.plan.services.get(number) else fail Refusal.train_is_gone
      day.plan.with_service(number, retyped(service, cell.station, text))
    }
    :blank(_) if text.is_blank() => day.plan
    :blank(direction) => {
      terminus = if direction == :down { day.plan.line.last() } else { 0 }
      if cell.station == terminus { fail Refusal.nowhere_to_go }
      start = read_time(text)
      day.plan.with_new_service(
        Service(best_car(day, cell.station, start), cell.station, terminus, start)
      )
    }
  }
}

fn read_time(text: Str) -> Minute { clock.parse(text) else fail Refusal.not_a_time }

fn retyped(service: Service, station: Size, text: Str) -> Service {
  if text.is_blank() {
    return service.without_time(station) else fail Refusal.needs_a_start
  }

  service.with_time(station, read_time(text))
}

// A new train goes to a car that's shown standing at its station, and of two, to the one that could
// really be there first.
fn best_car(day: Day, station: Size, start: Minute) -> Car {
  stands = day.duties.flat_map(duty => duty.stands())
  waiting = stands.filter(stand => stand.station == station and stand.from <= start < stand.until)
  waiting.min_by(stand => stand.really_from)?.car else :a
}
