// The names and sentences that the page uses.
import ./card { Card }
import ./clock { day_end, day_length, show }
import ./conflict { Conflict }
import ./connection { Connection, Kind, Outcome, Ride }
import ./day { Day }
import ./days { DayKind }
import ./duty
import ./entry { Column }
import ./impact { Affected }
import ./line { Line }
import ./occupancy { Holder }
import ./plan { Plan }
import ./problem { Problem }
import ./remedy { Remedy }
import ./trip { Trip }

// The D is for diesel railcar, as in any Japanese train number.
pub fn train(number: Size) -> Text { "{number}D" }

pub fn column(heading: Column) -> Text {
  match heading {
    :train(number) => train(number)
    :blank(direction) => "New {direction.name} train"
  }
}

// This follows whatever is true of just one day, and is empty if there's no day to name.
pub fn on_day(day: DayKind?) -> Text { day.map(it => " on {it.label}") else "" }

fn holder(who: Holder) -> Text {
  match who {
    :train(number) => train(number)
    :parked(car) => "Car {car.letter} (parked)"
  }
}

pub fn problem_title(line: Line, problem: Problem) -> Text {
  match problem {
    :conflict(found) => "{holder(found.first.holder)} and {holder(found.second.holder)} conflict"
    :too_fast(number, call) => "{train(number)} is too fast to {line.name_of(call.station)}"
    :no_car(left) => "{train(left.trip.number)} has no car"
    :overrun(trip) => "{train(trip.number)} runs into the next day"
    :not_ready(first, _) => "Car {first.car.letter} isn't ready for the next day"
    :away(car, _) => "Car {car.letter} doesn't get home"
  }
}

pub fn title_with_day(card: Card) -> Text { "{card.title}{on_day(card.days().only_day())}" }

// This gives "Lost: Midday rapid", or "Lost on Holidays: Midday rapid".
pub fn affected(verb: Str, journey: Affected) -> Text {
  "{verb}{on_day(journey.day_to_name())}: {journey.connection.name}"
}

pub fn problem_detail(plan: Plan, problem: Problem) -> Text {
  line = plan.line
  match problem {
    :conflict(found) => {
      (near, far) = (line.name_of(found.section()), line.name_of(line.section_end(found.section())))
      "Both are on the single track between {near} and {far} {period(found)}."
    }
    :too_fast(_, call) =>
      "You typed {show(call.time)}, but the earliest it can manage is {show(call.earliest)}."
    :no_car(left) => {
      (start, car) = (left.trip.first(), "Car {left.trip.car.letter}")
      leaves = "It leaves {line.name_of(start.station)} at {show(start.time)}"
      if left.station == start.station {
        "{leaves}, but {car} isn't ready until {show(left.ready)}."
      } else {
        "{leaves}, but {car} can only leave from {line.name_of(left.station)}."
      }
    }
    :overrun(trip) => {
      (tonight, morning) = (show(trip.latest_time()), show(trip.latest_time() - day_length))
      "It's still out at {tonight}, which is {morning} the next day. The last time that can be checked is {show(day_end - 1)}."
    }
    :not_ready(first, ready) => {
      leaves = "leaves {line.name_of(first.first().station)} at {show(first.first().time)}"
      "{train(first.number)} {leaves}, but Car {first.car.letter} isn't ready until {show(ready)}."
    }
    :away(car, station) => "It ends the day at {line.name_of(station)}, but starts the next at {line.name_of(plan.home(car))}."
  }
}

// Two parked cars can be in each other's way through the night.
fn period(found: Conflict) -> Text {
  from = if found.from() == duty.last_night { "last night" } else { show(found.from()) }
  until = if found.until() == duty.tomorrow { "tomorrow" } else { show(found.until()) }
  "from {from} to {until}"
}

// This is what a problem's card says when there's nothing to propose.
pub fn no_remedy(plan: Plan, problem: Problem) -> Text {
  if problem is :conflict(found) and found.shared_car(plan) is some(car) {
    "Both are Car {car.letter}. One car can't be both, so one trip has to be moved or given to Car {car.other().letter}."
  } else {
    "There's no quick fix for this one."
  }
}

pub fn remedy(line: Line, idea: Remedy) -> Text {
  match idea {
    :wait(number, call, until) => {
      place = line.name_of(call.station)
      hold = "Hold {train(number)} {until - call.time} min at {place}, to {show(until)}"
      if call.is_typed { "{hold}, in place of your {show(call.time)}" } else { hold }
    }
    :let_fill_in(number, call) => "Let {train(number)} fill in as {show(call.earliest)}"
    :run_later(number, minutes) => "Run {train(number)} {minutes} min later"
    :use_car(number, car) => "Give {train(number)} to Car {car.letter}"
    :add_trip(service) => "Add a trip from {line.name_of(service.from)} to {line.name_of(service.to)} at {show(service.start())}"
  }
}

pub fn verdict(line: Line, outcome: Outcome) -> Text {
  journey = outcome.connection
  match outcome.verdict {
    :kept(ride) => "{calling(journey, ride)}, {ride.spare} min to spare"
    :missed(ride) if ride.spare < 0 => "{calling(journey, ride)}, {-ride.spare} min too {if journey.kind.is_deadline { "late" } else { "soon" }}"
    :missed(ride) => "{calling(journey, ride)}, a wait of {ride.spare} min"
    :cannot_run(ride) => "{train(ride.number)} can't run as it's typed"
    :no_train => "No train runs from {line.name_of(journey.from)} to {line.name_of(journey.to)}"
  }
}

fn calling(journey: Connection, ride: Ride) -> Text {
  verb = if journey.kind.is_deadline { "arrives" } else { "leaves" }
  "{train(ride.number)} {verb} {show(ride.time)}"
}

// Gives the whole story of a cell, which only has room for one time.
pub fn call_detail(day: Day, trip: Trip, station: Size) -> Text {
  name = day.plan.line.name_of(station)
  here = trip.call_at(station) else return "Type a time to extend it to {name}"
  if station == trip.first().station { return "Leaves {name} {show(here.time)}" }
  if station == trip.last().station { return "Reaches {name} {show(here.arrival)}" }
  passing = day.passed_at(trip, station).map(other => ", passes {train(other.number)}") else ""
  "{name} {show(here.arrival)} to {show(here.time)}{passing}"
}

// Says what's given up if `next` takes the place of the whole plan.
pub fn replacement(plan: Plan, next: Plan) -> Text {
  verb = if next.services.is_empty() and next.connections.is_empty() {
    "removes"
  } else {
    "replaces"
  }

  trains = plan.services.size.with_noun("train", "trains")
  connections = plan.connections.size.with_noun("connection", "connections")
  counts = "This {verb} your {trains} and {connections}."
  if (next.line, next.home_a, next.home_b) == (plan.line, plan.home_a, plan.home_b) {
    return counts
  }

  "{counts} It also replaces what's under Stations."
}

pub table kind(journey: Kind) -> Str {
  :to_mainline   => "Catch a mainline train"
  :from_mainline => "Come off a mainline train"
  :to_school     => "Get to school"
  :from_school   => "Go home from school"
}

pub table time_label(journey: Kind) -> Str {
  :to_mainline   => "It leaves at"
  :from_mainline => "It arrives at"
  :to_school     => "School starts at"
  :from_school   => "School ends at"
}
