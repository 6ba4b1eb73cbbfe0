// Which remedies might solve which problem. proposal.stet tries them, and offers those that do.
import ./both_days { BothDays }
import ./card { Card }
import ./clock { Minute }
import ./day { Day }
import ./days { DayKind, Days }
import ./duty { Stranded }
import ./occupancy { Occupancy }
import ./plan { Plan }
import ./problem { Problem }
import ./remedy { Remedy }
import ./service { Car, Service }
import ./trip { fill_in }

// This is what's proposed for each kind of problem. A trip that's added is for these days.
fn remedies(day: Day, problem: Problem, days: Days) -> List<Remedy> {
  claim every remedy in result { adds_only_for(days, remedy) }
  claim every remedy in result { waits_only_for_another_car(day.plan, problem, remedy) }
  claim if problem.is_in(day) {
    every remedy in result { waits_safely(day, remedy) }
  }

  claim every remedy: Remedy {
    if is_possible_wait(day, problem, remedy) or is_other_car(problem, remedy) {
      result.has(remedy)
    }
  }

  ideas: List<Remedy?> = match problem {
    // A wait would clear the section, but would leave the car waiting for itself.
    :conflict(found) if found.shared_car(day.plan) is not none => []
    :conflict(found) => [
      wait_for(day, found.first, found.second),
      wait_for(day, found.second, found.first),
    ]
    :too_fast(number, call) => [Remedy.let_fill_in(number, call)]
    :no_car(left) => [
      wait_for_car(left),
      Remedy.use_car(left.trip.number, left.trip.car.other()),
      fetch_car(day, left, days),
    ]
    :overrun(_) | :not_ready(_, _) => []
    :away(car, station) => [send_home(day, car, station, days)]
  }

  ideas.filter_map(idea => idea)
}

// Holds a train at the passing station where it enters a section, until the other is out of it.
fn wait_for(day: Day, ours: Occupancy, theirs: Occupancy) -> Remedy? {
  // No train is ever told to wait where it would block the line.
  claim if result is some(:wait(_, call, until)) {
    day.plan.line.stations[call.station].can_pass
      and call.time < theirs.until
      and until == max(theirs.until, call.earliest)
  }

  claim every remedy: Remedy {
    if holds(remedy, day, ours, theirs) { result == remedy }
  }

  :train(number) = ours.holder else return none
  line = day.plan.line
  trip = try day.trip(number)
  station = if trip.direction() == :down { ours.section } else { line.section_end(ours.section) }
  entrance = try trip.call_at(station)
  if entrance.time >= theirs.until or not line.stations[station].can_pass { return none }

  // If its time there is impossibly early, the other may be out before this one could leave.
  Remedy.wait(number, entrance, try Minute.of(max(theirs.until, entrance.earliest)))
}

fn wait_for_car(left: Stranded) -> Remedy? {
  minutes = left.ready - left.trip.first().time
  if minutes > 0 { Remedy.run_later(left.trip.number, minutes) } else { none }
}

// Brings the car over just in time for the trip that needs it.
fn fetch_car(day: Day, left: Stranded, days: Days) -> Remedy? {
  needed = left.trip.first()
  if needed.station == left.station { return none }
  service =
    Service(left.trip.car, left.station, needed.station, try Minute.of(needed.time), days: days)
  ready = fill_in(day.plan.line, 0, service).car_ready_at(day.plan.line.turnaround)
  Remedy.add_trip(try service.shifted(needed.time - ready))
}

fn send_home(day: Day, car: Car, station: Size, days: Days) -> Remedy? {
  ready = (try day.duty(car).trips.last()).car_ready_at(day.plan.line.turnaround)
  Remedy.add_trip(Service(car, station, day.plan.home(car), try Minute.of(ready), days: days))
}

pub fn ideas_on(both: BothDays, card: Card, kind: DayKind) -> List<Remedy> {
  claim every remedy in result {
    card.on(kind) is some(problem)
      and adds_only_for(card.days(), remedy)
      and waits_only_for_another_car(both.plan(), problem, remedy)
      and if problem.is_in(both.on(kind)) { waits_safely(both.on(kind), remedy) }
  }

  claim every remedy: Remedy {
    if is_owed(both, card, kind, remedy) { result.has(remedy) }
  }

  problem = card.on(kind) else return []
  remedies(both.on(kind), problem, card.days())
}

// The rest is for the claims. It says which ideas have to be had, and which must never be.

pub spec fn is_owed(both: BothDays, card: Card, kind: DayKind, remedy: Remedy) -> Bool {
  card.on(kind) is some(problem)
    and (is_possible_wait(both.on(kind), problem, remedy) or is_other_car(problem, remedy))
}

spec fn is_possible_wait(day: Day, problem: Problem, remedy: Remedy) -> Bool {
  problem is :conflict(found)
    and found.first.holder.car(day.plan) != found.second.holder.car(day.plan)
    and (holds(remedy, day, found.first, found.second)
      or holds(remedy, day, found.second, found.first))
}

// Our train enters the section from a passing station, and this holds it there until theirs is out.
spec fn holds(remedy: Remedy, day: Day, ours: Occupancy, theirs: Occupancy) -> Bool {
  :wait(number, call, until) = remedy else return false
  trip = day.trip(number) else return false
  line = day.plan.line
  track_ahead = if trip.direction() == :down { call.station } else { call.station - 1 }
  ours.holder == :train(number)
    and trip.calls.has(call)
    and call.time < theirs.until
    and 0 <= track_ahead < line.last()
    and line.section_at(track_ahead) == ours.section
    and line.stations[call.station].can_pass
    and until == max(theirs.until, call.earliest)
}

spec fn is_other_car(problem: Problem, remedy: Remedy) -> Bool {
  problem is :no_car(left)
    and remedy is :use_car(number, car)
    and number == left.trip.number
    and car != left.trip.car
}

pub spec fn adds_only_for(days: Days, remedy: Remedy) -> Bool {
  if remedy is :add_trip(service) { service.days == days }
}

// A train that's held is in a conflict, and its car isn't in it a second time, parked or on another
// trip.
pub spec fn waits_only_for_another_car(plan: Plan, problem: Problem, remedy: Remedy) -> Bool {
  :wait(number, _, _) = remedy else return true
  :conflict(found) = problem else return false
  found.involves(:train(number))
    and if plan.services.get(number) is some(ours) {
      not found.involves(:parked(ours.car)) and every other, theirs in plan.services {
        if other != number and found.involves(:train(other)) { theirs.car != ours.car }
      }
    }
}

pub spec fn waits_safely(day: Day, remedy: Remedy) -> Bool {
  :wait(number, call, until) = remedy else return true
  day.trip(number)?.call_at(call.station) == call
    and day.plan.line.stations.get(call.station)?.can_pass == true
    and until > call.time
    and until >= call.earliest
}
