// Ways out of a problem. Each idea is tried on a copy of the plan, and is only offered if it works.
import ./clock { Minute }
import ./day { Day }
import ./duty { Stranded }
import ./occupancy { Occupancy }
import ./plan { Plan }
import ./problem { Impact, Problem }
import ./service { Car, Service }
import ./trip { Call, fill_in }

pub type Remedy =
  | wait(number: Size, call: Call, until: Minute)
  | let_fill_in(number: Size, call: Call)
  | run_later(number: Size, minutes: Int)
  | use_car(number: Size, car: Car)
  | add_trip(Service)

pub data Proposal { remedy: Remedy, plan: Plan, impact: Impact }

// The one that does the least harm comes first.
pub fn proposals_for(day: Day, problem: Problem) -> List<Proposal> {
  // No car is ever told to wait for itself.
  claim every proposal in result {
    waits_only_for_another_car(day.plan, problem, proposal.remedy)
  }

  // Nor is a train told to wait where it would block the line, or to leave sooner than it does now
  // or than it can.
  claim every proposal in result { waits_safely(day, proposal.remedy) }

  // Where two cars conflict, each train is offered its wait, provided that it ends the conflict.
  claim every remedy: Remedy {
    if is_possible_wait(day, problem, remedy) and remedy.solves(day, problem) {
      any proposal in result { proposal.remedy == remedy }
    }
  }

  // A trip with no car is offered the other car whenever that would solve it.
  claim every remedy: Remedy {
    if is_other_car(problem, remedy) and remedy.solves(day, problem) {
      any proposal in result { proposal.remedy == remedy }
    }
  }

  // Every proposal works, and comes with its own plan and what that would lose.
  claim every proposal in result {
    proposal.remedy.solves(day, problem)
      and identical(proposal.remedy.applied_to(day.plan), some(proposal.plan))
      and proposal.remedy.day_after(day) is some(after)
      and proposal.impact == Impact(day, after)
  }

  ideas = remedies(day, problem)
  tried = ideas.filter_map(remedy => {
    after = try remedy.day_after(day)
    Proposal { remedy, plan: after.plan, impact: Impact(day, after) }
  })

  working = tried.filter(proposal => proposal.impact.solved.has(problem))
  prove working.is_empty() or problem.is_in(day)
  prove every remedy in ideas {
    if remedy.solves(day, problem) {
      any proposal in working { proposal.remedy == remedy }
    }
  }

  working.sorted_by(proposal => proposal.harm())
}

// A train that's held is in a conflict, and its car isn't in it a second time, parked or on another
// trip.
spec fn waits_only_for_another_car(plan: Plan, problem: Problem, remedy: Remedy) -> Bool {
  :wait(number, _, _) = remedy else return true
  :conflict(found) = problem else return false
  found.involves(:train(number))
    and if plan.services.get(number) is some(ours) {
      not found.involves(:parked(ours.car)) and every other, theirs in plan.services {
        if other != number and found.involves(:train(other)) { theirs.car != ours.car }
      }
    }
}

spec fn waits_safely(day: Day, remedy: Remedy) -> Bool {
  :wait(number, call, until) = remedy else return true
  day.trip(number)?.call_at(call.station) == call
    and day.plan.line.stations.get(call.station)?.can_pass == true
    and until > call.time
    and until >= call.earliest
}

spec fn Remedy.solves(self, day: Day, problem: Problem) -> Bool {
  problem.is_in(day) and @day_after(day) is some(after) and not problem.remains_in(after, day)
}

spec fn is_possible_wait(day: Day, problem: Problem, remedy: Remedy) -> Bool {
  problem is :conflict(found)
    and found.first.holder.car(day.plan) != found.second.holder.car(day.plan)
    and (remedy.holds(day, found.first, found.second)
      or remedy.holds(day, found.second, found.first))
}

spec fn is_other_car(problem: Problem, remedy: Remedy) -> Bool {
  problem is :no_car(left)
    and remedy is :use_car(number, car)
    and number == left.trip.number
    and car != left.trip.car
}

// Our train enters the section from a passing station, and this holds it there until theirs is out.
spec fn Remedy.holds(self, day: Day, ours: Occupancy, theirs: Occupancy) -> Bool {
  :wait(number, call, until) = self else return false
  trip = day.trip(number) else return false
  line = day.plan.line
  track_ahead = if trip.direction() == :down { call.station } else { call.station - 1 }
  ours.holder == :train(number)
    and trip.calls.has(call)
    and call.time < theirs.until
    and 0 <= track_ahead < line.last()
    and line.section_at(track_ahead) == ours.section
    and line.stations[call.station].can_pass
    and until == max(theirs.until, call.earliest)
}

fn Proposal.harm(self) -> (Int, Int, Int) {
  delay = if @remedy is :wait(_, call, until) { until - call.time } else { 0 }
  (@impact.lost.size, @impact.raised.size, delay)
}

fn remedies(day: Day, problem: Problem) -> List<Remedy> {
  claim every remedy in result { waits_only_for_another_car(day.plan, problem, remedy) }
  claim if problem.is_in(day) {
    every remedy in result { waits_safely(day, remedy) }
  }

  claim every remedy: Remedy {
    if is_possible_wait(day, problem, remedy) or is_other_car(problem, remedy) {
      result.has(remedy)
    }
  }

  ideas: List<Remedy?> = match problem {
    // A wait would clear the section, but would leave the car waiting for itself.
    :conflict(found) if found.shared_car(day.plan) is not none => []
    :conflict(found) => [
      wait_for(day, found.first, found.second),
      wait_for(day, found.second, found.first),
    ]
    :too_fast(number, call) => [Remedy.let_fill_in(number, call)]
    :no_car(left) => [
      wait_for_car(left),
      Remedy.use_car(left.trip.number, left.trip.car.other()),
      fetch_car(day, left),
    ]
    :overrun(_) | :not_ready(_, _) => []
    :away(car, station) => [send_home(day, car, station)]
  }

  ideas.filter_map(idea => idea)
}

// Holds a train at the passing station where it enters a section, until the other is out of it.
fn wait_for(day: Day, ours: Occupancy, theirs: Occupancy) -> Remedy? {
  // No train is ever told to wait where it would block the line.
  claim if result is some(:wait(_, call, until)) {
    day.plan.line.stations[call.station].can_pass
      and call.time < theirs.until
      and until == max(theirs.until, call.earliest)
  }

  claim every remedy: Remedy {
    if remedy.holds(day, ours, theirs) { result == remedy }
  }

  :train(number) = ours.holder else return none
  line = day.plan.line
  trip = try day.trip(number)
  station = if trip.direction() == :down { ours.section } else { line.section_end(ours.section) }
  entrance = try trip.call_at(station)
  if entrance.time >= theirs.until or not line.stations[station].can_pass { return none }

  // If its time there is impossibly early, the other may be out before this one could leave.
  Remedy.wait(number, entrance, try Minute.of(max(theirs.until, entrance.earliest)))
}

fn wait_for_car(left: Stranded) -> Remedy? {
  minutes = left.ready - left.trip.first().time
  if minutes > 0 { Remedy.run_later(left.trip.number, minutes) } else { none }
}

// Brings the car over just in time for the trip that needs it.
fn fetch_car(day: Day, left: Stranded) -> Remedy? {
  needed = left.trip.first()
  if needed.station == left.station { return none }
  service = Service(left.trip.car, left.station, needed.station, try Minute.of(needed.time))
  ready = fill_in(day.plan.line, 0, service).real_arrival() + day.plan.line.turnaround
  Remedy.add_trip(try service.shifted(needed.time - ready))
}

fn send_home(day: Day, car: Car, station: Size) -> Remedy? {
  ready = (try day.duty(car).trips.last()).real_arrival() + day.plan.line.turnaround
  Remedy.add_trip(Service(car, station, day.plan.home(car), try Minute.of(ready)))
}

// Claims call this, since the prover can't keep Day's claims for a direct call that may not return.
fn Remedy.day_after(self, day: Day) -> Day? {
  claim identical(result?.plan, @applied_to(day.plan))

  Day(try @applied_to(day.plan), day.kind)
}

fn Remedy.applied_to(self, plan: Plan) -> Plan? {
  claim if self is :wait(number, _, _) { (result is not none) == plan.services.has(number) }
  claim if result is some(after) { @does_just_what_it_says(plan, after) }

  match self {
    :wait(number, call, until) => plan.changing(number, it => it.with_time(call.station, until))
    :let_fill_in(number, call) => plan.changing(number, it => it.without_time(call.station))
    :run_later(number, minutes) => plan.changing(number, it => it.shifted(minutes))
    :use_car(number, car) => plan.changing(number, it => Service { ..it, car })
    :add_trip(service) => plan.with_new_service(service)
  }
}

spec fn Remedy.does_just_what_it_says(self, before: Plan, after: Plan) -> Bool {
  match self {
    :wait(number, call, until) => retypes(before, after, number, call.station, until)
    :let_fill_in(number, call) => retypes(before, after, number, call.station, none)
    :run_later(number, minutes) => after.differs_only_in_train(before, number)
      and after.services.get(number) == before.services.get(number)?.shifted(minutes)
    :use_car(number, car) => after.differs_only_in_train(before, number)
      and before.services.get(number) is some(was)
      and after.services.get(number) == Service { ..was, car }
    :add_trip(service) => after.adds(before, service)
  }
}

spec fn retypes(before: Plan, after: Plan, number: Size, station: Size, time: Minute?) -> Bool {
  after.differs_only_in_train(before, number) and every other: Size {
    after.typed_at(number, other)
      == if other == station { time } else { before.typed_at(number, other) }
  }
}
