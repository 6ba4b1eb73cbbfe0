// Ways out of a problem. Each idea is tried on a copy of the plan, and is only offered if it works.
import ./both_days { BothDays }
import ./card { Card }
import ./clock { Minute }
import ./day { Day }
import ./day_impact { remains_in }
import ./days { DayKind, Days }
import ./duty { Stranded }
import ./impact { Impact }
import ./occupancy { Occupancy }
import ./plan { Plan }
import ./problem { Problem }
import ./service { Car, Service }
import ./trip { Call, fill_in }

pub type Remedy =
  | wait(number: Size, call: Call, until: Minute)
  | let_fill_in(number: Size, call: Call)
  | run_later(number: Size, minutes: Int)
  | use_car(number: Size, car: Car)
  | add_trip(Service)

pub data Proposal { remedy: Remedy, plan: Plan, impact: Impact }

// The one that does the least harm comes first.
pub fn proposals_for(both: BothDays, card: Card) -> List<Proposal> {
  // No car is ever told to wait for itself. Nor is a train told to wait where it would block the
  // line, or to leave sooner than it does now or than it can.
  claim every proposal in result {
    any kind: DayKind {
      card.on(kind) is some(problem)
        and waits_only_for_another_car(both.plan(), problem, proposal.remedy)
        and waits_safely(both.on(kind), proposal.remedy)
    }
  }

  // Where two cars conflict, each train is offered its wait, provided that it ends the conflict.
  // A trip with no car is offered the other car whenever that would solve it.
  claim every kind: DayKind {
    every remedy: Remedy {
      if is_owed(both, card, kind, remedy) and remedy.solves(both, card) {
        any proposal in result { proposal.remedy == remedy }
      }
    }
  }

  // An extra trip is for just the card's days.
  claim every proposal in result { adds_only_for(card.days(), proposal.remedy) }

  // Every proposal works, and comes with its own plan and what that would lose on both days.
  claim every proposal in result { proposal.works(both, card) }

  // The two days may need different waits, and the longer may do for both.
  (school, holidays) = (ideas_on(both, card, :school), ideas_on(both, card, :holidays))
  ideas = school + holidays.filter(idea => not school.has(idea))
  prove every kind: DayKind {
    every remedy: Remedy {
      if is_owed(both, card, kind, remedy) { ideas.has(remedy) }
    }
  }

  working = those_that_work(both, card, ideas)
  working.sorted_by(proposal => proposal.harm())
}

fn those_that_work(both: BothDays, card: Card, ideas: [Remedy]) -> List<Proposal> {
  claim every proposal in result { ideas.has(proposal.remedy) and proposal.works(both, card) }
  claim every remedy in ideas {
    if remedy.solves(both, card) {
      any proposal in result { proposal.remedy == remedy }
    }
  }

  ideas.filter_map(remedy => remedy.tried(both, card))
}

pub spec fn Proposal.works(self, both: BothDays, card: Card) -> Bool {
  opaque

  @remedy.solves(both, card)
    and identical(@remedy.applied_to(both.plan()), some(@plan))
    and @remedy.days_after(both.plan()) is some(after)
    and @impact == Impact(both, after)
    and @impact.hides_no_harm(both, after)
}

// Working out a proposal's plan again gives the days that its impact was made from.
pub proof fn impact_is_of_its_plan(
  proposal: Proposal,
  both: BothDays,
  card: Card,
  after: BothDays,
) {
  require proposal.works(both, card), identical(after, BothDays(proposal.plan))
  claim proposal.impact.hides_no_harm(both, after)
  claim if proposal.remedy is :wait(number, call, until) {
    both.plan().services.has(number)
      and retypes(both.plan(), after.plan(), number, call.station, until)
  }

  unfold proposal.works(both, card)
}

fn ideas_on(both: BothDays, card: Card, kind: DayKind) -> List<Remedy> {
  claim every remedy in result {
    card.on(kind) is some(problem)
      and adds_only_for(card.days(), remedy)
      and waits_only_for_another_car(both.plan(), problem, remedy)
      and if problem.is_in(both.on(kind)) { waits_safely(both.on(kind), remedy) }
  }

  claim every remedy: Remedy {
    if is_owed(both, card, kind, remedy) { result.has(remedy) }
  }

  problem = card.on(kind) else return []
  remedies(both.on(kind), problem, card.days())
}

// Returns none unless it solves the problem on every day of the card.
fn Remedy.tried(self, both: BothDays, card: Card) -> Proposal? {
  claim (result is not none) == @solves(both, card)
  claim if result is some(proposal) {
    identical(proposal.remedy, self) and proposal.works(both, card)
  }

  after = try @days_after(both.plan())
  if not is_solved(card, both, after) { return none }
  Proposal { remedy: self, plan: after.plan(), impact: Impact(both, after) }
}

fn is_solved(card: Card, before: BothDays, after: BothDays) -> Bool {
  claim result == is_gone(card, before, after)

  if card.school is some(problem)
      and not day_impact.is_solved(problem, before.school, after.school) {
    return false
  }

  if card.holidays is some(problem)
      and not day_impact.is_solved(problem, before.holidays, after.holidays) {
    return false
  }

  true
}

spec fn is_owed(both: BothDays, card: Card, kind: DayKind, remedy: Remedy) -> Bool {
  card.on(kind) is some(problem)
    and (is_possible_wait(both.on(kind), problem, remedy) or is_other_car(problem, remedy))
}

spec fn adds_only_for(days: Days, remedy: Remedy) -> Bool {
  if remedy is :add_trip(service) { service.days == days }
}

// A train that's held is in a conflict, and its car isn't in it a second time, parked or on another
// trip.
spec fn waits_only_for_another_car(plan: Plan, problem: Problem, remedy: Remedy) -> Bool {
  :wait(number, _, _) = remedy else return true
  :conflict(found) = problem else return false
  found.involves(:train(number))
    and if plan.services.get(number) is some(ours) {
      not found.involves(:parked(ours.car)) and every other, theirs in plan.services {
        if other != number and found.involves(:train(other)) { theirs.car != ours.car }
      }
    }
}

spec fn waits_safely(day: Day, remedy: Remedy) -> Bool {
  :wait(number, call, until) = remedy else return true
  day.trip(number)?.call_at(call.station) == call
    and day.plan.line.stations.get(call.station)?.can_pass == true
    and until > call.time
    and until >= call.earliest
}

spec fn Remedy.solves(self, both: BothDays, card: Card) -> Bool {
  opaque

  @days_after(both.plan()) is some(after) and is_gone(card, both, after)
}

spec fn is_gone(card: Card, before: BothDays, after: BothDays) -> Bool {
  opaque

  has_left(card.school, before.school, after.school)
    and has_left(card.holidays, before.holidays, after.holidays)
}

spec fn has_left(listed: Problem?, before: Day, after: Day) -> Bool {
  if listed is some(problem) {
    problem.is_in(before) and not remains_in(problem, after, before)
  }
}

spec fn is_possible_wait(day: Day, problem: Problem, remedy: Remedy) -> Bool {
  problem is :conflict(found)
    and found.first.holder.car(day.plan) != found.second.holder.car(day.plan)
    and (remedy.holds(day, found.first, found.second)
      or remedy.holds(day, found.second, found.first))
}

spec fn is_other_car(problem: Problem, remedy: Remedy) -> Bool {
  problem is :no_car(left)
    and remedy is :use_car(number, car)
    and number == left.trip.number
    and car != left.trip.car
}

// Our train enters the section from a passing station, and this holds it there until theirs is out.
spec fn Remedy.holds(self, day: Day, ours: Occupancy, theirs: Occupancy) -> Bool {
  :wait(number, call, until) = self else return false
  trip = day.trip(number) else return false
  line = day.plan.line
  track_ahead = if trip.direction() == :down { call.station } else { call.station - 1 }
  ours.holder == :train(number)
    and trip.calls.has(call)
    and call.time < theirs.until
    and 0 <= track_ahead < line.last()
    and line.section_at(track_ahead) == ours.section
    and line.stations[call.station].can_pass
    and until == max(theirs.until, call.earliest)
}

fn Proposal.harm(self) -> (Int, Int, Int) {
  delay = if @remedy is :wait(_, call, until) { until - call.time } else { 0 }
  (@impact.lost.size, @impact.raised.size, delay)
}

// A trip that's added is for these days.
fn remedies(day: Day, problem: Problem, days: Days) -> List<Remedy> {
  claim every remedy in result { adds_only_for(days, remedy) }
  claim every remedy in result { waits_only_for_another_car(day.plan, problem, remedy) }
  claim if problem.is_in(day) {
    every remedy in result { waits_safely(day, remedy) }
  }

  claim every remedy: Remedy {
    if is_possible_wait(day, problem, remedy) or is_other_car(problem, remedy) {
      result.has(remedy)
    }
  }

  ideas: List<Remedy?> = match problem {
    // A wait would clear the section, but would leave the car waiting for itself.
    :conflict(found) if found.shared_car(day.plan) is not none => []
    :conflict(found) => [
      wait_for(day, found.first, found.second),
      wait_for(day, found.second, found.first),
    ]
    :too_fast(number, call) => [Remedy.let_fill_in(number, call)]
    :no_car(left) => [
      wait_for_car(left),
      Remedy.use_car(left.trip.number, left.trip.car.other()),
      fetch_car(day, left, days),
    ]
    :overrun(_) | :not_ready(_, _) => []
    :away(car, station) => [send_home(day, car, station, days)]
  }

  ideas.filter_map(idea => idea)
}

// Holds a train at the passing station where it enters a section, until the other is out of it.
fn wait_for(day: Day, ours: Occupancy, theirs: Occupancy) -> Remedy? {
  // No train is ever told to wait where it would block the line.
  claim if result is some(:wait(_, call, until)) {
    day.plan.line.stations[call.station].can_pass
      and call.time < theirs.until
      and until == max(theirs.until, call.earliest)
  }

  claim every remedy: Remedy {
    if remedy.holds(day, ours, theirs) { result == remedy }
  }

  :train(number) = ours.holder else return none
  line = day.plan.line
  trip = try day.trip(number)
  station = if trip.direction() == :down { ours.section } else { line.section_end(ours.section) }
  entrance = try trip.call_at(station)
  if entrance.time >= theirs.until or not line.stations[station].can_pass { return none }

  // If its time there is impossibly early, the other may be out before this one could leave.
  Remedy.wait(number, entrance, try Minute.of(max(theirs.until, entrance.earliest)))
}

fn wait_for_car(left: Stranded) -> Remedy? {
  minutes = left.ready - left.trip.first().time
  if minutes > 0 { Remedy.run_later(left.trip.number, minutes) } else { none }
}

// Brings the car over just in time for the trip that needs it.
fn fetch_car(day: Day, left: Stranded, days: Days) -> Remedy? {
  needed = left.trip.first()
  if needed.station == left.station { return none }
  service =
    Service(left.trip.car, left.station, needed.station, try Minute.of(needed.time), days: days)
  ready = fill_in(day.plan.line, 0, service).car_ready_at(day.plan.line.turnaround)
  Remedy.add_trip(try service.shifted(needed.time - ready))
}

fn send_home(day: Day, car: Car, station: Size, days: Days) -> Remedy? {
  ready = (try day.duty(car).trips.last()).car_ready_at(day.plan.line.turnaround)
  Remedy.add_trip(Service(car, station, day.plan.home(car), try Minute.of(ready), days: days))
}

// Claims call this, since the prover can't keep Day's claims for a direct call that may not return.
fn Remedy.days_after(self, plan: Plan) -> BothDays? {
  claim identical(result?.plan(), @applied_to(plan))

  BothDays(try @applied_to(plan))
}

fn Remedy.applied_to(self, plan: Plan) -> Plan? {
  claim if self is :wait(number, _, _) { (result is not none) == plan.services.has(number) }
  claim if result is some(after) { @does_just_what_it_says(plan, after) }

  match self {
    :wait(number, call, until) => plan.changing(number, it => it.with_time(call.station, until))
    :let_fill_in(number, call) => plan.changing(number, it => it.without_time(call.station))
    :run_later(number, minutes) => plan.with_shift(number, minutes)
    :use_car(number, car) => plan.with_car(number, car)
    :add_trip(service) => plan.with_new_service(service)
  }
}

spec fn Remedy.does_just_what_it_says(self, before: Plan, after: Plan) -> Bool {
  match self {
    :wait(number, call, until) => retypes(before, after, number, call.station, until)
    :let_fill_in(number, call) => retypes(before, after, number, call.station, none)
    :run_later(number, minutes) => after.differs_only_in_train(before, number)
      and after.services.get(number) == before.services.get(number)?.shifted(minutes)
    :use_car(number, car) => after.differs_only_in_train(before, number)
      and before.services.get(number) is some(was)
      and after.services.get(number) == Service { ..was, car }
    :add_trip(service) => after.adds(before, service)
  }
}

pub spec fn retypes(before: Plan, after: Plan, number: Size, station: Size, time: Minute?) -> Bool {
  after.differs_only_in_train(before, number) and every other: Size {
    after.typed_at(number, other)
      == if other == station { time } else { before.typed_at(number, other) }
  }
}
