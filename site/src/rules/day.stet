// A day is a plan worked out in full, for one kind of day.
import ./conflict { Conflict, collide, overlap }
import ./connection { Connection, Outcome }
import ./days { DayKind }
import ./duty { Duty }
import ./occupancy { Sighting, is_car_there, is_train_there }
import ./plan { Plan }
import ./service { Car }
import ./trip { Trip, are_in_order, fill_in }

// The plan is the whole of it, so that an edit keeps the other day's trains. The rest is just this
// day's. The trips are in order of departure, and the conflicts and outcomes in order of time.
pub type Day {
  pub readonly plan: Plan,
  pub readonly kind: DayKind,
  pub readonly trips: List<Trip>,
  pub readonly duties: List<Duty>,
  // These are the cars' duties on the other kind of day, which tomorrow may be.
  pub readonly other_duties: List<Duty>,
  pub readonly conflicts: List<Conflict>,
  pub readonly outcomes: List<Outcome>,
}
  // The duties are in the order of their cars.
  claim every i, duty in @duties { Int(duty.car) == i }
  claim every i, duty in @other_duties { Int(duty.car) == i }
  claim every duty in @duties { duty.home == @plan.home(duty.car) }
  // The two sides of a conflict are in one section at the same time.
  claim every found in @conflicts { overlap(found.first, found.second) }
  // Each of the day's connections has one outcome, and is kept just when a train that can run
  // serves it.
  claim @outcomes.size == @plan.connections.count((_, journey) => journey.days.has(@kind))
  claim every id, journey in @plan.connections {
    if journey.days.has(@kind) {
      any outcome in @outcomes { outcome.id == id }
    }
  }
  claim every outcome in @outcomes {
    @plan.connections.get(outcome.id) == outcome.connection
      and outcome.connection.days.has(@kind)
      and outcome.is_kept() == can_travel(outcome.connection, @duties)
  }

// A train counts if it has its car and no impossible time, whether or not it has a conflict.
spec fn can_travel(journey: Connection, duties: [Duty]) -> Bool {
  any duty in duties {
    any trip in duty.trips {
      journey.is_served_by(trip) and every call in trip.calls { not call.is_too_fast() }
    }
  }
}

pub spec fn Day.keeps(self, id: Size) -> Bool {
  @plan.connections.get(id) is some(journey)
    and journey.days.has(@kind)
    and can_travel(journey, @duties)
}

// A connection that isn't for this day is neither kept nor missed.
pub spec fn Day.misses(self, id: Size) -> Bool {
  @plan.connections.get(id) is some(journey)
    and journey.days.has(@kind)
    and not can_travel(journey, @duties)
}

pub fn Day.new(plan: Plan, kind: DayKind) -> Day {
  claim identical(result.plan, plan) and result.kind == kind

  // Each of the day's services is checked for conflicts, even with no car or an impossible time.
  claim every number, service in plan.services {
    if service.days.has(kind) {
      any trip in result.trips { trip.number == number }
    }
  }

  // There's one trip for each of those and no other, and it's just what filling it in gives.
  claim result.trips.size == plan.services.count((_, service) => service.days.has(kind))
  claim are_in_order(result.trips)
  claim every trip in result.trips { is_filled_in(plan, kind, trip) }

  // Two trains or parked cars in one section at once are always flagged, and nothing else is.
  claim every one: Sighting {
    every other: Sighting {
      if collide(one, other) and result.has_sighting(one) and result.has_sighting(other) {
        any found in result.conflicts { found.reports(one, other) }
      }
    }
  }

  claim every found in result.conflicts {
    every seen: Sighting {
      if found.first.covers(seen) or found.second.covers(seen) { result.has_sighting(seen) }
    }
  }

  // The day shows every typed time just as it was typed. This pins down `is_filled_in`.
  claim every trip in result.trips { shows_typed_times(plan, trip) }

  // Each car has a duty, which begins at its home and keeps to the line's turnaround time. The
  // second claim is covered by the third, and stays because it pins down `Plan.home`.
  claim result.duties.size == Car.all.size
  claim result.duties[0].home == plan.home_a and result.duties[1].home == plan.home_b
  claim every i, duty in result.duties {
    duty.car == Car.all[i]
      and duty.home == plan.home(duty.car)
      and duty.turnaround == plan.line.turnaround
  }

  // Each trip is in its own car's duty once, as worked or refused, and a duty holds no others.
  claim every duty in result.duties {
    every trip: Trip {
      duty.was_offered(trip) == (result.trips.has(trip) and trip.car == duty.car)
    }
  }

  claim every duty in result.duties {
    duty.trips.size + duty.stranded.size == result.trips.count(trip => trip.car == duty.car)
  }

  claim result.duties == duties_of(plan, trips_of(plan, kind))
  claim result.other_duties == duties_of(plan, trips_of(plan, kind.other()))

  trips = trips_of(plan, kind)
  duties = duties_of(plan, trips)
  other_duties = duties_of(plan, trips_of(plan, kind.other()))
  stands = duties.flat_map(duty => duty.stands())
  conflicts = conflict.find(plan.line, trips, stands).sorted_by(found => found.from())
  outcomes = outcomes_of(plan, kind, trips, duties)
  Day { plan, kind, trips, duties, other_duties, conflicts, outcomes }
}

spec fn Day.has_sighting(self, seen: Sighting) -> Bool {
  (any trip in @trips { is_train_there(@plan.line, trip, seen) }) or any duty in @duties {
    any stand in duty.stands() { is_car_there(@plan.line, stand, seen) }
  }
}

spec fn is_filled_in(plan: Plan, kind: DayKind, trip: Trip) -> Bool {
  plan.services.get(trip.number) is some(service)
    and service.days.has(kind)
    and trip == fill_in(plan.line, trip.number, service)
}

spec fn shows_typed_times(plan: Plan, trip: Trip) -> Bool {
  plan.services.get(trip.number) is some(service) and every call in trip.calls {
    if service.typed.get(call.station) is some(time) { call.is_typed and call.time == time }
  }
}

fn trips_of(plan: Plan, kind: DayKind) -> List<Trip> {
  claim every trip in result {
    is_filled_in(plan, kind, trip) and shows_typed_times(plan, trip)
  }

  claim result.size == plan.services.count((_, service) => service.days.has(kind))
  claim are_in_order(result)
  claim every number, service in plan.services {
    if service.days.has(kind) {
      any trip in result { trip.number == number }
    }
  }

  var trips = List<Trip>()
  for number, service in plan.services {
    if service.days.has(kind) { trips.push(fill_in(plan.line, number, service)) }
  }

  trips.sorted_by(trip => (trip.first().time, trip.number))
}

fn duties_of(plan: Plan, trips: [Trip]) -> List<Duty> {
  turnaround = plan.line.turnaround
  [Duty(:a, plan.home_a, turnaround, trips), Duty(:b, plan.home_b, turnaround, trips)]
}

fn outcomes_of(plan: Plan, kind: DayKind, trips: [Trip], duties: [Duty]) -> List<Outcome> {
  claim result.size == plan.connections.count((_, journey) => journey.days.has(kind))
  claim every outcome in result { outcome.is_kept() == can_travel(outcome.connection, duties) }

  running = duties.flat_map(duty => duty.trips.filter(trip => not trip.is_too_fast()))
  prove every trip: Trip {
    running.has(trip) == (not trip.is_too_fast() and any duty in duties { duty.trips.has(trip) })
  }

  prove every journey: Connection {
    can_travel(journey, duties) == any trip in running { journey.is_served_by(trip) }
  }

  journeys = plan.connections.filter((_, journey) => journey.days.has(kind))
  outcomes = journeys.map((id, connection) => {
    Outcome { id, connection, verdict: connection.judge(trips, running) }
  })

  outcomes.sorted_by(outcome => (outcome.connection.time, outcome.id))
}

pub fn Day.missed_count(self) -> Size { @outcomes.count(outcome => not outcome.is_kept()) }

pub fn Day.trip(self, number: Size) -> Trip? {
  claim (result is not none) == any trip in @trips { trip.number == number }
  claim if result is some(trip) { @trips.has(trip) and trip.number == number }

  @trips.first_where(trip => trip.number == number)
}

pub fn Day.duty(self, car: Car) -> read Duty {
  claim @duties.has(result) and result.car == car

  @duties[Int(car)]
}

// This is the first trip that the car works on one kind of day or the other.
pub spec fn Day.may_begin_with(self, car: Car, trip: Trip) -> Bool {
  (any duty in @duties { duty.car == car and duty.trips.first() == trip })
    or any duty in @other_duties { duty.car == car and duty.trips.first() == trip }
}

// Either kind of day may come next, so this is the earlier of the car's two first trips. A tie goes
// to the lower number, so that both days name the same train.
pub fn Day.first_trip_tomorrow(self, car: Car) -> Trip? {
  claim if result is some(first) { @may_begin_with(car, first) }
  claim every trip: Trip {
    if @may_begin_with(car, trip) { result is some(first) and not trip.leaves_before(first) }
  }

  firsts = [@duties[Int(car)].trips.first(), @other_duties[Int(car)].trips.first()]
  firsts.filter_map(first => first).min_by(first => (first.first().time, first.number))
}

// Both cars are at one passing station in the same minute, and are going opposite ways.
spec fn Day.has_pass(self, one: Trip, other: Trip, station: Size) -> Bool {
  @plan.line.stations.get(station)?.can_pass == true
    and one.car != other.car
    and (one.first().station < one.last().station) != (other.first().station < other.last().station)
    and any minute: Int {
      is_at_platform(one, station, minute) and is_at_platform(other, station, minute)
    }
}

spec fn is_at_platform(trip: Trip, station: Size, minute: Int) -> Bool {
  trip.call_at(station) is some(call) and call.arrival <= minute <= call.time
}

// Returns the opposing train that this one passes at a station.
pub fn Day.passed_at(self, trip: Trip, station: Size) -> Trip? {
  // No car ever passes itself.
  claim if result is some(other) { @trips.has(other) and other.car != trip.car }

  // Every real pass is found, and no other.
  claim (result is not none) == any other in @trips { @has_pass(trip, other, station) }
  claim if result is some(other) { @has_pass(trip, other, station) }

  if not @plan.line.stations[station].can_pass { return none }
  ours = try trip.call_at(station)
  prove every other in @trips {
    if other.call_at(station) is some(theirs) {
      minute = max(ours.arrival, theirs.arrival)
      (minute <= min(ours.time, theirs.time))
        == (is_at_platform(trip, station, minute) and is_at_platform(other, station, minute))
    }
  }

  @trips.first_where(other => {
    other.car != trip.car
      and other.direction() != trip.direction()
      and other.call_at(station) is some(theirs)
      and max(ours.arrival, theirs.arrival) <= min(ours.time, theirs.time)
  })
}

// Returns whether a train has a conflict in a section that this station is in, or at an end of.
pub fn Day.is_in_conflict(self, trip: Trip, station: Size) -> Bool {
  claim if result {
    any found in @conflicts { found.involves(:train(trip.number)) }
  }

  // Wherever a train runs through a section that it has a conflict in, both its times are marked.
  claim every found in @conflicts {
    every lower in 0..@plan.line.last() {
      if found.involves(:train(trip.number))
          and @plan.line.section_at(lower) == found.section()
          and lower <= station <= lower + 1
          and trip.calls.any(call => call.station == station) {
        result
      }
    }
  }

  trip.call_at(station) is not none and @conflicts.any(found => {
    found.involves(:train(trip.number))
      and found.section() <= station <= @plan.line.section_end(found.section())
  })
}
