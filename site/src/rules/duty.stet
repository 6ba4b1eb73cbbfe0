// A duty is one car's day: the trips that it works, each linked to the one before.
import ./service { Car }
import ./trip { Trip, are_in_order }

// This is a trip that its car can't work. `station` is where the car is, or is heading, and `ready`
// is when it could leave there.
pub data Stranded { trip: Trip, station: Size, ready: Int }

pub type Duty {
  pub readonly car: Car,
  pub readonly home: Size,
  pub readonly turnaround: Size,
  pub readonly trips: List<Trip> = [],
  pub readonly stranded: List<Stranded> = [],
}
  // A car leaves only from where it spent the night or last arrived, and after it has turned round.
  claim if not @trips.is_empty() { @trips[0].first().station == @home }
  claim every i in 1..@trips.size {
    @trips[i].first().station == @trips[i - 1].last().station
      and @trips[i].first().time >= @trips[i - 1].real_arrival() + @turnaround
  }
  // No impossible time gets it to its next trip any sooner.
  claim every i in 1..@trips.size {
    @trips[i - 1].can_arrive_by(@trips[i].first().time - @turnaround)
  }
  // It works its trips in order of departure, and refuses one only if it can't be there in time.
  claim are_in_order(@trips)
  claim every left in @stranded { has_to_be_refused(@home, @turnaround, @trips, left) }

// Once the car has worked the trips that leave before this one, it's elsewhere or isn't ready.
spec fn has_to_be_refused(home: Size, turnaround: Size, worked: [Trip], left: Stranded) -> Bool {
  start = left.trip.first()
  (start.station != left.station or start.time < left.ready) and any done in 0..=worked.size {
    has_its_turn_after(worked, done, left.trip)
      and says_where_car_is(home, turnaround, worked, done, left)
  }
}

spec fn has_its_turn_after(worked: [Trip], done: Int, trip: Trip) -> Bool {
  every i, other in worked {
    if i < done { not trip.leaves_before(other) } else { not other.leaves_before(trip) }
  }
}

spec fn says_where_car_is(
  home: Size,
  turnaround: Size,
  worked: [Trip],
  done: Int,
  left: Stranded,
) -> Bool {
  require 0 <= done <= worked.size

  if done == 0 {
    return left.station == home and left.ready == left.trip.first().time
  }

  before = worked[done - 1]
  left.station == before.last().station and left.ready == before.real_arrival() + turnaround
}

pub spec fn Duty.was_offered(self, trip: Trip) -> Bool {
  @trips.has(trip) or any left in @stranded { left.trip == trip }
}

// Offers the car each of its trips in order of departure.
pub fn Duty.new(car: Car, home: Size, turnaround: Size, trips: [Trip]) -> Duty {
  claim result.car == car and result.home == home and result.turnaround == turnaround

  // This is the rule: no trip is dropped, altered, made up, or both worked and refused.
  claim every trip: Trip {
    result.was_offered(trip) == (trips.has(trip) and trip.car == car)
  }

  claim result.trips.size + result.stranded.size == trips.count(trip => trip.car == car)

  // This follows from it, and stays because it pins down `works` and `strands`, which go by number.
  claim every trip in trips {
    if trip.car == car { result.works(trip.number) or result.strands(trip.number) }
  }

  var duty = Duty { car, home, turnaround }
  queue = trips.sorted_by(trip => (trip.first().time, trip.number))
  prove are_in_order(queue)
  for turn, trip in queue {
    invariant every other: Trip {
      duty.was_offered(other) == (queue[..turn].has(other) and other.car == car)
    }

    invariant duty.trips.size + duty.stranded.size == queue[..turn].count(other => other.car == car)

    if trip.car == car { duty.offer(trip) }
  }

  duty
}

fn Duty.offer(edit self, trip: Trip) {
  proved require every other: Trip {
    if @was_offered(other) { not trip.leaves_before(other) }
  }

  // A trip is only refused if the car really can't be there.
  spec can_work = match (old @trips).last() {
    some(last) => trip.first().station == last.last().station
      and trip.first().time - last.real_arrival() >= (old @turnaround)
    none => trip.first().station == (old @home)
  }

  claim @trips.size == (old @trips).size + if can_work { 1 } else { 0 }
  claim @stranded.size == (old @stranded).size + if can_work { 0 } else { 1 }
  claim every other: Trip {
    @was_offered(other) == ((old self).was_offered(other) or other == trip)
  }

  start = trip.first()
  ready = if @trips.last() is some(last) { last.car_ready_at(@turnaround) } else { start.time }
  if start.station == @ends_at() and start.time >= ready {
    @trips.push(trip)
  } else {
    @stranded.push(Stranded { trip, station: @ends_at(), ready })
  }
}

pub fn Duty.ends_at(self) -> Size {
  if @trips.last() is some(last) { last.last().station } else { @home }
}

pub fn Duty.works(self, number: Size) -> Bool { @trips.any(trip => trip.number == number) }

pub fn Duty.strands(self, number: Size) -> Bool {
  @stranded.any(left => left.trip.number == number)
}

pub fn Duty.trip_after(self, number: Size) -> Trip? {
  // An arrival is linked to the very next trip that its car works.
  claim if not @works(number) { result is none }
  claim every i, trip in @trips {
    if trip.number == number and not @trips[..i].any(earlier => earlier.number == number) {
      result == @trips.get(i + 1)
    }
  }

  position = try @trips.find_where(trip => trip.number == number)
  @trips.get(position + 1)
}

// These two stand for last night and tomorrow morning, and are outside any trip's times.
pub const last_night = 0
pub const tomorrow = 1_000_000

// A stand is the time that a car spends at a station between trips, or overnight. Conflicts go
// by the times shown, as `from` does. After an impossible time, `really_from` may be later.
pub data Stand { car: Car, station: Size, from: Int, really_from: Int, until: Int }

pub fn Duty.stands(self) -> List<Stand> {
  claim result.size == @trips.size + 1 and every stand in result { stand.car == @car }
  claim result[0].station == @home and result[0].from == last_night
  claim result[@trips.size].until == tomorrow
  claim every i, trip in @trips {
    result[i].until == trip.first().time
      and result[i + 1].station == trip.last().station
      and result[i + 1].from == trip.last().arrival
      and result[i + 1].really_from == trip.real_arrival()
  }

  List.filled_by(@trips.size + 1, i => Stand {
    car: @car,
    station: if i == 0 { @home } else { @trips[i - 1].last().station },
    from: if i == 0 { last_night } else { @trips[i - 1].last().arrival },
    really_from: if i == 0 { last_night } else { @trips[i - 1].real_arrival() },
    until: if i == @trips.size { tomorrow } else { @trips[i].first().time },
  })
}
