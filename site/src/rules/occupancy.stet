// Works out who is in which single-track section, and when.
import ./duty { Stand }
import ./line { Line }
import ./plan { Plan }
import ./service { Car }
import ./trip { Call, Trip }

// A car that stands at a halt between trips blocks the line just as a moving train does.
pub type Holder = train(number: Size) | parked(Car)

// A train has the car that it was given, even if that car can't work it. Returns none if the plan
// has no such train.
pub fn Holder.car(self, plan: Plan) -> Car? {
  match self {
    :train(number) => plan.services.get(number)?.car
    :parked(car) => car
  }
}

// The section is free again at `until`, so another train may enter it in that very minute.
pub data Occupancy { holder: Holder, section: Size, from: Int, until: Int }

// A sighting is one holder in one section during one minute.
pub data Sighting { holder: Holder, section: Size, minute: Int }

pub spec fn Occupancy.covers(self, seen: Sighting) -> Bool {
  @holder == seen.holder and @section == seen.section and @from <= seen.minute < @until
}

pub spec fn is_covered(all: [Occupancy], seen: Sighting) -> Bool {
  any held in all { held.covers(seen) }
}

spec fn is_at_halt(line: Line, station: Size, section: Size) -> Bool {
  station < line.stations.size
    and not line.stations[station].can_pass
    and line.section_at(station) == section
}

// A train is in a section while it runs between two of its stations, or stops at one of its halts.
spec fn is_on_leg(line: Line, left: Call, next: Call, seen: Sighting) -> Bool {
  lower = min(left.station, next.station)
  is_running = left.time <= seen.minute < next.arrival
  is_stopped = next.arrival <= seen.minute < next.time
  (is_running and lower < line.stations.size and line.section_at(lower) == seen.section)
    or (is_stopped and is_at_halt(line, next.station, seen.section))
}

pub spec fn is_train_there(line: Line, trip: Trip, seen: Sighting) -> Bool {
  seen.holder == :train(trip.number) and any leg in 1..trip.calls.size {
    is_on_leg(line, trip.calls[leg - 1], trip.calls[leg], seen)
  }
}

pub spec fn is_car_there(line: Line, stand: Stand, seen: Sighting) -> Bool {
  seen.holder == :parked(stand.car)
    and stand.from <= seen.minute < stand.until
    and is_at_halt(line, stand.station, seen.section)
}

pub spec fn is_there(line: Line, trips: [Trip], stands: [Stand], seen: Sighting) -> Bool {
  (any trip in trips { is_train_there(line, trip, seen) })
    or (any stand in stands { is_car_there(line, stand, seen) })
}

pub fn of_day(line: Line, trips: [Trip], stands: [Stand]) -> List<Occupancy> {
  claim every seen: Sighting {
    is_covered(result, seen) == is_there(line, trips, stands, seen)
  }

  trips.flat_map(trip => of_trip(line, trip)) + of_stands(line, stands)
}

fn of_stands(line: Line, stands: [Stand]) -> List<Occupancy> {
  claim every seen: Sighting {
    is_covered(result, seen) == any stand in stands { is_car_there(line, stand, seen) }
  }

  var all = List<Occupancy>()
  for stand in stands {
    if line.stations[stand.station].can_pass { continue }
    section = line.section_at(stand.station)
    add(edit all, Occupancy {
      holder: :parked(stand.car),
      section,
      from: stand.from,
      until: stand.until,
    })
  }

  all
}

fn of_trip(line: Line, trip: Trip) -> List<Occupancy> {
  claim every seen: Sighting { is_covered(result, seen) == is_train_there(line, trip, seen) }

  holder = Holder.train(trip.number)
  var all = List<Occupancy>()
  for leg in 1..trip.calls.size {
    (left, next) = (trip.calls[leg - 1], trip.calls[leg])
    track = line.section_at(min(left.station, next.station))
    add(edit all, Occupancy { holder, section: track, from: left.time, until: next.arrival })
    if not line.stations[next.station].can_pass {
      platform = line.section_at(next.station)
      add(edit all, Occupancy { holder, section: platform, from: next.arrival, until: next.time })
    }
  }

  all
}

// Joins the pieces of one stay in a section, so that a meeting there is reported just once. After
// an impossible time they come out of order, so a piece may join any that came before it.
fn add(edit all: List<Occupancy>, piece: Occupancy) {
  claim every seen: Sighting {
    is_covered(all, seen) == (is_covered(old all, seen) or piece.covers(seen))
  }

  var joined = piece
  while all.find_where(held => held.touches(joined)) is some(position) {
    // Whatever is taken out of the list is now part of `joined`.
    invariant every seen: Sighting {
      (is_covered(all, seen) or joined.covers(seen))
        == (is_covered(old all, seen) or piece.covers(seen))
    }

    held = all.remove(position)
    joined.from = min(joined.from, held.from)
    joined.until = max(joined.until, held.until)
  }

  all.push(joined)
}

fn Occupancy.touches(self, other: Occupancy) -> Bool {
  @holder == other.holder
    and @section == other.section
    and max(@from, other.from) <= min(@until, other.until)
}
