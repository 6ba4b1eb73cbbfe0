import ./duty { Stand }
import ./line { Line }
import ./occupancy { Holder, Occupancy, Sighting, is_there }
import ./plan { Plan }
import ./service { Car }
import ./trip { Trip }

// Two different holders are in the same section for at least a minute.
pub data Conflict { first: Occupancy, second: Occupancy }

pub fn Conflict.section(self) -> Size { @first.section }

pub fn Conflict.from(self) -> Int { max(@first.from, @second.from) }

pub fn Conflict.until(self) -> Int { min(@first.until, @second.until) }

pub fn Conflict.involves(self, holder: Holder) -> Bool {
  @first.holder == holder or @second.holder == holder
}

// Returns the car that both sides belong to, if they have the same one.
pub fn Conflict.shared_car(self, plan: Plan) -> Car? {
  car = @first.holder.car(plan)
  if car == @second.holder.car(plan) { car } else { none }
}

pub spec fn Conflict.reports(self, one: Sighting, other: Sighting) -> Bool {
  (@first.covers(one) and @second.covers(other)) or (@first.covers(other) and @second.covers(one))
}

pub spec fn collide(one: Sighting, other: Sighting) -> Bool {
  one.holder != other.holder and one.section == other.section and one.minute == other.minute
}

pub fn find(line: Line, trips: [Trip], stands: [Stand]) -> List<Conflict> {
  // Two trains in one section at once are always flagged.
  claim every one: Sighting {
    every other: Sighting {
      if collide(one, other)
          and is_there(line, trips, stands, one)
          and is_there(line, trips, stands, other) {
        any found in result { found.reports(one, other) }
      }
    }
  }

  // There are no false alarms.
  claim every found in result {
    every one: Sighting {
      if found.first.covers(one) or found.second.covers(one) { is_there(line, trips, stands, one) }
    }
  }

  claim every found in result { overlap(found.first, found.second) }

  among(occupancy.of_day(line, trips, stands))
}

pub fn overlap(a: Occupancy, b: Occupancy) -> Bool {
  a.section == b.section and max(a.from, b.from) < min(a.until, b.until) and a.holder != b.holder
}

spec fn is_listed(found: [Conflict], first: Occupancy, second: Occupancy) -> Bool {
  not overlap(first, second) or found.has(Conflict { first, second })
}

fn among(all: [Occupancy]) -> List<Conflict> {
  claim every j in 0..all.size {
    every i in 0..j { is_listed(result, all[i], all[j]) }
  }

  claim every pair in result {
    all.has(pair.first) and all.has(pair.second) and overlap(pair.first, pair.second)
  }

  var found = List<Conflict>()
  for later in 0..all.size {
    for earlier in 0..later {
      invariant every j in 0..later {
        every i in 0..j { is_listed(found, all[i], all[j]) }
      }

      (first, second) = (all[earlier], all[later])
      if overlap(first, second) { found.push(Conflict { first, second }) }
    }
  }

  found
}
