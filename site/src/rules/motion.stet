// Where a car is at any instant.
import ./duty { Duty }

// A position of 2.5 is halfway between stations 2 and 3. `train` is none between trips.
pub data Place { position: F64, train: Size? }

pub fn place_of(duty: Duty, now: F64) -> Place {
  trip = duty.trips.last_where(trip => F64(trip.first().time) <= now)
    else return Place { position: F64(duty.home), train: none }
  if now >= F64(trip.last().arrival) {
    return Place { position: F64(trip.last().station), train: none }
  }

  leg = trip.calls.find_last_where(call => F64(call.time) <= now and call != trip.last())
    else panic("the trip has begun")
  (left, next) = (trip.calls[leg], trip.calls[leg + 1])
  share = min(1.0, (now - F64(left.time)) / F64(next.arrival - left.time))
  Place {
    position: F64(left.station) + share * F64(next.station - left.station),
    train: trip.number,
  }
}
