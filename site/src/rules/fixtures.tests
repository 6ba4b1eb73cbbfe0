import ./both_days { BothDays }
import ./card { cards_of }
import ./clock { at }
import ./day { Day }
import ./days { Days }
import ./line { Line, Station }
import ./plan { Plan }
import ./problem { Problem }
import ./proposal { Proposal, proposals_for }
import ./sample
import ./service { Car, Service }
import ./trip { Trip, fill_in }

// This has two sections, Aki to Chiba and Chiba to Ena, each with a halt in the middle. Left alone,
// a down train's times are 0, 5, 12, 19 and 26 minutes after its start. An up train's are 0, 8, 16,
// 22 and 26.
pub const short_line = Line {
  name: "Test Line",
  turnaround: 3,
  stations: [
    Station { name: "Aki", can_pass: true },
    Station { name: "Beppu", run: 4 },
    Station { name: "Chiba", run: 5, stop: 2, can_pass: true },
    Station { name: "Date", run: 6 },
    Station { name: "Ena", run: 7, can_pass: true },
  ],
}

// The page saved this before there were days. Only its line breaks have been added.
pub const old_sample: Str = embed "sample_before_days.json"

pub fn sample_with(numbers: [Size], days: Days) -> Plan {
  var plan = sample.plan()
  for number in numbers { plan.services[number].days = days }
  plan
}

pub fn sample_moving(number: Size, minutes: Int) -> Plan {
  sample.plan().with_shift(number, minutes) else panic("that's within the day")
}

// A train leaves each end of the sample's line on every hour from 6:00 to 21:00.
pub fn hourly() -> Plan {
  var plan = Plan { ..sample.plan(), services: Map(), connections: Map() }
  for hour in 6..=21 {
    car: Car = if hour % 2 == 0 { :a } else { :b }
    plan = plan
      .with_new_service(Service(car, 0, 8, at(hour, 0)))
      .with_new_service(Service(car.other(), 8, 0, at(hour, 0)))
  }

  plan
}

// Returns the proposals on the card of one of this day's problems.
pub fn proposals_on(day: Day, problem: Problem) -> List<Proposal> {
  both = BothDays(day.plan)
  card = cards_of(both).first_where(it => it.on(day.kind) == problem) else panic("it has a card")
  proposals_for(both, card)
}

pub fn plain_trip(number: Size, car: Car, from: Size, to: Size, start: Int) -> Trip {
  fill_in(short_line, number, Service(car, from, to, start))
}

// These are a station of the short line, and a number of minutes.
pub type Position = Int where 0 <= it <= 4
pub type Offset = Int where 0 <= it <= 40

// `hold` types a time that many minutes after the one that would fill in, so none is impossible.
pub data Sketch { car: Car, from: Position, to: Position, start: Offset, hold: (Position, Offset)? }
  where from != to

// This is for generating a crowded day on the short line, with its loops anywhere.
pub data Muddle { loops: [Bool; 5], home_a: Position, home_b: Position, trains: [Sketch; 4] }

pub fn Muddle.plan(self) -> Plan {
  stations = List.filled_by(5, i => Station { ..short_line.stations[i], can_pass: @loops[i] })
  line = Line { ..short_line, stations }
  var plan = Plan { line, home_a: @home_a, home_b: @home_b, services: Map(), connections: Map() }
  for train in @trains {
    var service = Service(train.car, train.from, train.to, 600 + train.start)
    if train.hold is some((station, minutes))
        and fill_in(line, 0, service).call_at(station) is some(call) {
      service = service.with_time(station, call.time + minutes)
    }

    plan = plan.with_new_service(service)
  }

  plan
}

// Gives twice the station's position, or an odd number while the train is between two stations.
pub fn place_of(trip: Trip, minute: Int) -> Int? {
  for leg in 1..trip.calls.size {
    (left, next) = (trip.calls[leg - 1], trip.calls[leg])
    if left.time <= minute < next.arrival { return left.station + next.station }
    if next.arrival <= minute < next.time { return 2 * next.station }
  }

  none
}

// Drives a train down the line, keeping each time that's shown if it can, and returns when it's in.
pub fn drive(line: Line, trip: Trip) -> Int {
  var now = trip.first().time, here = trip.first().station
  for call in trip.calls[1..] {
    now += line.stations[max(here, call.station)].run
    here = call.station
    if here != trip.last().station { now += line.stations[here].stop }
    if now < call.time { now = call.time }
  }

  now
}
