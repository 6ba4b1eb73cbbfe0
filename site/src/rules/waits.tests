import ./clock { at }
import ./connection { Connection }
import ./day { Day }
import ./day_impact { DayImpact }
import ./days { DayKind, Days }
import ./fixtures { Offset, hourly }
import ./sample
import ./service { Car, Service }

fn pressed(plan: Plan) -> Plan { add_all(BothDays(plan)).plan() }

// Types each time, given as a train, a station and a minute.
fn with_times(plan: Plan, times: [(Size, Size, Int)]) -> Plan {
  var typed = copy plan
  for (number, station, time) in times { typed.services[number].typed[station] = time }
  typed
}

fn bare_line() -> Plan {
  Plan { ..sample.plan(), services: Map(), connections: Map() }
}

test "if either train could wait, it's the one that's listed first" {
  // The down train has the shorter wait after 13:45, and the up train after 13:35.
  (start, wait) = each((at(13, 45), (109, 4, at(14, 10))), (at(13, 35), (110, 4, at(14, 5))))
  plan = with_times(sample.plan(), [(110, 8, start)])
  expect pressed(plan) == with_times(plan, [(103, 2, at(7, 49)), wait])
}

test "an hourly service has every down train wait at Kawabata" {
  waits = List.filled_by(16, i => (Size(101 + 2 * i), Size(4), Int(at(6 + i, 25))))
  expect pressed(hourly()) == with_times(hourly(), waits)
}

test "a typed time isn't replaced, so the other train waits if that does no harm" {
  plan = with_times(sample.plan(), [(108, 8, at(12, 15))])
  expect pressed(plan) == with_times(plan, [(103, 2, at(7, 49)), (108, 6, at(12, 45))])
}

test "a conflict is left if its only harmless wait would replace a typed time" {
  plan = with_times(sample.plan(), [(103, 2, at(7, 43))])
  expect pressed(plan) == plan
}

test "a wait that was added for one day is lengthened for the other" {
  plan = bare_line()
    .with_service(101, Service(:a, 0, 8, at(9, 0)))
    .with_service(102, Service(:b, 8, 0, at(9, 0), days: :school_only))
    .with_service(104, Service(:b, 8, 0, at(9, 2), days: :holidays_only))
  expect pressed(plan) == with_times(plan, [(101, 4, at(9, 27))])
}

// Holding 101D for 102D would run it into 104D, until 104D has been held for 103D.
test "a conflict that was passed over is settled once a later wait makes room" {
  crowded = bare_line()
    .with_service(101, Service(:a, 0, 8, at(9, 0), days: :school_only))
    .with_service(102, Service(:b, 4, 0, at(9, 3), days: :school_only))
    .with_service(104, Service(:b, 8, 0, at(9, 23)))
  expect pressed(crowded) == crowded
  plan = crowded.with_service(103, Service(:a, 0, 8, at(9, 5), days: :holidays_only))
  expect pressed(plan) == with_times(plan, [(104, 6, at(9, 40)), (101, 2, at(9, 14))])
}

// The four trains run from end to end, so that they meet at loops with no typed time.
data Run { is_down: Bool, start: Offset, days: Days, typed_at_kawabata: Offset? }
data Morning { runs: [Run; 4], deadline: Offset, deadline_days: Days }

fn Morning.plan(self) -> Plan {
  var plan = bare_line().with_connection(1, Connection {
    name: "Bus",
    kind: :to_mainline,
    from: 0,
    to: 8,
    time: at(10, 0) + @deadline,
    walk: 0,
    longest_wait: 20,
    days: @deadline_days,
  })

  for run in @runs {
    (car, from) = if run.is_down { (Car.a, 0) } else { (Car.b, 8) }
    var service = Service(car, from, 8 - from, at(9, 0) + run.start, days: run.days)
    if run.typed_at_kawabata is some(minutes) and minutes < 10 {
      service = service.with_time(4, service.start() + 24 + minutes)
    }

    plan = plan.with_new_service(service)
  }

  plan
}

fn does_harm(before: Plan, after: Plan) -> Bool {
  DayKind.all.any(kind => {
    impact = DayImpact(Day(before, kind), Day(after, kind))
    impact.lost.size + impact.raised.size > 0
  })
}

// This presses one proposal at a time, as a scheduler would.
fn by_hand(entered: Plan) -> Plan {
  var plan = copy entered
  loop {
    both = BothDays(plan)
    listed = cards_of(both).flat_map(card => proposals_for(both, card))
    harmless = listed.filter(it => it.remedy is :wait(_, _, _) and not does_harm(plan, it.plan))
    next = harmless.first_where(it => keeps_typed_times(entered, it.plan)) else return plan
    plan = next.plan
  }
}

fn keeps_typed_times(before: Plan, after: Plan) -> Bool {
  before.services.all((number, service) => {
    service.typed.all((station, time) => after.services[number].typed.get(station) == time)
  })
}

test "one press does what a scheduler would by hand, and leaves nothing for a second" (
  morning: Morning,
) {
  plan = morning.plan()
  after = pressed(plan)
  expect after == by_hand(plan) and pressed(after) == after
  expect not does_harm(plan, after) and keeps_typed_times(plan, after)
}

test "the button is disabled just when it would change nothing" (morning: Morning) {
  plan = morning.plan()
  both = BothDays(plan)
  listed = cards_of(both).map(card => proposals_for(both, card))
  expect has_routine(listed, plan) == (pressed(plan) != plan)
}
