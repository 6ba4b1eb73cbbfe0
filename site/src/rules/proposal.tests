import ./card { cards_of }
import ./clock { at }
import ./days { Days }
import ./fixtures { Muddle, proposals_on, sample_moving, sample_with }
import ./problem { problems_of }
import ./sample
import ./service { Car, Service }

fn first_proposals(plan: Plan) -> List<Proposal> {
  day = Day(plan, :school)
  proposals_on(day, problems_of(day)[0])
}

test "either train can wait, and the wait that loses nothing comes first" {
  [best, worse] = first_proposals(sample.plan()) else panic("there should be two")
  expect best.remedy is :wait(103, call, until) and call.station == 2 and until == at(7, 49)
  expect best.impact.lost.is_empty() and problems_of(Day(best.plan, :school)).is_empty()
  expect worse.remedy is :wait(104, call, until) and call.station == 4 and until == at(7, 53)
  expect worse.impact.lost.map(lost => lost.connection.name)
    == ["Morning express", "Valley pupils to school"]
}

test "a wait of 14 minutes comes before one of 8 that would miss the express" {
  expect first_proposals(sample_moving(103, -7))[0].remedy is :wait(103, _, _)
}

test "a train is held at its loop, even if an earlier station was typed with the same time" {
  (number, earlier, entrance, time) = each(
    (103, 0, 2, at(7, 42)),
    (103, 1, 2, at(7, 42)),
    (104, 5, 4, at(7, 38)),
    (104, 6, 4, at(7, 38)),
  )
  mistyped = sample.plan().services[number].with_time(earlier, time).with_time(entrance, time)
  day = Day(sample.plan().with_service(number, mistyped), :school)
  expect proposals_on(day, :conflict(day.conflicts[0]))
    .any(it => it.remedy is :wait(held, call, _) and held == number and call.station == entrance)
}

test "a train that leaves before its car is ready can run later" {
  expect first_proposals(sample_moving(104, -30)).any(it => it.remedy == :run_later(104, 3))
}

test "a car that's at the wrong end is fetched just in time" {
  best = first_proposals(sample.plan().without_service(101))[0]
  expect best.remedy == :add_trip(Service(:a, 0, 8, at(6, 20)))
}

test "a car that ends the day away is sent home" {
  day = Day(sample.plan().without_service(116), :school)
  expect problems_of(day).last() == Problem.away(:a, 8)
  expect proposals_on(day, :away(:a, 8)).map(it => it.remedy)
    == [:add_trip(Service(:a, 8, 0, at(18, 57)))]
}

test "wherever two opposing trains meet, one wait lets them pass" {
  day = Day(sample_moving(109, each(0..=90) - 48), :school)
  for found in day.conflicts {
    if not found.involves(:train(109)) { continue }
    waits = proposals_on(day, :conflict(found))
    expect waits.size == 2
    for wait in waits {
      expect not Day(wait.plan, :school).conflicts
        .any(it => it.involves(:train(109)) and it.involves(:train(110)))
    }
  }
}

test "with any train an hour out, two cars that conflict get two waits, and one car gets none" {
  day = Day(sample_moving(each(101..=116), each(-60, 60)), :school)
  for found in day.conflicts {
    sides = day.trips.filter(trip => found.involves(:train(trip.number)))
    waits = proposals_on(day, :conflict(found))
    expect waits.size == if sides[0].car == sides[1].car { 0 } else { 2 }
  }
}

// Unlike a Muddle's trains, these are on the sample's line, and may have impossible times.
type SampleStation = Int where 0 <= it <= 8
type UpToTwoHours = Int where 0 <= it <= 120

data MistypedTrain {
  car: Car,
  from: SampleStation,
  to: SampleStation,
  start: UpToTwoHours,
  typed: (SampleStation, UpToTwoHours)?,
} where from != to

test "on any muddled plan, a wait changes one cell, at a passing station" (
  trains: [MistypedTrain; 4],
  home: SampleStation,
) {
  var plan = Plan { ..sample.plan(), home_a: home, services: Map() }
  for train in trains {
    var service = Service(train.car, train.from, train.to, 420 + train.start)
    if train.typed is some((station, offset)) { service = service.with_time(station, 420 + offset) }
    plan = plan.with_new_service(service)
  }

  day = Day(plan, :school)
  for proposal in problems_of(day).flat_map(problem => proposals_on(day, problem)) {
    :wait(number, call, until) = proposal.remedy else continue
    var expected = copy plan
    expected.services[number].typed[call.station] = until
    expect proposal.plan == expected and until > call.time and call.station % 2 == 0
  }
}

// It's proved that a wait is offered if it works. This is the test that it does work.
test "a train that enters from a loop can wait for the other car" (muddle: Muddle) {
  day = Day(muddle.plan(), :school)
  for found in day.conflicts {
    sides = day.trips.filter(trip => found.involves(:train(trip.number)))
    if sides.size < 2 or sides[0].car == sides[1].car { continue }
    offered = proposals_on(day, :conflict(found)).map(proposal => proposal.remedy)
    for (ours, theirs) in [(found.first, found.second), (found.second, found.first)] {
      trip = if ours.holder == :train(sides[0].number) { sides[0] } else { sides[1] }

      // A time that's typed at a halt can pin the train in the section.
      if trip.calls[1..trip.calls.size - 1].any(
        call => call.is_typed and not muddle.loops[call.station]
      ) {
        continue
      }

      entrance = trip.calls.first_where(call => call.time == ours.from)
        else panic("it enters as it leaves a station")
      expect offered.has(:wait(trip.number, entrance, theirs.until))
        == muddle.loops[entrance.station]
    }
  }
}

test "a train isn't held if a time that's typed at a halt would keep it in the way" {
  pinned = sample.plan().services[103].with_time(3, at(7, 47))
  expect first_proposals(sample.plan().with_service(103, pinned)).map(it => it.remedy)
    is [:wait(104, _, _)]
}

test "a train can be held until the day's last minute, and no later" {
  (start, waits) = each((at(27, 49), 2), (at(27, 50), 0))
  plan = Plan { ..sample.plan(), home_b: 2, services: Map() }
    .with_service(101, Service(:a, 0, 2, start))
    .with_service(102, Service(:b, 2, 0, start))
  expect first_proposals(plan).count(it => it.remedy is :wait(_, _, _)) == waits
}

fn remedies_on_card(plan: Plan, title: Str, days: Days) -> List<Remedy> {
  both = BothDays(plan)
  card = cards_of(both).first_where(it => it.title == title and it.days() == days)
    else panic("{title} isn't listed for {days.label}")
  proposals_for(both, card).map(proposal => proposal.remedy)
}

test "an extra trip is for just the days of its card" {
  (days, plan) = each(
    (Days.school_only, sample_with([116], :holidays_only)),
    (Days.holidays_only, sample_with([116], :school_only)),
    (Days.every_day, sample.plan().without_service(116)),
  )
  expect remedies_on_card(plan, "Car A doesn't get home", days)
    == [:add_trip(Service(:a, 8, 0, at(18, 57), days: days))]
}

// Car A stands at Tanoguchi until 7:00 on one kind of day, and until 7:30 on the other.
test "a card for both days offers only the wait that's long enough for both" {
  (sooner, later) =
    each((Days.school_only, Days.holidays_only), (Days.holidays_only, Days.school_only))
  plan = Plan { ..sample.plan(), home_a: 1, home_b: 0, services: Map() }
    .with_service(101, Service(:b, 0, 2, at(6, 20)))
    .with_service(103, Service(:a, 1, 4, at(7, 0), days: sooner))
    .with_service(105, Service(:a, 1, 4, at(7, 30), days: later))
  expect remedies_on_card(plan, "101D and Car A (parked) conflict", :every_day)
      is [:wait(101, _, until)]
    and until == at(7, 30)
}
