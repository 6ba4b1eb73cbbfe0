import ./clock { Minute, at }
import ./days { DayKind, Days }
import ./fixtures { Muddle }
import ./plan { Plan }
import ./sample
import ./service { Service }
import ./words

test "the last train can't meet the next morning's first with nothing flagged" {
  plan = Plan { ..sample.plan(), home_b: 0, services: Map() }
    .with_service(101, Service(:a, 0, 8, at(4, 0)))
    .with_service(102, Service(:a, 8, 0, at(12, 0)))
    .with_service(103, Service(:b, 0, 8, at(20, 0)))

  // 104D takes 48 minutes, so only the first of these is in before 4:00.
  (start, count) = each((at(27, 11), 0), (at(27, 12), 1), (at(27, 20), 1), (at(27, 59), 1))
  expect problems_of(Day(plan.with_service(104, Service(:b, 8, 0, start)), :school)).size == count
}

test "a problem's cell is one of its train's times, and a conflict's is a marked one" (
  muddle: Muddle,
) {
  day = Day(muddle.plan(), :school)
  for problem in problems_of(day) {
    cell = problem.cell(day) else continue
    :train(number) = cell.column else panic("a new train has no problems")
    trip = day.trip(number) else panic("a problem's train is in the day")
    expect trip.call_at(cell.station) is not none
    if problem is :conflict(_) { expect day.is_in_conflict(trip, cell.station) }
  }
}

// Car A has one trip out and one back on each kind of day, and takes 48 minutes over each.
fn with_ends(school: (Minute, Minute), holidays: (Minute, Minute)) -> Plan {
  Plan { ..sample.plan(), services: Map() }
    .with_service(101, Service(:a, 0, 8, school.0, days: :school_only))
    .with_service(102, Service(:a, 8, 0, school.1, days: :school_only))
    .with_service(103, Service(:a, 0, 8, holidays.0, days: :holidays_only))
    .with_service(104, Service(:a, 8, 0, holidays.1, days: :holidays_only))
}

fn details(plan: Plan, kind: DayKind) -> List<Text> {
  problems_of(Day(plan, kind)).map(problem => words.problem_detail(plan, problem))
}

test "a car has to be ready for the earlier of its two mornings, on the day that ends late" {
  (school_start, holiday_start, first) = each((240, 241, 101), (241, 240, 103), (240, 240, 101))
  late = each(DayKind.school, DayKind.holidays)
  (in_time, too_late) = (at(27, 8), at(27, 9))
  plan = with_ends(
    (school_start, if late == :school { too_late } else { in_time }),
    (holiday_start, if late == :holidays { too_late } else { in_time }),
  )
  expect details(plan, late)
    == ["{first}D leaves Minase at 4:00, but Car A isn't ready until 4:01."]
  expect details(plan, late.other()) == []
}

test "a car that rests on one kind of day still has to be ready for its own morning" {
  plan = with_ends((240, at(27, 9)), (600, 700)).without_service(103).without_service(104)
  expect details(plan, :school).size == 1 and details(plan, :holidays) == []
}

test "a morning trip that has no car isn't the car's first" {
  plan = with_ends((600, at(27, 9)), (600, 700))
    .with_service(106, Service(:a, 8, 0, 240, days: :holidays_only))
  expect details(plan, :school) == []
}

test "a car that isn't ready is shown at a train of the day that ends late" {
  day = Day(with_ends((240, 700), (600, at(27, 9))), :holidays)
  expect problems_of(day).map(problem => problem.cell(day)?.column) == [some(:train(104))]
}
