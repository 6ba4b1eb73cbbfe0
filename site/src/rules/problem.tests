import ./clock { Minute, at }
import ./days { DayKind, Days }
import ./fixtures { Muddle, Position, sample_moving }
import ./line_form { LineForm }
import ./plan { Plan }
import ./sample
import ./service { Service }
import ./words

fn impact_of(plan: Plan) -> Impact { Impact(Day(sample.plan(), :school), Day(plan, :school)) }

fn ids(outcomes: [Outcome]) -> List<Size> { outcomes.map(outcome => outcome.id) }

// 102D reaches Minase at 6:38, which leaves six minutes to spare for connection 1.
fn with_102_moved(minutes: Int) -> Plan { sample_moving(102, minutes) }

test "a connection is lost by a minute too late, or by a minute too long to wait" {
  expect impact_of(with_102_moved(each(-14, 6))).lost.is_empty()
  expect ids(impact_of(with_102_moved(each(-15, 7))).lost) == [1]
}

test "undoing an edit gains what it lost" {
  undone = Impact(Day(with_102_moved(7), :school), Day(sample.plan(), :school))
  expect ids(undone.gained) == [1] and undone.lost.is_empty()
}

test "a connection that was already missed, or that's removed, isn't lost" {
  expect Impact(Day(with_102_moved(7), :school), Day(with_102_moved(8), :school)).lost.is_empty()
  expect impact_of(sample.plan().without_connection(1)).lost.is_empty()
}

fn with_103_held(until: Int) -> Plan {
  sample.plan().with_service(103, sample.plan().services[103].with_time(2, until))
}

test "a conflict that only gets shorter is neither solved nor raised" {
  shorter = impact_of(with_103_held(at(7, 48)))
  expect shorter.solved.is_empty() and shorter.raised.is_empty()
  expect impact_of(with_103_held(at(7, 49))).solved == problems_of(Day(sample.plan(), :school))
}

test "the same two trains in another section are another conflict" {
  impact = impact_of(sample_moving(103, 15))
  expect impact.solved is [:conflict(found)] and found.section() == 2
  expect impact.raised is [:conflict(found)] and found.section() == 0
}

test "the last train can't meet the next morning's first with nothing flagged" {
  plan = Plan { ..sample.plan(), home_b: 0, services: Map() }
    .with_service(101, Service(:a, 0, 8, at(4, 0)))
    .with_service(102, Service(:a, 8, 0, at(12, 0)))
    .with_service(103, Service(:b, 0, 8, at(20, 0)))

  // 104D takes 48 minutes, so only the first of these is in before 4:00.
  (start, count) = each((at(27, 11), 0), (at(27, 12), 1), (at(27, 20), 1), (at(27, 59), 1))
  expect problems_of(Day(plan.with_service(104, Service(:b, 8, 0, start)), :school)).size == count
}

type LineEdit = add_after | remove | switch_loop

fn titles(day: Day, problems: [Problem]) -> List<Text> {
  problems.map(problem => words.problem_title(day.plan.line, problem))
}

// A title names trains and stations, so it doesn't depend on their positions.
test "a change of stations solves only what leaves the list, and raises only what joins it" (
  muddle: Muddle,
  change: LineEdit,
  position: Position,
) {
  before = Day(muddle.plan(), :school)
  var form = LineForm(before.plan)
  match change {
    :add_after => {
      form.add_after(position)
      form.rows[position + 1].name = "Shinden"
    }
    :remove => if form.can_remove(before.plan, position) { form.remove(position) }
    :switch_loop => form.rows[position].can_pass = not form.rows[position].can_pass
  }

  after = Day(form.applied_to(before.plan) else panic("the form is complete"), :school)
  impact = Impact(before, after)
  (earlier, later) = (titles(before, problems_of(before)), titles(after, problems_of(after)))
  expect titles(before, impact.solved).all(title => not later.has(title))
  expect titles(after, impact.raised).all(title => not earlier.has(title))
}

test "a problem's cell is one of its train's times, and a conflict's is a marked one" (
  muddle: Muddle,
) {
  day = Day(muddle.plan(), :school)
  for problem in problems_of(day) {
    cell = problem.cell(day) else continue
    :train(number) = cell.column else panic("a new train has no problems")
    trip = day.trip(number) else panic("a problem's train is in the day")
    expect trip.call_at(cell.station) is not none
    if problem is :conflict(_) { expect day.is_in_conflict(trip, cell.station) }
  }
}

// Checks that the edit solves just this problem, and that undoing it raises just the same.
fn expect_solves_only(before: Plan, after: Plan, title: Str) {
  (was, now) = (Day(before, :school), Day(after, :school))
  expect titles(was, Impact(was, now).solved) == [title]
  expect titles(was, Impact(now, was).raised) == [title]
}

test "one impossible time is solved while the same train has another" {
  one = sample.plan().services[101].with_time(4, at(6, 5))
  expect_solves_only(
    sample.plan().with_service(101, one.with_time(2, at(6, 0))),
    sample.plan().with_service(101, one),
    "101D is too fast to Sakurazaka",
  )
}

// Each car shuttles in its own section from 4:00, and takes 10 or 12 minutes to come back.
fn with_last_trips_at(start_a: Minute, start_b: Minute) -> Plan {
  Plan { ..sample.plan(), services: Map() }
    .with_service(101, Service(:a, 0, 2, at(4, 0)))
    .with_service(102, Service(:b, 8, 6, at(4, 0)))
    .with_service(103, Service(:b, 6, 8, start_b))
    .with_service(104, Service(:a, 2, 0, start_a))
}

test "one train is brought back into the day while another still overruns" {
  expect_solves_only(
    with_last_trips_at(at(27, 50), at(27, 50)),
    with_last_trips_at(at(27, 49), at(27, 50)),
    "104D runs into the next day",
  )
}

test "one car is made ready for the morning while the other still isn't" {
  expect_solves_only(
    with_last_trips_at(at(27, 47), at(27, 47)),
    with_last_trips_at(at(27, 46), at(27, 47)),
    "Car A isn't ready for the next day",
  )
}

test "one car gets home while the other is still away" {
  one_away = sample.plan().without_service(115)
  expect_solves_only(one_away.without_service(116), one_away, "Car A doesn't get home")
}

// Car A has one trip out and one back on each kind of day, and takes 48 minutes over each.
fn with_ends(school: (Minute, Minute), holidays: (Minute, Minute)) -> Plan {
  Plan { ..sample.plan(), services: Map() }
    .with_service(101, Service(:a, 0, 8, school.0, days: :school_only))
    .with_service(102, Service(:a, 8, 0, school.1, days: :school_only))
    .with_service(103, Service(:a, 0, 8, holidays.0, days: :holidays_only))
    .with_service(104, Service(:a, 8, 0, holidays.1, days: :holidays_only))
}

fn details(plan: Plan, kind: DayKind) -> List<Text> {
  problems_of(Day(plan, kind)).map(problem => words.problem_detail(plan, problem))
}

test "a car has to be ready for the earlier of its two mornings, on the day that ends late" {
  (school_start, holiday_start, first) = each((240, 241, 101), (241, 240, 103), (240, 240, 101))
  late = each(DayKind.school, DayKind.holidays)
  (in_time, too_late) = (at(27, 8), at(27, 9))
  plan = with_ends(
    (school_start, if late == :school { too_late } else { in_time }),
    (holiday_start, if late == :holidays { too_late } else { in_time }),
  )
  expect details(plan, late)
    == ["{first}D leaves Minase at 4:00, but Car A isn't ready until 4:01."]
  expect details(plan, late.other()) == []
}

test "a car that rests on one kind of day still has to be ready for its own morning" {
  plan = with_ends((240, at(27, 9)), (600, 700)).without_service(103).without_service(104)
  expect details(plan, :school).size == 1 and details(plan, :holidays) == []
}

test "a morning trip that has no car isn't the car's first" {
  plan = with_ends((600, at(27, 9)), (600, 700))
    .with_service(106, Service(:a, 8, 0, 240, days: :holidays_only))
  expect details(plan, :school) == []
}

test "a car that isn't ready is shown at a train of the day that ends late" {
  day = Day(with_ends((240, 700), (600, at(27, 9))), :holidays)
  expect problems_of(day).map(problem => problem.cell(day)?.column) == [some(:train(104))]
}
