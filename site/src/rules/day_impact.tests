import ./clock { Minute, at }
import ./fixtures { Muddle, Position, sample_moving }
import ./line_form { LineForm }
import ./plan { Plan }
import ./sample
import ./service { Service }
import ./words

fn impact_of(plan: Plan) -> DayImpact { DayImpact(Day(sample.plan(), :school), Day(plan, :school)) }

fn ids(outcomes: [Outcome]) -> List<Size> { outcomes.map(outcome => outcome.id) }

// 102D reaches Minase at 6:38, which leaves six minutes to spare for connection 1.
fn with_102_moved(minutes: Int) -> Plan { sample_moving(102, minutes) }

test "a connection is lost by a minute too late, or by a minute too long to wait" {
  expect impact_of(with_102_moved(each(-14, 6))).lost.is_empty()
  expect ids(impact_of(with_102_moved(each(-15, 7))).lost) == [1]
}

test "undoing an edit gains what it lost" {
  undone = DayImpact(Day(with_102_moved(7), :school), Day(sample.plan(), :school))
  expect ids(undone.gained) == [1] and undone.lost.is_empty()
}

test "a connection that was already missed, or that's removed, isn't lost" {
  expect DayImpact(Day(with_102_moved(7), :school), Day(with_102_moved(8), :school)).lost.is_empty()
  expect impact_of(sample.plan().without_connection(1)).lost.is_empty()
}

fn with_103_held(until: Int) -> Plan {
  sample.plan().with_service(103, sample.plan().services[103].with_time(2, until))
}

test "a conflict that only gets shorter is neither solved nor raised" {
  shorter = impact_of(with_103_held(at(7, 48)))
  expect shorter.solved.is_empty() and shorter.raised.is_empty()
  expect impact_of(with_103_held(at(7, 49))).solved == problems_of(Day(sample.plan(), :school))
}

test "the same two trains in another section are another conflict" {
  impact = impact_of(sample_moving(103, 15))
  expect impact.solved is [:conflict(found)] and found.section() == 2
  expect impact.raised is [:conflict(found)] and found.section() == 0
}

type LineEdit = add_after | remove | switch_loop

fn titles(day: Day, problems: [Problem]) -> List<Text> {
  problems.map(problem => words.problem_title(day.plan.line, problem))
}

// A title names trains and stations, so it doesn't depend on their positions.
test "a change of stations solves only what leaves the list, and raises only what joins it" (
  muddle: Muddle,
  change: LineEdit,
  position: Position,
) {
  before = Day(muddle.plan(), :school)
  var form = LineForm(before.plan)
  match change {
    :add_after => {
      form.add_after(position)
      form.rows[position + 1].name = "Shinden"
    }
    :remove => if form.can_remove(before.plan, position) { form.remove(position) }
    :switch_loop => form.rows[position].can_pass = not form.rows[position].can_pass
  }

  after = Day(form.applied_to(before.plan) else panic("the form is complete"), :school)
  impact = DayImpact(before, after)
  (earlier, later) = (titles(before, problems_of(before)), titles(after, problems_of(after)))
  expect titles(before, impact.solved).all(title => not later.has(title))
  expect titles(after, impact.raised).all(title => not earlier.has(title))
}

// Checks that the edit solves just this problem, and that undoing it raises just the same.
fn expect_solves_only(before: Plan, after: Plan, title: Str) {
  (was, now) = (Day(before, :school), Day(after, :school))
  expect titles(was, DayImpact(was, now).solved) == [title]
  expect titles(was, DayImpact(now, was).raised) == [title]
}

test "one impossible time is solved while the same train has another" {
  one = sample.plan().services[101].with_time(4, at(6, 5))
  expect_solves_only(
    sample.plan().with_service(101, one.with_time(2, at(6, 0))),
    sample.plan().with_service(101, one),
    "101D is too fast to Sakurazaka",
  )
}

// Each car shuttles in its own section from 4:00, and takes 10 or 12 minutes to come back.
fn with_last_trips_at(start_a: Minute, start_b: Minute) -> Plan {
  Plan { ..sample.plan(), services: Map() }
    .with_service(101, Service(:a, 0, 2, at(4, 0)))
    .with_service(102, Service(:b, 8, 6, at(4, 0)))
    .with_service(103, Service(:b, 6, 8, start_b))
    .with_service(104, Service(:a, 2, 0, start_a))
}

test "one train is brought back into the day while another still overruns" {
  expect_solves_only(
    with_last_trips_at(at(27, 50), at(27, 50)),
    with_last_trips_at(at(27, 49), at(27, 50)),
    "104D runs into the next day",
  )
}

test "one car is made ready for the morning while the other still isn't" {
  expect_solves_only(
    with_last_trips_at(at(27, 47), at(27, 47)),
    with_last_trips_at(at(27, 46), at(27, 47)),
    "Car A isn't ready for the next day",
  )
}

test "one car gets home while the other is still away" {
  one_away = sample.plan().without_service(115)
  expect_solves_only(one_away.without_service(116), one_away, "Car A doesn't get home")
}
