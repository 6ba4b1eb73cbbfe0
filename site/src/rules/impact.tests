import ./day { Day }
import ./plan { Plan }
import ./sample

type Train = Int where 101 <= it <= 116
type Journey = Int where 1 <= it <= 10
type Shift = Int where -30 <= it <= 30
type Tweak = run_on(Train, Days) | move(Train, Shift) | want_on(Journey, Days)

fn tweaked(plan: Plan, tweaks: [Tweak]) -> Plan {
  var next = copy plan
  for tweak in tweaks {
    match tweak {
      :run_on(number, days) => next.services[number].days = days
      // A move that would leave the day is refused, and changes nothing.
      :move(number, minutes) => next = next.with_shift(number, minutes) else continue
      :want_on(id, days) => next.connections[id].days = days
    }
  }

  next
}

// Cuts a timetable down to one day by hand, as if that day were kept in a file of its own.
fn alone(plan: Plan, days: Days) -> Day {
  var cut = copy plan
  cut.services.retain((_, it) => it.days == days or it.days == :every_day)
  cut.connections.retain((_, it) => it.days == days or it.days == :every_day)
  for number in cut.services.keys() { cut.services[number].days = :every_day }
  for id in cut.connections.keys() { cut.connections[id].days = :every_day }
  Day(cut, :school)
}

fn is_kept(day: Day, id: Size) -> Bool? { day.outcomes.first_where(it => it.id == id)?.is_kept() }

test "an edit loses just what it would in two separate timetables, and says each once" (
  earlier: [Tweak; 3],
  later: [Tweak; 3],
) {
  before = tweaked(sample.plan(), earlier)
  after = tweaked(before, later)
  impact = Impact(BothDays(before), BothDays(after))
  files = [Days.school_only, Days.holidays_only].map(
    days => (days, alone(before, days), alone(after, days))
  )
  for id in 1..=10 {
    lost_on =
      files.filter(((_, was, now)) => is_kept(was, id) == true and is_kept(now, id) == false)
    expect impact.lost.filter(it => it.id == id).map(it => it.days)
      == if lost_on.size == 2 { [Days.every_day] } else { lost_on.map(file => file.0) }
  }
}
