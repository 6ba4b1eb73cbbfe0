// A plan worked out for both kinds of day.
import ./day { Day }
import ./days { DayKind }
import ./plan { Plan }

pub type BothDays { pub readonly school: Day, pub readonly holidays: Day }
  claim @school.kind == :school and @holidays.kind == :holidays
  claim identical(@school.plan, @holidays.plan)
  // The morning that each day looks ahead to is the one that the other really has.
  claim @school.other_duties == @holidays.duties and @holidays.other_duties == @school.duties

pub fn BothDays.new(plan: Plan) -> BothDays {
  claim identical(result.plan(), plan)
  claim result.school == Day(plan, :school) and result.holidays == Day(plan, :holidays)

  BothDays { school: Day(plan, :school), holidays: Day(plan, :holidays) }
}

pub fn BothDays.plan(self) -> read Plan { @school.plan }

pub fn BothDays.on(self, kind: DayKind) -> read Day {
  if kind == :school { @school } else { @holidays }
}
