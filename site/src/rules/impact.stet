// What an edit would do to both kinds of day, with each connection and problem given once.
import ./both_days { BothDays }
import ./card { Card, give_just }
import ./connection { Connection, Outcome }
import ./day { Day }
import ./day_impact { DayImpact, is_lost, raises_nothing }
import ./days { DayKind, Days }

// This connection is lost or restored on these days, which may be fewer than its own.
pub data Affected { key id: Size, connection: Connection, days: Days }

// A connection that's only for one day needs no day named.
pub fn Affected.day_to_name(self) -> DayKind? {
  if @connection.days == :every_day { @days.only_day() } else { none }
}

pub data Impact {
  lost: List<Affected>,
  gained: List<Affected>,
  raised: List<Card>,
  solved: List<Card>,
}

pub spec fn names(all: [Affected], id: Size, kind: DayKind) -> Bool {
  any it in all { it.id == id and it.days.has(kind) }
}

// If it names no loss there's none on either day, and the same goes for new problems.
pub spec fn Impact.hides_no_harm(self, before: BothDays, after: BothDays) -> Bool {
  @hides_none_on(before.school, after.school) and @hides_none_on(before.holidays, after.holidays)
}

pub spec fn Impact.hides_none_on(self, before: Day, after: Day) -> Bool {
  opaque

  (not @lost.is_empty() or every id: Size { not is_lost(id, before, after) })
    and (not @raised.is_empty() or raises_nothing(before, after))
}

pub fn Impact.new(before: BothDays, after: BothDays) -> Impact {
  // No edit loses a connection on either day without saying so, and nothing else is called lost.
  claim every kind: DayKind {
    every id: Size {
      names(result.lost, id, kind) == is_lost(id, before.on(kind), after.on(kind))
        and names(result.gained, id, kind) == is_lost(id, after.on(kind), before.on(kind))
    }
  }

  claim every it in result.lost { after.plan().connections.get(it.id) == it.connection }
  claim every it in result.gained { before.plan().connections.get(it.id) == it.connection }
  claim every kind: DayKind {
    on_day = DayImpact(before.on(kind), after.on(kind))
    give_just(result.raised, after.plan(), kind, on_day.raised)
      and give_just(result.solved, before.plan(), kind, on_day.solved)
  }

  claim result.hides_no_harm(before, after)

  (school, holidays) =
    (DayImpact(before.school, after.school), DayImpact(before.holidays, after.holidays))
  prove if school.raised.is_empty() { raises_nothing(before.school, after.school) }
  prove if holidays.raised.is_empty() { raises_nothing(before.holidays, after.holidays) }
  impact = Impact {
    lost: affected(school.lost, holidays.lost),
    gained: affected(school.gained, holidays.gained),
    raised: card.merge(after.plan(), school.raised, holidays.raised),
    solved: card.merge(before.plan(), school.solved, holidays.solved),
  }

  prove if impact.raised.is_empty() { school.raised.is_empty() and holidays.raised.is_empty() }
  prove impact.hides_none_on(before.school, after.school)
  prove impact.hides_none_on(before.holidays, after.holidays)
  impact
}

fn affected(school: [Outcome], holidays: [Outcome]) -> List<Affected> {
  claim every id: Size {
    names(result, id, :school) == (any outcome in school { outcome.id == id })
      and names(result, id, :holidays) == any outcome in holidays { outcome.id == id }
  }

  claim every it in result {
    any outcome in school + holidays { outcome.id == it.id and outcome.connection == it.connection }
  }

  ours = school.map(outcome => Affected {
    id: outcome.id,
    connection: outcome.connection,
    days: if holidays.any(other => other.id == outcome.id) { :every_day } else { :school_only },
  })

  rest = holidays
    .filter(outcome => not school.any(other => other.id == outcome.id))
    .map(outcome => Affected {
      id: outcome.id,
      connection: outcome.connection,
      days: :holidays_only,
    })

  (ours + rest).sorted_by(it => (it.connection.time, it.id))
}
