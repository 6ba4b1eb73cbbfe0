// Takes all the waits that need no decision, as one edit.
import ./both_days { BothDays }
import ./card { Card, cards_of }
import ./day { Day }
import ./day_impact { raises_nothing }
import ./plan { Plan }
import ./proposal { Proposal, proposals_for }

pub fn add_all(start: BothDays) -> BothDays {
  // Whatever was kept is still kept, and whatever is wrong was wrong already, on both days.
  claim does_no_harm(start.school, result.school) and does_no_harm(start.holidays, result.holidays)

  // No typed time changes, and all that's new is times at passing stations.
  claim only_adds_waits(start.plan(), result.plan())

  // It doesn't stop while a conflict's card has a wait that it could take.
  claim not offers_routine(result, start.plan())

  // The days that are judged above are those of the plan that's saved.
  claim identical(result, start) or identical(result, BothDays(result.plan()))

  // This ends, since each wait solves a conflict and causes none.
  var now = copy start
  while after_next_wait(now, start.plan()) is some(next) {
    invariant does_no_harm(start.school, now.school) and does_no_harm(start.holidays, now.holidays)

    now = next
  }

  now
}

spec fn does_no_harm(before: Day, after: Day) -> Bool {
  opaque

  after.plan.line == before.plan.line
    and (every id: Size {
      if before.keeps(id) { after.keeps(id) }
    })
    and raises_nothing(before, after)
}

spec fn only_adds_waits(before: Plan, after: Plan) -> Bool {
  (after.line, after.home_a, after.home_b) == (before.line, before.home_a, before.home_b)
    and identical(after.connections, before.connections)
    and (every number: Size { after.services.has(number) == before.services.has(number) })
    and every number: Size {
      every station: Size {
        after.typed_at(number, station) == before.typed_at(number, station)
          or (before.typed_at(number, station) is none
            and before.line.stations.get(station)?.can_pass == true)
      }
    }
}

spec fn offers_routine(now: BothDays, entered: Plan) -> Bool {
  any card in cards_of(now) {
    card.is_conflict() and any it in proposals_for(now, card) { is_routine(it, entered) }
  }
}

// Takes the first routine wait of the first card that has one.
fn after_next_wait(now: BothDays, entered: Plan) -> BothDays? {
  claim (result is not none) == offers_routine(now, entered)
  claim if result is some(next) {
    does_no_harm(now.school, next.school)
      and does_no_harm(now.holidays, next.holidays)
      and identical(next, BothDays(next.plan()))
      and if only_adds_waits(entered, now.plan()) { only_adds_waits(entered, next.plan()) }
  }

  for card in cards_of(now) {
    if not card.is_conflict() { continue }
    wait = proposals_for(now, card).first_where(it => is_routine(it, entered)) else continue
    next = BothDays(wait.plan)
    proof routine_wait_is_safe(wait, now, card, next, entered)
    return next
  }

  none
}

proof fn routine_wait_is_safe(
  wait: Proposal,
  now: BothDays,
  card: Card,
  next: BothDays,
  entered: Plan,
) {
  require wait.works(now, card), is_routine(wait, entered), identical(next, BothDays(wait.plan))
  require if wait.remedy is :wait(_, call, _) {
    now.plan().line.stations.get(call.station)?.can_pass == true
  }

  claim does_no_harm(now.school, next.school) and does_no_harm(now.holidays, next.holidays)
  claim if only_adds_waits(entered, now.plan()) { only_adds_waits(entered, next.plan()) }

  proposal.impact_is_of_its_plan(wait, now, card, next)
  unfold wait.impact.hides_none_on(now.school, next.school)
  unfold wait.impact.hides_none_on(now.holidays, next.holidays)
  unfold does_no_harm(now.school, next.school)
  unfold does_no_harm(now.holidays, next.holidays)
}

// Says whether `add_all` would change anything, given each card's proposals.
pub fn has_routine(listed: [List<Proposal>], entered: Plan) -> Bool {
  listed.any(proposals => proposals.any(it => is_routine(it, entered)))
}

// This is a wait that does no harm, and replaces none of the times that the scheduler has entered.
fn is_routine(proposal: Proposal, entered: Plan) -> Bool {
  proposal.remedy is :wait(number, call, _)
    and proposal.impact.lost.is_empty()
    and proposal.impact.raised.is_empty()
    and entered.services.get(number)?.typed.get(call.station) is none
}
