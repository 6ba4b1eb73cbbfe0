// Takes all the waits that need no decision, as one edit.
import ./both_days { BothDays }
import ./card { Card, cards_of }
import ./plan { Plan }
import ./proposal { Proposal, proposals_for }

pub fn add_all(start: BothDays) -> BothDays {
  // This ends, since each wait solves a conflict and causes none.
  var now = copy start
  while next_wait(now, start.plan()) is some(wait) { now = BothDays(wait.plan) }
  now
}

fn next_wait(now: BothDays, entered: Plan) -> Proposal? {
  for card in cards_of(now) {
    if not card.is_conflict() { continue }
    if proposals_for(now, card).first_where(it => is_routine(it, entered)) is some(wait) {
      return wait
    }
  }

  none
}

// Says whether `add_all` would change anything, given each card's proposals.
pub fn has_routine(listed: [List<Proposal>], entered: Plan) -> Bool {
  listed.any(proposals => proposals.any(it => is_routine(it, entered)))
}

// This is a wait that does no harm, and replaces none of the times that the scheduler has entered.
fn is_routine(proposal: Proposal, entered: Plan) -> Bool {
  proposal.remedy is :wait(number, call, _)
    and proposal.report.lost.is_empty()
    and proposal.report.raised.is_empty()
    and not entered.services[number].typed.has(call.station)
}
