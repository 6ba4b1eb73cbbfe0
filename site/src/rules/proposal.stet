// Ways out of a problem. Each idea from ideas.stet is tried on a copy of the plan, and is only
// offered if it works.
import ./both_days { BothDays }
import ./card { Card }
import ./day { Day }
import ./day_impact { remains_in }
import ./days { DayKind }
import ./ideas { adds_only_for, ideas_on, is_owed, waits_only_for_another_car, waits_safely }
import ./impact { Impact }
import ./plan { Plan }
import ./problem { Problem }
import ./remedy { Remedy, retypes }

pub data Proposal { remedy: Remedy, plan: Plan, impact: Impact }

// The one that does the least harm comes first.
pub fn proposals_for(both: BothDays, card: Card) -> List<Proposal> {
  // No car is ever told to wait for itself. Nor is a train told to wait where it would block the
  // line, or to leave sooner than it does now or than it can.
  claim every proposal in result {
    any kind: DayKind {
      card.on(kind) is some(problem)
        and waits_only_for_another_car(both.plan(), problem, proposal.remedy)
        and waits_safely(both.on(kind), proposal.remedy)
    }
  }

  // Where two cars conflict, each train is offered its wait, provided that it ends the conflict.
  // A trip with no car is offered the other car whenever that would solve it.
  claim every kind: DayKind {
    every remedy: Remedy {
      if is_owed(both, card, kind, remedy) and solves(remedy, both, card) {
        any proposal in result { proposal.remedy == remedy }
      }
    }
  }

  // An extra trip is for just the card's days.
  claim every proposal in result { adds_only_for(card.days(), proposal.remedy) }

  // Every proposal works, and comes with its own plan and what that would lose on both days.
  claim every proposal in result { proposal.works(both, card) }

  // The two days may need different waits, and the longer may do for both.
  (school, holidays) = (ideas_on(both, card, :school), ideas_on(both, card, :holidays))
  ideas = school + holidays.filter(idea => not school.has(idea))
  prove every kind: DayKind {
    every remedy: Remedy {
      if is_owed(both, card, kind, remedy) { ideas.has(remedy) }
    }
  }

  working = those_that_work(both, card, ideas)
  working.sorted_by(proposal => proposal.harm())
}

fn Proposal.harm(self) -> (Int, Int, Int) {
  delay = if @remedy is :wait(_, call, until) { until - call.time } else { 0 }
  (@impact.lost.size, @impact.raised.size, delay)
}

fn those_that_work(both: BothDays, card: Card, ideas: [Remedy]) -> List<Proposal> {
  claim every proposal in result { ideas.has(proposal.remedy) and proposal.works(both, card) }
  claim every remedy in ideas {
    if solves(remedy, both, card) {
      any proposal in result { proposal.remedy == remedy }
    }
  }

  ideas.filter_map(remedy => tried(remedy, both, card))
}

// Returns none unless it solves the problem on every day of the card.
fn tried(remedy: Remedy, both: BothDays, card: Card) -> Proposal? {
  claim (result is not none) == solves(remedy, both, card)
  claim if result is some(proposal) {
    identical(proposal.remedy, remedy) and proposal.works(both, card)
  }

  after = try days_after(remedy, both.plan())
  if not is_solved(card, both, after) { return none }
  Proposal { remedy, plan: after.plan(), impact: Impact(both, after) }
}

// Claims call this, since the prover can't keep Day's claims for a direct call that may not return.
fn days_after(remedy: Remedy, plan: Plan) -> BothDays? {
  claim identical(result?.plan(), remedy.applied_to(plan))

  BothDays(try remedy.applied_to(plan))
}

fn is_solved(card: Card, before: BothDays, after: BothDays) -> Bool {
  claim result == is_gone(card, before, after)

  if card.school is some(problem)
      and not day_impact.is_solved(problem, before.school, after.school) {
    return false
  }

  if card.holidays is some(problem)
      and not day_impact.is_solved(problem, before.holidays, after.holidays) {
    return false
  }

  true
}

// The rest is for the claims. It says what it means for a proposal to work.

pub spec fn Proposal.works(self, both: BothDays, card: Card) -> Bool {
  opaque

  solves(@remedy, both, card)
    and identical(@remedy.applied_to(both.plan()), some(@plan))
    and days_after(@remedy, both.plan()) is some(after)
    and @impact == Impact(both, after)
    and @impact.hides_no_harm(both, after)
}

spec fn solves(remedy: Remedy, both: BothDays, card: Card) -> Bool {
  opaque

  days_after(remedy, both.plan()) is some(after) and is_gone(card, both, after)
}

spec fn is_gone(card: Card, before: BothDays, after: BothDays) -> Bool {
  opaque

  has_left(card.school, before.school, after.school)
    and has_left(card.holidays, before.holidays, after.holidays)
}

spec fn has_left(listed: Problem?, before: Day, after: Day) -> Bool {
  if listed is some(problem) {
    problem.is_in(before) and not remains_in(problem, after, before)
  }
}

// Working out a proposal's plan again gives the days that its impact was made from.
pub proof fn impact_is_of_its_plan(
  proposal: Proposal,
  both: BothDays,
  card: Card,
  after: BothDays,
) {
  require proposal.works(both, card), identical(after, BothDays(proposal.plan))
  claim proposal.impact.hides_no_harm(both, after)
  claim if proposal.remedy is :wait(number, call, until) {
    both.plan().services.has(number)
      and retypes(both.plan(), after.plan(), number, call.station, until)
  }

  unfold proposal.works(both, card)
}
