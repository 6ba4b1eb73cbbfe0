// A card gives a problem once, whether it's on one kind of day or on both.
import ./both_days { BothDays }
import ./clock { day_length }
import ./day { Day }
import ./days { DayKind, Days }
import ./plan { Plan }
import ./problem { Problem, problems_of }
import ./words

// Two days' problems can read alike and still differ, as in how long a parked car stays, so both
// are kept.
pub data Card { title: Text, detail: Text, school: Problem?, holidays: Problem? }
  where school is not none or holidays is not none

pub fn Card.on(self, kind: DayKind) -> read Problem? {
  if kind == :school { @school } else { @holidays }
}

pub fn Card.days(self) -> Days {
  claim every kind: DayKind { result.has(kind) == (@on(kind) is not none) }

  if @holidays is none {
    :school_only
  } else if @school is none {
    :holidays_only
  } else {
    :every_day
  }
}

pub fn Card.is_conflict(self) -> Bool {
  @school is some(:conflict(_)) or @holidays is some(:conflict(_))
}

// Returns the day and problem to show. That's the preferred day, if the card is for it.
pub fn Card.nearest(self, preferred: DayKind) -> (DayKind, Problem) {
  kind = @days().only_day() else preferred
  (kind, @on(kind) else panic("a card has a problem on each of its days"))
}

pub spec fn Card.describes(self, plan: Plan, problem: Problem) -> Bool {
  @title == words.problem_title(plan.line, problem)
    and @detail == words.problem_detail(plan, problem)
}

spec fn is_listed(cards: [Card], plan: Plan, kind: DayKind, problem: Problem) -> Bool {
  any card in cards { card.on(kind) is not none and card.describes(plan, problem) }
}

// The cards give just these problems for this day, and each in its own words.
pub spec fn give_just(cards: [Card], plan: Plan, kind: DayKind, problems: [Problem]) -> Bool {
  (every problem in problems { is_listed(cards, plan, kind, problem) }) and every card in cards {
    if card.on(kind) is some(problem) { problems.has(problem) and card.describes(plan, problem) }
  }
}

pub fn cards_of(both: BothDays) -> List<Card> {
  // Every problem of either day is listed for that day, and nothing else is.
  claim every kind: DayKind {
    every problem: Problem {
      if problem.is_in(both.on(kind)) { is_listed(result, both.plan(), kind, problem) }
    }
  }

  claim every kind: DayKind {
    every card in result {
      if card.on(kind) is some(problem) {
        problem.is_in(both.on(kind)) and card.describes(both.plan(), problem)
      }
    }
  }

  // No conflict on either day goes unlisted. These two follow from the first, and stay because they
  // pin down `is_in` and `on` for the rule that matters most.
  claim every found in both.school.conflicts {
    is_listed(result, both.plan(), :school, :conflict(found))
  }

  claim every found in both.holidays.conflicts {
    is_listed(result, both.plan(), :holidays, :conflict(found))
  }

  // If nothing is listed, either kind of day can follow either.
  claim if result.is_empty() {
    every tonight: DayKind {
      every morning: DayKind { can_follow(both.on(tonight), both.on(morning)) }
    }
  }

  (school, holidays) = (problems_of(both.school), problems_of(both.holidays))
  cards = merge(both.plan(), school, holidays)
  prove if cards.is_empty() { school.is_empty() and holidays.is_empty() }
  cards
}

// Each car can get from its last trip on one day to its first on the next.
spec fn can_follow(day: Day, next: Day) -> Bool {
  every i, duty in day.duties {
    if duty.trips.last() is some(last) and next.duties.get(i)?.trips.first() is some(first) {
      last.last().station == first.first().station
        and last.can_arrive_by(first.first().time + day_length - duty.turnaround)
    }
  }
}

// The cards are in order of time.
pub fn merge(plan: Plan, school: [Problem], holidays: [Problem]) -> List<Card> {
  claim give_just(result, plan, :school, school) and give_just(result, plan, :holidays, holidays)

  // A card is for just one day only if nothing on the other day reads the same.
  claim every card in result {
    (card.school is not none or not any problem in school { card.describes(plan, problem) })
      and (card.holidays is not none
        or not any problem in holidays { card.describes(plan, problem) })
  }

  ours = school.map(problem => card_for(plan, :school, problem))
  theirs = holidays.map(problem => card_for(plan, :holidays, problem))
  joined = ours.map(card => {
    Card { ..card, holidays: theirs.first_where(other => other.reads_like(card))?.holidays }
  })

  rest = theirs.filter(card => not ours.any(other => other.reads_like(card)))
  (joined + rest).sorted_by(card => card.nearest(:school).1.time())
}

fn card_for(plan: Plan, kind: DayKind, problem: Problem) -> Card {
  (title, detail) = (words.problem_title(plan.line, problem), words.problem_detail(plan, problem))
  match kind {
    :school => Card { title, detail, school: problem, holidays: none }
    :holidays => Card { title, detail, school: none, holidays: problem }
  }
}

fn Card.reads_like(self, other: Card) -> Bool { @title == other.title and @detail == other.detail }
