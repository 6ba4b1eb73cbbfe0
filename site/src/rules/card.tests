import ./fixtures { Muddle }
import ./proposal { proposals_for }

fn wordings(both: BothDays, kind: DayKind) -> List<(Text, Text)> {
  problems_of(both.on(kind)).map(problem => {
    (words.problem_title(both.plan().line, problem), words.problem_detail(both.plan(), problem))
  })
}

fn muddled(muddle: Muddle, days: [Days; 4]) -> BothDays {
  var plan = muddle.plan()
  for i, number in plan.services.keys() { plan.services[number].days = days[i] }
  BothDays(plan)
}

test "each wording has one card, for just the days that have it" (muddle: Muddle, days: [Days; 4]) {
  both = muddled(muddle, days)
  cards = cards_of(both)
  (school, holidays) = (wordings(both, :school), wordings(both, :holidays))
  expect cards.size == Set.of(school + holidays).size
  for wording in school + holidays {
    expected: Days = match (school.has(wording), holidays.has(wording)) {
      (true, true) => :every_day
      (true, false) => :school_only
      else => :holidays_only
    }

    expect cards.filter(card => (card.title, card.detail) == wording).map(card => card.days())
      == [expected]
  }
}

test "a card's cell is in its day's grid, and no proposal is given twice" (
  muddle: Muddle,
  days: [Days; 4],
  shown: DayKind,
) {
  both = muddled(muddle, days)
  for card in cards_of(both) {
    (kind, problem) = card.nearest(shown)
    expect kind == shown or not card.days().has(shown)
    if problem.cell(both.on(kind))?.column is some(:train(number)) {
      expect both.on(kind).trip(number) is not none
    }

    offered = proposals_for(both, card).map(it => words.remedy(both.plan().line, it.remedy))
    expect Set.of(offered).size == offered.size
  }
}
