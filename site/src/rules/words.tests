import json
import ./fixtures { Muddle, Position, proposals_on }
import ./problem { problems_of }
import ./clock { Minute }

test "a day with any typed times is read back as saved, and its cards can be worded" (
  muddle: Muddle,
  mistyped: [(Position, Minute); 4],
) {
  var plan = muddle.plan()
  for i, number in plan.services.keys() {
    (station, time) = mistyped[i]
    plan = plan.with_service(number, plan.services[number].with_time(station, time))
  }

  expect json.try_decode<Plan>(json.encode(plan)) == plan
  day = Day(plan, :school)
  for problem in problems_of(day) {
    ideas = proposals_on(day, problem).map(proposal => remedy(plan.line, proposal.remedy))
    card = ideas + [problem_title(plan.line, problem), problem_detail(plan, problem)]

    // No time or delay is negative.
    expect card.all(line => not line.has('-'))
  }
}
