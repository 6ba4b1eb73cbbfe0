import ./clock { at }
import ./sample

fn enter_in(plan: Plan, column: Column, station: Size, text: Str) -> Plan {
  enter(Day(plan, :school), Cell { column, station }, text)
}

test "clearing a typed time puts the plan back as it was" {
  typed = enter_in(sample.plan(), :train(103), 2, "749")
  expect typed.services[103].typed.get(2) == at(7, 49)
  expect enter_in(typed, :train(103), 2, " ") == sample.plan()
}

test "a time in a blank column starts a train, with the car that's there" {
  expect enter_in(sample.plan(), :blank(:down), 0, "1040").services[117] == Service(:b, 0, 8, 640)
  expect enter_in(sample.plan(), :blank(:up), 8, "1040").services[118] == Service(:a, 8, 0, 640)
}

test "a time before a train's first station extends it" {
  short = enter_in(sample.plan(), :blank(:up), 4, "2230")
  longer = enter_in(short, :train(118), 6, "2210").services[118]
  expect (longer.from, longer.to, longer.typed.get(4)) == (6, 0, some(at(22, 30)))
}

test "what can't be entered is refused" {
  expect enter_in(sample.plan(), :train(103), 2, "soon") fails Refusal.not_a_time
  expect enter_in(sample.plan(), :train(104), 8, "") fails Refusal.needs_a_start
  expect enter_in(sample.plan(), :blank(:up), 0, "900") fails Refusal.nowhere_to_go
  expect enter_in(sample.plan(), :train(999), 0, "900") fails Refusal.train_is_gone
}

test "if both cars are there, the one that came first takes the new train" {
  both_at_minase = sample.plan().without_service(115)
  expect enter_in(both_at_minase, :blank(:down), 0, "2200").services[115].car == :b
}

// Car A reaches Minase at 21:18. Car B is shown there at 20:22, but can't be until 21:48.
test "a new train goes to the car that really came first" {
  late = Service(:b, 8, 0, at(21, 0)).with_time(4, at(20, 0))
  plan = sample.plan().without_service(115).with_service(114, late)
  expect enter_in(plan, :blank(:down), 0, each("2130", "2200")).services[115].car == :a

  // Before Car A is in, the train's card can say when Car B will be ready.
  expect enter_in(plan, :blank(:down), 0, "2100").services[115].car == :b
}
