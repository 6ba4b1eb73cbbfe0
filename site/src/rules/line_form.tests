import ./sample

test "a station where a train ends has to stay" {
  plan = sample.plan().with_new_service(Service(:a, 0, 3, 1400))
  expect not LineForm(plan).can_remove(plan, 3) and LineForm(plan).can_remove(plan, 1)
}

test "a line can be cut down to two stations, and no fewer" {
  plan = Plan { ..sample.plan(), home_a: 8, services: Map(), connections: Map() }
  var form = LineForm(plan)
  while form.can_remove(plan, form.rows[0].id) { form.remove(0) }
  shortest = form.applied_to(plan) else panic("the form is complete")
  expect shortest.line.stations.map(station => station.name) == ["Takimi", "Okukiri"]
  expect shortest.home_a == 1 and shortest.line.stations[1].run == 6
}
