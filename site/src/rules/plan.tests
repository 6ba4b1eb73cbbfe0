import ./fixtures { old_sample }
import ./sample

test "a plan that was saved before there were days has everything as Every day" {
  var expected = sample.plan()
  for id in expected.connections.keys() { expected.connections[id].days = :every_day }
  expect json.try_decode<Plan>(old_sample) == expected
}

test "days are read back as they were saved" {
  plan = sample.plan().with_new_service(Service(:a, 0, 8, 1400, days: :holidays_only))
  expect json.try_decode<Plan>(json.encode(plan)) == plan
}
