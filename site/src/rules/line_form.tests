import ./sample

test "a station where a train ends has to stay" {
  plan = sample.plan().with_new_service(Service(:a, 0, 3, 1400))
  expect not LineForm(plan).can_remove(plan, 3) and LineForm(plan).can_remove(plan, 1)
}

test "a line can be cut down to two stations, and no fewer" {
  plan = Plan { ..sample.plan(), home_a: 8, services: Map(), connections: Map() }
  var form = LineForm(plan)
  while form.can_remove(plan, form.rows[0].id) { form.remove(0) }
  shortest = form.applied_to(plan) else panic("the form is complete")
  expect shortest.line.stations.map(station => station.name) == ["Takimi", "Okukiri"]
  expect shortest.home_a == 1 and shortest.line.stations[1].run == 6
}

type RowChange = add_after(u8) | remove(u8)

fn typed_by_name(plan: Plan) -> List<(Size, Text, Int)> {
  var all = List<(Size, Text, Int)>()
  for number, service in plan.services {
    for station, time in service.typed { all.push((number, plan.line.name_of(station), time)) }
  }

  all.sorted()
}

test "whichever stations come and go, each typed time stays under its name" (
  steps: [RowChange; 8],
) {
  plan = sample.plan()
  var form = LineForm(plan)
  for i, step in steps {
    match step {
      :add_after(choice) => {
        position = Int(choice) % form.rows.size
        form.add_after(position)
        form.rows[position + 1].name = "New {i}"
      }
      :remove(choice) => {
        position = Int(choice) % form.rows.size
        if form.can_remove(plan, form.rows[position].id) { form.remove(position) }
      }
    }
  }

  next = form.applied_to(plan) else panic("the form is complete")
  expect typed_by_name(next) == typed_by_name(plan)
}

test "trains and connections keep their days when the stations are edited" {
  plan = sample.plan().with_new_service(Service(:a, 0, 8, 1400, days: :holidays_only))
  var form = LineForm(plan)
  form.remove(1)
  next = form.applied_to(plan) else panic("the form is complete")
  expect next.services[117].days == :holidays_only and next.services[101].days == :every_day
  expect next.connections[3].days == :school_only and next.connections[2].days == :every_day
}
