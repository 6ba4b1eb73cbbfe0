// The line as it's being edited, when names and numbers may be blank, and stations come and go.
import fields
import ./clock { Minute }
import ./connection { Connection }
import ./line { Line, Minutes, Name, RunMinutes, Station }
import ./plan { Plan }
import ./service { Service }

// A row's id is its station's position in the plan. An added row has an id beyond all of those.
pub data Row { key id: Size, name: Text, run: RunMinutes?, stop: Minutes?, can_pass: Bool }
pub Row is fields.Fields

// The homes are rows' ids.
pub data LineForm {
  name: Text,
  rows: List<Row>,
  turnaround: Minutes?,
  home_a: Size,
  home_b: Size,
  next_id: Size,
}

pub fn LineForm.new(plan: Plan) -> LineForm {
  line = plan.line
  rows = List.filled_by(line.stations.size, id => {
    station = line.stations[id]
    Row { id, name: station.name, run: station.run, stop: station.stop, can_pass: station.can_pass }
  })

  LineForm {
    name: line.name,
    rows,
    turnaround: line.turnaround,
    home_a: plan.home_a,
    home_b: plan.home_b,
    next_id: line.stations.size,
  }
}

// A station that's added between two others takes half of the running time between them.
pub fn LineForm.add_after(edit self, position: Size) {
  var run: RunMinutes = 5
  if edit @rows.get(position + 1) is some(next) and copy next.run is some(whole) {
    run = max(1, whole / 2)
    next.run = max(1, whole - run)
  }

  @rows.insert(position + 1, Row { id: @next_id, name: "", run, stop: 1, can_pass: false })
  @next_id += 1
}

// A station has to stay while anything that was typed depends on it.
pub fn LineForm.can_remove(self, plan: Plan, id: Size) -> Bool {
  @rows.size > 2
    and id != @home_a
    and id != @home_b
    and not plan.services.any((_, service) => service.to == id or service.typed.has(id))
    and not plan.connections.any((_, journey) => journey.from == id or journey.to == id)
}

pub fn LineForm.remove(edit self, position: Size) {
  gone = @rows.remove(position)
  if position > 0 and edit @rows.get(position) is some(next) {
    next.run = if (gone.run, next.run) is (some(a), some(b)) { RunMinutes.of(a + b) } else { none }
  }
}

pub fn LineForm.is_complete(self) -> Bool { @line() is not none }

// Returns none while the form is incomplete, or if the plan needs a station that it has removed.
pub fn LineForm.applied_to(self, plan: Plan) -> Plan? {
  // Changing the line loses no train, typed time or connection, and moves none to another station.
  claim if result is some(next) {
    every number, service in plan.services {
      next.services.get(number) is some(moved) and @is_same_service(service, moved)
    }
  }

  claim if result is some(next) {
    every id, journey in plan.connections {
      next.connections.get(id) is some(moved) and @is_same_journey(journey, moved)
    }
  }

  claim if result is some(next) {
    @position_of(@home_a) == next.home_a and @position_of(@home_b) == next.home_b
  }

  var services = Map<Size, Service>(), connections = Map<Size, Connection>()
  for number, service in plan.services {
    invariant every done, was in plan.services {
      _rest.has(done) or (services.get(done) is some(moved) and @is_same_service(was, moved))
    }

    services[number] = try @relaid(service)
  }

  for id, journey in plan.connections {
    invariant every done, was in plan.connections {
      _rest.has(done) or (connections.get(done) is some(moved) and @is_same_journey(was, moved))
    }

    connections[id] = Connection {
      ..journey,
      from: try @position_of(journey.from),
      to: try @position_of(journey.to),
    }
  }

  (home_a, home_b) = (try @position_of(@home_a), try @position_of(@home_b))
  Plan { line: try @line(), home_a, home_b, services, connections }
}

spec fn LineForm.is_same_service(self, service: Service, moved: Service) -> Bool {
  moved.car == service.car
    and moved.days == service.days
    and @position_of(service.from) == moved.from
    and @position_of(service.to) == moved.to
    and every id, time in service.typed {
      @position_of(id) is some(now) and moved.typed.get(now) == time
    }
}

spec fn LineForm.is_same_journey(self, journey: Connection, moved: Connection) -> Bool {
  @position_of(journey.from) == moved.from
    and @position_of(journey.to) == moved.to
    and moved == Connection { ..journey, from: moved.from, to: moved.to }
}

pub fn LineForm.position_of(self, id: Size) -> Size? { @rows.find_where(row => row.id == id) }

fn LineForm.line(self) -> Line? {
  var stations = List<Station>()
  for position, row in @rows {
    // Nothing comes before the first station, so it has no field for its running time.
    run = if position == 0 { row.run else 5 } else { try row.run }
    stations.push(Station {
      name: try Name.of(row.name.trim()),
      run,
      stop: try row.stop,
      can_pass: row.can_pass,
    })
  }

  Line { name: try Name.of(@name.trim()), stations, turnaround: try @turnaround }
}

fn LineForm.relaid(self, service: Service) -> Service? {
  // Each typed time stays with its station, wherever that is now.
  claim if result is some(moved) { @is_same_service(service, moved) }

  var typed = Map<Size, Minute>()
  for id, time in service.typed { typed[try @position_of(id)] = time }
  Service {
    ..service,
    from: try @position_of(service.from),
    to: try @position_of(service.to),
    typed,
  }
}
