// A plan is all that the scheduler has entered. Everything else on the page is worked out from it.
import json { Json }
import ./connection { Connection }
import ./days { Days }
import ./line { Line }
import ./service { Car, Direction, Service }
import ./clock { Minute }

// Services are kept by train number, and a car's home is where it spends the night.
pub data Plan is Json {
  line: Line,
  home_a: Size,
  home_b: Size,
  services: Map<Size, Service>,
  connections: Map<Size, Connection>,
}
  where max(home_a, home_b) < line.stations.size
    and services.all((_, service) => max(service.from, service.to) < line.stations.size)
    and connections.all((_, journey) => max(journey.from, journey.to) < line.stations.size)

pub fn Plan.home(self, car: Car) -> Size {
  if car == :a { @home_a } else { @home_b }
}

pub spec fn Plan.typed_at(self, number: Size, station: Size) -> Minute? {
  @services.get(number)?.typed.get(station)
}

pub spec fn Plan.differs_only_in_train(self, before: Plan, number: Size) -> Bool {
  (@line, @home_a, @home_b) == (before.line, before.home_a, before.home_b)
    and identical(@connections, before.connections)
    and every other: Size {
      other == number or @services.get(other) == before.services.get(other)
    }
}

// This is the plan `before` with one more train, and no other change.
pub spec fn Plan.adds(self, before: Plan, service: Service) -> Bool {
  any number: Size {
    not before.services.has(number)
      and @services.get(number) == service
      and @differs_only_in_train(before, number)
  }
}

pub fn Plan.with_service(self, number: Size, service: Service) -> Plan {
  // Changing one train never touches a time that was typed for another.
  claim result.differs_only_in_train(self, number)
  claim result.services.get(number) == service

  var services = @services
  services[number] = service
  Plan { ..self, services }
}

pub fn Plan.without_service(self, number: Size) -> Plan {
  claim not result.services.has(number) and result.differs_only_in_train(self, number)

  Plan { ..self, services: @services.filter((other, _) => other != number) }
}

// By Japanese custom, down trains have odd numbers and up trains have even ones.
pub fn Plan.free_number(self, direction: Direction) -> Size {
  claim not @services.has(result)

  var number = if direction == :down { 101 } else { 102 }
  while @services.has(number) { number += 2 }
  number
}

pub fn Plan.with_new_service(self, service: Service) -> Plan {
  claim result.adds(self, service)

  @with_service(@free_number(service.direction()), service)
}

// Returns none if there's no such train, or if the change can't be made to it.
pub fn Plan.changing(self, number: Size, change: fn(Service) -> Service?) -> Plan? {
  claim if result is some(changed) { changed.differs_only_in_train(self, number) }

  @with_service(number, try change(try @services.get(number)))
}

// Returns none if there's no such train, or if one of its typed times would leave the day.
pub fn Plan.with_shift(self, number: Size, minutes: Int) -> Plan? {
  @changing(number, it => it.shifted(minutes))
}

// Returns none if there's no such train.
pub fn Plan.with_car(self, number: Size, car: Car) -> Plan? {
  @changing(number, it => Service { ..it, car })
}

// Returns none if there's no such train.
pub fn Plan.with_days(self, number: Size, days: Days) -> Plan? {
  claim (result is not none) == @services.has(number)

  // It changes no typed time, of this train or any other.
  claim if result is some(next) {
    next.differs_only_in_train(self, number)
      and next.services.get(number) == Service { ..@services[number], days }
  }

  service = try @services.get(number)
  @with_service(number, Service { ..service, days })
}

// Leaves an every-day train for school days, and adds a copy for holidays. Returns none for any
// other train.
pub fn Plan.with_split(self, number: Size) -> Plan? {
  claim (result is not none) == (@services.get(number)?.days == Days.every_day)
  claim if result is some(next) {
    @with_days(number, :school_only) is some(halved)
      and next.adds(halved, Service { ..@services[number], days: :holidays_only })
  }

  // No train's typed times change.
  claim if result is some(next) {
    every other, was in @services { next.services.get(other)?.typed == was.typed }
  }

  service = try @services.get(number)
  if service.days != :every_day { return none }
  halved = try @with_days(number, :school_only)
  halved.with_new_service(Service { ..service, days: :holidays_only })
}

pub fn Plan.with_connection(self, id: Size, journey: Connection) -> Plan {
  claim identical(result.services, @services)
  claim every other: Size {
    result.connections.get(other)
      == if other == id { some(journey) } else { @connections.get(other) }
  }

  var connections = @connections
  connections[id] = journey
  Plan { ..self, connections }
}

pub fn Plan.without_connection(self, id: Size) -> Plan {
  claim identical(result.services, @services)
  claim every other: Size {
    result.connections.get(other) == if other == id { none } else { @connections.get(other) }
  }

  Plan { ..self, connections: @connections.filter((other, _) => other != id) }
}

pub fn Plan.free_connection_id(self) -> Size {
  claim not @connections.has(result)

  var id: Size = 1
  while @connections.has(id) { id += 1 }
  id
}
