// An imaginary valley line. Its morning trains have one conflict, so that there's something to
// solve.
import ./clock { Minute, at }
import ./connection { Connection, Kind }
import ./line { Line, Station }
import ./plan { Plan }
import ./service { Car, Service }

const minase = 0
const sakurazaka = 2
const kawabata = 4
const yunotaira = 6
const okukiri = 8

const kirigawa_line = Line {
  name: "Kirigawa Line",
  turnaround: 4,
  stations: [
    Station { name: "Minase", can_pass: true },
    Station { name: "Tanoguchi", run: 4 },
    Station { name: "Sakurazaka", run: 5, can_pass: true },
    Station { name: "Nakahara", run: 4 },
    Station { name: "Kawabata", run: 6, can_pass: true },
    Station { name: "Sugisawa", run: 5 },
    Station { name: "Yunotaira", run: 6, can_pass: true },
    Station { name: "Takimi", run: 5 },
    Station { name: "Okukiri", run: 6, can_pass: true },
  ],
}

pub fn plan() -> Plan {
  Plan {
    line: kirigawa_line,
    home_a: minase,
    home_b: okukiri,
    services: services(),
    connections: connections(),
  }
}

fn services() -> Map<Size, Service> {
  var all = numbered_from(101, [
    down(:a, at(5, 53)), up(:b, at(5, 50)),
    down(:b, at(7, 31)), up(:a, at(7, 12)),
    down(:a, at(9, 20)), up(:b, at(9, 43)),
    down(:b, at(12, 5)), up(:a, at(12, 7)),
    down(:a, at(13, 43)), up(:b, at(13, 40)),
    down(:b, at(15, 50)), up(:a, at(15, 23)),
    down(:a, at(18, 5)), up(:b, at(17, 58)),
    down(:b, at(20, 33)), up(:a, at(20, 30)),
  ])
  all[107].typed[kawabata] = at(12, 33)
  all[114].typed[kawabata] = at(18, 28)
  all
}

fn down(car: Car, start: Minute) -> Service { Service(car, minase, okukiri, start) }

fn up(car: Car, start: Minute) -> Service { Service(car, okukiri, minase, start) }

fn connections() -> Map<Size, Connection> {
  numbered_from(1, [
    mainline("First train to the city", :to_mainline, okukiri, minase, at(6, 47)),
    mainline("Morning express", :to_mainline, okukiri, minase, at(8, 9)),
    school("Valley pupils to school", :to_school, okukiri, sakurazaka, at(8, 15)),
    school("Town pupils to school", :to_school, minase, sakurazaka, at(8, 15)),
    mainline("Hot-spring visitors", :from_mainline, minase, yunotaira, at(9, 11)),
    mainline("Midday rapid", :to_mainline, okukiri, minase, at(13, 2)),
    school("Valley pupils home", :from_school, sakurazaka, okukiri, at(15, 40)),
    school("Town pupils home", :from_school, sakurazaka, minase, at(15, 40)),
    mainline("Evening express", :from_mainline, minase, okukiri, at(17, 57)),
    mainline("Last train from the city", :from_mainline, minase, okukiri, at(20, 26)),
  ])
}

fn mainline(name: Str, kind: Kind, from: Size, to: Size, time: Minute) -> Connection {
  Connection { name, kind, from, to, time, walk: 3, longest_wait: 20 }
}

fn school(name: Str, kind: Kind, from: Size, to: Size, time: Minute) -> Connection {
  Connection { name, kind, from, to, time, walk: 12, longest_wait: 30, days: :school_only }
}

fn numbered_from<T: Copy>(first: Size, items: [T]) -> Map<Size, T> {
  var numbered = Map<Size, T>()
  for i, item in items { numbered[first + i] = item }
  numbered
}
