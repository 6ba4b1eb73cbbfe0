import ./fixtures { plain_trip }

// This leaves Beppu at 605, and is at Chiba from 610 to 612.
fn train() -> Trip { plain_trip(1, :a, 0, 4, 600) }

fn journey(kind: Kind, time: Int) -> Connection {
  Connection { name: "Test", kind, from: 1, to: 2, time, walk: 5, longest_wait: 20 }
}

fn verdict(kind: Kind, time: Int) -> Verdict { journey(kind, time).judge([train()], [train()]) }

fn ride(time: Int, spare: Int) -> Ride { Ride { number: 1, time, spare } }

test "a deadline goes by the arrival, and leaves time for the walk" {
  kind = each(Kind.to_school, Kind.to_mainline)
  expect verdict(kind, 614) == :missed(ride(610, -1))
  expect verdict(kind, 615) == :kept(ride(610, 0))
  expect verdict(kind, 635) == :kept(ride(610, 20))
  expect verdict(kind, 636) == :missed(ride(610, 21))
}

test "an onward journey goes by the departure" {
  kind = each(Kind.from_school, Kind.from_mainline)
  expect verdict(kind, 601) == :missed(ride(605, -1))
  expect verdict(kind, 600) == :kept(ride(605, 0))
  expect verdict(kind, 579) == :missed(ride(605, 21))
}

test "a train that goes the other way, or stops short, is no use" {
  useless = [plain_trip(2, :a, 4, 0, 590), plain_trip(3, :b, 0, 1, 600)]
  expect journey(:to_school, 620).judge(useless, useless) == :no_train
}

test "a train that can't run keeps nothing" {
  expect journey(:to_school, 620).judge([train()], []) == :cannot_run(ride(610, 5))
}

test "the train with the shortest wait is the one that's named" {
  trips = [train(), plain_trip(3, :b, 0, 4, 612), plain_trip(5, :b, 0, 4, 640)]
  expect journey(:to_school, 630).judge(trips, trips)
    == :kept(Ride { number: 3, time: 622, spare: 3 })
}
