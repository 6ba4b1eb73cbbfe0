import ./line { Line, Station }
import ./service { Car, Service }
import ./trip { Trip, fill_in }

// This has two sections, Aki to Chiba and Chiba to Ena, each with a halt in the middle. Left alone,
// a down train's times are 0, 5, 12, 19 and 26 minutes after its start. An up train's are 0, 8, 16,
// 22 and 26.
pub const short_line = Line {
  name: "Test Line",
  turnaround: 3,
  stations: [
    Station { name: "Aki", can_pass: true },
    Station { name: "Beppu", run: 4 },
    Station { name: "Chiba", run: 5, stop: 2, can_pass: true },
    Station { name: "Date", run: 6 },
    Station { name: "Ena", run: 7, can_pass: true },
  ],
}

pub fn plain_trip(number: Size, car: Car, from: Size, to: Size, start: Int) -> Trip {
  fill_in(short_line, number, Service(car, from, to, start))
}
