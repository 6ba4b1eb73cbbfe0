// The clock that runs the day, in minutes from midnight.
import ../rules/clock { day_end, day_start }
import ./timetable

const minutes_a_second = 6.0
const minutes_a_second_when_quiet = 90.0

pub var now = F64(clock.at(7, 34))
pub var is_playing = false

pub live minute = @now.floor().to_int_clamped(day_start, day_end - 1)

live last_arrival = timetable.day_as_saved.trips.map(trip => trip.last().arrival).max() else day_end
live is_over = @minute >= min(@last_arrival, day_end - 1)

// The clock slows a little before a train leaves, so that its start isn't missed.
live is_quiet = not timetable.day_as_saved.trips.any(
  trip => trip.first().time - 5 <= @minute <= trip.last().arrival
)

pub fn set(time: Int) { @now = F64(time) }

pub fn toggle() {
  if not @is_playing and @is_over { set(day_start) }
  @is_playing = not @is_playing
}

task run_clock {
  run while @is_playing

  var last_frame = await Window.next_frame()
  while not @is_over {
    frame = await Window.next_frame()

    // A hidden tab gets no frames, so the gap is limited.
    seconds = min(frame - last_frame, 100.0) / 1000.0
    last_frame = frame
    @now += seconds * if @is_quiet { minutes_a_second_when_quiet } else { minutes_a_second }
  }

  @is_playing = false
}
