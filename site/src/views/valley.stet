// A picture of the line, on which the two cars run the timetable.
import icons { Icon }
import ../rules/clock { day_end, day_start }
import ../rules/day { Day }
import ../rules/duty { Duty }
import ../rules/line { Line, Station }
import ../rules/motion
import ../rules/words
import ../state/playback
import ../state/preview
import ../state/screen

const margin = 44.0
const track_y = 66.0
const controls_width = 150.0

// A loop leaves the track this far from its station, and is level for the middle part.
const loop_reach = 40.0
const loop_ramp = 16.0
const loop_rise = 13.0

table daylight(hour: Int) -> Literal {
  7..=16           => "day"
  5..=6 or 17..=18 => "dusk"
  else             => "night"
}

pub view Valley() {
  <section class="panel valley" aria-label="The line">
    <div class="controls">
      <button
        class="primary icon"
        aria-label={if playback.is_playing { "Pause" } else { "Run the day" }}
        on.click={playback.toggle()}
      >
        <Icon name={if playback.is_playing { icons.pause } else { icons.play }}/>
      </button>
      <span role="timer">{clock.show(playback.minute)}</span>
      <input
        type="range"
        aria-label="Time of day"
        aria-valuetext={clock.show(playback.minute)}
        min={day_start}
        max={day_end - 1}
        value={playback.minute}
        on.input={playback.set(value)}
      />
    </div>
    <Scene day={preview.day_as_drawn} width={max(520.0, screen.picture_width - controls_width)}/>
  </section>
}

view Scene(day: Day, width: F64) {
  line = day.plan.line
  spacing = (width - 2.0 * margin) / F64(line.last())

  <svg
    class="scene sky-{daylight(playback.minute / 60)}"
    class.tight={spacing < 70.0}
    viewBox="0 0 {width} 90"
    role="img"
    aria-label="Where the two cars are"
  >
    <rect class="sky" width={width} height="90"/>
    <svg width={width} height="90" viewBox="0 0 900 90" preserveAspectRatio="none">
      <path
        class="far"
        d="M0 46 Q50 30 100 40 T200 32 L250 18 L300 34 L370 22 L430 33 L510 10 L570 27 L640 8 L700 22 L780 3 L840 16 L900 6 V90 H0Z"
      />
      <path class="near" d="M0 58 Q90 44 180 52 T360 46 T540 42 T720 34 T900 24 V90 H0Z"/>
      <rect class="field" y="62" width="900" height="28"/>
    </svg>
    <line class="rail" x1="0" x2={width} y1={track_y} y2={track_y}/>
    for position, station in line.stations key position {
      <Stop station={station} x={margin + spacing * F64(position)}/>
    }
    for i, found in day.conflicts key i {
      if not (found.from() <= playback.minute < found.until()) { continue }
      (near, far) = (F64(found.section()), F64(line.section_end(found.section())))
      <line
        class="blocked"
        x1={margin + spacing * near}
        x2={margin + spacing * far}
        y1={track_y}
        y2={track_y}
      />
    }
    for duty in day.duties key duty.car { <Railcar line={line} duty={duty} spacing={spacing}/> }
  </svg>
}

view Stop(station: Station, x: F64) {
  <g transform="translate({x} {track_y})" class.halt={not station.can_pass}>
    if station.can_pass {
      <path class="wall" d="M-11 -14 v-10 h22 v10Z"/>
      <path class="roof" d="M-15 -23 l6 -7 h18 l6 7Z M-2 -14 v-6 h4 v6Z"/>
      <path
        class="rail"
        d="M{-loop_reach} 0 l{loop_ramp} {-loop_rise} H{loop_reach - loop_ramp} L{loop_reach} 0"
      />
    } else {
      <path class="wall" d="M-5 -2 v-8 h10 v8Z"/>
      <path class="roof" d="M-8 -9 l3 -4 h10 l3 4Z"/>
    }
    <text class="name" y="17" text-anchor="middle">{station.name}</text>
  </g>
}

view Railcar(line: Line, duty: Duty, spacing: F64) {
  place = motion.place_of(duty, playback.now)

  // Car A always takes the loop, and Car B the straight track.
  rise = if duty.car == :a { rise_at(line, place.position, spacing) } else { 0.0 }

  <g
    class="railcar car-{duty.car.name}"
    transform="translate({margin + spacing * place.position} {track_y - rise})"
  >
    <path class="wheels" d="M-18 -2 h7 M11 -2 h7"/>
    <rect class="body" x="-24" y="-16" width="48" height="13" rx="4"/>
    <path class="windows" d="M-21 -11 h5 M16 -11 h5"/>
    <text y="-6.2" text-anchor="middle">
      {place.train.map(words.train) else "Car {duty.car.letter}"}
    </text>
  </g>
}

fn rise_at(line: Line, position: F64, spacing: F64) -> F64 {
  nearest = position.round().to_int_clamped(0, line.last())
  if not line.stations[nearest].can_pass { return 0.0 }
  distance = (position - F64(nearest)).abs() * spacing
  loop_rise * ((loop_reach - distance) / loop_ramp).clamp(0.0, 1.0)
}
