// The train diagram, on which two lines may only cross at a passing station.
import browser
import ../rules/clock
import ../rules/connection { Outcome }
import ../rules/day { Day }
import ../rules/duty { Duty }
import ../rules/line { Line }
import ../rules/trip { Trip }
import ../rules/words
import ../state/dragging
import ../state/playback
import ../state/preview
import ../state/screen
import ../state/timetable
import ../state/typing
import ./chart { Chart, Period, left }

pub view Diagram() {
  var period = Period.whole

  <section class="panel later" aria-label="Diagram">
    <header>
      <h2>"Diagram"<span class="print-only">" for {timetable.day_shown.label}"</span></h2>
      <p>"Drag a train to move it. Lines may cross only at a passing station."</p>
      <p class="key"><b>"■"</b>" mainline train"<b>"▲"</b>" school bell"</p>
      <div class="segmented" role="group" aria-label="Hours to show">
        for choice in Period.all {
          <button class="small" aria-pressed={choice == @period} on.click={@period = choice}>
            {choice.label}
          </button>
        }
      </div>
    </header>
    <Drawing
      chart={Chart(timetable.day_as_saved, @period, screen.picture_width)}
      day={preview.day_as_drawn}
    />
  </section>
}

view Drawing(chart: Chart, day: Day) {
  <svg
    class="diagram"
    class.crowded={chart.hours_between_labels() > 1}
    viewBox="0 0 {chart.width} {chart.height()}"
    role="img"
    aria-label="Each train's place on the line through the day"
    on.pointermove={dragging.move_to(event, chart.per_minute() * event.width / chart.width)}
    on.pointerup={dragging.release(event)}
    on.pointercancel={dragging.cancel()}
  >
    <Axes chart={chart} line={day.plan.line}/>
    // This inner picture crops whatever is outside the chosen hours.
    <svg
      x={left}
      width={chart.span()}
      height={chart.height()}
      viewBox="{left} 0 {chart.span()} {chart.height()}"
    >
      <Now chart={chart}/>
      <Conflicts chart={chart} day={day}/>
      for duty in day.duties key duty.car { <Links chart={chart} duty={duty}/> }
      for outcome in day.outcomes { <Target chart={chart} outcome={outcome}/> }
      for trip in timetable.day_as_saved.trips key trip.number {
        if day.trip(trip.number) != trip { <polyline class="before" points={chart.points(trip)}/> }
      }
      for column in typing.columns key column {
        if preview.trip_in(column) is some(trip) { <Thread chart={chart} day={day} trip={trip}/> }
      }
      <Meets chart={chart} day={day}/>
    </svg>
  </svg>
}

view Axes(chart: Chart, line: Line) {
  for hour in chart.first_hour..=chart.last_hour {
    x = chart.x(hour * 60)
    <line class="hour" x1={x} x2={x} y1={chart.y(0)} y2={chart.y(line.last())}/>
    if hour % chart.hours_between_labels() == 0 {
      <text class="axis" x={x} y="12" text-anchor="middle">{clock.show(hour * 60)}</text>
    }
  }
  for position, station in line.stations key position {
    y = chart.y(position)
    <g class.passing={station.can_pass}>
      <line class="level" x1={left} x2={left + chart.span()} y1={y} y2={y}/>
      <text class="axis" x={left - 8.0} y={y + 4.0} text-anchor="end">{station.name}</text>
    </g>
  }
}

view Now(chart: Chart) {
  x = chart.x(playback.minute)

  <line class="now" x1={x} x2={x} y1="17" y2={chart.height()}/>
}

view Conflicts(chart: Chart, day: Day) {
  for i, found in day.conflicts key i {
    (x, y) = (chart.x(found.from()), chart.y(found.section()))
    depth = chart.y(day.plan.line.section_end(found.section())) - y
    <rect class="overlap" x={x} y={y} width={chart.x(found.until()) - x} height={depth}/>
  }
}

view Meets(chart: Chart, day: Day) {
  for trip in day.trips key trip.number {
    if trip.direction() == :up { continue }
    for call in trip.calls key call.station {
      theirs = day.passed_at(trip, call.station)?.call_at(call.station) else continue
      x = chart.x(max(call.arrival, theirs.arrival))
      <circle class="meet" cx={x} cy={chart.y(call.station)} r="4"/>
    }
  }
}

// A bracket joins each arrival to the car's next departure.
view Links(chart: Chart, duty: Duty) {
  for i, trip in duty.trips key i {
    next = duty.trips.get(i + 1) else continue
    (from, until) = (chart.x(trip.last().arrival), chart.x(next.first().time))
    depth = if duty.car == :a { 8.0 } else { 11.0 }
    rise = if trip.direction() == :down { depth } else { -depth }
    <path
      class="turn car-{duty.car.name}"
      d="M {from} {chart.y(trip.last().station)} v {rise} H {until} v {-rise}"
    />
  }
}

// A mainline train is a square, and a school bell is a triangle.
view Target(chart: Chart, outcome: Outcome) {
  journey = outcome.connection
  y = chart.y(if journey.kind.is_deadline { journey.to } else { journey.from })

  // Each sits on the side that its passengers travel on, so that two at one bell both show.
  side = if (journey.from < journey.to) == journey.kind.is_deadline { -4.0 } else { 4.0 }

  <g
    class="target"
    class.unmet={not outcome.is_kept()}
    transform="translate({chart.x(journey.time)} {y + side})"
  >
    <title>"{clock.show(journey.time)} {journey.name}"</title>
    <path
      d={if journey.kind.is_school { "M 0 -4 L 4 3 H -4 Z" } else { "M -3 -3 h 6 v 6 h -6 Z" }}
    />
  </g>
}

view Thread(chart: Chart, day: Day, trip: Trip) {
  start = trip.first()
  label_y = chart.y(start.station) + if trip.direction() == :down { 18.0 } else { -9.0 }

  <g
    class="thread car-{trip.car.name}"
    id="thread-{trip.number}"
    class.current={typing.train == trip.number}
    class.carless={not day.duty(trip.car).works(trip.number)}
  >
    <polyline class="path" points={chart.points(trip)}/>
    for i, call in trip.calls key i {
      if i > 0 and call.is_too_fast() {
        previous = trip.calls[i - 1]
        <polyline
          class="rushed"
          points="{chart.point(previous.time, previous.station)} {chart.point(call.time, call.station)}"
        />
      }
    }
    // With both pointer handlers, this keeps the pointer outside the picture. The moves bubble up.
    // Picking a train can move the page, so a tap's click might land on a button. It's prevented,
    // which leaves the focus to be taken here.
    <polyline
      class="handle"
      points={chart.points(trip)}
      on.pointerdown={if event.button == 0 { dragging.grab(trip, event) }}
      on.pointermove={}
      on.touchend.prevent={document.active_element?.as<HTMLElement>()?.blur()}
    />
    <text x={chart.x(start.time) - 2.0} y={label_y} text-anchor="end">
      {words.train(trip.number)}
    </text>
  </g>
}
