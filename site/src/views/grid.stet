// The grid has a row for each station and a column for each train. Up trains read upward, so that
// opposing trains sit side by side.
import icons { Icon }
import ../rules/clock
import ../rules/days { Days }
import ../rules/entry { Cell, Column }
import ../rules/service { Direction }
import ../rules/trip { Trip }
import ../rules/words
import ../state/preview
import ../state/timetable
import ../state/typing
import ./cell { TimeCell }
import ./day_switch { DaySwitch }
import ./train_bar { TrainBar }

// With only a few trains, the columns would otherwise stretch across the page.
const station_width = 120
const widest_column = 72

pub view Grid() {
  live tab_stop = typing.cursor else Cell { column: typing.columns[0], station: 0 }

  <section class="panel" aria-label="Timetable">
    <header>
      <h2>"Timetable"<span class="print-only">" for {timetable.day_shown.label}"</span></h2>
      <DaySwitch/>
      <Legend/>
    </header>
    <div class="scroller">
      <table
        style.max-width="{station_width + widest_column * typing.columns.size}px"
        style.--columns={typing.columns.size}
      >
        <thead>
          <tr>
            <th scope="col" class="station">"Station"</th>
            for column in typing.columns key column { <Heading column={column}/> }
          </tr>
        </thead>
        <tbody>
          for position, station in timetable.plan.line.stations key position {
            <tr class.passing={station.can_pass}>
              <th scope="row" class="station">
                {station.name}
                if station.can_pass { <span class="sr-only">", a passing station"</span> }
              </th>
              for column in typing.columns key column {
                cell = Cell { column, station: position }
                <TimeCell cell={cell} station_name={station.name} is_tab_stop={cell == @tab_stop}/>
              }
            </tr>
          }
        </tbody>
        <tfoot>
          <tr>
            <th scope="row" class="station">"Car's next trip"</th>
            for column in typing.columns key column {
              if preview.trip_in(column) is some(trip) {
                <NextTrip trip={trip}/>
              } else {
                <td class="next"></td>
              }
            }
          </tr>
        </tfoot>
      </table>
    </div>
    <TrainBar/>
  </section>
}

view Legend() {
  <ul class="legend" aria-label="Key to the timetable">
    <li><b>"7:31"</b>" typed"</li>
    <li>"7:36 filled in"</li>
    <li><span class="pass">"◆"</span>" trains pass"</li>
    <li><span class="clash">"conflict"</span></li>
    <li><span class="fast">"too fast"</span></li>
  </ul>
}

view Arrow(direction: Direction) {
  <Icon name={if direction == :down { icons.arrow_down } else { icons.arrow_up }}/>
  <span class="sr-only">" {direction.name} "</span>
}

view Heading(column: Column) {
  match column {
    :train(number) => {
      trip = preview.day_as_drawn.trip(number) else timetable.day_as_saved.trip(number) else return
      service = preview.as_drawn.plan().services.get(number) else timetable.plan.services[number]
      <th
        scope="col"
        class="train car-{trip.car.name}"
        class.current={typing.cursor?.column == column}
      >
        <strong>{words.train(number)}</strong>
        <small><Arrow direction={trip.direction()}/>"Car {trip.car.letter}"</small>
        <DaysLabel days={service.days}/>
      </th>
    }
    :blank(direction) => {
      <th scope="col" class="train">"New"<small><Arrow direction={direction}/></small></th>
    }
  }
}

// A column has room for just one word, so the rest is only read aloud.
view DaysLabel(days: Days) {
  <span class="days">
    match days {
      :every_day => {}
      :school_only => {
        "School" <span class="sr-only">" days only"</span>
      }
      :holidays_only => {
        "Holidays" <span class="sr-only">" only"</span>
      }
    }
  </span>
}

view NextTrip(trip: Trip) {
  live duty = preview.day_as_drawn.duty(trip.car)

  <td class="next car-{trip.car.name}">
    if not @duty.works(trip.number) {
      <span class="no-car">"No car"</span>
    } else if @duty.trip_after(trip.number) is some(next) {
      "{words.train(next.number)} "
      <small>{clock.show(next.first().time)}</small>
    } else {
      <small>"Day ends"</small>
    }
  </td>
}
