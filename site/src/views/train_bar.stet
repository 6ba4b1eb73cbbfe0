// The things that can be done to the train whose cell has the cursor.
import ../rules/days { Days }
import ../rules/entry { Cell }
import ../rules/plan { Plan }
import ../rules/service { Service }
import ../rules/trip { Trip }
import ../rules/words
import ../state/timetable
import ../state/typing
import ./edit_button { EditButton }

pub view TrainBar() {
  <div class="train-bar">
    if typing.cursor is some(cell)
        and cell.column is :train(number)
        and timetable.today.trip(number) is some(trip) {
      <p>
        <strong class="car-{trip.car.name}">"{words.train(number)} "</strong>
        {words.call_detail(timetable.today, trip, cell.station)}
      </p>
      <Actions plan={timetable.today.plan} trip={trip} station={cell.station}/>
      <DayActions plan={timetable.today.plan} number={number} station={cell.station}/>
    } else {
      <p class="muted">
        "Type over a time to fix it, or clear it to let it fill in. A time in a New column adds a train."
      </p>
    }
  </div>
}

view Actions(plan: Plan, trip: Trip, station: Size) {
  number = trip.number

  <div class="actions" role="group" aria-label="Change {words.train(number)}">
    <Action next={plan.changing(number, it => it.shifted(-1))} label="−1 min" repeats/>
    <Action next={plan.changing(number, it => it.shifted(1))} label="+1 min" repeats/>
    <Action
      next={plan.changing(number, it => Service { ..it, car: it.car.other() })}
      label="Use Car {trip.car.other().letter}"
    />
    <Action
      next={plan.changing(number, it => it.starting_at(station, try trip.call_at(station)?.time))}
      label="Start here"
    />
    <Action next={plan.changing(number, it => it.ending_at(station))} label="End here"/>
    <Action next={timetable.today.with_return_of(trip)} label="Add return"/>
    <Action next={plan.without_service(number)} label="Delete"/>
  </div>
}

view DayActions(plan: Plan, number: Size, station: Size) {
  service = plan.services.get(number) else return
  copy_cell = Cell { column: :train(plan.free_number(service.direction())), station }

  <div class="actions day-actions" role="group" aria-label="Days of {words.train(number)}">
    <div class="segmented">
      for days in Days.all {
        <EditButton
          class="small"
          aria-pressed={days == service.days}
          next={plan.with_days(number, days)}
        >
          {days.label}
        </EditButton>
      }
    </div>
    // On Holidays the copy takes the train's place in the grid, so the cursor goes with it.
    <EditButton
      class="small"
      next={plan.with_split(number)}
      on.click={if timetable.day_shown == :holidays { typing.visit(copy_cell) }}
    >
      "Split by day"
    </EditButton>
  </div>
}

view Action(next: Plan?, label: Str, repeats: Bool = false) {
  <EditButton class="small" next={next} repeats={repeats}>{label}</EditButton>
}
