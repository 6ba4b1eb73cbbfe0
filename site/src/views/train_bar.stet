// The things that can be done to the train whose cell has the cursor.
import ../rules/days { Days }
import ../rules/edits { Edit }
import ../rules/entry { Cell }
import ../rules/plan { Plan }
import ../rules/trip { Trip }
import ../rules/words
import ../state/timetable
import ../state/typing
import ./edit_button { EditButton }

pub view TrainBar() {
  <div class="train-bar">
    if typing.cursor is some(cell)
        and cell.column is :train(number)
        and timetable.day_as_saved.trip(number) is some(trip) {
      <p>
        <strong class="car-{trip.car.name}">"{words.train(number)} "</strong>
        {words.call_detail(timetable.day_as_saved, trip, cell.station)}
      </p>
      <Actions trip={trip} station={cell.station}/>
      <DayActions plan={timetable.plan} number={number} station={cell.station}/>
    } else {
      <p class="muted">
        "Type over a time to fix it, or clear it to let it fill in. A time in a New column adds a train."
      </p>
    }
  </div>
}

view Actions(trip: Trip, station: Size) {
  (number, other_car) = (trip.number, trip.car.other())

  <div class="actions" role="group" aria-label="Change {words.train(number)}">
    <Action change={:shift(number, -1)} label="−1 min" repeats/>
    <Action change={:shift(number, 1)} label="+1 min" repeats/>
    <Action change={:use_car(number, other_car)} label="Use Car {other_car.letter}"/>
    <Action change={:start_at(number, station)} label="Start here"/>
    <Action change={:end_at(number, station)} label="End here"/>
    <Action change={:add_return(number)} label="Add return"/>
    <Action change={:delete(number)} label="Delete"/>
  </div>
}

view DayActions(plan: Plan, number: Size, station: Size) {
  service = plan.services.get(number) else return
  copy_cell = Cell { column: :train(plan.free_number(service.direction())), station }

  <div class="actions day-actions" role="group" aria-label="Days of {words.train(number)}">
    <div class="segmented">
      for days in Days.all {
        <Action
          change={:set_days(number, days)}
          label={days.label}
          aria-pressed={days == service.days}
        />
      }
    </div>
    // On Holidays the copy takes the train's place in the grid, so the cursor goes with it.
    <Action
      change={:split(number)}
      label="Split by day"
      on.click={if timetable.day_shown == :holidays { typing.visit(copy_cell) }}
    />
  </div>
}

view Action(change: Edit, label: Str, repeats: Bool = false, ...button) {
  is_possible = change.applied_to(timetable.plan) is not none

  <EditButton
    class="small"
    request={:edit_train(change)}
    is_possible={is_possible}
    repeats={repeats}
    ...
  >
    {label}
  </EditButton>
}
