import icons { Icon }
import ../rules/clock
import ../rules/connection { Outcome }
import ../rules/words
import ../state/preview
import ../state/timetable
import ./connection_dialog { ConnectionDialog }

pub view Connections() {
  var is_adding = false
  var editing: Size? = none
  live outcomes = preview.day_as_drawn.outcomes
  live kept = @outcomes.count(outcome => outcome.is_kept())

  <section class="panel later" aria-label="Connections">
    <header>
      <h2>"Connections"<span class="print-only">" for {timetable.day_shown.label}"</span></h2>
      <span
        class="badge"
        class.success={@kept == @outcomes.size}
        class.danger={@kept < @outcomes.size}
      >
        "{@kept} of {@outcomes.size} kept"
      </span>
      <button
        class="ghost icon small add"
        aria-label="Add a connection"
        data-tip="Add a connection"
        on.click={@is_adding = true}
      >
        <Icon name={icons.plus}/>
      </button>
    </header>
    if @outcomes.is_empty() {
      <p>"Add the mainline trains and school bells that people depend on."</p>
    }
    <ul>
      for outcome in @outcomes {
        <li><ConnectionRow outcome={outcome} on.click={@editing = outcome.id}/></li>
      }
    </ul>
  </section>

  // The form starts again if another tab changes what it was filled in from.
  if @is_adding or @editing is not none {
    plan = timetable.plan
    id = @editing else plan.free_connection_id()
    <ConnectionDialog
      key={(plan.line.stations.map(station => station.name), plan.connections.get(id))}
      plan={plan}
      id={id}
      on.close={
        @is_adding = false
        @editing = none
      }
    />
  }
}

view ConnectionRow(outcome: Outcome, ...button) {
  <button class="plain connection" class.missed={not outcome.is_kept()} ...>
    <Icon
      name={
        if outcome.connection.kind.is_school { icons.graduation_cap } else { icons.train_front }
      }
    />
    <span class="what">
      <span><b>{clock.show(outcome.connection.time)}</b>" {outcome.connection.name}"</span>
      if outcome.connection.days != :every_day {
        <span class="days">{outcome.connection.days.label}</span>
      }
      <small>{words.verdict(preview.as_drawn.plan().line, outcome)}</small>
    </span>
    <span class="mark">
      <Icon name={if outcome.is_kept() { icons.check } else { icons.x }}/>
      <span class="sr-only">
        if outcome.is_kept() { "Kept" } else { "Missed" }
      </span>
    </span>
  </button>
}
