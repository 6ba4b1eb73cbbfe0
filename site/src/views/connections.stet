import icons { Icon }
import ../rules/clock
import ../rules/connection { Outcome }
import ../rules/words
import ../state/preview

pub view Connections() {
  live outcomes = preview.shown.outcomes
  live kept = @outcomes.count(outcome => outcome.is_kept())

  <section class="panel" aria-label="Connections">
    <header>
      <h2>"Connections"</h2>
      <span
        class="badge"
        class.success={@kept == @outcomes.size}
        class.danger={@kept < @outcomes.size}
      >
        "{@kept} of {@outcomes.size} kept"
      </span>
    </header>
    <ul>
      for outcome in @outcomes { <li><ConnectionRow outcome={outcome}/></li> }
    </ul>
  </section>
}

view ConnectionRow(outcome: Outcome) {
  <div class="connection" class.missed={not outcome.is_kept()}>
    <Icon
      name={
        if outcome.connection.kind.is_school { icons.graduation_cap } else { icons.train_front }
      }
    />
    <span class="what">
      <span><b>{clock.show(outcome.connection.time)}</b>" {outcome.connection.name}"</span>
      <small>{words.verdict(preview.shown.plan.line, outcome)}</small>
    </span>
    <span class="mark">
      <Icon name={if outcome.is_kept() { icons.check } else { icons.x }}/>
      <span class="sr-only">
        if outcome.is_kept() { "Kept" } else { "Missed" }
      </span>
    </span>
  </div>
}
