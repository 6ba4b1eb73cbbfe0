import ../rules/clock
import ../rules/connection { Connection, Kind, Outcome }
import ../rules/both_days { BothDays }
import ../rules/days { DayKind, Days }
import ../rules/line { Line, Minutes, Name }
import ../rules/plan { Plan }
import ../rules/words
import ../state/timetable
import ./form_dialog { FormDialog }

// Edits the connection that has this id, or adds one if there's none.
pub view ConnectionDialog(plan: Plan, id: Size, on.close) {
  live saved: Connection? = plan.connections.get(id)
  live title = if @saved is none { "Add a connection" } else { "Edit the connection" }

  var name: Text = @saved?.name else ""
  var kind = @saved?.kind else Kind.to_mainline
  var from: Size = @saved?.from else plan.line.last()
  var to: Size = @saved?.to else 0
  var time = @saved.map(it => clock.show(it.time)) else ""
  var walk: Minutes? = @saved?.walk else 3
  var longest_wait: Minutes? = @saved?.longest_wait else 20
  var days = @saved?.days else Days.every_day

  live fields = (@name, @kind, @from, @to, @time, @walk, @longest_wait, @days)
  var fields_at_first = @fields

  fn edited() -> Plan? {
    if @from == @to { return none }
    plan.with_connection(id, Connection {
      name: try Name.of(@name.trim()),
      kind: @kind,
      from: @from,
      to: @to,
      time: try clock.parse(@time),
      walk: try @walk,
      longest_wait: try @longest_wait,
      days: @days,
    })
  }

  fn finish(next: Plan) {
    if timetable.commit(next) { on.close() }
  }

  live judged = edited().map(next => BothDays(next))

  <FormDialog aria-label={@title} is_changed={@fields != @fields_at_first} on.close={on.close()}>
    <form on.submit={finish(edited() else return)}>
      <h2>{@title}</h2>
      <label>"Name" <input value={edit @name}/></label>
      <div class="pairs">
        <label>
          "People need to"
          <select value={edit @kind}>
            for choice in Kind.all {
              <option value={choice.name}>{words.kind(choice)}</option>
            }
          </select>
        </label>
        <label>{words.time_label(@kind)} <input inputmode="numeric" value={edit @time}/></label>
        <StationSelect label="From" line={plan.line} station={edit @from}/>
        <StationSelect label="To" line={plan.line} station={edit @to}/>
        <label>"Minutes to walk" <input inputmode="numeric" value={edit @walk}/></label>
        <label>"Longest wait" <input inputmode="numeric" value={edit @longest_wait}/></label>
      </div>
      <label>
        "Days"
        <select value={edit @days}>
          for choice in Days.all { <option value={choice.name}>{choice.label}</option> }
        </select>
      </label>
      if @judged is some(both) {
        <Verdicts both={both} id={id}/>
      } else {
        <p class="alert">
          "It needs a name, a time such as 8:15, two different stations, and minutes from 0 to 240."
        </p>
      }
      <footer>
        if @saved is not none {
          <button type="button" class="ghost danger" on.click={finish(plan.without_connection(id))}>
            "Remove"
          </button>
        }
        <button type="button" on.click={on.close()}>"Cancel"</button>
        <button class="primary" disabled={@judged is none}>"Save"</button>
      </footer>
    </form>
  </FormDialog>
}

// An every-day connection has a line for each day, if they differ.
view Verdicts(both: BothDays, id: Size) {
  line = both.plan().line
  school = both.school.outcomes.first_where(it => it.id == id)
  holidays = both.holidays.outcomes.first_where(it => it.id == id)

  if (school, holidays) is (some(one), some(other)) and one != other {
    <Verdict line={line} outcome={one} day={DayKind.school}/>
    <Verdict line={line} outcome={other} day={DayKind.holidays}/>
  } else if (school else holidays) is some(outcome) {
    <Verdict line={line} outcome={outcome} day={none}/>
  }
}

view Verdict(line: Line, outcome: Outcome, day: DayKind?) {
  answer = if outcome.is_kept() { "Kept" } else { "Missed" }

  <p class="alert" class.success={outcome.is_kept()} class.danger={not outcome.is_kept()}>
    "{answer}{words.on_day(day)}: {words.verdict(line, outcome)}"
  </p>
}

view StationSelect(label: Str, line: Line, edit station: Size) {
  <label>
    {label}
    <select value={edit @station}>
      for position, choice in line.stations key position {
        <option value={position}>{choice.name}</option>
      }
    </select>
  </label>
}
