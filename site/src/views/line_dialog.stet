import icons { Icon }
import extra/data_table
import ../rules/both_days { BothDays }
import ../rules/line_form { LineForm, Row }
import ../rules/plan { Plan }
import ../state/timetable
import ./form_dialog { FormDialog }
import ./impact_bar { ImpactSummary }

pub view LineDialog(both: BothDays, on.close) {
  var draft = LineForm(both.plan())
  live edited = @draft.applied_to(both.plan())

  fn save() {
    if timetable.commit(@edited else return) { on.close() }
  }

  <FormDialog
    class="line-dialog"
    aria-label="Edit the line"
    is_changed={@draft != LineForm(both.plan())}
    on.close={on.close()}
  >
    <form on.submit={save()}>
      <h2>"Edit the line"</h2>
      <div class="pairs">
        <label>"Name" <input value={edit @draft.name}/></label>
        <label>
          "Minutes to turn round" <input inputmode="numeric" value={edit @draft.turnaround}/>
        </label>
        <HomeSelect label="Car A overnight" rows={@draft.rows} home={edit @draft.home_a}/>
        <HomeSelect label="Car B overnight" rows={@draft.rows} home={edit @draft.home_b}/>
      </div>
      <Stations plan={both.plan()} draft={edit @draft}/>
      <small class="muted">
        "Run is the minutes from the station above. A station can't be removed while a typed time, a train's end, a connection or a car depends on it."
      </small>
      <div class="effects" role="status">
        if @edited is some(next) {
          <ImpactSummary before={both} after={BothDays(next)} is_done={false}/>
        } else if @draft.is_complete() {
          <span class="danger">"Another tab now uses a station that you removed."</span>
        } else {
          <span class="danger">
            "Give everything a name. Runs take 1 to 240 minutes, and the others 0 to 240."
          </span>
        }
      </div>
      <footer>
        <button type="button" on.click={on.close()}>"Cancel"</button>
        <button class="primary" disabled={@edited is none}>"Save"</button>
      </footer>
    </form>
  </FormDialog>
}

view HomeSelect(label: Str, rows: [Row], edit home: Size) {
  <label>
    {label}
    <select value={edit @home}>
      for row in rows { <option value={row.id}>{row.name}</option> }
    </select>
  </label>
}

view Stations(plan: Plan, edit draft: LineForm) {
  live columns = [
    data_table.column("name", "Station", sortable: false, width: 112),
    data_table.column("run", "Run", sortable: false, width: 48),
    data_table.column("stop", "Stop", sortable: false, width: 48),
    data_table.column("can_pass", "Passing", sortable: false, width: 70),
    data_table.actions_column("Add or remove", width: 72),
  ]
  live table = data_table.table(@draft.rows, row => "{row.id}", @columns, is_paged: false)

  <data_table.Table
    class="stations"
    table={@table}
    label="Stations"
    cards={false}
    style.max-height="52vh"
  >
    view cell(row, field) {
      position = @draft.position_of(row.id) else return
      if field == "actions" {
        <RowButtons
          position={position}
          can_remove={@draft.can_remove(plan, row.id)}
          draft={edit @draft}
        />
      } else {
        <StationField position={position} field={field} row={edit @draft.rows[position]}/>
      }
    }
  </data_table.Table>
}

view StationField(position: Size, field: Str, edit row: Row) {
  station = "station {position + 1}"

  match field {
    "name" => <input
      aria-label="Name of {station}"
      autofocus={@row.name.is_empty()}
      value={edit @row.name}
    />
    "run" if position > 0 => <input
      class="minutes"
      aria-label="Run to {station}"
      inputmode="numeric"
      value={edit @row.run}
    />
    "stop" => <input
      class="minutes"
      aria-label="Stop at {station}"
      inputmode="numeric"
      value={edit @row.stop}
    />
    "can_pass" => <input
      type="checkbox"
      aria-label="Passing at {station}"
      checked={edit @row.can_pass}
    />
    else => {}
  }
}

view RowButtons(position: Size, can_remove: Bool, edit draft: LineForm) {
  <button
    type="button"
    class="ghost icon small"
    aria-label="Add after station {position + 1}"
    data-tip="Add a station below"
    on.click={@draft.add_after(position)}
  >
    <Icon name={icons.plus}/>
  </button>
  <button
    type="button"
    class="ghost icon small"
    aria-label="Remove station {position + 1}"
    data-tip="Remove"
    disabled={not can_remove}
    on.click={@draft.remove(position)}
  >
    <Icon name={icons.trash}/>
  </button>
}
