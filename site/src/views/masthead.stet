import icons { Icon }
import ../rules/line_form { LineForm }
import ../state/timetable
import ./file_menu { FileMenu }
import ./line_dialog { LineDialog }

pub view Masthead() {
  var is_editing_line = false

  <header class="masthead dark">
    <h1>{timetable.plan.line.name}</h1>
    <p class="wide-only">"One track, two cars"</p>
    <div class="buttons">
      <button
        class="ghost icon"
        aria-label="Undo"
        data-tip="Undo"
        disabled={not timetable.can_undo}
        on.click={timetable.step_back()}
      >
        <Icon name={icons.undo_2}/>
      </button>
      <button
        class="ghost icon"
        aria-label="Redo"
        data-tip="Redo"
        disabled={not timetable.can_redo}
        on.click={timetable.step_forward()}
      >
        <Icon name={icons.redo_2}/>
      </button>
      <button class="ghost" on.click={@is_editing_line = true}>
        <Icon name={icons.train_track}/>"Stations"
      </button>
      <FileMenu/>
    </div>
  </header>

  // The form starts again if another tab changes what it was filled in from.
  if @is_editing_line {
    <LineDialog
      key={LineForm(timetable.plan)}
      both={timetable.as_saved}
      on.close={@is_editing_line = false}
    />
  }
}
