import icons { Icon }
import ../state/timetable

pub view Masthead() {
  <header class="masthead dark">
    <h1>{timetable.today.plan.line.name}</h1>
    <p class="wide-only">"One track, two cars"</p>
    <div class="buttons">
      <button
        class="ghost icon"
        aria-label="Undo"
        data-tip="Undo"
        disabled={not timetable.can_undo}
        on.click={timetable.step_back()}
      >
        <Icon name={icons.undo_2}/>
      </button>
      <button
        class="ghost icon"
        aria-label="Redo"
        data-tip="Redo"
        disabled={not timetable.can_redo}
        on.click={timetable.step_forward()}
      >
        <Icon name={icons.redo_2}/>
      </button>
    </div>
  </header>
}
