import ../rules/days { DayKind }
import ../state/preview
import ../state/timetable
import ../state/typing

pub view DaySwitch() {
  <div class="segmented day-switch" role="group" aria-label="Day to show">
    for kind in DayKind.all {
      missed = preview.as_drawn.on(kind).missed_count()
      <button
        class="small"
        id="show-{kind.name}"
        aria-pressed={kind == timetable.day_shown}
        on.click={typing.switch_to(kind)}
      >
        {kind.label}
        if missed > 0 { <small>" {missed} missed"</small> }
      </button>
    }
  </div>
}
