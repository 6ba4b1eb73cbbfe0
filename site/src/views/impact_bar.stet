// Says what the edit that's being tried would do, or else what the latest one did.
import ../rules/clock
import ../rules/day { Day }
import ../rules/problem { Impact }
import ../rules/words
import ../state/preview
import ../state/timetable { Step }
import ../state/typing

table step_label(step: Step) -> Str {
  :change => "Last edit"
  :undo   => "Undone"
  :redo   => "Redone"
}

pub view ImpactBar() {
  <div class="impact dark" class.trying={preview.is_trying} role="status">
    if typing.rejected is some(refusal) and not preview.is_trying {
      <strong>"Not changed"</strong>
      <span class="chip raised">{refusal.message}</span>
    } else if typing.reading is :refused(refusal) {
      <strong>"Typing"</strong>
      <span>{refusal.message}</span>
    } else if preview.is_trying {
      <strong>"Preview"</strong>
      <Effects before={timetable.today} after={preview.shown} is_done={false}/>
    } else if timetable.latest is some(latest) {
      <strong>{step_label(latest.step)}</strong>
      <Effects
        before={Day(latest.before, timetable.day_shown)}
        after={timetable.today}
        is_done={true}
      />
    } else {
      <strong>"Try it"</strong>
      <span>"Type 705 in a cell, and see here what that would lose."</span>
    }
  </div>
}

pub view Effects(before: Day, after: Day, is_done: Bool) {
  impact = Impact(before, after)
  (lose, restore, solve) = if is_done {
    ("Lost", "Restored", "Solved")
  } else {
    ("Would lose", "Would restore", "Would solve")
  }

  if impact.lost.is_empty() { <span>"{lose} no connections"</span> }
  for lost in impact.lost {
    <span class="chip lost">
      "{lose}: {lost.connection.name}, {clock.show(lost.connection.time)}"
    </span>
  }
  for gained in impact.gained {
    <span class="chip good">"{restore}: {gained.connection.name}"</span>
  }
  if not impact.solved.is_empty() {
    <span class="chip good">"{solve} {impact.solved.size.with_noun("problem", "problems")}"</span>
  }
  if impact.raised.first() is some(first) {
    <span class="chip raised">
      {words.problem_title(after.plan.line, first)}
      if impact.raised.size > 1 { ", and {impact.raised.size - 1} more" }
    </span>
  }
}
