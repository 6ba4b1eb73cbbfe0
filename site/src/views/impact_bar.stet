// Says what the edit that's being tried would do, or else what the latest one did.
import page
import ../rules/both_days { BothDays }
import ../rules/clock
import ../rules/days { Days }
import ../rules/impact { Impact }
import ../rules/words
import ../state/preview
import ../state/timetable { Step }
import ../state/trial
import ../state/typing

table step_label(step: Step) -> Str {
  :change => "Last edit"
  :undo   => "Undone"
  :redo   => "Redone"
}

pub view ImpactBar() {
  var height_before_pointing = 0.0

  task measure {
    run while trial.is_pointing

    @height_before_pointing = (page.rect(".impact") else return).height
  }

  // A press leaves the focus where it is, since leaving a cell would keep its time.
  <div
    class="impact dark"
    class.trying={preview.is_trying}
    class.pointing={trial.is_pointing}
    style.--height-before="{@height_before_pointing}px"
    role="status"
    on.mousedown.prevent={}
  >
    if typing.rejected is some(refusal) and not preview.is_trying {
      <strong>"Not changed"</strong>
      <span class="chip raised">{refusal.message}</span>
    } else if typing.reading is :refused(refusal) and not preview.is_trying {
      <strong>"Typing"</strong>
      <span>{refusal.message}</span>
    } else if preview.is_trying {
      <strong>"Preview"</strong>
      <ImpactSummary before={timetable.as_saved} after={preview.as_drawn} is_done={false}/>
    } else if timetable.latest is some(latest) {
      <strong>{step_label(latest.step)}</strong>
      <ImpactSummary before={BothDays(latest.before)} after={timetable.as_saved} is_done={true}/>
    } else {
      <strong>"Try it"</strong>
      <span>"Type 705 in a cell, and see here what that would lose."</span>
    }
  </div>
}

pub view ImpactSummary(before: BothDays, after: BothDays, is_done: Bool) {
  impact = Impact(before, after)
  (lose, restore, solve) = if is_done {
    ("Lost", "Restored", "Solved")
  } else {
    ("Would lose", "Would restore", "Would solve")
  }

  if impact.lost.is_empty() { <span>"{lose} no connections"</span> }
  for lost in impact.lost {
    <span class="chip lost">
      "{words.affected(lose, lost)}, {clock.show(lost.connection.time)}"
    </span>
  }
  for gained in impact.gained {
    <span class="chip good">{words.affected(restore, gained)}</span>
  }
  for days in Days.all {
    count = impact.solved.count(card => card.days() == days)
    if count == 0 { continue }
    <span class="chip good">
      "{solve} {count.with_noun("problem", "problems")}{words.on_day(days.only_day())}"
    </span>
  }
  if impact.raised.first() is some(first) {
    <span class="chip raised">
      {words.title_with_day(first)}
      if impact.raised.size > 1 { ", and {impact.raised.size - 1} more" }
    </span>
  }
}
