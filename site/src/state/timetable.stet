// The saved plan, its history, and which of its days is shown.
import storage
import extra/undo
import widgets/toasts
import ../rules/both_days { BothDays }
import ../rules/days { DayKind }
import ../rules/plan { Plan }
import ../rules/sample

pub type Step = change | undo | redo

pub data Latest { step: Step, before: Plan }

live saved = storage.slot("plan", sample.plan(), on.outside_change: forget_history())
var history = undo.History<Plan>.new()
pub var revision = 0
pub var latest: Latest? = none
pub var day_shown = DayKind.school

pub live plan = @saved.value

// This is the first of the timetable's three stages. `typing.as_typed` adds the time that's being
// typed, and `preview.as_drawn` then adds the edit that's being tried.
pub live as_saved = BothDays(@plan)
pub live day_as_saved = @as_saved.on(@day_shown)

pub live is_unreadable = @saved.is_unreadable
pub live is_unsaved = @saved.has_failed
pub live can_undo = @history.can_undo()
pub live can_redo = @history.can_redo()

// This is a function, and not a live value, so that a claim can ask what it returned.
pub fn is_sample() -> Bool { @saved.value == sample.plan() }

pub fn show_day(kind: DayKind) { @day_shown = kind }

// Returns false, and says so on the page, if another tab had changed the plan first. If this is the
// second part of one press, `since` is the plan before that press, which the bar then goes by.
pub fn commit(next: Plan, since: Plan? = none) -> ignorable Bool {
  if next == @saved.value { return true }
  @history.record(@saved.value)
  save(:change, next, since: since)
}

pub fn step_back() {
  var earlier = copy @saved.value
  if @history.undo(edit earlier) { save(:undo, earlier) }
}

pub fn step_forward() {
  var later = copy @saved.value
  if @history.redo(edit later) { save(:redo, later) }
}

// A tab that was frozen may not have heard of another's save, so this checks what it's replacing.
fn save(step: Step, next: Plan, since: Plan? = none) -> ignorable Bool {
  before = copy @saved.value
  is_saved = @saved.change(stored => {
    if stored != before { return false }
    stored = copy next
    true
  })

  if not is_saved {
    forget_history()
    say_edit_is_refused()
    return false
  }

  @latest = Latest { step, before: since else before }
  @revision += 1
  true
}

pub fn say_edit_is_refused() {
  toasts.show(
    "Another tab had changed the timetable, so that wasn't done. Try it again.",
    kind: :error,
  )
}

// Once another tab has changed the plan, Undo here would erase its work.
fn forget_history() {
  @history.clear()
  @latest = none
  @revision += 1
}
