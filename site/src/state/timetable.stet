// The saved plan, and its history.
import storage
import extra/undo
import ../rules/day { Day }
import ../rules/plan { Plan }
import ../rules/sample

pub type Step = change | undo | redo

pub data Latest { step: Step, before: Plan }

live saved = storage.slot("plan", sample.plan(), on.outside_change: forget_history())
var history = undo.History<Plan>.new()
pub var revision = 0
pub var latest: Latest? = none

pub live today = Day(@saved.value)
pub live is_unreadable = @saved.is_unreadable
pub live can_undo = @history.can_undo()
pub live can_redo = @history.can_redo()

pub fn commit(next: Plan) {
  if next == @saved.value { return }
  @history.record(@saved.value)
  save(:change, next)
}

pub fn step_back() {
  var earlier = copy @saved.value
  if @history.undo(edit earlier) { save(:undo, earlier) }
}

pub fn step_forward() {
  var later = copy @saved.value
  if @history.redo(edit later) { save(:redo, later) }
}

fn save(step: Step, next: Plan) {
  @latest = Latest { step, before: @saved.value }
  @saved.set(next)
  @revision += 1
}

// Once another tab has changed the plan, Undo here would erase its work.
fn forget_history() {
  @history.clear()
  @latest = none
  @revision += 1
}
