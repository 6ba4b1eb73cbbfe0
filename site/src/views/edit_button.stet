import ../rules/plan { Plan }
import ../state/preview
import ../state/timetable

// Shows its edit on the page while it's pointed at or focused, and makes it when it's pressed.
// A double click counts as one press, unless the button `repeats`.
pub view EditButton(next: read Plan?, repeats: Bool = false, children: view(), ...button) {
  <LazyEditButton disabled={next is none} next={() => next} repeats={repeats} ...>
    children()
  </LazyEditButton>
}

// This is for an edit that's slow to work out, and doesn't ask for it until it's wanted.
pub view LazyEditButton(next: fn() -> Plan?, repeats: Bool = false, children: view(), ...button) {
  // It waits for the pointer to move. Otherwise Undo would seem to do nothing, whenever it put a
  // button back under a resting pointer.
  var has_pointer_moved = false

  <button
    on.pointermove={
      if not @has_pointer_moved { preview.offer(next()) }
      @has_pointer_moved = true
    }
    on.pointerleave={
      preview.withdraw()
      @has_pointer_moved = false
    }
    on.focus={preview.offer(next())}
    on.blur={preview.withdraw()}
    on.click={
      if next() is some(plan) and (repeats or event.click_count < 2) { timetable.commit(plan) }
    }
    ...
  >
    children()
  </button>
}
