import ../rules/plan { Plan }
import ../state/preview
import ../state/timetable

// Shows its edit on the page while it's pointed at or focused, and makes it when it's pressed.
// A double click counts as one press, unless the button `repeats`.
pub view EditButton(next: read Plan?, repeats: Bool = false, children: view(), ...button) {
  <button
    disabled={next is none}
    on.pointerenter={preview.offer(next)}
    on.pointerleave={preview.withdraw()}
    on.focus={preview.offer(next)}
    on.blur={preview.withdraw()}
    on.click={
      if next is some(plan) and (repeats or event.click_count < 2) { timetable.commit(plan) }
    }
    ...
  >
    children()
  </button>
}
