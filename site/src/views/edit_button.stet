import ../rules/plan { Plan }
import ../state/preview
import ../state/timetable

// Shows its edit on the page while it's pointed at or focused, and makes it when it's pressed.
pub view EditButton(next: Plan?, children: view(), ...button) {
  <button
    disabled={next is none}
    on.pointerenter={preview.offer(next)}
    on.pointerleave={preview.withdraw()}
    on.focus={preview.offer(next)}
    on.blur={preview.withdraw()}
    on.click={if next is some(plan) { timetable.commit(plan) }}
    ...
  >
    children()
  </button>
}
