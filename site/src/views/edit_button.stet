import browser
import ../rules/request { Request }
import ../state/preview
import ../state/trial { Button, Gesture }

// Shows its edit on the page while it's pointed at or focused, and makes it when it's pressed.
// A double click counts as one press, unless the button `repeats`.
pub view EditButton(
  request: Request,
  is_possible: Bool = true,
  repeats: Bool = false,
  children: view(),
  ...button,
) {
  // Pressing a disabled button keeps a typed time, which may enable it. With this key it's then
  // another button, so the press isn't finished.
  <KeyedButton key={is_possible} request={request} is_possible={is_possible} repeats={repeats} ...>
    children()
  </KeyedButton>
}

view KeyedButton(request: Request, is_possible: Bool, repeats: Bool, children: view(), ...button) {
  var id = 0
  live this = Button { id: @id, request }

  fn tell(gesture: Gesture) {
    if is_possible { trial.notice(gesture) }
  }

  // The browser sends no event if a button changes or goes under a resting pointer.
  task tell_of_changes {
    @id = trial.new_button_id()
    on_exit(() => tell(:point_away(@this)))
    loop {
      await until trial.under_pointer is some(known) and known.id == @id and known != @this
      tell(:change(@this))
    }
  }

  // It takes the focus only once it's clicked. Any sooner would keep a typed time by itself, and
  // that could move the button from under the click.
  <button
    disabled={not is_possible}
    on.pointerenter={tell(:point_at(@this))}
    on.pointermove={tell(:move_over(@this))}
    on.pointerleave={tell(:point_away(@this))}
    on.focus={tell(:focus(@this))}
    on.blur={tell(:blur(@this))}
    on.mousedown.prevent={}
    on.click={
      tell(:press(@this))
      if repeats or event.click_count < 2 { preview.make(request) }
      element = browser.event_of(event.handle)?.target?.as<Element>()?.closest("button")
      element?.focus(focus_visible: event.click_count == 0, prevent_scroll: true)
    }
    ...
  >
    children()
  </button>
}
