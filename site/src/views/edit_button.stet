import browser
import ../rules/request { Request }
import ../state/preview

// Shows its edit on the page while it's pointed at or focused, and makes it when it's pressed.
// A double click counts as one press, unless the button `repeats`.
pub view EditButton(
  request: Request,
  is_possible: Bool = true,
  repeats: Bool = false,
  children: view(),
  ...button,
) {
  // Pressing a disabled button keeps a typed time, which may enable it. With this key it's then
  // another button, so the press isn't finished.
  <Button key={is_possible} request={request} is_possible={is_possible} repeats={repeats} ...>
    children()
  </Button>
}

view Button(request: Request, is_possible: Bool, repeats: Bool, children: view(), ...button) {
  var is_under_pointer = false

  // After a press, the bar goes on saying what that did until the button has been left.
  var was_pressed = false

  task follow_pointer {
    run while @is_under_pointer and is_possible
    restart on request

    preview.point_at(request)
    on_exit(() => preview.point_away())
    await until false
  }

  fn offer() {
    if is_possible and not @was_pressed { preview.offer(request) }
  }

  // It waits for the pointer to move. Otherwise Undo would seem to do nothing, whenever it put a
  // button back under a resting pointer.
  //
  // It takes the focus only once it's clicked. Any sooner would keep a typed time by itself, and
  // that could move the button from under the click.
  <button
    disabled={not is_possible}
    on.pointerenter={
      @is_under_pointer = true
      @was_pressed = false
    }
    on.pointermove={offer()}
    on.pointerleave={@is_under_pointer = false}
    on.focus={offer()}
    on.blur={
      preview.withdraw()
      @was_pressed = false
    }
    on.mousedown.prevent={}
    on.click={
      @was_pressed = true
      if repeats or event.click_count < 2 { preview.make(request) }
      button = browser.event_of(event.handle)?.target?.as<Element>()?.closest("button")
      button?.focus(focus_visible: event.click_count == 0, prevent_scroll: true)
    }
    ...
  >
    children()
  </button>
}
