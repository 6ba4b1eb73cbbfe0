// Which request is being tried. The buttons, the cells and a drag only say what the person has
// done, and `notice` is the one place where that starts or ends a preview.
import ../rules/request { Request }
import ./timetable
import ./typing

// A button keeps its id for as long as it's on the page, though its request may change.
pub data Button { id: Int, request: Request }

pub type Gesture =
  | point_at(Button)
  | move_over(Button)
  | point_away(Button)
  | focus(Button)
  | blur(Button)
  | press(Button)
  // The button under the pointer now asks for something else, as when the cursor changes trains.
  | change(Button)
  | focus_cell
  | drag(Request)
  // A drag is over, or Escape has been pressed.
  | let_go

data Trial { request: Request, revision: Int }

var started: Trial? = none

// The pointer can rest on one button while the focus previews another, so it's followed by itself.
pub var under_pointer: Button? = none

// After a press, the bar goes on saying what that did until the button has been left.
var pressed_id: Int? = none

var buttons_made = 0

// A time that's being typed is previewed anyway, so that has to include whatever a click would add.
// Otherwise a trial lasts until it's ended, or until the plan that it was started on has changed.
pub live request: Request? = if typing.draft is not none {
  @under_pointer?.request
} else if @started is some(trial) and trial.revision == timetable.revision {
  trial.request
} else {
  none
}

pub live is_pointing = @under_pointer is not none

pub fn notice(gesture: Gesture) {
  match gesture {
    // This starts nothing until the pointer moves. Otherwise Undo would seem to do nothing,
    // whenever it put a button back under a resting pointer.
    :point_at(button) => {
      @under_pointer = button
      forget_press(button)
    }
    :move_over(button) | :focus(button) => if button.id != @pressed_id { start(button.request) }
    :drag(moved) => start(moved)
    :press(button) => @pressed_id = button.id
    :change(button) => {
      @under_pointer = button
      end()
    }
    :point_away(button) => if button.id == @under_pointer?.id {
      @under_pointer = none
      end()
    }
    :blur(button) => {
      forget_press(button)
      end()
    }
    :focus_cell | :let_go => end()
  }
}

fn start(wanted: Request) {
  @started = Trial { request: wanted, revision: timetable.revision }
}

fn end() { @started = none }

fn forget_press(button: Button) {
  if button.id == @pressed_id { @pressed_id = none }
}

pub fn new_button_id() -> Int {
  @buttons_made += 1
  @buttons_made
}
