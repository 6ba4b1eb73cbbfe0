import browser
import extra/data_table/cells
import ../rules/clock
import ../rules/entry { Cell }
import ../rules/words
import ../state/preview
import ../state/screen
import ../state/timetable
import ../state/trial
import ../state/typing

pub view TimeCell(cell: Cell, station_name: Str, is_tab_stop: Bool) {
  live trip = preview.trip_in(cell.column)
  live call = @trip?.call_at(cell.station)
  live draft: Text? = if preview.draft_as_drawn is some(typed) and typed.cell == cell {
    typed.text
  } else {
    none
  }

  // A draft is always in the tab stop, and is still there while a print hides it.
  live is_being_typed = is_tab_stop and typing.draft is not none

  live time = @call.map(call => clock.show(call.time)) else ""
  live text = @draft else @time
  live saved_call = if @trip is some(trip) {
    timetable.day_as_saved.trip(trip.number)?.call_at(cell.station)
  } else {
    none
  }

  // Typing should replace the whole time, even after Escape or Undo has rewritten it.
  task keep_selected {
    run while is_tab_stop and not @is_being_typed
    restart on @text

    await next_draw()
    select_text(cell)
  }

  <td
    class.typed={@call?.is_typed else false}
    class.moved={@call?.time != @saved_call?.time}
    class.too-fast={@call?.is_too_fast() else false}
    class.conflict={@trip is some(trip) and preview.day_as_drawn.is_in_conflict(trip, cell.station)}
    class.passes={
      @trip is some(trip) and preview.day_as_drawn.passed_at(trip, cell.station) is not none
    }
  >
    <input
      id={typing.id_of(cell)}
      aria-label="{words.column(cell.column)} at {station_name}"
      aria-invalid={@is_being_typed and typing.rejected is not none}
      inputmode="numeric"
      autocomplete="off"
      placeholder="··"
      tabindex={if is_tab_stop { 0 } else { -1 }}
      value={@text}
      on.focus={
        trial.notice(:focus_cell)
        typing.visit(cell)
        select_text(cell)
      }
      on.beforeinput={if is_from_history(event.handle) { event.prevent_default() }}
      on.input={if not is_from_history(event.handle) { typing.write(cell, value) }}
      on.keydown={press(event)}
      // The print dialog only borrows the focus, and the paper wouldn't have a time saved then.
      on.blur={if not screen.is_printing { typing.leave() }}
    />
  </td>
}

fn select_text(cell: Cell) {
  field = document.active_element?.as<HTMLInputElement>() else return
  if field.id == "{typing.id_of(cell)}" { field.select() }
}

// A browser may have one undo history for all of a page's fields, so its own Undo and Redo could
// type in this cell from anywhere. They can't always be prevented, so they're also ignored.
fn is_from_history(handle: EventHandle) -> Bool {
  event = browser.event_of(handle)?.as<InputEvent>() else return false
  event.input_type.starts_with("history")
}

fn press(event: KeyEvent) {
  is_command = event.ctrl or event.meta
  match event.key {
    "Enter" => typing.move_on()
    "Escape" => typing.cancel()
    "ArrowUp" => typing.move(:up)
    "ArrowDown" => typing.move(:down)
    // Partway through a time, Undo and Redo are for that time, and the other keys edit its text.
    "z" | "Z" if is_command and typing.owns_undo_keys => typing.set_undone(not event.shift)
    "y" | "Y" if event.ctrl and typing.owns_undo_keys => typing.set_undone(false)
    _ if typing.draft is not none => return
    "z" | "Z" if is_command => if event.shift {
      timetable.step_forward()
    } else {
      timetable.step_back()
    }
    else => typing.move(cells.move_for(event.key, is_command, false) else return)
  }

  event.prevent_default()
}
