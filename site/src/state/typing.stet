// The grid's current cell, and what's being typed in it.
import extra/data_table/cells
import ../rules/both_days { BothDays }
import ../rules/days { DayKind }
import ../rules/entry { Cell, Column, Refusal }
import ../rules/plan { Plan }
import ./timetable

pub data Draft { cell: Cell, text: Text, revision: Int, is_undone: Bool = false }
pub type Reading = idle | accepted(Plan) | refused(Refusal)

data Rejection { refusal: Refusal, revision: Int }

var last_rejection: Rejection? = none
var last_visited: Cell? = none
var last_typed: Draft? = none

// A draft lapses if another tab changes the plan, since its cell may have moved or gone.
live unlapsed: Draft? = if @last_typed?.revision == timetable.revision { @last_typed } else { none }

// This is what's being typed. There's none while Ctrl+Z has taken it back.
pub live draft: Draft? = if @unlapsed?.is_undone == false { @unlapsed } else { none }

// The keys for undo and redo belong to a draft, even one that they've taken back and may type
// again.
pub live owns_undo_keys = @unlapsed is not none

// The columns follow the saved plan, so they don't change places during a preview.
pub live columns: List<Column> = timetable.day_as_saved.trips.map(trip => Column.train(trip.number))
  + [Column.blank(:down), Column.blank(:up)]

pub live cursor: Cell? = if @last_visited is some(cell) and is_in_grid(cell) { cell } else { none }
pub live train: Size? = if @cursor?.column is some(:train(number)) { number } else { none }

// Nothing is ever being typed in a cell that the person isn't in.
tested claim if @draft is some(draft) { draft.cell == @cursor }

pub live reading: Reading = if @draft is some(draft) { read_draft(draft) } else { :idle }

// This is the timetable as it will be once the cell is left.
pub live as_typed = if @reading is :accepted(next) { BothDays(next) } else { timetable.as_saved }

// This is why the latest entry wasn't saved, until something else is typed or changed.
pub live rejected: Refusal? = if @last_rejection is some(it) and it.revision == timetable.revision {
  it.refusal
} else {
  none
}

fn is_in_grid(cell: Cell) -> Bool {
  @columns.has(cell.column) and cell.station <= timetable.plan.line.last()
}

fn read_draft(typed: Draft) -> Reading {
  next = entry.enter(timetable.day_as_saved, typed.cell, typed.text) catch refusal {
    return :refused(refusal)
  }

  :accepted(next)
}

pub fn id_of(cell: Cell) -> HtmlName {
  match cell.column {
    :train(number) => "cell-{number}-{cell.station}"
    :blank(direction) => "cell-{direction.name}-{cell.station}"
  }
}

pub fn visit(cell: Cell) { @last_visited = cell }

pub fn go_to(cell: Cell) {
  visit(cell)
  Window.focus(id_of(cell))
}

pub fn write(cell: Cell, text: Str) {
  @last_rejection = none
  @last_typed = Draft { cell, text, revision: timetable.revision }
}

// A draft that's undone counts for nothing, but can be redone until its cell is left.
pub fn set_undone(is_undone: Bool) {
  @last_typed = @last_typed.map(it => Draft { ..it, is_undone })
}

pub fn cancel() { @last_typed = none }

// A draft that's `refused` stays to be corrected. One that's `overtaken` has been dropped, since
// another tab had changed the plan first.
type Keeping = done | refused | overtaken

// Saves the draft, if there is one.
fn keep() -> Keeping {
  match copy @reading {
    :idle => cancel()
    :refused(refusal) => {
      @last_rejection = Rejection { refusal, revision: timetable.revision }
      return :refused
    }
    :accepted(next) => {
      // The cursor follows a new train to its place among the others.
      if @cursor is some(cell) and cell.column is :blank(direction) {
        number = timetable.plan.free_number(direction)
        if next.services.has(number) { visit(Cell { ..cell, column: :train(number) }) }
      }

      cancel()

      // Nothing is lost if the other tab's change was this very time.
      if not timetable.commit(next) and timetable.plan != next { return :overtaken }
    }
  }

  :done
}

// Saves the draft, or drops one that's refused. Returns false if another tab had got in first.
pub fn leave() -> ignorable Bool {
  keeping = keep()
  cancel()
  keeping != :overtaken
}

// A draft is kept first, since it was typed for the day that's being left.
pub fn switch_to(kind: DayKind) {
  leave()
  timetable.show_day(kind)
}

pub fn move(step: cells.Move) {
  if keep() == :refused { return }
  cell = @cursor else return
  here = cells.Cell { line: cell.station, column: @columns.find(cell.column) else return }
  last = cells.Cell { line: timetable.plan.line.last(), column: @columns.size - 1 }
  there = here.after(step, last, last.line)
  go_to(Cell { column: @columns[there.column], station: there.line })
}

// Moves to the next station in the train's own direction.
pub fn move_on() {
  direction = match (@cursor else return).column {
    :train(number) => timetable.plan.services[number].direction()
    :blank(direction) => direction
  }

  move(if direction == :down { :down } else { :up })
}
