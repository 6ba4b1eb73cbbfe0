# Single Track Timetable Grid

A page for scheduling a rural railway that has one track, two cars and a few passing stations. Type
a departure, and the later times fill in. The page finds conflicts, proposes waits, links each
arrival to the car's next trip, and shows what an edit would lose before you make it.

It has no server, and keeps your timetable in the browser. It's written in Stet, whose pages are
experimental, and it has been tried only in Chromium.

    stet run --watch    # serves it at http://127.0.0.1:8080
    stet test           # runs the tests
    stet prove          # proves the claims
    stet release        # writes the site to site/dist

## Using it

It opens on the imaginary Kirigawa Line, with one conflict to solve.

- **Type in the grid,** as `705` or `7:05`. Enter keeps the time, Escape drops it, and clearing a
  cell lets it fill in again. Up trains read upward. A time in a New column adds a train, and one
  beyond a train's end extends it.
- **Watch the bottom bar.** While you type, drag a train in the diagram or point at a proposal, it
  names the mainline connections and school journeys that would be lost.
- **Take a proposal** under Problems, or use the buttons below the grid to nudge, shorten, return,
  reassign or delete a train. Any edit can be undone.
- **Press play** to watch the two cars run the day.
- **Make it your line** under Stations, and click a connection to change it. File saves, opens,
  prints and clears.

## The rules, and what's proved

The proofs are of the code in site/src/rules, and are about calls that return without a panic.

**Two trains in one single-track section at once are always flagged.** It's proved that any two
trains that are in one section in the same minute are in the list of problems, whichever cars they
have, and that the search for conflicts raises no false alarm. That search is also proved to catch a
car that's parked at a halt. Giving it the parked cars is only tested.

**A car can leave only from the station where it last arrived.** It's proved that each trip that a
car works starts where it spent the night or last arrived, and after it has had time to turn round.
It's also proved that a trip is refused only if it would break that rule, and that a refused trip
is listed as a problem. It stays in the grid, marked "No car". That a car is offered its trips in
order of departure is only tested.

**Typed times stay fixed, and impossibly fast ones are marked.** It's proved that filling in keeps
each typed time, that each other time is the one before plus the run and the stop, and that a time
is marked exactly when it allows less than that. It's also proved that setting or clearing one
time changes no other typed time. Reading what's typed, moving or shortening a whole train, and
adding or removing stations are only tested.

**Connections.** It's proved that one is judged to be kept only by a train that calls at its two
stations in order and leaves time for the walk, and that the lost ones are exactly those that were
kept before and aren't now. Choosing which trains count, the limit on waiting, and comparing the
right two timetables are only tested.

**Proposals.** It's proved that a proposed wait is at a passing station, and that a conflict never
offers a wait for the train's own car. That waits are offered for the other car is only tested. That
a proposal solves its problem is checked on every call, by trying it. It may cause another problem,
and then says so.

**Passing.** It's proved that two trips of one car are never judged to pass each other. Finding the
passes between different cars is only tested.

All that's drawn is only tested, and so are the keys, dragging, saving, files and Undo.

## Where the brief was silent

- A section runs from one passing station to the next. Trains that follow each other conflict too.
  One may enter in the minute that the other leaves, so there's no margin for signaling.
- Running times are the same both ways, every train calls everywhere, and a stop can't be cut short.
- The day runs from 4:00 to 27:59. A car that doesn't end it where it began is a problem.
- A train with no car or an impossible time keeps no connections, but is still checked for
  conflicts. A train that only has a conflict does keep them.
- A car can conflict with itself, on two trips, or on one trip while it's parked at a halt. A trip
  that's marked "No car" still belongs to the car that it was given. Such a conflict is listed and
  marked like any other, but no wait is proposed. Its card names the car, and says that one trip has
  to be moved or given to the other car.
- Two trips of one car are never shown as passing each other. They get no ◆, no ring in the diagram,
  and no "passes" under the grid.
- A connection is also missed if people would wait longer than its limit.
- A typed time changes only when you ask: by retyping it, moving or shortening its train, or taking
  a proposal that says so.
- A change from another tab clears Undo, and drops anything that's half entered.

## Stet's parts

The page uses the starter's look, dialog, menus, toasts, tooltips, shortcuts, icons, extra/undo, and
extra/data_table for the stations. It leaves these:

- **data_table's grid,** for the timetable. That edits a record's fixed fields, and these columns
  are trains that come and go. The timetable does use its rules for moving among cells.
- **zoomable,** because a drag on the diagram moves a train, and only time should stretch.
- **tabs,** because the diagram's buttons rescale one picture, and don't switch between panels.
- **sortable and panes,** because trains are ordered by time and stations by the track, and the
  page scrolls as a whole.
- **uploads,** because one small file is read at once, with no progress to show.

## The code

site/src/rules has the rules, with no vars or views. Begin at day.stet, which works out everything
from a plan. site/src/state has the saved plan and the edit that's being tried, and site/src/views
draws them.
