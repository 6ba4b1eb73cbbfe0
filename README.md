# Single Track Timetable Grid

A page for scheduling a rural railway that has one track, two cars and a few passing stations. Type
a departure, and the later times fill in. The page finds conflicts, proposes waits, links each
arrival to the car's next trip, and shows what an edit would lose before you make it.

It has no server, and keeps your timetable in the browser. It's written in Stet, whose pages are
experimental, and it has been tried only in Chromium.

    stet run --watch       # serves it at http://127.0.0.1:8080
    stet test              # runs the tests
    stet test --scripts    # also has Chromium print the built page
    stet prove             # proves the claims
    stet release           # writes the site to site/dist

## Using it

It opens on the imaginary Kirigawa Line, with one conflict to solve.

- **Type in the grid,** as `705` or `7:05`. Enter keeps the time, Escape drops it, and clearing a
  cell lets it fill in again. Up trains read upward. A time in a New column adds a train, and one
  beyond a train's end extends it.
- **Watch the bottom bar.** While you type, drag a train in the diagram or point at a proposal, it
  names the mainline connections and school journeys that would be lost.
- **Tap or click a train** in the diagram to pick it, or drag it sideways to move it. A finger has
  to move 16 pixels before it drags, and a mouse 4.
- **Add the waits,** at the top of Problems, to settle all the conflicts that need no decision.
- **Take a proposal** under Problems, or use the buttons below the grid to nudge, shorten, return,
  reassign or delete a train, to choose its days, or to split it by day. Any edit can be undone.
- **Switch between School days and Holidays** above the grid. Both are always checked.
- **Press play** to watch the two cars run the day.
- **Make it your line** under Stations, and click a connection to change it. File saves, opens,
  prints and clears.

## School days and holidays

There are two kinds of day, School days and Holidays, with no calendar. Every train and connection
is for Every day, School days only or Holidays only, and one that isn't for every day is labeled.

- A train has the same number, car and typed times on all its days. "Split by day" makes an
  every-day train School days only, and adds a copy for Holidays only, with the next free number.
- A train from a New column is for every day, and gets its car by the day shown. A new connection
  starts as Every day. A return has its train's days.
- The switch above the grid picks the day that's drawn, printed and copied, and counts each day's
  missed connections. Switching isn't an edit, and the page opens on School days.
- Each day is worked out from its own trains, with the same stations and homes. An every-day
  connection is judged on each day.
- Either kind of day may follow either, so after each day's last trip a car has to be ready for the
  earlier of its two first trips. If it isn't, the problem belongs to the day that ends late.
- Problems lists both days. A problem with the same title and description on both has one card. Any
  other card names its day, and its Show switches to that day. A print has both days' problems too.
- A proposal solves its problem on every day of its card, and a trip that it adds is for just those
  days. If it changes an every-day train, it changes it on both.
- The bar and the proposals report on both days, and give each connection or problem once. They name
  the day for a one-day problem, and for an every-day connection that's affected on just one. Taking
  a day away from a connection, or giving it one, isn't a loss.
- Days are saved, and survive an edit of the stations. A timetable that was saved before there were
  days opens with everything as Every day. Clear, Open and Restore cover both days, and count each
  train and connection once.

## Add the waits

The button is there whenever a conflict is listed, and is disabled if it would change nothing. It
isn't printed.

- It never loses a connection or causes a problem, on either day, and never changes a typed time.
- It goes through both days' conflicts in the order of their cards, and takes the first wait listed
  that does none of those things. It takes no other kind of proposal.
- It never replaces a typed time, even if that means a longer wait for the other train. A first
  departure is always typed, so no train is held there.
- After each wait it starts again from the first card, so a conflict that it had to pass over is
  settled if a later wait makes that harmless. Any that are left keep their cards and proposals.
- It may lengthen a wait that it added in the same press. Afterward, its waits are typed times like
  any other.
- As in the bar, a wait that only changes the times of a listed problem doesn't cause it.
- Pointing at it or focusing it previews the whole result. One press is one edit, and one Undo takes
  all of it back.

## Previews

- Pointing at a button previews what its click will do. While a time is being typed, that's the time
  and the button's edit together, even if the pointer was there first. The cell keeps your text.
- Pointing saves nothing, so Escape still drops the time, and Enter keeps just the time.
- The click saves both, and the bar then reports on both. Undo takes back the button's edit, and
  then the time. Text that isn't a time is dropped.
- If the time would take the button away, the click only keeps the time. A proposal counts as gone
  if its words would change. A click on a disabled button only keeps the time too.
- The proposal that you point at gives the same losses as the bar. The others go by the saved
  timetable, except on a touch screen, where they all allow for the time.
- Once a button has been pressed, the bar says what that did, so pressing it again has no preview
  until you've left it. Undo and Redo have none.
- A tap or click on the bottom bar does nothing, and doesn't even keep a time that's being typed. If
  a preview makes the bar grow over the button that you're pointing at, that button keeps the
  pointer.
- A print shows the saved timetable, however it's started. It has no preview, no time that's still
  being typed, and no open form. Printing saves none of those, and they're still there afterward.
  Its diagram has the hours that are chosen, and its grid and Problems have the whole day.

## The rules, and what's proved

The proofs are about how a timetable is worked out, in site/src/rules, and one is about the File
menu. They cover both kinds of day. "Where the proofs stop", below, gives the gaps that they share.

**Two trains in one single-track section at once are always flagged.**

- Proved: any two trains or parked cars that are in one section in the same minute have a card for
  that day, whichever cars they are, and there's no false alarm. A train's times in that section
  count as being in conflict.
- Only tested: that one meeting is listed only once, and the times on its card.

**Each day has its own trains, and both days' problems are listed.**

- Proved: a day has just the trains and connections that are for it. Every problem has a card for its
  day, and no card is for a day without its problem. A card is for one day only if nothing on the
  other day reads the same.
- Only tested: that no two cards read the same, and that all are listed whichever day is shown.

**A car can leave only from the station where it last arrived.**

- Proved: each trip that a car works starts where it spent the night or last arrived, and not before
  it's ready. The car takes its trips in order of departure, and each is linked to the very next.
- Proved: it works every train that it's given, unless earlier trips leave it elsewhere or not yet
  ready. That train is then listed as having no car. A car that doesn't get home is listed too.
- Only tested: that a train with no car stays in the grid, marked "No car".

**A car never works a trip before it could really have arrived and turned round.** A train with an
impossible time may really arrive later than the grid shows. Only the car's readiness goes by that
real arrival. Conflicts, running into the next day and all that's drawn go by the times shown.

- Proved: the real arrival is the soonest that allows for every run and stop, without leaving any
  station before the time shown. If no time is impossible, it's the arrival shown.
- Proved: it decides whether the car can work its next trip, when the car is said to be ready, and
  when Add return leaves.
- Only tested: the times of the proposals that run a train later or add a trip, and which car a new
  train gets.

**If no problem is listed, either kind of day can follow either.**

- Proved: every train is then in by 27:59, and each car can get from its last trip to its first of
  the next morning.
- Proved: a car that gets home is listed as not ready exactly when it can't be turned round in time
  for one of the two mornings. The problem belongs to the day that ends late.

The morning's first trip still keeps its car and its connections. A train that's shown out after
27:59 is listed, but isn't checked against the morning's trains.

**Typed times stay fixed, and impossibly fast ones are marked.** It's proved that each typed time is
kept, and that each other time is the one before plus the run and the stop. A time is marked and
listed exactly when it allows less than that. Of edits, it's proved that:

- Typing or clearing a time changes no other typed time, and an impossible time isn't refused.
- A time in a New column, if it's accepted, adds one every-day train from that station at that time.
- Changing a train's days changes nothing else. Splitting one leaves it for school days, adds a copy
  for holidays that's otherwise the same, and changes no typed time.
- Typing in, moving or shortening a train keeps its days, and a return has its train's days.
- Moving a train moves all of its typed times equally, and is refused only if one would leave the
  day.
- Shortening a train keeps every typed time on the part that's left, apart from at its new end.
- Editing the line keeps every train and connection with its days, and each typed time stays with
  its row of the form.
- Editing a connection changes no train, and no other connection.

Only tested: reading text as a time, and which free number a split's copy gets. So is the rest of the
line's form: adding and removing rows, turning them into stations, accepting a complete form, and
adding no typed time.

**An edit says which connections it loses.**

- Proved: a connection is kept exactly when some train calls at its two stations in order, leaves
  time for the walk, and keeps nobody waiting beyond the limit. That train must have its car and no
  impossible time.
- Proved: an edit loses just those that were kept on a day and are now missed on it, and restores
  just the reverse. A connection that the edit renames or removes is never counted.
- Only tested: that each is given once, when its day is named, and which train is named if several
  would do or none does.

**A proposal solves its problem, and says what it would cost.**

- Proved: it solves the problem on every day of its card, and changes no typed time but those that it
  says. It comes with just what it would lose and cause on both days. A trip that it adds is for just
  the card's days.
- Proved: a wait is at a passing station, and is never for the train's own car. The train leaves
  later than it did, and late enough for the run and the stop.
- Proved: where two cars conflict, a train that enters the section from a passing station is offered
  a wait there until the other is out. That's provided the wait is over by 27:59, and would end the
  conflict on every day of the card.
- Only tested: that such a wait does end the conflict, unless a typed time or a parked car is in the
  way. So is the order of the proposals, and that any but a wait is offered at all, even the other
  car.

**Add the waits never loses a connection or causes a problem, on either day.** It may make a listed
problem worse. It doesn't protect a connection that's already missed, even if that's only because its
train has no car or an impossible time.

- Proved: every connection that was kept on a day is still kept on it. Every problem that's left was
  on that day before, though perhaps at other times.
- Proved: no typed time changes, each new one is at a passing station, and no train is added or
  removed.
- Only tested: that it adds the waits that it should. It's proved not to stop while a card has a wait
  that it counts as harmless, but not that it counts every harmless one.
- Only tested: that it takes only the cards' waits and in their order, that it comes to an end, and
  when the button is shown or disabled.

**Trains pass only at a passing station.** It's proved that two trains count as passing exactly when
both are at one in the same minute, with different cars, and going opposite ways.

**Clear, Open and Restore the sample never replace your work without a yes.**

- Proved, on Stet's experimental model of a page: the File menu changes the timetable only after a
  yes, or after finding that it's exactly the sample.
- Only tested: finding that it's the sample, the question's words, that a yes does replace it, and
  that a yes doesn't cover what another tab has saved since.

**Three rules are about the page itself, and are only tested.**

- A typed time is added or changed only when you ask. The tests try undo and redo in cells and forms,
  presses on the bar, and short touches in the diagram. After every step of every page test, it's
  also checked that nothing is being typed away from the cursor.
- Pressing a button does just what its preview showed, and loses no connection that the preview
  didn't name. One function works out both, and the tests compare them for every button.
- A print shows the saved timetable, with every conflict flagged.

**Where the proofs stop.**

- What the page draws is only tested. That includes which edit a button makes, and which edit the
  bottom bar reports on. So are the keys, dragging, saving, files, printing and Undo.
- The proofs take a few small definitions from the code, and those are only tested. The main ones are
  which days each of the three choices covers, the words of cards and proposals, and when a problem
  is still the same one after an edit.
- Of that last, two things are proved. A conflict isn't called solved while its two trains still
  conflict in that section. And if the stations are unchanged, putting one problem right counts as
  solving it, even if another of its kind remains.
- The proofs don't say that the page never panics or hangs.
- That a plan's stations exist, and that its typed times are within the day, is checked as the page
  runs. A file that fails the check is refused.

## Other rules and limits

- A section runs from one passing station to the next. Trains that follow each other conflict too.
  One may enter in the minute that the other leaves, so there's no margin between trains.
- Running times are the same both ways, every train calls everywhere, and a stop can't be cut short.
- A day runs from 4:00 to 27:59. A train that's still out after that is a problem, even if it would
  meet none of the morning's. So is a car that doesn't end the day where it began.
- A car's first trip is the first that it works, and of two at one time, the one with the lower
  number. If that train isn't on the day that ends late, Show goes to the day's last trip.
- A one-day card that isn't about a train has a Show too, which only switches the day.
- The bar names the day on which a problem is caused or solved, even if the other day has it too. It
  counts solved problems by their days. A split solves a conflict on holidays and causes the copy's.
- A connection's form has a verdict for each day, if they differ. Giving a connection a day, or
  taking one away, isn't reported as restoring it either.
- A train that's taken off the day shown leaves the grid. After a split on Holidays, the cursor
  goes to the copy. Each tab has its own day shown, and Undo doesn't change it.
- A copy for a spreadsheet has the day's name in its first row, and doesn't label trains.
- A train with no car or an impossible time keeps no connections, but is still checked for
  conflicts. A train that only has a conflict does keep them.
- A car can conflict with itself, on two trips, or on one trip while it's parked at a halt. A trip
  that's marked "No car" still belongs to the car that it was given. Such a conflict is listed and
  marked like any other, but no wait is proposed. Its card names the car, and says that one trip has
  to be moved or given to the other car. A wait that you type yourself may still solve it.
- Two trips of one car are never shown as passing each other. They get no ◆, no ring in the diagram,
  and no "passes" under the grid. A "No car" trip may be shown passing the other car.
- A new train goes to a car that's shown standing at its station, and of two, to the one that could
  really be there first. If neither is there, it goes to Car A.
- Of a car's two trips that leave in the same minute, the one with the lower number is tried first.
- A train isn't offered a wait if it starts inside the section, if the wait would end after 27:59,
  or if a time that's typed at a halt would still keep it in the way. No wait moves such a time.
- A connection is also missed if people would wait longer than its limit. One that's removed, by
  itself or with the whole timetable, isn't reported as lost. One that you rename counts as new,
  so it isn't reported as lost even if the same edit makes it missed.
- A problem is still the same one after an edit if the same trains have it in the same place. If the
  edit adds, removes or renames a station, or opens or closes a loop, the same trains are enough.
- A typed time changes only when you ask: by retyping it, moving or shortening its train, or taking
  a proposal that says so. Add the waits only types in cells that were filled in.
- Extending a train keeps its typed arrival, as the departure there, which may then be too fast.
- The timetable is kept in the browser's ordinary storage. A killed browser can lose the last minute
  of edits, and a saved plan that can't be read is set aside with no way to download it.
- Clear, Open and Restore the sample ask first. The question counts all of your trains and
  connections, even those that the new timetable has too, and says if the stations would change.
  Cancel or Escape changes nothing, and a yes can be undone. There's no question if the timetable is
  exactly the sample, if nothing would change, or if the file is refused. If another tab changes the
  timetable while you're being asked, a yes is refused, and the page says so.
- Escape asks before it drops a form that you've changed. Leaving the page asks too, and also while
  a time is being typed or an edit couldn't be saved.
- In a form, the keys for undo and redo touch only that form's text. Partway through a time, they
  take back all of that time and type it again, and do no more until you press Escape or move on.
  The Undo and Redo in the browser's own menu do nothing in the grid.
- Undo ends at a reload, or at a change from another tab. Such a change restarts an open form only
  if it changes the stations, or what that form is editing. A tab that missed one refuses its next
  edit, says so, and catches up.

These are known, and left as they are:

- On a phone, one very long station name can leave no room for the grid's times, and on any screen
  the diagram may cut such a name short.
- Tab from a train's cell goes to "−1 min", which previews that nudge, and Enter then makes it.
- Pointing at Add the waits can freeze a very tangled timetable for seconds, or even minutes. On a
  touch screen, typing a time in one is slow too, since every proposal is worked out again.
- A copy for a spreadsheet flags no conflict or impossible time.
- In high contrast, the grid doesn't mark conflicts, impossible times or passes, though Problems and
  the diagram still show them.
- By touch there's no pointing, so the buttons below the grid say what was lost only afterward.
- A very long line prints a first page with only its name, and its grid may run over two more.

## Stet's parts

The page uses the starter's look, dialog, menus, toasts, tooltips, shortcuts, icons, extra/undo, and
extra/data_table for the stations. It leaves these:

- **data_table's grid,** for the timetable. That edits a record's fixed fields, and these columns
  are trains that come and go. The timetable does use its rules for moving among cells.
- **zoomable,** because a drag on the diagram moves a train, and only time should stretch.
- **tabs,** because the diagram's buttons rescale one picture, and the day's switch changes parts
  all over the page. Neither has a panel of its own.
- **sortable and panes,** because trains are ordered by time and stations by the track, and the
  page scrolls as a whole.
- **uploads,** because one small file is read at once, with no progress to show.

## The code

site/src/rules has the rules, with no vars or views. Begin at day.stet, which works out one kind of
day from a plan. card.stet and report.stet put the two days' problems and losses together, and
waits.stet takes the harmless waits. edits.stet has what each button does. site/src/state has the
saved plan and the edit that's being tried, and site/src/views draws them.
