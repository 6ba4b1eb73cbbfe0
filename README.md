# Single Track Timetable Grid

This is a page for scheduling a rural railway that has one track and two single-car trains. You type
a departure into a grid of stations and trains, and the later times fill in. The page finds the
trains that would meet on the single track, proposes waits, and links each arrival to that car's
next trip. Before you make an edit, it shows who would miss a mainline train or be late for school.

It has no server, and keeps your timetable in the browser. These are the words that it uses:

- A **passing station** has a second track, or loop, so that two trains can be there at once.
- A **halt** is any other station. A train that stands at one still blocks the line.
- A **section** is the single track from one passing station to the next, with the halts along it.
  Two trains in one section at once are a **conflict**.
- A **connection** is a journey that people depend on, to or from a mainline train or a school bell.
  It's kept if some train gets them there in time and without too long a wait, and otherwise missed.
- A **card** describes one problem, such as a conflict, in the Problems panel. It may offer
  **proposals**, which are buttons that each solve that problem.

## Run it

The page is written in Stet, and needs node to serve it.

    stet run --watch       # serves it at http://127.0.0.1:8080
    stet test              # runs the tests
    stet test --scripts    # also has Chromium print the built page
    stet prove             # proves the claims
    stet release           # writes the site to site/dist

## Solve the sample's conflict

The page opens on the imaginary Kirigawa Line, which has one conflict to solve.

1. Read the card under Problems. It's headed "104D and 103D conflict", and says "Both are on the
   single track between Sakurazaka and Kawabata from 7:42 to 7:49."
2. Point at its second proposal, "Hold 104D 15 min at Kawabata, to 7:53". The grid and the diagram
   preview that wait. The bar at the bottom says "Would lose: Morning express, 8:09" and "Would
   lose: Valley pupils to school, 8:15". Nothing has been saved.
3. Click the first proposal instead, "Hold 103D 7 min at Sakurazaka, to 7:49". 103D now leaves
   Sakurazaka at 7:49 and reaches Okukiri at 8:26. The bar says "Lost no connections" and "Solved 1
   problem", and Problems says "All clear".
4. Press Undo, and the conflict comes back. To solve it by hand, click 103D at Sakurazaka, type
   `749` and press Enter. The later times fill in, and it's "All clear" again.

You can also do these, and any edit can be undone.

- Press **Add the waits**, at the top of Problems, to settle all the conflicts that need no
  decision.
- Use the buttons below the grid to nudge, shorten, return, reassign or delete a train, to choose
  its days, or to split it by day. To move one further, drag it sideways in the diagram.
- Switch between **School days** and **Holidays** above the grid. Both are always checked.
- Press play to watch the two cars run the day.
- Make it your own line under **Stations**, and click a connection to change it. The **File** menu
  saves, opens, copies, prints and clears a timetable.

## What is proved, and what is only tested

The proofs are about how a timetable is worked out, and one is about the File menu. They hold for
every timetable, on both kinds of day. The end of this part gives the gaps that they share.

**Two trains in one section at once are always flagged.** It's proved that any two trains or parked
cars that are in one section in the same minute have a card for that day, whichever cars they are,
and that there's no false alarm. A train's times in that section count as being in conflict. It's
only tested that one meeting is listed only once, and that its card has the right times.

**A car can leave only from the station where it last arrived.** It's proved that each trip that a
car works starts where it spent the night or last arrived, and not before it's ready. The car takes
its trips in order of departure, and each is linked to the very next. It works every train that it's
given, unless earlier trips leave it elsewhere or not yet ready, and that train is then listed as
having no car. A car that doesn't get home is listed too. It's only tested that a train with no car
stays in the grid, marked "No car".

**A car never works a trip before it could really have arrived and turned round.** It's proved that
the real arrival is the soonest that allows for every run and stop, without leaving any station
before the time shown. If no time is impossible, it's the arrival shown. It decides whether the car
can work its next trip, when the car is said to be ready, and when Add return leaves. The times of
the proposals that run a train later or add a trip are only tested, and so is which car a new train
gets.

**Typed times stay fixed, and impossibly fast ones are marked.** It's proved that each typed time is
kept, and that each other time is the one before plus the run and the stop. A time is marked and
listed exactly when it allows less than that. These are proved of the edits:

- Typing or clearing a time changes no other typed time, and an impossible time isn't refused.
- A time in a New column, if it's accepted, adds one every-day train from that station at that time.
- Changing a train's days changes nothing else. Splitting one leaves it for school days, adds a copy
  for holidays that's otherwise the same, and changes no typed time.
- Typing in, moving or shortening a train keeps its days, and a return has its train's days.
- Moving a train moves all of its typed times equally, and is refused only if one would leave the
  day.
- Shortening a train keeps every typed time on the part that's left, apart from at its new end.
- Editing the line keeps every train and connection with its days, and each typed time stays with
  its row of the form.
- Editing a connection changes no train, and no other connection.

Reading text as a time is only tested, and so is which free number a split's copy gets. So is the
rest of the line's form, which is adding and removing rows, turning them into stations, accepting a
complete form, and adding no typed time.

**An edit says which connections it loses.** It's proved that a connection is kept exactly when some
train calls at its two stations in order, leaves time for the walk, and keeps nobody waiting beyond
the limit. That train must have its car and no impossible time. An edit loses just those that were
kept on a day and are now missed on it, and restores just the reverse. One that the edit renames or
removes is never counted. It's only tested that each is given once, when its day is named, and which
train is named if several would do or none does.

**A proposal solves its problem, and says what it would cost.** It's proved that it solves the
problem on every day of its card, and changes no typed time but those that it says. It comes with
just what it would lose and cause on both days, and a trip that it adds is for just the card's days.
A wait is at a passing station, and is never for the train's own car. The train leaves later than it
did, and late enough for the run and the stop.

It's also proved that where two cars conflict, a train that enters the section from a passing
station is offered a wait there until the other is out. That's provided the wait is over by 27:59,
and would end the conflict on every day of the card. It's only tested that such a wait does end the
conflict, unless a typed time or a parked car is in the way. The order of the proposals is only
tested too, and so is that any but a wait is offered at all, even the other car.

**Add the waits never loses a connection or causes a problem.** It's proved that every connection
that was kept on a day is still kept on it. Every problem that's left was on that day before, though
perhaps at other times. No typed time changes, each new one is at a passing station, and no train is
added or removed. It doesn't stop while a card has a wait that it counts as harmless, but it's only
tested that it counts every harmless one. It's also only tested that it takes just the cards' waits
and in their order, that it comes to an end, and when the button is shown or disabled.

**Each day has its own trains, and both days' problems are listed.** It's proved that a day has just
the trains and connections that are for it. Every problem has a card for its day, and no card is for
a day without its problem. A card is for one day only if nothing on the other day reads the same.
It's only tested that no two cards read the same, and that all are listed whichever day is shown.

**If no problem is listed, either kind of day can follow either.** It's proved that every train is
then in by 27:59, and that each car can get from its last trip to its first of the next morning. A
car that gets home is listed as not ready exactly when it can't be turned round in time for one of
the two mornings, and that problem belongs to the day that ends late.

**Trains pass only at a passing station.** It's proved that two trains count as passing exactly when
both are at one in the same minute, with different cars, and going opposite ways.

**Clear, Open and Restore the sample never replace your work without a yes.** It's proved, on Stet's
experimental model of a page, that the File menu changes the timetable only after a yes, or after
finding that it's exactly the sample. Finding that it's the sample is only tested. So are the
question's words, that a yes does replace it, and that a yes doesn't cover what another tab has
saved since.

**Three rules are about the page itself, and are only tested.**

- A typed time is added or changed only when you ask. The tests try undo and redo in cells and
  forms, presses on the bar, and short touches in the diagram. After every step of every page test,
  it's also checked that nothing is being typed away from the cursor.
- Pressing a button does just what its preview showed, and loses no connection that the preview
  didn't name. One function works out both, and the tests compare them for every button.
- A print shows the saved timetable, with every conflict flagged.

**This is where the proofs stop.**

- What the page draws is only tested. That includes which edit a button makes, and which edit the
  bar reports on. So are the keys, dragging, saving, files, printing and Undo.
- The proofs take a few small definitions from the code, and those are only tested. The main ones
  are which days each of the three choices covers, the words of cards and proposals, and when a
  problem is still the same one after an edit.
- Of that last, two things are proved. A conflict isn't called solved while its two trains still
  conflict in that section. And if the stations are unchanged, putting one problem right counts as
  solving it, even if another of its kind remains.
- The proofs don't say that the page never panics or hangs.
- That a plan's stations exist, and that its typed times are within the day, is checked as the page
  runs. A file that fails the check is refused.

## The rules in detail

These add to the rules above.

### Times and trains

- A day runs from 4:00 to 27:59. Running times are the same both ways, every train calls everywhere,
  and a stop can't be cut short. Up trains read upward in the grid.
- You can type a time as `705` or `7:05`. Enter keeps it, Escape drops it, and clearing a cell lets
  it fill in again.
- A typed time changes only when you retype it, move or shorten its train, or take a proposal that
  says so.
- A time beyond a train's end extends it. Its typed arrival is kept, as the departure there, which
  may then be too fast.
- A time in a New column adds a train. It goes to a car that's shown standing at its station on the
  day shown, and of two, to the one that could really be there first. If neither is, it goes to Car
  A.
- A tap or a click on a train in the diagram picks it. A finger has to move 16 pixels before it
  drags the train, and a mouse 4.

### Cars

- A train with an impossible time may really arrive later than the grid shows. Only its car's
  readiness goes by that real arrival. Conflicts, running into the next day and all that's drawn go
  by the times shown.
- Of a car's two trips that leave in the same minute, the one with the lower number is tried first.
  A trip that's marked "No car" still belongs to the car that it was given.
- A car that doesn't end the day where it began is a problem. So is a train that's still out after
  27:59, even if it would meet none of the morning's.
- After each day's last trip, a car has to be ready for the earlier of its two first trips, since
  either kind of day may come next. A first trip is the first that it works, and of two at one time,
  the one with the lower number. That trip keeps its car and its connections even if the car is
  late.

### Conflicts and passing

- Trains that follow each other conflict too. One may enter a section in the minute that the other
  leaves, so there's no margin between trains.
- A train with no car or an impossible time is still checked for conflicts.
- A car can conflict with itself, on two trips, or on one trip while it's parked at a halt. That's
  listed and marked like any other conflict, but no wait is proposed. Its card names the car, and
  says that one trip has to be moved or given to the other car. A wait that you type may still solve
  it.
- Two trips of one car are never shown as passing each other. They get no ◆, no ring in the diagram,
  and no "passes" under the grid. A "No car" trip may be shown passing the other car.

### School days and holidays

- There are two kinds of day, School days and Holidays, with no calendar. Each is worked out from
  its own trains, with the same stations and the same homes for the cars.
- Every train and connection is for Every day, School days only or Holidays only, and one that isn't
  for every day is labeled. A new connection starts as Every day.
- A train has the same number, car and typed times on all its days, so an edit or a proposal changes
  it on all of them. One that's taken off the day shown leaves the grid.
- Split by day makes an every-day train School days only, and adds a copy for Holidays only, with
  the next free number. If Holidays is shown, the cursor goes to the copy.
- The switch above the grid picks the day that's drawn, printed and copied, and counts each day's
  missed connections. The page opens on School days, and each tab has its own day shown. Switching
  isn't an edit, and Undo doesn't change it.

### Connections

- A train that has a conflict still keeps its connections.
- An every-day connection is judged on each day, and its form has a verdict for each if they differ.
- Giving a connection a day, or taking one away, is reported as neither losing nor restoring it. Nor
  is it lost if the whole timetable is replaced without it.

### Cards and proposals

- Problems lists both days. A problem with the same title and description on both has one card. Any
  other card names its day, and its Show switches to that day, even if it isn't about a train.
- If a car isn't ready for a train that isn't on the day that ends late, Show goes to that day's
  last trip.
- A train isn't offered a wait if it starts inside the section, if the wait would end after 27:59,
  or if a time that's typed at a halt would still keep it in the way. No wait moves such a time.

### Add the waits

- The button is there whenever a conflict is listed, and is disabled if it would change nothing.
- It goes through both days' conflicts in the order of their cards. It takes the first wait listed
  that loses no connection, causes no problem and replaces no typed time, and takes no other kind of
  proposal. As in the bar, a wait that only changes the times of a listed problem doesn't cause it.
- After each wait it starts again from the first card, so a conflict that it had to pass over is
  settled if a later wait makes that harmless. Any that are left keep their cards and proposals.
- It may lengthen a wait that it added in the same press. Afterward, its waits are typed times like
  any other.
- All of its waits are one edit, with one preview and one step to undo.

### The bar at the bottom

- While you type, drag a train or point at a button, the bar says what that would do. Otherwise it
  says what the last edit did.
- The bar and the proposals report on both days, and give each connection or problem once. They name
  the day for an every-day connection that's affected on just one. They also name it for a problem
  that's caused or solved on just one, even if the other day has it too.
- Solved problems are counted by their days. A split solves a conflict on holidays, and causes the
  copy's.
- A problem is still the same one after an edit if the same trains have it in the same place. If the
  edit adds, removes or renames a station, or opens or closes a loop, the same trains are enough.
- A tap or click on the bar does nothing, and doesn't even keep a time that's being typed. If a
  preview makes the bar grow over the button that you're pointing at, that button keeps the pointer.

### Previews

- Pointing at a button, or focusing it, previews what its click will do. While a time is being
  typed, that's the time and the edit of the button under the pointer, even if the pointer was there
  first. The cell keeps your text.
- Pointing saves nothing, so Escape still drops the time, and Enter keeps just the time.
- The click saves both, and the bar then reports on both. Undo takes back the button's edit, and
  then the time. Text that isn't a time is dropped.
- If the time would take the button away, the click only keeps the time. A proposal counts as gone
  if its words would change. A click on a disabled button only keeps the time too.
- The proposal that you point at gives the same losses as the bar. The others go by the saved
  timetable, except on a touch screen, where they all allow for the time.
- Once a button has been pressed, the bar says what that did, so it has no preview until you've left
  it. Undo and Redo have none.

### Undo, forms and other tabs

- In a form, the keys for undo and redo touch only that form's text. Partway through a time, they
  take back all of that time and type it again, and do no more until you press Escape or move on.
  The Undo and Redo in the browser's own menu do nothing in the grid.
- Escape asks before it drops a form that you've changed. Leaving the page asks too, and it also
  asks while a time is being typed or an edit couldn't be saved.
- Undo ends at a reload, or at a change from another tab. Such a change restarts an open form only
  if it changes the stations, or what that form is editing. A tab that missed one refuses its next
  edit, says so, and catches up.

### Files, copies and prints

- Days are saved with the timetable. One that was saved before there were days opens with everything
  as Every day.
- Clear, Open and Restore the sample cover both days, and ask first. The question counts each of
  your trains and connections once, even those that the new timetable has too, and says if the
  stations would change. Cancel or Escape changes nothing, and a yes can be undone.
- There's no question if the timetable is exactly the sample, if nothing would change, or if the
  file is refused. If another tab changes the timetable while you're being asked, a yes is refused,
  and the page says so.
- A copy for a spreadsheet has the day's name in its first row, and doesn't label trains.
- A print shows the saved timetable, however it's started. It has no preview, no time that's still
  being typed, and no open form. Printing saves none of those, and they're still there afterward.
- A print's diagram has the hours that are chosen, and its grid has the whole day. It has all of
  both days' problems, without the Add the waits button.

## Known limits

- Stet's pages are experimental. This one has been tried only in Chromium, with touch emulated.
- The timetable is kept in the browser's ordinary storage. A killed browser can lose the last minute
  of edits, and a saved plan that can't be read is set aside with no way to download it.
- A train that's shown out after 27:59 is listed, but isn't checked against the morning's trains.
- A connection that you rename counts as new, so it isn't reported as lost even if the same edit
  makes it missed.
- Add the waits doesn't protect a connection that's already missed, even if that's only because its
  train has no car or an impossible time. It may hold that train so long that the connection is
  still missed once you've put the train right.
- Add the waits may make a listed problem worse, as when a time that was 1 minute too fast becomes
  8. The bar doesn't say so.
- Add the waits leaves a typed time alone even if that means a far longer wait for the other train.
  A first departure is always typed, so it holds no train there.
- Pointing at Add the waits can freeze a very tangled timetable for seconds, or even minutes. On a
  touch screen, typing a time in one is slow too, since every proposal is worked out again.
- Tab from a train's cell goes to "−1 min", which previews that nudge, and Enter then makes it.
- By touch there's no pointing, so the buttons below the grid say what was lost only afterward.
- On a phone, one very long station name can leave no room for the grid's times, and on any screen
  the diagram may cut such a name short.
- In high contrast, the grid doesn't mark conflicts, impossible times or passes, though Problems and
  the diagram still show them.
- A copy for a spreadsheet flags no conflict or impossible time.
- A very long line prints a first page with only its name, and its grid may run over two more.

## The code

All of it is in site/src, and app.stet puts the page together.

**rules/** has the rules and their claims, with no vars or views. Read it in this order:

1. plan.stet has all that the scheduler has entered, which is the only thing that's saved.
2. day.stet works out one kind of day from a plan, with its trips, duties, conflicts and
   connections. both_days.stet holds the two kinds.
3. problem.stet lists a day's problems, and card.stet puts the two days' lists together.
4. day_impact.stet says what an edit would do to one day, and impact.stet says it for both.
5. ideas.stet says what's proposed for each kind of problem, and remedy.stet what that does to a
   plan. proposal.stet tries each idea and keeps those that work, and waits.stet takes the harmless
   waits.
6. entry.stet says what typing in a cell does, and edits.stet has the other edits to one train. In
   request.stet, a button or a drag asks for one of those edits, a proposal or all the waits.

**state/** has the vars. The timetable goes through three stages there. `timetable.as_saved` is the
saved plan, worked out. `typing.as_typed` adds the time that's being typed, and `preview.as_drawn`
adds the request that's being tried, or goes back to what's saved for a print. trial.stet decides
which request that is, so it's where every button's or drag's preview starts and ends.

**views/** draws the page. The sentences of its cards, proposals and connections are in
rules/words.stet.

**The tests** of a file are beside it. Those that span several parts of the page are at the top of
site/src, by subject, and site/test/print.mjs makes a real print. helpers.tests has the page tests'
helpers, and rules/fixtures.tests has the shared plans. Spec functions such as `minutes_needed`, and
slow models such as `drive` and `by_hand`, repeat the code on purpose, so don't merge them with it.

### Stet's parts

The page uses the starter's look, dialog, menus, toasts, tooltips, shortcuts, icons, extra/undo, and
extra/data_table for the stations. It leaves these parts out:

- The timetable isn't **data_table's grid**, which edits a record's fixed fields, because its
  columns are trains that come and go. It does use that grid's rules for moving among cells.
- The diagram isn't **zoomable**, because a drag on it moves a train, and only time should stretch.
- There are no **tabs**, because the diagram's buttons rescale one picture, and the day's switch
  changes parts all over the page. Neither has a panel of its own.
- It has no use for **sortable** or **panes**, because trains are ordered by time and stations by
  the track, and the page scrolls as a whole.
- It has no use for **uploads**, because one small file is read at once, with no progress to show.
