# Reviews

## 2027-01-08, of f1746b4 ("Add the waits")

Three bugs, all in what the page shows. I found no wrong answer in the rules, no panic, and no loss
of a saved timetable. Each case starts from the sample, with School days shown.

### What I tried

I drove the built page in Chromium, by mouse, keys, touch and Japanese input.

- 564 generated timetables against a separate model, with 2 to 12 stations, halts at the ends, parked
  cars, impossible times, one-day trains and trains past 27:59. The times, problems and connections
  agreed on both days, and so did the losses of about 2,900 proposed waits. Each of 366 presses of
  Add the waits matched taking the waits one at a time, and one Undo took it back.
- Double presses, pressing while typing, retyping a train out of order, dragging, 250 Undos, adding
  and removing stations, odd names and numbers, two tabs, full storage and a damaged saved plan.
- Saving, restoring the sample and getting the work back, files that are cut short or wrong, printing
  to PDF, and phone widths. With 32 trains and 16 conflicts, a press takes about 0.2 s.

### Bugs

**1. While a time is being typed, a button's preview is wrong, and can hide a lost connection.**

- Input: type 820 in 103D at Okukiri, and don't press Enter. Point at "Hold 103D 7 min at
  Sakurazaka, to 7:49", and then click it.
- Right: before the click, the bar says "Would lose: Town pupils to school", as it does if Enter was
  pressed first. README.md says that pointing at a proposal names what would be lost.
- Seen: the bar says "Preview, Would lose no connections", and the proposal says "Loses no
  connections". The click makes both edits, and the bar then says "Lost: Town pupils to school, 8:15"
  and "103D is too fast to Okukiri".
- Other buttons do it too. Type 919 in 105D at Minase and point at Delete: "Would lose no
  connections", and the click loses two. Type 1345 in 110D at Okukiri and point at Add the waits: no
  wait is previewed, and the bar says "109D and 110D conflict", but the click solves both conflicts.

**2. A print during a preview has times that aren't in the timetable, and can hide a conflict.**

- Input: rest the pointer on Add the waits without pressing it, and use the browser's own Print. I
  used Chromium's print to PDF.
- Right: the timetable as it's saved, with 103D leaving Sakurazaka at 7:42, and the conflict marked.
  The button was never pressed, and SPEC.md says that a conflict is always flagged.
- Seen: the first page has 103D leaving at 7:49, in bold as if typed, and passing 104D, with no
  conflict in the grid or the diagram. The changed cells are tinted, but nothing says "Preview". The
  second page still lists "104D and 103D conflict".
- It needs no pointer. Type 921 in 105D at Minase, press Tab, and print: 9:21 is saved, and the paper
  says 9:20. With the pointer on Delete, 105D prints with no times at all.

**3. On a phone, one long station name hides every time in the grid.**

- Input: rename Nakahara "Minami-Aso Mizu-no-Umareru-Sato Hakusui-Kogen", which is a real rural
  station, and use a touch screen that's 390 pixels wide.
- Right: the times can still be read and typed. The form accepts the name, and a print wraps it.
- Seen: the names stay in place and leave 26 pixels for the trains, however the grid is scrolled, so
  no time can be read whole. At 320 pixels, "Chojagahama Shiosai Hamanasu Koenmae" leaves none. Even
  on a wide screen, the diagram cuts the first name to its last few words.

### For the owner to decide

Each of these keeps to README.md, but could hurt.

1. **Add the waits can spoil a connection whose train has no car yet.** Type 1209 in 108D at Okukiri.
   The button rightly leaves that conflict, since holding 108D would lose Midday rapid. But delete
   105D first, so that 108D has no car, and the button holds 108D until 12:45, with "Lost no
   connections". Type 105D in again at 920: it's "All clear", and Midday rapid is missed by 21
   minutes. Should the button also protect a connection that says "can't run as it's typed"?
2. **It can make a listed problem worse.** Type 818 in 103D at Okukiri, which is 1 minute too fast.
   After a press it's 8 minutes too fast, and the bar only says "Solved 1 problem".
3. **It may take a long wait where a short one is listed first.** This is README.md's open question.
   A train's first departure is always typed, so the button never holds one there. Type 1005 in 106D
   at Okukiri: it passes over 3 minutes for 106D, and holds 105D for 21. The ticket says that it takes
   the wait that's listed first.
4. **Tab from a cell lands on "−1 min".** Type 921 in 105D at Minase and press Tab, as in a
   spreadsheet. The cell now previews 9:20, and Enter saves that.
5. **Renaming a connection hides its loss.** Rename "First train to the city" and set it to 6:30 in
   one edit. It's now missed, but the bar says "Lost no connections".
6. **Just pointing at Add the waits can freeze a very tangled timetable.** With the hourly service and
   the run to Kawabata mistyped as 240, it takes 5.5 s. With 96 trains, from each end every 20
   minutes, it takes 12 s, and every 10 minutes, over 6 minutes. Two cars couldn't work either of
   those, so I haven't counted this as a bug.

## 2027-01-08, of eeba582 (a second look at the same code)

Three more bugs, and each can change the saved timetable without being asked to. Undo takes the
change back, until a reload. I found no panic. The three bugs above are still open. Each case starts
from the sample, with School days shown.

### What I tried

I left the rules to the model above, and drove the built page in Chromium. Touch was emulated.

- Ctrl+Z in cells and forms, repeated Escapes, what lies under the bar at nine window sizes, taps and
  pinches on the diagram, a drag in the middle of typing, and Back after another tab's edit.
- 3,300 random clicks, drags and entries, in 66 runs. None threw an error, and after each run the
  grid, the diagram's trains, Problems and Connections were the same once the page was reloaded.
- Lines of 33 and 60 stations, where no edit took half a second. Prints of a long line, in dark mode
  and from a phone. High contrast, and playback past 27:59.
- Copying for a spreadsheet with names like `=1+1`, and files with a byte order mark, Shift JIS, a
  repeated train number or a huge one.

### Bugs

**1. Ctrl+Z in a form starts typing in an old cell. That hides losses, and can fix a time that nobody
typed.**

- Input: type 919 in 105D at Minase, and press Enter. Open Stations, press Ctrl+Z, and press Cancel.
  Point at "Hold 104D 15 min at Kawabata, to 7:53".
- Right: the bar says that it would lose Morning express and Valley pupils to school, as it does
  without the Ctrl+Z. Nothing is being typed.
- Seen: the bar stays on "Preview, Would lose no connections". A click loses both.
- Input: type 940 in 105D at Sakurazaka, and press Escape. Open Stations, press Ctrl+Z, and press
  Cancel. Click 105D at Minase and press the down arrow. Then type 922 at Minase.
- Right: Sakurazaka fills in as 9:33, and no connection is lost. README.md says that Escape drops a
  time, and SPEC.md that later times fill in.
- Seen: the arrow saves 9:31 at Sakurazaka as a typed time. The 922 then gives "105D is too fast to
  Sakurazaka" and "Lost: Hot-spring visitors". A time that you've cleared gets fixed in the same way.
- One Ctrl+Z too many in a connection's form does it too. So does one in the grid: after the 940 and
  Escape, type 1000 in 106D at Yunotaira, press Ctrl+Z three times, and click the title. That fixes
  9:31 in 105D, which isn't the train that you were in.

**2. A tap or click on the bottom bar presses whatever is hidden behind it, even Delete.**

- Input: on a touch screen of 390 by 844, type 610 in 101D at Minase, and press Enter. The bar shows
  "102D and 101D conflict" in a rounded outline, like a button. Tap the middle of that.
- Right: the timetable doesn't change. The bar is opaque, and no button for an edit was touched.
- Seen: 101D becomes Holidays only and leaves the grid, and Morning express and Valley pupils to
  school are lost. That's saved.
- Type 720 in 104D at Okukiri instead, and tap "Lost: Morning express": it adds a return train, and
  105D has no car. With a mouse in a window of 1280 by 600, type the 610 and click the empty bar 875
  pixels from the left: 101D is deleted.

**3. On a phone, a tap on a train in the diagram can move it by a quarter of an hour.**

- Input: on a touch screen that's 390 pixels wide, tap 105D's line, which is how to see its number
  there. Let the finger slip 5 pixels to the right, which is about a millimeter.
- Right: it picks the train and changes no time. The same slip on a button still counts as a tap, and
  README.md says that a typed time changes only when you ask.
- Seen: 105D now leaves at 9:40 instead of 9:20, loses Hot-spring visitors and conflicts with 106D.
  That's saved. A slip of 4 pixels moves it 16 minutes, and one of 3 does nothing.

### For the owner to decide

1. **A copy for a spreadsheet flags no conflict or impossible time.** Type 818 in 103D at Okukiri, and
   copy. The 8:18 and the conflict with 104D are plain times, and the page only says "Copied." A print
   has both. Should the copy carry the problems, or warn of them?
2. **In high contrast, the grid has no marks.** With forced colors, as Windows sets them, conflicts,
   impossible times and passes look like any other time. Problems and the diagram still show them.
3. **By touch, the buttons below the grid give no warning.** There's no pointing, so a tap on Delete
   says what was lost only afterward. A proposal has its losses written on it, and these don't.
4. **A long line prints a first page with only its name.** I saw it with 33 stations. The grid starts
   on the second page, and still has to run on to a third.
