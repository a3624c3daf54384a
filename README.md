# Single-track timetable planner

This program helps you plan a day on a single-track railway, where trains can pass each other only
at a station with a loop. It fills the terminal with a chart. Time runs across, stations run down,
and each train is a colored line.

Two trains that would be on the same piece of track in the same minute are in *conflict*, and the
chart marks the place with a red X. You can clear a conflict by moving a train yourself, or have the
program propose waits in the loops. Then you save the plan, with a timetable for each station.

## Fit in the sample's freight
You need a terminal with Unicode, and it looks best at 80 by 24 or more. Build the program and start
it from this folder:

    stet build
    tmp/main

It keeps your plan in ./railway. There's none there yet, so it opens a sample. A freight called
Stone 77 is too long for two of the loops and hasn't been fitted in. The heading says "3 conflicts",
and they're listed below the chart:

     X 09:20-09:23 Express 2 and Stone 77 between Port Ellery and Marram
     X 09:38-09:49 Local 24 and Stone 77 between Marram and Otterby
     X 10:32-10:35 Local 26 and Stone 77 between Skerrow and Tarn Cross

Press `p`. The program proposes three waits, and previews how the delay would spread. Nothing has
changed yet, and Esc would discard them.

     Delay 85 min  Stone 77 +83  Timber 62 +2
    ▸1/3 09:20-10:16 Stone 77 waits in Port Ellery loop, +56 min, ends 83 min late
     2/3 10:50-11:17 Stone 77 waits in Otterby loop, +27 min, ends 83 min late
     3/3 11:39-11:41 Timber 62 waits in Skerrow loop, +2 min, ends 2 min late

Press Enter to accept them, and the heading says "No conflicts". Press `s` to save, and the last line
says "Saved plan.json and timetables.txt." Press `q` to quit. The freight is now in each station's
timetable:

    $ grep "Stone 77" railway/timetables.txt
    starts   10:16    Stone 77   Port Ellery  Highmoor     loop
    passes   10:32    Stone 77   Port Ellery  Highmoor     main
    10:50    11:17    Stone 77   Port Ellery  Highmoor     loop
    passes   11:29    Stone 77   Port Ellery  Highmoor     main
    passes   11:40    Stone 77   Port Ellery  Highmoor     main
    passes   11:58    Stone 77   Port Ellery  Highmoor     main
    12:15    ends     Stone 77   Port Ellery  Highmoor     main

The next time, `tmp/main` opens the plan that you saved. To begin a railway of your own in ./branch,
run `tmp/main --empty branch`.

## Before you rely on a plan
- A plan is for one day and doesn't repeat. **A train that runs past midnight isn't checked against
  the plan's early trains,** so if you run the same plan on the next day, check those yourself.
- **A wait stays when you shorten its loop,** even if the train no longer fits there. The station's
  line then says "(too short)", but there may be no conflict.
- **Once the folder has a plan, every save replaces its timetables.txt without asking,** even if
  you've edited it.
- Saving replaces plan.json and then timetables.txt, each whole. **A power cut in the middle of a
  save may leave the old timetables beside the new plan.** Saving again mends that.

## How sure it is
The rules about conflicts, the safety of what `p` and `g` show, undo and the timetables' rows rest on
proofs, which cover what the program works out. **Reading the keys and forms, drawing the screen and
writing the files are only tested.** So is how well `p` searches, and it can miss a solution. The
proofs also don't rule out a panic, where a step stops with an internal error.
[The last section](#what-is-proved-and-what-is-only-tested) goes through each rule.

## Using the planner
| Keys | What they do |
|-|-|
| Tab or `n`, Shift-Tab or `N` | Select the next train, or the one before |
| ↑ ↓ | Select a station |
| ← →, `<` `>` | Move the train's departure by 1 minute, or by 10 |
| `+` `-` | Lengthen or shorten its stop at the station |
| `l` | Put it in the station's loop, or back on the main line |
| `p` | Propose waits. Then Tab visits each, Enter accepts them all and Esc discards them |
| `g` | Find paths for the train. Then Tab goes round them, Enter accepts one and Esc discards them |
| `e` `a` `d` | Edit, add or delete a train |
| `E` `A` `D` | Edit, add or delete a station |
| `u` `r` | Undo or redo |
| `c` | Go to the next conflict |
| `t` | Read the station's timetable |
| `z` `x`, `f`, `[` `]` | Zoom in or out, fit the whole day, scroll |
| `1` to `5` | Show just the trains down to that priority. `5` shows them all |
| `s`, `q`, `?` | Save, quit, list the keys |

### Conflicts
A piece of track is a stretch between two stations, a station's main line, or its loop. So for two
trains to cross, exactly one has to be in the loop. A train holds its track in a station from when it
begins to draw in until its whole length has drawn out. So a slow one can be in a conflict there some
minutes before its arrival. One that arrives at a station that's too short for it also holds the
stretch behind, until its tail clears.

### The chart
The arrows ◀ ▶ ▲ ▼ point to conflicts that are out of sight. A doubled line at a station is a stay in
its loop. In a preview, waits are yellow, and a gray line shows where a train was before.

Each train has a priority from 1, the top, to 5. To thin out a crowded chart, press `1` for the
trains of priority 1, `2` for priorities 1 and 2, and so on. Tab then goes only to those, and the
heading counts them. The selected train is always drawn, and every conflict is still marked, counted
and listed, so an X may have no line under it. A preview still lists every wait and delay, and Tab
there still visits them all. The choice isn't saved, and undo and redo leave it alone.

At 80 columns or more, the lines for the selected train, the station and each proposed wait keep their
times, minutes, track and warnings whole, and the train's length, speed and priority. To make room,
the station's line leaves out its km and its loop's length, and names are shortened and end in "…".
The line of delays ends in "…" if it leaves trains out, and each wait's line has its train's delay.

### Finding a path for one train
`p` may delay any train, but `g` fits the selected train in and leaves every other train alone. It
asks for the train's earliest and latest start, and the most that it may wait in all. Then it offers
*paths*. A path is a start and some waits in loops that leave the train in no conflict. The train
waits only in a loop that's long enough, between the ends of its run, and at least its own length
from the station before.

Each offer has the least waiting for its start. A start is left out if a later one arrives as soon,
or if the minute before it is left in and waits just as long. In the preview, ↑ and ↓ show what the
train does at each station.

### Waits and a train's own stops
What an accepted `p` or `g` adds is remembered as a wait, apart from the train's own stop. The
station's line then says "(3 waiting)" for those minutes, or "(diverted)" if only the track has
changed. `g` ignores a train's waits, and its path replaces them. To keep one, press `+`, `-` or `l`
there, which makes the whole stop and its track the train's own.

### Undo and redo
Any change can be undone. If `u` or `r` brings back a train or a station, it selects that one. If it
removes the selected one, the selection moves as it does after deleting. Otherwise the same train and
station stay selected.

### Timetables and saving
A station's timetable is in order of the first time that each row shows. A time after midnight, such
as 00:10+1, comes after every time of the plan's own day. Where the screen is too narrow, names are
shortened and end in "…", to keep the times, the track and any "conflict" in sight. timetables.txt
has every name whole.

You can save a plan that has conflicts, and its timetables are then marked as a draft. If the folder
has a timetables.txt and no plan.json, `s` refuses and writes neither, and `S` replaces that file.

### Alt keys
An Alt key edits the field in a form, as Alt-B, Alt-F and Alt-D do in a shell, or else does nothing.
Most terminals send Alt as an Esc before the key, so **a key that comes within 50 ms of Esc is taken
for Alt,** and that Esc closes nothing. Two Escs count as Alt-Esc only if they arrive together.

## What is proved and what is only tested
For every rule here, the keys, the forms, the screen and the files are only tested.

### Proved
- A train starts when it's told to, and each stop lasts as long as the plan says. It takes the fewest
  whole minutes over each stretch that its speed allows.
- A train holds each stretch from when it enters, and its track in each station from when it begins
  to draw in, until its tail is out. Drawing in is counted back from the arrival in **whole minutes,
  rounded down,** and **never begins before it leaves the previous station.** Any part of a train
  that's **behind the station where it starts** isn't counted. That a train holds no other track is
  only tested.
- Every minute in which two trains hold the same track is in the list of conflicts, and in every
  listed conflict both trains hold that track.
- At any zoom and scroll, a conflict's mark has a place on the chart: at its track and time, or else
  at the edge that it's beyond, with an arrow that points that way. Marks in one cell share a sign,
  and an arrow never replaces an X. That every conflict is given a mark is only tested.
- A proposal lengthens each stop by just the minutes that it lists, and changes nothing else but
  those stops' tracks. All of that is recorded as waits, apart from the trains' own stops. Each train
  then ends its last stop later by just its previewed delay.
- If a train has any path within the limits, `g` finds at least one offer, and no path with an
  offer's start waits less. That each offer is itself a path is checked, as below. A run that would
  **stop somewhere for over a day,** with its wait, doesn't count as a path.
- Searching with `p` or `g` leaves the plan alone, and gives either a preview or a message. Accepting
  gives just the previewed plan, and if that's a change, one undo takes it all back.
- Undo and redo bring back exactly the plans from before and after a change. That each edit counts
  as one change, and that nothing can be edited during a preview, are only tested.
- Choosing priorities doesn't change the plan, its undo history, the selection, the zoom or the
  scroll. That the timetables and the saved files take no notice of the choice is only tested.
- Tab finds the next train of the chosen priorities, and Shift-Tab the one before. They go in order
  of start, and in a tie, the train that was added first comes first. From any train, going on
  either way reaches every chosen one. Selecting the train that's found is only tested.
- A station's timetable has one row for each train that reaches it, and no others. Each row has the
  train's times and track there, allowing for any waits. The rows are in order of their first time,
  then their last, and then which train was added first. A row's names and its "conflict" mark, and
  that the screen and the saved file agree, are only tested.
- A saved plan's text never reads back as a different plan, or with a wait taken for a train's own
  stop. That it does open again, and that earlier versions' plans open, are only tested.

### Checked before it's shown
Every proposal has to pass a check, which is proved to let it through only if these hold:
- Each wait is in a loop that's long enough. No other train is in that loop, or drawing into or out
  of it, from when the waiting train begins to draw in until it has drawn out.
- There are fewer conflicts, and each one that's left was there before, in the same place and minutes.

Every path has to pass a check of the same kind:
- Its train is in no conflict and keeps its own stops, and no other train changes.
- Its start and its waiting are within the limits. It waits only between the ends of the run, and at
  least the train's length from the station before.
- Any loop where it adds a wait, or that it diverts the train into, is long enough. If you've put the
  train in a loop that's too short, it stays there.

### Only tested
- What `p` and `g` find always passes those checks. If it didn't, there would be a panic.
- On a path, a train leaves its own track only to wait or to avoid a conflict. The tests compare `g`
  with a trial of every run, on small railways.
- `g` leaves out just the starts that are described above.
- `p` finds waits, and prefers small delays. Its search is bounded, so it can miss a solution or the
  best one. The tests have it clear some 2,600 days of up to six trains that are known to have a
  solution. In one run on a million such days it left conflicts on 10. Busier days may fare worse.
- Shortening or dropping any one of `p`'s waits would cause a conflict.
- `p` and `g` each take under two seconds for 200 trains on 30 stations.
- `+`, `-` and `l` make a wait the train's own, and other edits leave it a wait.
- A thinned chart draws the right trains and still marks every conflict, and its heading has the
  right count.
- At 80 columns or more, a timetable shows its times, tracks and conflicts whole, under the right
  headings, whatever the names. Of that, just the sharing of columns among the names is proved.
- At 80 columns or more, the lines for the train, the station, the waits and the delays cut no
  number, whatever the names. It's proved only that the widths chosen for the names fit the room
  that's left, or are down to a column each, and that names which fit keep their widths.
- Undo and redo select the right train and station. Of that, just finding the right name in the new
  list is proved.
- No Alt key closes anything, changes the plan or saves it.
- The forms and the route edits do what they say.
- A full disk or a power cut during a save leaves a whole plan, and `s` refuses to save over someone
  else's plan, or over timetables with no plan beside them. The program asks before you quit with
  unsaved changes, or after a save has failed.
