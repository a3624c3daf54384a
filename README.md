# Single-track timetable planner

A time and distance chart for planning a day on a single-track railway. Time runs across, stations
run down, and each train is a colored line. Conflicts light up as you move trains, and one key
proposes waits at passing loops and previews how the delay spreads. Another finds a path for one
train, and leaves every other train alone.

    stet build
    tmp/main                  # opens ./railway, or the sample if there's no plan there yet
    tmp/main --empty branch   # begins a railway of your own, in ./branch

It needs a terminal with Unicode, and looks best at 80 by 24 or more. The sample opens on Stone 77,
a freight that's too long for two of the loops and hasn't been fitted in. Press `p` to see a way,
Enter to accept it, and `s` to save plan.json and timetables.txt in the folder.

| Keys | What they do |
|-|-|
| Tab or `n`, Shift-Tab or `N` | Select the next train, or the one before |
| ↑ ↓ | Select a station |
| ← →, `<` `>` | Move the train's departure by 1 minute, or by 10 |
| `+` `-` | Lengthen or shorten its stop at the station |
| `l` | Put it in the station's loop, or back on the main line |
| `p` | Propose waits. Then Tab visits each, Enter accepts them all and Esc discards them |
| `g` | Find paths for the train. Then Tab goes round them, Enter accepts one and Esc discards them |
| `e` `a` `d` | Edit, add or delete a train |
| `E` `A` `D` | Edit, add or delete a station |
| `u` `r` | Undo or redo |
| `c` | Go to the next conflict |
| `t` | Read the station's timetable |
| `z` `x`, `f`, `[` `]` | Zoom in or out, fit the whole day, scroll |
| `1` to `5` | Show just the trains down to that priority. `5` shows them all |
| `s`, `q`, `?` | Save, quit, list the keys |

An Alt key edits the field in a form, as Alt-B, Alt-F and Alt-D do in a shell, or else does nothing.
Most terminals send Alt as an Esc before the key, so **a key that comes within 50 ms of Esc is taken
for Alt,** and that Esc closes nothing. Two Escs count as Alt-Esc only if they arrive together.

If `u` or `r` brings back a train or a station, it selects that one. If it removes the selected one,
the selection moves as it does after deleting. Otherwise the same train and station stay selected.

A red X marks a conflict, and ◀ ▶ ▲ ▼ point to those out of sight. A doubled line at a station is a
stay in its loop. In a preview, waits are yellow, and a gray line shows where a train was before.

To thin out a crowded chart, press `1` for the trains of priority 1, `2` for priorities 1 and 2, and
so on. Tab then goes only to those, and the heading counts them. The selected train is always drawn,
and every conflict is still marked, counted and listed, so an X may have no line under it. A preview
still lists every wait and delay, and Tab there still visits them all. The choice isn't saved, and
undo and redo leave it alone.

At 80 columns or more, the lines for the selected train, the station and each proposed wait keep their
times, minutes, track and warnings whole, and the train's length, speed and priority. To make room,
the station's line leaves out its km and its loop's length, and names are shortened and end in "…".
The line of delays ends in "…" if it leaves trains out, and each wait's line has its train's delay.

A conflict is two trains in the same minute on one stretch between stations, on a station's main
line, or in its loop. So for two trains to cross, exactly one has to be in the loop. A train holds
its track in a station from when it begins to draw in until its whole length has drawn out. So a
slow one can be in a conflict there some minutes before its arrival. One that arrives at a station
that's too short for it also holds the stretch behind, until its tail clears.

`g` asks for the train's earliest and latest start, and the most that it may wait in all. A path is a
start and some waits in loops that leave the train in no conflict. Each offer has the least waiting
for its start. A start is left out if a later one arrives as soon, or if the minute before it is left
in and waits just as long. In the preview, ↑ and ↓ show what the train does at each station.
NOTES.md says where a train may wait.

What an accepted `p` or `g` adds is remembered as a wait, apart from the train's own stop. The
station's line then says "(3 waiting)" for those minutes, or "(diverted)" if only the track has
changed. `g` ignores a train's waits, and its path replaces them. To keep one, press `+`, `-` or `l`
there, which makes the whole stop and its track the train's own.

**A wait stays when you shorten its loop,** even if the train no longer fits there. The station's
line then says "(too short)", but there may be no conflict.

A plan is for one day and doesn't repeat. **A train that runs past midnight isn't checked against the
plan's early trains,** so if you run the same plan on the next day, check those yourself.

A station's timetable is in order of the first time that each row shows. A time after midnight, such
as 00:10+1, comes after every time of the plan's own day. Where the screen is too narrow, names are
shortened and end in "…", to keep the times, the track and any "conflict" in sight. timetables.txt
has every name whole.

If the folder has a timetables.txt and no plan.json, `s` refuses and writes neither, and `S` replaces
that file. **Once the folder has a plan, every save replaces its timetables.txt without asking,** even
if you've edited it.

Saving replaces plan.json and then timetables.txt, each whole. **A power cut in the middle of a save
may leave the old timetables beside the new plan.** Saving again mends that.

## How sure it is
The proofs cover what the program works out. **Reading the keys and forms, drawing the screen and
writing the files are only tested,** for every rule below. The proofs also don't rule out a panic,
where a step stops with an internal error.

**Proved**
- A train starts when it's told to, and each stop lasts as long as the plan says. It takes the fewest
  whole minutes over each stretch that its speed allows.
- A train holds each stretch from when it enters, and its track in each station from when it begins
  to draw in, until its tail is out. Drawing in is counted back from the arrival in **whole minutes,
  rounded down,** and **never begins before it leaves the previous station.** Any part of a train
  that's **behind the station where it starts** isn't counted. That a train holds no other track is
  only tested.
- Every minute in which two trains hold the same track is in the list of conflicts, and in every
  listed conflict both trains hold that track.
- At any zoom and scroll, a conflict's mark has a place on the chart: at its track and time, or else
  at the edge that it's beyond, with an arrow that points that way. Marks in one cell share a sign,
  and an arrow never replaces an X. That every conflict is given a mark is only tested.
- A proposal lengthens each stop by just the minutes that it lists, and changes nothing else but
  those stops' tracks. All of that is recorded as waits, apart from the trains' own stops. Each train
  then ends its last stop later by just its previewed delay.
- If a train has any path within the limits, `g` finds at least one offer, and no path with an
  offer's start waits less. That each offer is itself a path is checked, as below. A run that would
  **stop somewhere for over a day,** with its wait, doesn't count as a path.
- Searching with `p` or `g` leaves the plan alone, and gives either a preview or a message. Accepting
  gives just the previewed plan, and if that's a change, one undo takes it all back.
- Undo and redo bring back exactly the plans from before and after a change. That each edit counts
  as one change, and that nothing can be edited during a preview, are only tested.
- Choosing priorities doesn't change the plan, its undo history, the selection, the zoom or the
  scroll. That the timetables and the saved files take no notice of the choice is only tested.
- Tab finds the next train of the chosen priorities, and Shift-Tab the one before. They go in order
  of start, and in a tie, the train that was added first comes first. From any train, going on
  either way reaches every chosen one. Selecting the train that's found is only tested.
- A station's timetable has one row for each train that reaches it, and no others. Each row has the
  train's times and track there, allowing for any waits. The rows are in order of their first time,
  then their last, and then which train was added first. A row's names and its "conflict" mark, and
  that the screen and the saved file agree, are only tested.
- A saved plan's text never reads back as a different plan, or with a wait taken for a train's own
  stop. That it does open again, and that earlier versions' plans open, are only tested.

**Checked on every proposal before it's shown,** by a check that's proved to let nothing else through
- Each wait is in a loop that's long enough. No other train is in that loop, or drawing into or out
  of it, from when the waiting train begins to draw in until it has drawn out.
- There are fewer conflicts, and each one that's left was there before, in the same place and minutes.

**Checked on every path before it's shown,** in the same way
- Its train is in no conflict and keeps its own stops, and no other train changes.
- Its start and its waiting are within the limits. It waits only between the ends of the run, and at
  least the train's length from the station before.
- Any loop where it adds a wait, or that it diverts the train into, is long enough. If you've put the
  train in a loop that's too short, it stays there.

**Only tested**
- That what `p` and `g` find always passes those checks. If it didn't, there would be a panic.
- That on a path, a train leaves its own track only to wait or to avoid a conflict. The tests compare
  `g` with a trial of every run, on small railways.
- Which starts `g` leaves out, and that it takes under two seconds for 200 trains on 30 stations.
- Which trains a thinned chart draws, that it still marks every conflict, and the heading's count.
- That `+`, `-` and `l` make a wait the train's own, and that other edits leave it a wait.
- That `p` finds waits, and prefers small delays. Its search is bounded, so it can miss a solution or
  the best one. The tests have it clear some 2,600 days of up to six trains that are known to have a
  solution. In one run on a million such days it left conflicts on 10. Busier days may fare worse.
- That shortening or dropping any one of `p`'s waits would cause a conflict, and that it takes under
  two seconds for 200 trains on 30 stations.
- That at 80 columns or more, a timetable shows its times, tracks and conflicts whole, under the
  right headings, whatever the names. Of that, just the sharing of columns among the names is proved.
- That at 80 columns or more, the lines for the train, the station, the waits and the delays cut no
  number, whatever the names. It's proved only that the widths chosen for the names fit the room
  that's left, or are down to a column each, and that names which fit keep their widths.
- What undo and redo select. Of that, just finding the right name in the new list is proved.
- That no Alt key closes anything, changes the plan or saves it.
- The forms and route edits, and writing the files, including a full disk and a power cut. So is
  asking before you quit with unsaved changes, or after a save has failed, and refusing to save over
  someone else's file.
