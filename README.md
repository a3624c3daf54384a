# Single-track timetable planner

A time and distance chart for planning a day on a single-track railway. Time runs across, stations
run down, and each train is a colored line. Conflicts light up as you move trains, and one key
proposes waits at passing loops and previews how the delay spreads.

    stet build
    tmp/main                  # opens ./railway, or the sample if there's no plan there yet
    tmp/main --empty branch   # begins a railway of your own, in ./branch

It needs a terminal with Unicode, and looks best at 80 by 24 or more. The sample opens on Stone 77,
a freight that's too long for two of the loops and hasn't been fitted in. Press `p` to see a way,
Enter to accept it, and `s` to save plan.json and timetables.txt in the folder.

| Keys | What they do |
|-|-|
| Tab or `n`, Shift-Tab or `N` | Select the next train, or the one before |
| ↑ ↓ | Select a station |
| ← →, `<` `>` | Move the train's departure by 1 minute, or by 10 |
| `+` `-` | Lengthen or shorten its stop at the station |
| `l` | Put it in the station's loop, or back on the main line |
| `p` | Propose waits. Then Tab visits each, Enter accepts them all and Esc discards them |
| `e` `a` `d` | Edit, add or delete a train |
| `E` `A` `D` | Edit, add or delete a station |
| `u` `r` | Undo or redo |
| `c` | Go to the next conflict |
| `t` | Read the station's timetable |
| `z` `x`, `f`, `[` `]` | Zoom in or out, fit the whole day, scroll |
| `s`, `q`, `?` | Save, quit, list the keys |

A red X marks a conflict, and ◀ ▶ ▲ ▼ point to those out of sight. A doubled line at a station is a
stay in its loop. In a preview, waits are yellow, and a gray line shows where a train was before.

A conflict is two trains in the same minute on one stretch between stations, on a station's main
line, or in its loop. So for two trains to cross, exactly one has to be in the loop. A train holds
its track in a station from when it begins to draw in until its whole length has drawn out. So a
slow one can be in a conflict there some minutes before its arrival. One that arrives at a station
that's too short for it also holds the stretch behind, until its tail clears.

A plan is for one day and doesn't repeat. **A train that runs past midnight isn't checked against the
plan's early trains,** so if you run the same plan on the next day, check those yourself.

A station's timetable is in order of the first time that each row shows. A time after midnight, such
as 00:10+1, comes after every time of the plan's own day. Where the screen is too narrow, names are
shortened and end in "…", to keep the times, the track and any "conflict" in sight. timetables.txt
has every name whole.

Saving replaces plan.json and then timetables.txt, each whole. **A power cut in the middle of a save
may leave the old timetables beside the new plan.** Saving again mends that.

## How sure it is
**Proved**
- A train starts when it's told to, and stops for as long. It takes the fewest whole minutes over
  each stretch that its speed allows, so no timing needs more speed than it has.
- A train holds each stretch from when it enters, and its track in each station from when it begins
  to draw in, until its tail is out. Those times follow from its length, speed and stops, and the
  loops' lengths. Drawing in is counted back from the arrival in **whole minutes, rounded down,** and
  never to before the train leaves the last station. None of a train that's **behind the station
  where it starts** is counted.
- Every minute in which two trains hold the same track is in the list of conflicts, and in every
  listed conflict both trains hold that track. That a train holds nothing more than the above is only
  tested, against a minute-by-minute model.
- At any zoom and scroll, a conflict's marker has at least one cell of the chart. It's on just the
  rows of its track and the columns of its minutes, or else at the edge that it's beyond, with an
  arrow that points that way. Each marker gets a sign, and an X never gives way to an arrow. Making
  a marker for every conflict, painting it, and placing the station names and times are only tested.
- A proposal lengthens each stop by just the minutes that it lists, and changes nothing else but
  those stops' tracks. Each train then ends its last stop later by just its previewed delay.
  Writing those numbers on the screen is only tested.
- Proposing leaves the plan alone, and either shows a proposal or leaves a message. Accepting makes
  the previewed plan the present one, in one step of the history.
- The history keeps the earlier plan at every change, and undo and redo bring back exactly the plans
  that it kept. That each other key makes one change, and none during a preview, is only tested.
- A station's timetable has one row for each train that reaches it, and no others. Each row has
  that train's own times and track there. The rows are in order of their first time, then their
  last, and then the plan's order of trains. Printing the rows, and that the screen and the saved
  file agree, are only tested.
- The text that's written for a plan never reads back as a different plan. That it isn't refused is
  only tested.

**Checked on every proposal,** by a check that's proved to let nothing else through
- Each wait is in a loop that's long enough. No other train is in that loop, or drawing into or out
  of it, from when the waiting train begins to draw in until it has drawn out.
- There are fewer conflicts, and each one that's left was there before, in the same place and minutes.

**Only tested**
- That the search finds waits, and prefers small delays. It's bounded, so it can miss a solution or
  the best one. The tests have it clear some 2,600 days of up to six trains that are known to have a
  solution. In one run on a million such days it left conflicts on 10. Busier days may fare worse.
- That at 80 columns or more, a timetable shows its times, tracks and conflicts whole, under the
  right headings, whatever the names. Of that, just the sharing of columns among the names is proved.
- The forms and route edits, and writing the files, including a full disk and a power cut. So is
  asking before you quit with unsaved changes, or after a save has failed.

The proofs are about calls that return, and don't rule out a panic.
