# Notes

## Open questions
None.

## Rules that must always hold
1. Two trains on the same piece of single track in the same minute are always flagged, and a
   station's track never counts as free while a train is drawing into it.
2. No zoom, scroll or choice of priorities hides a conflict.
3. A proposed wait is in a loop that's long enough for the train, and that no other train uses from
   when it begins to draw in until it has drawn out. It couldn't be shortened or dropped by itself
   without causing a conflict that the proposal doesn't have.
4. A proposal never creates a conflict, and changes nothing but the waits that it lists. If the
   search finds nothing, it says so.
5. An accepted path leaves its train in no conflict, keeps its own stops, and changes no other
   train. `g` never says that there's no path when there is one, and no offer waits longer than its
   start needs.
6. Any change can be undone, and an accepted proposal or path is undone in one step. Undo and redo
   never select a train or a station that they didn't bring back, unless the selected one is gone.
7. A saved plan comes back as it was, with its waits and its own stops told apart, and a save that
   fails leaves the earlier plan whole.
8. A station's timetable has each train that reaches it exactly once, and no other, in order of each
   row's first time. The screen and the saved file have the same rows in the same order. At 80
   columns or more, no name pushes a time, a track or a conflict off it.
9. Choosing priorities never changes the plan, its undo history, a timetable or what's saved, and
   Tab reaches every chosen train.
10. An Alt key never closes anything, changes the plan or saves it.

## Other rules
These are the ones that neither SPEC.md nor README.md gives.

### Holding track
- A stretch is between two neighboring stations, whether or not they have loops. So one train may
  follow another as soon as that one has left the next station.
- A train holds a track through the minute in which it leaves, so the next comes a minute later.
- A train draws into a station for the time that it needs to go its own length, or the loop's if
  that's shorter. So it doesn't draw in at a station with no loop, and nor does it at its origin.
- If a train stops again less than its length beyond a station, it holds its track in that station
  for the whole stop.
- A station with no loop is too short for every train.
- A train comes from sidings at its start time, and draws out into sidings after its last stop. It
  holds nothing before, and afterward only what its tail is still clearing.

### Trains and stations
- Trains start from 00:00 to 23:59, stop for at most a day, run at 1 to 600 km/h and are at most
  10 km long, as are loops. Stations are within 10,000 km of km 0, on either side.
- A train's start is when it appears at its origin, and it leaves after any stop there. Its stops
  stay with their stations if its From or To is changed.
- A wait counts as part of the train's stop, everywhere but in `g` and the station's line.
- Stations have different names, and so do trains, whatever their case.
- A station can't be moved past its neighbors, or deleted while a train starts or ends there. Trains
  run through a new station without stopping.

### Proposals
- A proposal covers the whole day, and begins with the selected train's conflicts. It may clear only
  some, and the preview says how many are left.
- The search clears all the conflicts between two trains, or leaves them. So it may find nothing
  where a wait would clear just one of them.
- The search counts a minute's delay double for each step up in priority.
- A proposal may hold a train in the loop at its origin or its destination. A wait at the destination
  counts as delay, though the arrival there doesn't change.
- A proposed wait adds no minutes if the train only has to take the loop, even if it doesn't stop.
- Discarding a proposal leaves the train of the last wait that you visited selected.

### Paths
- The most that a path may wait can be set from 0 to 600 minutes.
- Conflicts among other trains don't prevent a path.
- A wait adds to the train's own stop. To avoid a conflict, the train may take any loop that's long
  enough, even at an end of its run or without stopping.
- An accepted path replaces even the waits at stations that the train no longer reaches.

### The chart and priorities
- Where the arrows of several conflicts fall in one cell, the earliest one's is shown.
- A train's name or a wait's minutes are left off the chart if there's no room for all of it.
- `1` to `5` also work in a preview, as the zoom keys do. A delayed train that's outside the chosen
  priorities isn't drawn there unless it's selected, and nor are its gray line and its yellow waits,
  since a wait with no line would be read as the passing train's.
- `c`, a preview, or deleting a train or bringing one back may select one of another priority.

### Timetables
- For the order of the rows, a row with one time uses it as both its first and its last.
- If a timetable is too wide for the screen, the wider of From and To is shortened first, until
  they're as narrow as their headings. Only then is the train's name, at most down to its heading.

### The lines above and below the chart
- While the heading names priorities, it leaves out the minutes per column if it's too wide for the
  screen, to make room for "unsaved".
- In a line below the chart, the widest name is shortened first. The station's line leaves out its km
  and its loop's length, or "no loop", together. Under 80 columns, a wait's, the train's and the
  station's lines are made for 80, and cut at the edge.
- The line of delays has the longest first. It shortens names as far as 12 columns, and then leaves
  trains out.

### Opening, saving and quitting
- A plan.json that isn't valid is reported and left alone, and the program doesn't start.
- A plan.json that's a link to outside its folder is refused. A linked folder works, and so does a
  link within the folder.
- In a plan that was saved before waits were kept apart, all stops are the trains' own.
- If plan.json has changed since it was opened or saved, `s` refuses and `S` replaces it.
- After a save that fails, even just for the timetables, the plan is unsaved until one succeeds.
- After Ctrl-C, a hangup or SIGTERM, unsaved changes are kept in the folder as unsaved-N.json, which
  can be renamed to plan.json.
- The undo history lasts for the session, and isn't saved.
