# Notes

## Open questions
None.

## Rules that must always hold
1. Two trains on the same piece of single track in the same minute are always flagged.
2. No zoom, scroll or choice of priorities hides a conflict.
3. A proposed wait is in a loop that's long enough for the train, and that no other train uses
   from when it begins to draw in until it has drawn out.
4. A proposal never creates a conflict, and changes nothing but the waits that it lists. If the
   search finds nothing, it says so.
5. Any change can be undone, and an accepted proposal or path is undone in one step.
6. A saved plan comes back as it was, with its waits and its own stops told apart, and a save that
   fails leaves the earlier plan whole.
7. Reading down a station's timetable, the first time on a row is never earlier than the first time
   on the row above.
8. Every train that reaches a station is in its timetable exactly once, and no other train is.
9. The timetable on the screen and the saved one have the same rows in the same order.
10. A station's track is never counted as free while a train is drawing into it.
11. At 80 columns or more, no name pushes a time, a track or a conflict off the timetable.
12. An accepted path leaves its train in no conflict, keeps its own stops, and changes no other
    train.
13. `g` never says that there's no path when there is one, and no offer waits longer than its start
    needs.
14. Choosing priorities never changes the plan, its undo history, a timetable or what's saved.
15. Tab reaches every train of the chosen priorities.
16. An Alt key never closes anything, changes the plan or saves it.
17. Undo and redo never select a train or a station that they didn't bring back, unless the selected
    one is gone.
18. No proposed wait could be shorter, or be dropped, without another change. Either would cause a
    conflict that the proposal doesn't have.

## Other rules
- A stretch is the track between two neighboring stations, whether or not they have loops. So one
  train may follow another as soon as that one has left the next station.
- A plan is for one day and doesn't repeat. A train that runs past midnight goes on into an empty
  next day.
- Times are whole minutes. A train runs at its full speed, and each running time is rounded up.
- A train holds a track through the minute in which it leaves, so the next comes a minute later.
- A train draws into a station, and so holds its track there, for some minutes before its arrival.
  They're the time that it needs to go its own length, or the loop's if that's shorter, rounded
  down. So there are none at a station with no loop. They never begin before the minute in which it
  leaves the station before, and there are none at its origin.
- A train holds its track in a station until its whole length has drawn out, even at the ends of its
  run. If it stops again less than its length farther on, it holds that track for the whole stop.
- A train that's longer than a station's loop, or is at a station with none, also holds the stretch
  behind it, until its tail is clear of that stretch. The planner may put it in a short loop, but a
  proposal won't.
- A train comes from sidings at its start time, and goes into sidings after its last stop. It holds
  nothing before, and afterward only what its tail is still clearing. It never holds the stretch
  behind its origin, since any of it that's behind there stays in the sidings.
- Conflicts that fall in one cell of the chart share a sign. That's an X if any of them is in sight,
  and otherwise the earliest one's arrow.
- A train's name or a wait's minutes are left off the chart if there's no room for all of it.
- A preview doesn't draw a delayed train that's outside the chosen priorities, unless it's selected.
- A train that's left off the chart has no gray line or yellow wait there in a preview, since a wait
  with no line would be read as the passing train's.
- `1` to `5` also work in a preview, as the zoom keys do.
- `c`, `p` and `g` take every train into account, whatever priorities are chosen. `c`, a preview,
  or deleting a train or bringing one back may select one of another priority.
- While the heading names priorities, it leaves out the minutes per column if it's too wide for the
  screen, to make room for "unsaved".
- A proposal covers the whole day, and begins with the selected train's conflicts. It may clear only
  some, and the preview says how many are left.
- The search clears all the conflicts between two trains, or leaves them. So it may find nothing
  where a wait would clear just one of them.
- A proposal holds a train at its origin only in that station's loop, and never moves its start.
- Priority runs from 1, the top, to 5. The search counts a minute's delay double for each step up.
- A train's previewed delay is how much later it ends its last stop. So a wait at its destination
  counts, though its arrival there doesn't change.
- A proposed wait adds no minutes if the train only has to take the loop, even if it doesn't stop.
- Discarding a proposal leaves the train of the last wait that you visited selected.
- A path is a start from the earliest to the latest that the planner gives, and waits of at most so
  many minutes in all, from 0 to 600. Conflicts among other trains don't prevent one.
- On a path, a train makes all of its own stops, and a wait adds to its stop there. It waits only in
  a loop that's long enough, and at least its own length from the station before. It never waits at
  its origin or destination.
- A wait may not make a stop last over a day, and a run that would need one isn't a path.
- On a path, a train keeps its own track at each station, unless it takes the loop to wait or to
  avoid a conflict. It may take any loop that's long enough, even at an end or without stopping.
- `g` takes each start's path with the least waiting. It leaves out a start if a later one arrives as
  soon or sooner. Of those left, where consecutive minutes wait as long, it offers only the first.
- What an accepted `p` or `g` adds to a train, both minutes and a change of track, is kept apart from
  the train's own stop. Everywhere but in `g` and the station's line, it counts as part of the stop.
- `g` searches from the train's own stops and tracks. An accepted path replaces all of its waits,
  even those at stations that it no longer reaches.
- `+`, `-` or `l` makes the whole stop at that station, and its track, the train's own. If the key is
  refused, a wait stays a wait.
- In a plan that was saved before waits were kept apart, all stops are the trains' own.
- Trains start from 00:00 to 23:59, stop for at most a day, run at 1 to 600 km/h and are at most
  10 km long, as are loops. Stations are within 10,000 km of km 0, on either side.
- A train's start is when it appears at its origin, and it leaves after any stop there. Its stops
  stay with their stations if its From or To is changed.
- Stations have different names, and so do trains, whatever their case.
- A station can't be moved past its neighbors, or deleted while a train starts or ends there. Trains
  run through a new station without stopping.
- If two rows of a timetable have the same first time, the last time that each shows decides, and a
  row with one time uses it for both. After that, the train that was added first comes first.
- In a line below the chart, the widest name is shortened first. The station's line leaves out its km
  and its loop's length, or "no loop", together. Under 80 columns, a wait's, the train's and the
  station's lines are made for 80, and cut at the edge.
- The line of delays has the longest first. It shortens names as far as 12 columns, and then leaves
  trains out.
- If a timetable is too wide for the screen, the wider of From and To is shortened first, until
  they're as narrow as their headings. Only then is the train's name, at most down to its heading.
- A plan with conflicts can be saved. Its timetables are then marked as a draft.
- If plan.json has changed since it was opened or saved, `s` refuses and `S` replaces it.
- After a save that fails, even just for the timetables, the plan is unsaved until one succeeds.
- A plan.json that isn't valid is reported and left alone, and the program doesn't start.
- A plan.json that's a link to outside its folder is refused. A linked folder works, and so does a
  link within the folder.
- `q` asks about unsaved changes. After Ctrl-C, a hangup or SIGTERM they're kept in the folder as
  unsaved-N.json, which can be renamed to plan.json.
- The undo history lasts for the session, and isn't saved.
