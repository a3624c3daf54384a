# Notes

## Open questions
- **What is a stretch?** It's taken to be the track between two neighboring stations, whether or
  not they have loops. So one train may follow another as soon as that one has left the next station.
- **Does the day repeat?** It's taken not to. A train that runs past midnight goes on into an empty
  next day, and doesn't conflict with the plan's own early trains.
- **May a proposal hold a train where it starts?** Only in that station's loop, like any other wait.
  It never moves a train's start time.

## Rules that must always hold
1. Two trains on the same piece of single track in the same minute are always flagged.
2. No zoom or scroll hides a conflict.
3. A proposed wait is in a loop that's long enough for the train, and that no other train uses
   while it's there.
4. A proposal never creates a conflict, and changes nothing but the waits that it lists. If the
   search finds nothing, it says so.
5. Any change can be undone, and an accepted proposal is undone in one step.
6. A saved plan comes back as it was, and a save that fails leaves the earlier plan whole.
