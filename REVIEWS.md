# Reviews

## 2027-01-06, at d0e1df6
Two small bugs, both on the screen. I saw no lost plan or panic, and no conflict that NOTES.md's
rules call for went unflagged.

### What I tried
All of it was in the built program, in a terminal.
- Choosing priorities, with Tab, editing, deleting, undo, previews, timetables and the help.
- 400 random plans, with close stations, short loops, slow trains, tied starts and stops of nearly a
  day. Each had Tab, `p`, `g` and 40 random commands, and was then undone to the start. A separate
  model of NOTES.md's rules agreed on the counts, and found no new conflict after `p` or `g`.
- Two planners in one folder, Ctrl-C, a hangup, links, timetables that can't be written, and a
  plan.json that's empty, cut short or misspelled.
- No trains, long and non-Latin names, pasted text, and screens from 1 by 1 to 300 by 90.
- 1,000 trains on 100 stations, where `f`, `1`, →, `p` and `s` each took under a second.

### Bugs
1. **Undoing or redoing a deletion selects an unrelated train, so the next key changes that one.**
   - Input: on the sample, press `1`, `f`, Tab, `d` and Tab. That deletes Express 3 and selects
     Express 4. Then press `u` and →.
   - Right answer: Express 4 stays selected, or else the restored Express 3 is. NOTES.md names only
     `c`, a preview and deleting as ways to select a train of another priority.
   - What it did: `u` said "Undone: delete Express 3.", and selected and drew Local 27, of priority
     2. → then moved Local 27 to 13:16, which made a fourth conflict.
   - Likewise, `1`, `f`, Tab, `d`, `u`, Tab and `r` go from Express 4 to Local 28. With every
     priority shown, Tab, `d`, Tab and `u` go from Timber 62 to Local 26. With stations, ↓ three
     times, `D`, ↓ and `u` bring back Fell Halt, and go from Tarn Cross to Skerrow.
2. **At 80 columns, long names push a proposal's minutes out of its list.**
   - Input: the sample, with Stone 77 named "Stone 77 Port Ellery to Highmoor" and Timber 62 named
     "Timber 62 Highmoor to Port Ellery". At 80 by 24, press `1` and `p`.
   - Right answer: the list gives Stone's wait of 56 minutes, and says that Timber ends 2 minutes
     late. README.md says that a preview "lists every wait and delay", and NOTES.md relies on that
     to leave delayed trains off the chart.
   - What it did: the 56-minute wait reads "+5…". The line of delays stops at "Timber 62 Highmoor to
     Port…", and every "ends N min late" is cut off, whichever wait Tab is on. The total and the
     waits' times still show, so the planner has to work the rest out from those and the chart.

### Gaps for the owner to decide
README.md or NOTES.md names all but the last. Unless it says otherwise, stations A, B, C and D are
10 km apart with long loops, and trains are short, run at 60 km/h and keep to the main line.
- **Past midnight.** With A and B 60 km apart, one train leaves A at 23:30, and another leaves B at
  00:05. There are "No conflicts", and the timetables have no warning. Run daily, they meet head on.
- **A tail behind the origin.** A 700 m train stands at its origin B, whose loop is 100 m, from 08:00
  to 08:30, bound for C. Another comes from A into B's loop at 08:15. There are "No conflicts", which
  is safe only if B has sidings for the other 600 m.
- **A head in the next station.** A 700 m train from A stands from 08:10 to 08:40 at a halt 300 m
  short of B, whose loop is 800 m. Another comes from C onto B's main line at 08:20. There are "No
  conflicts", though a moving train that near would count as drawing into B.
- **Drawing in is rounded down.** A 700 m train at 50 km/h arrives at B at 08:12, so its head is in
  from 08:11:10. Another starts from the same track at 08:11. There are "No conflicts".
- **`p` clears all of a pair's conflicts or none.** A and D have no loops, and two trains leave A for
  D at 08:00 and 08:05. `p` says that it "found no waits that clear a conflict without causing
  another". But 6 minutes in B's loop for the second clears two of the three, and causes none.
- **Old timetables beside a new plan,** as after a power cut. I put the earlier timetables.txt back
  after a save. The plan reopened with no warning or "unsaved", so nothing prompts another save.
- **A preview leaves off delayed trains of other priorities.** On the sample, `1` and `p` delay
  Timber 62 without drawing it. That's NOTES.md's open question, and bug 2 bears on it.
- **A plan.json that's a link to outside its folder** is refused, with advice about package.stet that
  a planner can't use. Nothing is lost. A linked folder works, and so does a link within the folder.
