# Reviews

## 2027-01-06, at d0e1df6
Two small bugs, both on the screen. I saw no lost plan or panic, and no conflict that NOTES.md's
rules call for went unflagged.

### What I tried
All of it was in the built program, in a terminal.
- Choosing priorities, with Tab, editing, deleting, undo, previews, timetables and the help.
- 400 random plans, with close stations, short loops, slow trains, tied starts and stops of nearly a
  day. Each had Tab, `p`, `g` and 40 random commands, and was then undone to the start. A separate
  model of NOTES.md's rules agreed on the counts, and found no new conflict after `p` or `g`.
- Two planners in one folder, Ctrl-C, a hangup, links, timetables that can't be written, and a
  plan.json that's empty, cut short or misspelled.
- No trains, long and non-Latin names, pasted text, and screens from 1 by 1 to 300 by 90.
- 1,000 trains on 100 stations, where `f`, `1`, →, `p` and `s` each took under a second.

### Bugs
1. **Undoing or redoing a deletion selects an unrelated train, so the next key changes that one.**
   - Input: on the sample, press `1`, `f`, Tab, `d` and Tab. That deletes Express 3 and selects
     Express 4. Then press `u` and →.
   - Right answer: Express 4 stays selected, or else the restored Express 3 is. NOTES.md names only
     `c`, a preview and deleting as ways to select a train of another priority.
   - What it did: `u` said "Undone: delete Express 3.", and selected and drew Local 27, of priority
     2. → then moved Local 27 to 13:16, which made a fourth conflict.
   - Likewise, `1`, `f`, Tab, `d`, `u`, Tab and `r` go from Express 4 to Local 28. With every
     priority shown, Tab, `d`, Tab and `u` go from Timber 62 to Local 26. With stations, ↓ three
     times, `D`, ↓ and `u` bring back Fell Halt, and go from Tarn Cross to Skerrow.
2. **At 80 columns, long names push a proposal's minutes out of its list.**
   - Input: the sample, with Stone 77 named "Stone 77 Port Ellery to Highmoor" and Timber 62 named
     "Timber 62 Highmoor to Port Ellery". At 80 by 24, press `1` and `p`.
   - Right answer: the list gives Stone's wait of 56 minutes, and says that Timber ends 2 minutes
     late. README.md says that a preview "lists every wait and delay", and NOTES.md relies on that
     to leave delayed trains off the chart.
   - What it did: the 56-minute wait reads "+5…". The line of delays stops at "Timber 62 Highmoor to
     Port…", and every "ends N min late" is cut off, whichever wait Tab is on. The total and the
     waits' times still show, so the planner has to work the rest out from those and the chart.

### Gaps for the owner to decide
README.md or NOTES.md names all but the last. Unless it says otherwise, stations A, B, C and D are
10 km apart with long loops, and trains are short, run at 60 km/h and keep to the main line.
- **Past midnight.** With A and B 60 km apart, one train leaves A at 23:30, and another leaves B at
  00:05. There are "No conflicts", and the timetables have no warning. Run daily, they meet head on.
- **A tail behind the origin.** A 700 m train stands at its origin B, whose loop is 100 m, from 08:00
  to 08:30, bound for C. Another comes from A into B's loop at 08:15. There are "No conflicts", which
  is safe only if B has sidings for the other 600 m.
- **A head in the next station.** A 700 m train from A stands from 08:10 to 08:40 at a halt 300 m
  short of B, whose loop is 800 m. Another comes from C onto B's main line at 08:20. There are "No
  conflicts", though a moving train that near would count as drawing into B.
- **Drawing in is rounded down.** A 700 m train at 50 km/h arrives at B at 08:12, so its head is in
  from 08:11:10. Another starts from the same track at 08:11. There are "No conflicts".
- **`p` clears all of a pair's conflicts or none.** A and D have no loops, and two trains leave A for
  D at 08:00 and 08:05. `p` says that it "found no waits that clear a conflict without causing
  another". But 6 minutes in B's loop for the second clears two of the three, and causes none.
- **Old timetables beside a new plan,** as after a power cut. I put the earlier timetables.txt back
  after a save. The plan reopened with no warning or "unsaved", so nothing prompts another save.
- **A preview leaves off delayed trains of other priorities.** On the sample, `1` and `p` delay
  Timber 62 without drawing it. That's NOTES.md's open question, and bug 2 bears on it.
- **A plan.json that's a link to outside its folder** is refused, with advice about package.stet that
  a planner can't use. Nothing is lost. A linked folder works, and so does a link within the folder.

## 2027-01-06, at 76b9979
A second look, where the first didn't go. One bug, in the forms. I saw no panic, unflagged conflict
or unsafe wait.

### What I tried
All of it was in the built program, in a terminal.
- `p` on the sample, with Stone 77 at each of the day's 1,440 starts. It cleared all 1,115 that had
  conflicts. With a separate model of NOTES.md's rules, I then tried shortening each of its waits.
- Changing the route under accepted waits, on 500 random variations of the sample: `p`, up to four
  station edits, additions or deletions, `p` again and `g`, saving and reopening in between. The
  model agreed on the edited plans and the counts, and found no new conflict, or short or taken loop.
- Editing keys in forms, Ctrl and function keys on the chart, odd numbers, a form at 60 by 10, and
  scrolling a timetable and then opening another.
- Odd and nested folder names, a file given as the folder, a folder removed while in use, `--empty`
  on a saved plan, undoing past a save, and getting an unsaved-N.json back.
- 1,000 changes and 1,000 undos, which gave back the first plan. With 1,000 trains on 100 stations,
  `g` at its widest limits took under two seconds, and the saved plan reopened.

### Bugs
1. **An Alt key in a form throws the form away, and what's typed next runs as commands, which can
   delete the train and save.**
   - Input: on the saved sample, press `e` and then Alt-B, a shell's key for going back a word. Type
     "Goods ", with the space.
   - Right answer: the form stays open, whether it moves the cursor or ignores the key, and the plan
     doesn't change. The form says that Enter applies and Esc cancels, and neither was pressed. It
     takes a shell's Ctrl-U, Ctrl-W and Alt-←, so a planner has reason to try Alt-B.
   - What it did: the form closed, the "d" deleted Stone 77, and the "s" saved plan.json and
     timetables.txt without it. The space cleared the message, which left "No conflicts" and
     "25 trains". `u` still brings the train back, but `q` quits without asking.
   - Likewise, `e` and Alt-D (delete a word) says "Deleted Stone 77." And `a`, a name and
     Alt-Backspace lose what was typed, with no message and nothing to undo.

### Gaps for the owner to decide
All are on the sample. README.md or NOTES.md allows the first three.
- **`p` can hold a train for longer than its own proposal needs.** Start Stone 77 at 20:24, and `p`
  has Ore 64 wait 75 minutes at Otterby. Accept that and press `-` 39 times, and there are still "No
  conflicts". Of the 1,115 proposals, 34 had a wait that could be cut with no other change.
- **Discarding a preview leaves its train selected.** `p`, Tab, Tab and Esc go from Stone 77 to
  Timber 62, so the next key changes that one.
- **A first save replaces any timetables.txt without asking.** In a folder with a file of my own by
  that name, and no plan.json, `s` wrote the sample's timetables over it.
- **A wait outlives a loop that's been shortened.** Accept `p`, and edit Port Ellery's loop to 100 m.
  Stone 77, of 620 m, still waits 56 minutes in it while three trains use the station. There are "No
  conflicts", and at 80 columns the station's "(too short)" is cut to "(to…". This is another way
  into the first review's tail behind the origin. Shortening Otterby's loop does make a conflict.
