# Reviews

## 2027-01-09, at adb67d5
Two small bugs. I found no lost work, panic, wrong time or READY that breaks the rules. The cases use the sample poses, teams and settings, and streets 9 m wide unless they say otherwise.

### Bugs
1. **The planner says that no walk gets through, when one does.** Add High Street, 80 m long, with an overhead "depot door" at 0 m, 0.5 m long and 6 m high. Press `a`.
   - It says `No walk that the crew can carry gets past High Street 0.00 m (depot door).`
   - One does: press `s` on Bow on the Puppet page, then `a`, and the sheet is READY. So the notice shouldn't rule out the route, just as it doesn't when a plan is begun too late. It's the starting pose that fails.
   - The starting team does the same. Take a street of 120 m with a stretch from 0 m for 85 m, and start with Blues. It says that no walk gets past 0.00 m, but with Reds the plan is READY.
2. **Two scenes at one junction are planned in the wrong order.** Add High Street and then Quay Road, each 40 m and heading E. Add the scene First at Quay Road 0 m, and then Second at High Street 40 m, both in Upright. Press `a`.
   - The sheet is READY, with `PLAY Second` and then `PLAY First`, both at `Quay Road 0.00 m`.
   - First should come first, since NOTES.md says "Scenes at one place go in the order that they were entered."

### For the owner to decide
I tried each of these. The first six are gaps that README.md or NOTES.md names.
1. **READY at a corner that an obstacle makes too tight.** A street of 40 m has scaffolding that leaves 2.6 m along its last 10 m, and turns north into a 3 m alley. The plan turns there in Sideways, which needs 4.98 m, and is READY because the street itself is 9 m wide. Should a gap at a corner reduce its room?
2. **A wide street gives a corner its room, however short it is.** Two 2.5 m alleys at a right angle, with a street 0.5 m long and 30 m wide between them, are READY in Sideways, which is 4 m long. README.md suggests such a street for a junction. Should its length count too?
3. **Files in the folder are written over with no warning.** I replaced `show.json` during a session with one that had a low wire. After the next `r` the wire was gone, and the verdict was READY. A `cue-sheet.txt` of my own was also replaced just by opening its folder, which had no show.
4. **READY doesn't check the order of scenes at one pace.** With First and Second at 30 m, walk 38 paces and press `p`, ←, `p`, End and `a`. The sheet is READY with Second before First.
5. **A plan passes under an unmeasured obstacle at full height.** With bunting at 20 m and a start in Bow, its first cue is `END Bow`. The steps are flagged, and the sheet is NOT READY.
6. **A plan begun past a scene says "Planned to the end".** The scene stays unplayed, and the verdict says so only after the next key.
7. **A long street name pushes the time out of Rehearse's title.** At 80 columns, the end of "Boulevard du Maréchal de Lattre de Tassigny (north side)", 400 m long, reads `400.00 m · pace 50…` for pace 500, with no time.
8. **Names that look the same can both be saved.** A pose named "Bow" with a pasted zero-width space is accepted beside Bow, and a street's whole name can be one such space.

The rounding of the sum (NOTES.md's open question) and the lack of a mark at midnight are as described, and seem harmless.

### What I tried
All of it was in the built program, on a terminal.
- 3,000 random shows with corners, stretches, scenes and a start time, planned from the start or partway, against a separate model. The plans had the least effort, and got as far as any could. In 31, a plan's first rests were flagged, rightly, since the team was still overtired from the steps before. In the others I also compared whether it's READY, the finish time and the sum, and all agreed.
- 200 runs of 500 random keys, forms and clicks, at three screen sizes. Each show then reopened with the same sheet.
- Odd start times, numbers and names, a pasted line break, and a form canceled and another opened.
- A `show.json` that's cut short, empty, doubled, out of range or a link to another folder's: each is refused. A second copy through a link to the folder is kept out. Moving the folder away and back, or closing the terminal, lost nothing.
- Sizes, times and efforts at their limits, and 10 km with 300 obstacles and stretches and 99 scenes. Planning 10 km in a million paces took 0.6 s.
