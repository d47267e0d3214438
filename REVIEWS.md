# Reviews

## 2027-01-09, at adb67d5
Two small bugs. I found no lost work, panic, wrong time or READY that breaks the rules. The cases use the sample poses, teams and settings, and streets 9 m wide unless they say otherwise.

### Bugs
1. **The planner says that no walk gets through, when one does.** Add High Street, 80 m long, with an overhead "depot door" at 0 m, 0.5 m long and 6 m high. Press `a`.
   - It says `No walk that the crew can carry gets past High Street 0.00 m (depot door).`
   - One does: press `s` on Bow on the Puppet page, then `a`, and the sheet is READY. So the notice shouldn't rule out the route, just as it doesn't when a plan is begun too late. It's the starting pose that fails.
   - The starting team does the same. Take a street of 120 m with a stretch from 0 m for 85 m, and start with Blues. It says that no walk gets past 0.00 m, but with Reds the plan is READY.
2. **Two scenes at one junction are planned in the wrong order.** Add High Street and then Quay Road, each 40 m and heading E. Add the scene First at Quay Road 0 m, and then Second at High Street 40 m, both in Upright. Press `a`.
   - The sheet is READY, with `PLAY Second` and then `PLAY First`, both at `Quay Road 0.00 m`.
   - First should come first, since NOTES.md says "Scenes at one place go in the order that they were entered."

### For the owner to decide
I tried each of these. The first six are gaps that README.md or NOTES.md names.
1. **READY at a corner that an obstacle makes too tight.** A street of 40 m has scaffolding that leaves 2.6 m along its last 10 m, and turns north into a 3 m alley. The plan turns there in Sideways, which needs 4.98 m, and is READY because the street itself is 9 m wide. Should a gap at a corner reduce its room?
2. **A wide street gives a corner its room, however short it is.** Two 2.5 m alleys at a right angle, with a street 0.5 m long and 30 m wide between them, are READY in Sideways, which is 4 m long. README.md suggests such a street for a junction. Should its length count too?
3. **Files in the folder are written over with no warning.** I replaced `show.json` during a session with one that had a low wire. After the next `r` the wire was gone, and the verdict was READY. A `cue-sheet.txt` of my own was also replaced just by opening its folder, which had no show.
4. **READY doesn't check the order of scenes at one pace.** With First and Second at 30 m, walk 38 paces and press `p`, ←, `p`, End and `a`. The sheet is READY with Second before First.
5. **A plan passes under an unmeasured obstacle at full height.** With bunting at 20 m and a start in Bow, its first cue is `END Bow`. The steps are flagged, and the sheet is NOT READY.
6. **A plan begun past a scene says "Planned to the end".** The scene stays unplayed, and the verdict says so only after the next key.
7. **A long street name pushes the time out of Rehearse's title.** At 80 columns, the end of "Boulevard du Maréchal de Lattre de Tassigny (north side)", 400 m long, reads `400.00 m · pace 50…` for pace 500, with no time.
8. **Names that look the same can both be saved.** A pose named "Bow" with a pasted zero-width space is accepted beside Bow, and a street's whole name can be one such space.

The rounding of the sum (NOTES.md's open question) and the lack of a mark at midnight are as described, and seem harmless.

### What I tried
All of it was in the built program, on a terminal.
- 3,000 random shows with corners, stretches, scenes and a start time, planned from the start or partway, against a separate model. The plans had the least effort, and got as far as any could. In 31, a plan's first rests were flagged, rightly, since the team was still overtired from the steps before. In the others I also compared whether it's READY, the finish time and the sum, and all agreed.
- 200 runs of 500 random keys, forms and clicks, at three screen sizes. Each show then reopened with the same sheet.
- Odd start times, numbers and names, a pasted line break, and a form canceled and another opened.
- A `show.json` that's cut short, empty, doubled, out of range or a link to another folder's: each is refused. A second copy through a link to the folder is kept out. Moving the folder away and back, or closing the terminal, lost nothing.
- Sizes, times and efforts at their limits, and 10 km with 300 obstacles and stretches and 99 scenes. Planning 10 km in a million paces took 0.6 s.

## 2027-01-09, second review, at 216aa74
Three more bugs: one loses a show in a rare case, and two are small. I found no panic or wrong time. The code is the same as in the review above, so its bugs and gaps stand. The cases use the same samples.

### Bugs
1. **Renaming an open show's folder can destroy another show.** Run `tmp/main parade --example`, and leave it open. In a second terminal, run `mv parade parade-old` and `tmp/main parade`. Add High Street with a wire, and quit. Then press `r` in the first terminal.
   - `parade` now holds the example town. High Street and its wire are gone for good, and `parade-old` doesn't get the rest. Neither copy warns, and both exit with 0.
   - The first copy should save to its own show, or say NOT SAVED. NOTES.md says "What I've entered isn't lost" and "A show opens in one terminal at a time". This is close to gap 3 above, but here nobody edits or replaces a file by hand.
2. **Entering an obstacle twice selects a different one.** On High Street, 80 m long, add the overheads "tram wire" (at 10 m, 0 m long, 9 m high) and "low cable" (at 50 m, 0 m long, 6 m high). Add the same tram wire again, and press `d` to take the repeat away.
   - The selection has gone to the low cable, so that's deleted, and both tram wires stay. The notice only says `Deleted that overhead obstacle.` A walk of 100 paces in Upright goes from NOT READY to READY. `u` brings the cable back.
   - The obstacle that was just entered should be selected, as it is when it's not a repeat.
3. **`p` says that no scene is due, at a scene that's due.** On High Street, add Waking (at 30 m, in Bow, 100 s, effort 20). Press `a`, `]`, `]` and `p`.
   - The screen has both `Next scene: Waking, in Bow, here` and `No scene is due here.`
   - It's right to add no second cue, but it should say that the scene has one already. README.md says that a scene is due at the first pace at or past its place.
   - It misleads most after a mistake. Walk 38 paces, and press `p` (WRONG POSE), `2` and `p`. The notice is the same, with no hint that the first cue has to be erased.

### For the owner to decide
I tried each of these. The first three are gaps that README.md or NOTES.md names.
1. **One key can drop the whole walk.** After 100 paces, `u` on the Map page removes them all, says only `Undone.`, and there's no redo. Home and `x` do it with no notice, and `q` then makes it final. Home and `a`, with an arch that no pose clears at 10 m, cut 101 steps to 10, and the notice speaks only of the arch.
2. **A plan walks in any pose, even one that's meant for a scene.** Add Sitting, with effort 0 and 60 s a pace. `a` then goes all 80 m in it, taking 100 minutes, and is READY. Should a pose be able to say that it can't walk?
3. **The advice says "room to change" under an unmeasured obstacle.** In Bow, right under bunting, it says that of Upright. `Take care` is on the screen too, but nobody knows that there's room.
4. **A link to the cue sheet is cut.** I made `cue-sheet.txt` a link to a file for the crew, opened the show and added a low wire. The link was replaced by a plain file, with no warning, and the crew's file still says READY. A linked `show.json` is refused instead.
5. **`a` sounds content with a flagged walk.** With 100 paces on a street of 60 m, `a` at the end says `The walk already follows the plan, so nothing changed.` The last 25 paces are past the end.
6. **Ordinary names are cut short at 80 columns.** The teams Lilliputians A and Lilliputians B are both `Lilliputi…` under Carriers' strength. A first pose named Standing tall is marked `(usual, s…`. An obstacle's name of over 50 letters pushes its distance out of `In the way` and `Take care`.
7. **With more than three poses, the useful advice can be out of sight.** With Bow fourth and a low wire ahead, the list shows only "room to change" until it's scrolled.

### What I tried
All of it was in the built program, on a terminal.
- Shows saved by four earlier versions (8581c53, efba06c, 8274654 and eeac73d). Each opens with the same steps, times and verdict.
- Saves that fail: a limit on file size standing in for a full disk, a folder in the sheet's place, and the show's folder deleted. Each says NOT SAVED, and then either recovers or prints the show and exits with 1. I couldn't try a read-only folder, since I ran as root.
- 150 runs of 250 random keys and edits, resizing between 1 by 1 and 300 by 70, with Japanese, Arabic, emoji and very long names. Undoing everything always gave back the same show and sheet, byte for byte.
- A show inside another's folder, odd folder arguments, no terminal, 12 poses, 6 teams, and heights such as `5,8`, `5.800` and `1e1`.
- Held keys. On 4 km with 160 obstacles and stretches, a key takes under 3 ms. On 40 km with 1,600, a rest takes 0.2 s and a line of scrolling on the sheet 0.1 s.
