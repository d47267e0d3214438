# Notes

## Open questions
None.

## Rules that must always hold
1. If the puppet would touch a wire or a wall, even in the middle of a pace, I'm told.
2. While it changes pose, it's checked as the larger of the two shapes, taken measurement by measurement.
3. An overhead obstacle that nobody has measured is always flagged, however low the puppet bows.
4. The cue times add up exactly from the paces, changes, rests and scenes, with nothing left out or counted twice. In whole seconds too, the sum adds up as it's printed.
5. If carriers are asked for more than they have left, I'm told.
6. A cue sheet says "ready" only if the walk reaches the end with nothing flagged, on the map as it is now.
7. What I've entered isn't lost. Shows that I've already saved still open, with all their steps.
8. What I save in a form is what the walk is checked against, and nothing else in the show changes.
9. A sheet never says READY if the puppet lacks the room to turn at a corner, and a corner with enough room is never flagged. The room that it has and the room that it needs go by the rule under Corners in README.md.
10. A sheet never says READY unless every scene is played at its place and in its pose, and no stop is in a stretch.
11. Setting or clearing the start time changes no step, plan, warning or verdict.
12. Working on one show never changes another show's files.
13. After I save a form, `d` and Enter act on what I just saved.
14. I'm never told that no walk gets through when one does, from any starting pose and team.

## Other rules
- The safety margin is kept above, on each side, ahead and behind. It's at least 0.01 m. Exactly the margin counts as clear.
- On Map, a scene is listed among its street's obstacles by its place. Its pose is typed by name, in any capitals.
- An obstacle or a stretch may be entered twice. When a repeat is saved, the first of the identical rows is selected.
- A verdict that's too long for one row of the screen takes two.
- In the side view, a wire that's too low for the puppet is drawn in front of it, with its label.
- If a step has more warnings than fit on the Rehearse page, the list ends in "…". The sheet has them all.
- A step that hits something or overtires the carriers is taken and flagged, not refused.
- The last pace may overshoot the route's end. If the route is shortened later, paces that start at or past its end are flagged.
- Cues stay at their pace number when the map or the pace length changes, and the whole walk is checked again.
- Erasing a pace in the middle of the walk only steps back over it, so later cues don't move.
- A pace costs the carrying team its pose's effort, and a change costs one pace of the harder pose. Rests and handovers cost nothing, in any pose.
- A change of pose is made standing still, and takes the new pose's time. A handover has its own time, which is added up like a rest's.
- A rest restores every team, and a pace restores the teams that aren't carrying, but never past fresh.
- Every step but a pace is a stop. It's in a stretch if the puppet's box is within the margin of it, and a change is measured as the larger of its two shapes. A walk may start or finish in a stretch, but a stop there is still flagged.
- A scene is due at the first pace number at or past its place. Scenes at one place go as Map lists them: those at the end of one street before those at the start of the next, and otherwise in the order that they were entered. One that has a cue at its pace counts as played, even in the wrong pose.
- If every scene that's due here has a cue here, `p` adds nothing, and names the first. With a long name, that notice takes more than one row.
- A scene costs the carrying team its effort. The other teams regain what a rest gives for each whole rest's time in it.
- The planner plays the scenes still ahead, in route order, and never stops in a stretch. It finds a way to the end if there is one. It doesn't go back for a scene that has been passed.
- The planner takes the least effort, then the least time for its paces and changes. It changes carriers or rests before a harder pose if it can, and doesn't look for the fewest breaks.
- A plan adds no steps in a stretch that the puppet can't leave, and stays out of one at the finish if it can't play a scene there.
- A plan that can't finish ends at the furthest pace where the puppet may stop, and no later than the pace of a scene that it can't play. Its notice names what's in the way, within 80 columns.
- If a whole plan would get further, by a pace or a scene, the notice says how: "Plan from further back", else another pose to start in, else another team, else both. It's the first in its list that gets further, and of pairs, the first pose and then its first team. `a` never changes the start.
- A notice that's too long loses its place first, and then the end of what's in the way. The start to try is only cut if it's over 80 columns by itself, and then a pose and a team share the room.
- The advice looks one obstacle ahead. It counts down for a pose only if that pose can then walk up to the obstacle and into it, and says "too late" only if the change would have worked further back.
- The advice never offers a change in a stretch, or at a corner that's too tight for the change, though not for either pose. A countdown runs on past either to the last pace that allows the change, and says "not yet" while the puppet is there.
- The planner and the advice don't bow for an unmeasured obstacle, since no pose is known to clear it.
- Where a change would be flagged UNMEASURED, the advice says "height unmeasured" in place of "room to change". A countdown, "no room here" or "no stopping here" comes before either.
- If an edit leaves a change into the pose that the puppet is already in, or a handover to the team that's already carrying, it stays in the walk until it's erased, and takes its time and effort. The sheet says "HOLD Bow" or "WAIT, Blues keep carrying".
- A corner is named as the start of the next street, and a place past the route's end as further along the last street.
- "TOO WIDE by" is for both sides together. Like "TOO TALL by", it includes the margin.
- A pose's form refuses another pose's name, and a team's form another team's. Capitals are ignored, and accents count. If a saved show has such a pair, neither's form saves until it's given a new name, no scene can be given that pose, and the verdict's last reason is "names repeated".
- The first pose is the usual one, whichever the walk starts in. The sheet's BEGIN and END go by it. It's marked "(usual)" or "(usual, starts)", and can be edited but never deleted.
- A pose or a team that the walk uses can't be deleted, and nor can a scene's pose. A street can't be made too short for its obstacles, stretches and scenes, and deleting it deletes them.
- Deleting a scene, or its street, erases that scene's cues and no other steps.
- The start time is blank, or from 0:00 to 23:59:59, with one or two digits of hours, two of minutes and optionally two of seconds. Spaces around it are ignored, as in any field.
- With a start time, each time of day is the start plus the exact time so far, to the nearest second, and a half goes up. So rounding never builds up, and a cue of less than a second may have the same From and To.
- With a start time, the sum's total goes to the nearest second, and so do its parts whenever they then add up to it. Otherwise as few as possible go the other way: those with the most tenths go up, and of two with the same, the earlier. So 1.5 s and 30.5 s read 0:02 + 0:30 = 0:32.
- After 23:59:59 comes 00:00:00, with no mark for the new day. The sum is a length of time, so its minutes go on past 60, and past a day.
- Lengths go up to 10,000 m in centimeters, times up to an hour in tenths of a second, a pose's effort up to 100, and stamina and a scene's effort up to 1,000,000. Anything finer or larger is refused, never rounded.
- Undo takes back a run of new paces at once, or a run of erased ones. It lasts until the program ends, and there's no redo.
- A change is saved within a quarter of a second of being made, even while more keys wait. If the last save fails, the show is printed and the exit code is 1.
- A show opens in one terminal at a time, and `show.json` is read only at the start. A `show.json` that can't be read is left alone, and `--example` never replaces one.
- An open show goes on saving to its own folder if that's renamed or moved. If the folder is deleted, or moved to another disk, the next change is NOT SAVED, and a new folder of that name doesn't count as its own.
- `show.json` may be a link to another file in its folder. A link that leads out of the folder, to nothing or to another `show.json` can't be read.
