# Notes

## Open questions
None.

## Rules that must always hold
1. If the puppet would touch a wire or a wall, even in the middle of a pace, I'm told.
2. While it changes pose, it's checked as the larger of the two shapes, taken measurement by measurement.
3. An overhead obstacle that nobody has measured is always flagged, however low the puppet bows.
4. The cue times add up exactly from the paces, changes, rests and scenes, with nothing left out or counted twice. In whole seconds too, the sum adds up as it's printed.
5. If carriers are asked for more than they have left, I'm told.
6. A cue sheet says "ready" only if the walk reaches the end with nothing flagged, on the map as it is now.
7. What I've entered isn't lost. Shows that I've already saved still open, with all their steps.
8. What I save in a form is what the walk is checked against, and nothing else in the show changes.
9. A sheet never says READY if the puppet lacks the room to turn at a corner, and a corner with enough room is never flagged. The room that it has and the room that it needs go by the rule under Corners in README.md.
10. A sheet never says READY unless every scene is played at its place and in its pose, and no stop is in a stretch.
11. Setting or clearing the start time changes no step, plan, warning or verdict.
12. Working on one show never changes another show's files.
13. After I save a form, `d` and Enter act on what I just saved.
14. I'm never told that no walk gets through when one does, from any starting pose and team.

## Other rules
These are the ones that neither SPEC.md nor README.md gives.

### Clearance
- The safety margin is kept above, on each side, ahead and behind. It's at least 0.01 m. Exactly the margin counts as clear.
- A walk may start or finish in a stretch, but a stop there is still flagged.
- The last pace may overshoot the route's end.

### Effort and time
- The carrying team spends its pose's effort on a pace, one pace of the harder pose on a change, and a scene's effort on that scene. Rests and handovers cost nothing, in any pose.
- A rest restores every team. The teams that aren't carrying also recover at each pace, and in a scene they regain what a rest gives for each whole rest's time in it. No team recovers past fresh.
- A change of pose is made standing still, and takes the new pose's time. A handover has its own time, which is added up like a rest's.

### Scenes
- Scenes at one place go as Map lists them: those at the end of one street before those at the start of the next, and otherwise in the order that they were entered.
- A scene that has a cue at its pace counts as played, even in the wrong pose. If every scene that's due here has one, `p` adds nothing, and names the first.

### Editing the walk
- Erasing a pace in the middle of the walk only steps back over it, so later cues don't move.
- If an edit leaves a change into the pose that the puppet is already in, or a handover to the team that's already carrying, it stays in the walk until it's erased, and takes its time and effort. The sheet says "HOLD Bow" or "WAIT, Blues keep carrying".
- Undo takes back a run of new paces at once, or a run of erased ones.

### The planner
- It finds a way to the end if there is one, and plays the scenes in route order.
- Of the walks with the least effort, it takes the one with the least time for its paces and changes. It changes carriers or rests before a harder pose if it can, and doesn't look for the fewest breaks.
- A plan that can't finish ends at the furthest pace where the puppet may stop, and no later than the pace of a scene that it can't play. So it adds no steps in a stretch that the puppet can't leave, and stays out of one at the finish if it can't play a scene there.
- If a whole plan would get further, by a pace or a scene, the notice says how: "Plan from further back", else another pose to start in, else another team, else both. It's the first in its list that gets further, and of pairs, the first pose and then its first team.
- The notice is kept within 80 columns. It loses its place first, and then the end of what's in the way. The start to try is only cut if it's over 80 columns by itself, and then a pose and a team share the room.

### The advice
- It looks one obstacle ahead. It counts down for a pose only if that pose can then walk up to the obstacle and into it, and says "too late" only if the change would have worked further back.
- It never offers a change in a stretch, or at a corner that's too tight for the change, though not for either pose. A countdown runs on past either to the last pace that allows the change, and says "not yet" while the puppet is there.
- It doesn't count down to an unmeasured obstacle, since no pose is known to clear one. Where a change would be flagged UNMEASURED, it says "height unmeasured" in place of "room to change". A countdown, "no room here" or "no stopping here" comes before either.

### Forms and lists
- Lengths go up to 10,000 m in centimeters, times up to an hour in tenths of a second, a pose's effort up to 100, and stamina and a scene's effort up to 1,000,000. Anything finer or larger is refused, never rounded. Spaces around what's typed are ignored.
- The start time is blank, or from 0:00 to 23:59:59, with one or two digits of hours, two of minutes and optionally two of seconds.
- A pose's form refuses another pose's name, and a team's form another team's. Capitals are ignored, as they are in a scene's pose, and accents count. If a saved show has such a pair, neither's form saves until it's given a new name, no scene can be given that pose, and the verdict's last reason is "names repeated".
- The first pose is the usual one, whichever the walk starts in, and the sheet's BEGIN and END go by it. It's marked "(usual)" or "(usual, starts)".
- The usual pose can be edited but never deleted. Nor can a scene's pose be deleted, or a pose or a team that the walk uses.
- A street can't be made too short for its obstacles, stretches and scenes, and deleting it deletes them.
- On Map, a scene is listed among its street's obstacles by its place.
- An obstacle or a stretch may be entered twice. When a repeat is saved, the first of the identical rows is selected.

### The sheet
- A corner is named as the start of the next street, and a place past the route's end as further along the last street.
- "TOO WIDE by" is for both sides together.
- With a start time, a half second goes up, and a cue of less than a second may have the same From and To. There's no mark for a new day. The sum is a length of time, so its minutes go on past 60, and past a day.
- Where the nearest seconds of the sum's parts wouldn't add up, as few as possible go the other way: those with the most tenths go up, and of two with the same, the earlier. So 1.5 s and 30.5 s read 0:02 + 0:30 = 0:32.

### The screen
- A verdict or a notice that's too long for one row takes more.
- If a step has more warnings than fit on the Rehearse page, the list ends in "…". The sheet has them all.
- In the side view, a wire that's too low for the puppet is drawn in front of it, with its label.

### Files
- If the last save fails, the exit code is 1.
- If a show's folder is moved, the show goes on saving there. But if it's deleted, or moved to another disk, the next change is NOT SAVED, and a new folder of that name doesn't count as its own.
- A `show.json` that can't be read is left alone, and `--example` never replaces one.
- `show.json` may be a link to another file in its folder. A link that leads out of the folder, to nothing or to another `show.json` can't be read.
