# Notes

## Open questions
- **Should a saved show with two poses or teams of one name be READY?** The forms refuse such a pair, but a show that already has one opens, and its sheet can still say READY and "BEGIN Bow" where only one Bow clears. The sheet could instead be NOT READY until one is renamed.

## Rules that must always hold
1. If the puppet would touch a wire or a wall, even in the middle of a pace, I'm told.
2. While it changes pose, it's checked as the larger of the two shapes, taken measurement by measurement.
3. An overhead obstacle that nobody has measured is always flagged, however low the puppet bows.
4. The cue times add up exactly from the paces, changes and rests, with nothing left out or counted twice.
5. If carriers are asked for more than they have left, I'm told.
6. A cue sheet says "ready" only if the walk reaches the end with nothing flagged, on the map as it is now.
7. What I've entered isn't lost. Shows that I've already saved still open, with all their steps.
8. What I save in a form is what the walk is checked against, and nothing else in the show changes.
9. A sheet never says READY if the puppet lacks the room to turn at a corner, and a corner with enough room is never flagged.

## Other rules
- The safety margin is kept above, on each side, ahead and behind. It's at least 0.01 m. Exactly the margin counts as clear.
- If a step has more warnings than fit on the Rehearse page, the list ends in "…". The sheet has them all.
- A step that hits something or overtires the carriers is taken and flagged, not refused.
- The last pace may overshoot the route's end. If the route is shortened later, paces that start at or past its end are flagged.
- Cues stay at their pace number when the map or the pace length changes, and the whole walk is checked again.
- Erasing a pace in the middle of the walk only steps back over it, so later cues don't move.
- A pace costs the carrying team its pose's effort, and a change costs one pace of the harder pose. Rests and handovers cost nothing, in any pose.
- A change of pose is made standing still, and takes the new pose's time. A handover has its own time, which is added up like a rest's.
- A rest restores every team, and a pace restores the teams that aren't carrying, but never past fresh.
- The planner takes the least effort, then the least time for its paces and changes. It changes carriers or rests before a harder pose if it can, and doesn't look for the fewest breaks.
- The advice looks one obstacle ahead. It counts down for a pose only if that pose can then walk up to the obstacle and into it, and says "too late" only if the change would have worked further back.
- A corner can be too tight for a change, though not for either pose. A countdown runs on past such a corner, and the advice says "not yet" while the puppet is at it.
- The planner and the advice don't bow for an unmeasured obstacle, since no pose is known to clear it.
- If an edit leaves a change into the pose that the puppet is already in, or a handover to the team that's already carrying, it stays in the walk until it's erased, and takes its time and effort. The sheet says "HOLD Bow" or "WAIT, Blues keep carrying".
- A corner is named as the start of the next street, and a place past the route's end as further along the last street.
- "TOO WIDE by" is for both sides together. Like "TOO TALL by", it includes the margin.
- A pose's form refuses another pose's name, and a team's form another team's. Capitals are ignored, and accents count. If a saved show has such a pair, neither's form saves until it's given a new name.
- The first pose is the usual one, whichever the walk starts in. The sheet's BEGIN and END go by it. It's marked "(usual)" or "(usual, starts)", and can be edited but never deleted.
- A pose or a team that the walk uses can't be deleted. A street can't be made too short for its obstacles, and deleting it deletes them.
- Lengths go up to 10,000 m in centimeters, times up to an hour in tenths of a second, effort up to 100 and stamina up to 1,000,000. Anything finer or larger is refused, never rounded.
- Undo takes back a run of new paces at once, or a run of erased ones. It lasts until the program ends, and there's no redo.
- A change is saved within a quarter of a second of being made, even while more keys wait. If the last save fails, the show is printed and the exit code is 1.
- A show opens in one terminal at a time, and `show.json` is read only at the start. A `show.json` that can't be read is left alone, and `--example` never replaces one.
