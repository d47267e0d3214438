# Notes

## Open questions
- **Does the puppet move while it changes pose?** The spec adds up times "from the paces, changes and rests", so a change is taken to be made standing still, in a time of its own.
- **Which is "the larger of the two shapes"** when one is taller and the other reaches further? Each measurement is taken from whichever pose has more of it, which is the safe reading.
- **Should corners be checked?** The spec gives no turning circle. The route is checked as if it were laid out straight, and at a corner the puppet has to fit both streets.

## Rules that must always hold
1. If the puppet would touch a wire or a wall, even in the middle of a pace, I'm told.
2. While it changes pose, it's checked as the larger of the two shapes.
3. An overhead obstacle that nobody has measured is always flagged, however low the puppet bows.
4. The cue times add up exactly from the paces, changes and rests, with nothing left out or counted twice.
5. If carriers are asked for more than they have left, I'm told.
6. A cue sheet says "ready" only if the walk reaches the end with nothing flagged, on the map as it is now.
7. What I've entered isn't lost.
