# Walking the Giant
Rehearse a giant street puppet's route in the terminal. Find where it must bow, turn sideways or change carriers, and get a timed cue sheet for the crew.

    stet build
    tmp/main demo --example    # start a show in an example town
    tmp/main demo              # carry on with it
    tmp/main parade            # start a show of your own

Each show has a folder, and is saved there as you work. `show.json` is what you entered. `cue-sheet.txt` is ready to print, and is rewritten at every change, so make notes on a copy. Use a terminal of at least 80 by 24.

In the example, press `a` to plan the walk, and Shift-Tab to read the sheet:

    CUE SHEET: NOT READY (4 steps flagged, 1 height unmeasured)
    200.00 m in paces of 0.80 m, keeping 0.25 m clear.
    Paces 6:59.4 + changes 0:39.0 + handovers 1:00.0 + rests 1:00.0 = 9:38.4
    !! UNMEASURED: bunting at Market Street 18.00 m

    Cue    From      To  Pace  Where                  What
      1  0:00.0  0:30.0     0  Quay Road 0.00 m       Reds walk 20 paces, Upright
      2  0:30.0  0:38.0    20  Quay Road 16.00 m      BEGIN Bow
      3  0:38.0  1:03.0    20  Quay Road 16.00 m      Reds walk 10 paces, Bow
      4  1:03.0  1:09.0    30  Quay Road 24.00 m      END Bow, back to Upright

Give the bunting a height of 9 on the Map page, and the sheet says READY.

## Keys
Tab and Shift-Tab turn the pages, `u` undoes, and `q` quits. Each page lists its own keys. Enter your streets, wires and narrow gaps on **Map**, and replace the sample figures on **Puppet**, **Crew** and **Settings** with your own. Then, on **Rehearse**:

| Key | What it does |
|-|-|
| Space or → | Takes a pace, or replays the next step if you've gone back |
| 1 to 9, or ↑ ↓ and Enter | Changes pose. The list says how soon each has to begin |
| `r` | Rests |
| `c` | Hands over to the other team that has the most strength left |
| Backspace | Erases the last step |
| `a` | Plans the rest of the walk from here, replacing what was there |
| ←, `[`, `]`, Home, End | Moves through the walk by a step, by a cue or to either end. New steps go in there |
| `f` | Goes to the next flagged step |
| `x` | Cuts off the rest of the walk |

## What's proved
- If the puppet would touch an obstacle or a wall on the map at any point of a step, that step is flagged. In a change of pose, that holds for the larger of the two shapes in every direction.
- Every step under an unmeasured obstacle is flagged, whatever the pose.
- A step is flagged as overtired exactly when it leaves the carrying team past its stamina.
- The cues cover every step once, in order, and carry all of their steps' flags. Each cue's times are the exact sum of the paces, changes, rests and handovers up to there.
- A walk counts as ready only if it reaches the end of a route, no step is flagged and no height on the map is unmeasured.

## What's only tested
Turning those results into the sheet's words and the screen, the look-ahead advice, the forms, undo, and saving, including through crashes and a full disk. The planner is compared with a plain search on small routes, and its steps are then checked like your own. Ranges, and that a walk only uses poses and teams that exist, are checked at run time.

The puppet is treated as a box on a straight route, so the room to turn a corner isn't checked. NOTES.md has the finer rules.
