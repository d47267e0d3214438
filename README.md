# Walking the Giant
Rehearse a giant street puppet's route in the terminal. Find where it must bow, turn sideways or change carriers, and get a timed cue sheet for the crew.

    stet build
    tmp/main demo --example    # start a show in an example town
    tmp/main demo              # carry on with it
    tmp/main parade            # start a show of your own

Each show has a folder, and is saved there as you work, even if you rename the folder meanwhile. `show.json` is what you entered. It's read only at the start, so don't edit or replace it while its show is open: the next save would write over it. `cue-sheet.txt` is ready to print, and is rewritten at every change, so make notes on a copy. Use a terminal of at least 80 by 24.

In the example, press `a` to plan the walk, and Shift-Tab to read the sheet:

    CUE SHEET: NOT READY (4 steps flagged, 1 height unmeasured)
    200.00 m in paces of 0.80 m, keeping 0.25 m clear.
    Paces 6:59.4 + changes 0:39.0 + handovers 1:00.0 + rests 1:00.0 = 9:38.4
    !! UNMEASURED: bunting at Market Street 18.00 m

    Cue    From      To  Pace  Where                  What
      1  0:00.0  0:30.0     0  Quay Road 0.00 m       Reds walk 20 paces, Upright
      2  0:30.0  0:38.0    20  Quay Road 16.00 m      BEGIN Bow
      3  0:38.0  1:03.0    20  Quay Road 16.00 m      Reds walk 10 paces, Bow
      4  1:03.0  1:09.0    30  Quay Road 24.00 m      END Bow, back to Upright

Give the bunting a height of 9 on the Map page, and the sheet says READY.

## Keys
Tab and Shift-Tab turn the pages, `u` undoes, and `q` quits. Each page lists its own keys. Enter your streets, wires, narrow gaps, stretches and scenes on **Map**, and replace the sample figures on **Puppet**, **Crew** and **Settings** with your own. Then, on **Rehearse**:

| Key | What it does |
|-|-|
| Space or → | Takes a pace, or replays the next step if you've gone back |
| 1 to 9, or ↑ ↓ and Enter | Changes pose. The list says how soon each has to begin |
| `r` | Rests |
| `c` | Hands over to the other team that has the most strength left |
| `p` | Plays the first scene that's due here and has no cue here yet |
| Backspace | Erases the last step |
| `a` | Plans the rest of the walk from here, replacing what was there |
| ←, `[`, `]`, Home, End | Moves through the walk by a step, by a cue or to either end. New steps go in there |
| `f` | Goes to the next flagged step |
| `x` | Cuts off the rest of the walk |

## The time of day
Give **Settings** a start time, such as `14:30` or `9:05:30`, and the sheet and Rehearse's title go by the 24-hour clock, to the nearest second. Clear it to get the stopwatch back. You still enter the times of paces, changes and the rest in tenths.

    Paces 6:59 + changes 0:39 + handovers 1:00 + rests 1:00 = 9:38

    Cue      From        To  Pace  Where                  What
      1  14:30:00  14:30:30     0  Quay Road 0.00 m       Reds walk 20 paces, Upright
      2  14:30:30  14:30:38    20  Quay Road 16.00 m      BEGIN Bow

The sum always adds up as it's printed. If the nearest seconds of its parts wouldn't, one or two of them are rounded the other way.

## Scenes and no-stopping stretches
On Map, `n` adds a stretch where the puppet mustn't stop, such as tram tracks or a tunnel. `p` adds a scene, with its place, the name of its pose, its time and its effort. Rehearse shows the next of each, with its distance. A scene is drawn as `★`, and a stretch as `n` from above and `╳` from the side.

Every step but a pace is a stop, so it has to keep the margin from a stretch. A scene is due at the first pace at or past its place, and the sheet isn't READY until it's played there, in its pose.

    !! NO STOPPING for crossing at High Street 21.25 m
    !! WRONG POSE: Waking needs Bow
    !! WRONG PLACE: Waking is at High Street 30.41 m
    !! NOT PLAYED: Waking at High Street 30.00 m

- `a` plays the scenes still ahead, and changes pose, rests and hands over before a stretch. If it can't finish, it says what's in the way, and names a starting pose or team that would get further, if there's one.
- A cue keeps its pace number. If you move a scene, erase its old cue and play it again, or plan from before both.
- Deleting a scene, or its street, erases its cues. Any changes of pose that were made for it stay.

## Corners
The map doesn't give a junction's true shape, so there's one simple rule. There's a corner at the start of each street whose heading differs from that of the street before, by any angle. Its room is the width of the wider street. The puppet needs the diagonal of its footprint (its width, by its reach ahead plus behind), rounded up to a centimeter, plus twice the margin. A corner is checked in the same steps as a single wire would be, and the planner and the look-ahead treat it as an obstacle.

    !! TOO BIG by 9.67 m for the corner at Tar Alley 0.00 m

- The rule may refuse a turn that's possible, such as a gentle bend.
- It may also pass a turn that isn't possible. It doesn't count obstacles beside the corner, which are only checked as if the route ran straight on. Nor does it count how short the wider street is.
- If a junction is roomier than its streets, enter it as a short, wide street between them. Give it the width that's clear in every direction.

## What's proved
The proofs treat the puppet as a box, and the route as a straight line. At a corner they prove only the rule under Corners, so **a READY walk can still jam at a corner** that scaffolding or a van has narrowed.

**The walk**
- The sheet says READY exactly when the walk reaches the end, no step is flagged, every height is measured, every scene is played, and no two poses or two teams share a name.
- A step is flagged exactly when it:
  - doesn't keep the margin from a wall or an obstacle, or is too big for a corner
  - passes under something unmeasured, or within the margin of it
  - is a stop within the margin of a stretch
  - plays a scene in the wrong pose, or where it isn't due
  - leaves the carrying team past its stamina
  - is a pace that starts at or past the route's end.
- A change of pose is checked as the larger of its two shapes in every direction.
- On a READY walk, the puppet never touches a wall or an obstacle on your map, even in the middle of a step. It never stops with any part of it in a stretch, and nobody is overtired.
- On a READY walk, every scene is played in its pose, at its place or less than a pace past it. READY doesn't check the order of scenes that are due at the same pace.
- If the advice is "room to change", that change keeps the margin from every wall, obstacle, corner and stretch, and from anything unmeasured.
- The start time has no effect on which steps are flagged, or on the verdict.
- The cues cover every step once, in order. A cue has all the warnings of its steps, with none repeated or made up.

**The sheet**
- The verdict and its reasons, the subtotals and their total, scenes included, and the lists of unmeasured heights and of scenes not played are right, word for word.
- Each cue's From and To are the exact sums of the steps up to there. Where is the place at which the cue begins, and What has the right team, pose, scene and number of paces. Printing these as a table is only tested.
- With a start time, From, To and the last row are the start plus those exact sums, to the nearest second, and go round at midnight.
- With a start time, the total is rounded to the nearest second, and the printed subtotals add up to it. They're rounded to the nearest second too, unless they then wouldn't add up. None is ever a whole second out.
- A change says BEGIN or END only if it's into another pose, and a handover says HAND OVER only if it's to another team.
- Each warning names the right obstacle, stretch, scene or team. Its "by so many meters" is exactly what's missing to keep the margin, in every step that it's about.

**Editing and saving**
- After every edit or undo, the cues are those of the show as it is now.
- Inserting or erasing a step leaves every later step at its pace number. No form changes the steps.
- Deleting a pose or a team changes neither the walk nor which pose is the usual one. A deletion on the map erases the cues of the scenes that have gone, and no other steps.
- A form that's saved leaves its pose or team with a name that no other has, ignoring capitals.
- No key changes the show without marking it as unsaved. An autosave writes the show and its sheet, or notes the failure. When you quit, any unsaved change is saved, or else the show is printed. When autosaves happen is only tested.
- Nothing is saved until a lock has been taken, and any `show.json` in the folder has been read. The work then starts from just that show.
- A folder is opened by its path just once for saving. Files are only written or removed through that open folder, and never by a path that might have come to name another show.

The proofs are about calls that return, so they don't rule out a panic, such as from a sum that overflows. They take the libraries' word for what a file call does.

## What's only tested
- Lining up the table's cells into lines of text, which also puts each cue's warnings under the right line. The whole printed sheet is compared with a plain version on generated shows, as is where one cue ends and the next begins.
- That the lock and the saves are on the folder that was opened, even once it's renamed or another has its name, that a save comes within a quarter of a second (even while keys wait) and after a signal, what's left after a crash or on a full disk, that the lock keeps a second copy out, and that a saved show reads back the same.
- Which start times the form accepts, and that setting or clearing one changes no plan, nor the words of any warning.
- Which scene `p` plays or names, and the order in which `p` and `a` take scenes that are at one place.
- The screen, including its warnings, the time in Rehearse's title and NOT SAVED, what a deletion does to the map, and undo.
- That a form saves what's typed, where it was put, changes nothing else and leaves its row selected. Every field of every form is typed into, and the whole show is compared with a plain list of its rows.
- The rest of the look-ahead advice, and its words. It's compared with rehearsing the change at every pace.
- The planner and its notice. Plans are compared with a plain search on small routes with stretches and scenes, and the notice with that search from every starting pose and team. A plan's steps are then checked like your own.

Ranges, and that a walk only uses poses, teams and scenes that exist, are checked at run time.

NOTES.md has the finer rules.
