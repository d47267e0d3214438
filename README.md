# Walking the Giant
This program is for the director of a street theater that's taking a giant puppet through town. You enter the streets, the wires over them and the puppet's poses, and then rehearse the walk in a terminal. The program finds where the puppet must bow, turn sideways or change carriers, and writes a timed cue sheet for the crew.

The sheet says READY when the walk gets to the end with nothing wrong. It only knows what you've entered, so read [Limits](#limits) before you rely on one.

## Your first cue sheet
Use a terminal of at least 80 columns by 24 rows. From the top of this project, build the program and start a show:

    stet build
    tmp/main parade

The show is kept in the folder `parade`, which is made if it isn't there. It starts with no streets, and with a sample puppet and crew.

1. Press Tab to turn to the **Map** page.
2. Press `s` to add a street. Type `High Street`, `80`, `9` and `E`, with Enter after each. That's a street 80 m long and 9 m wide, heading east.
3. Press `o` to add something overhead. Type `wire`, `20`, `0` and `6`, with Enter after each. That's a single wire, 20 m along the street and 6 m high. The sample puppet is 7.5 m tall, so it will have to bow.
4. Press Shift-Tab to go back to the **Rehearse** page, and then `a` to plan the walk.
5. Press Shift-Tab again to read the **Cue sheet**, and `q` to quit.

The same sheet is now in `parade/cue-sheet.txt`, ready to print:

    CUE SHEET: READY
    80.00 m in paces of 0.80 m, keeping 0.25 m clear.
    Paces 2:37.0 + changes 0:14.0 + handovers 0:00.0 + rests 0:00.0 = 2:51.0

    Cue    From      To  Pace  Where                What
      1  0:00.0  0:30.0     0  High Street 0.00 m   Reds walk 20 paces, Upright
      2  0:30.0  0:38.0    20  High Street 16.00 m  BEGIN Bow
      3  0:38.0  0:55.5    20  High Street 16.00 m  Reds walk 7 paces, Bow
      4  0:55.5  1:01.5    27  High Street 21.60 m  END Bow, back to Upright
      5  1:01.5  2:51.0    27  High Street 21.60 m  Reds walk 73 paces, Upright
         2:51.0           100  High Street 80.00 m  Finish, Upright

Run `tmp/main parade` again to carry on. For a real show, replace the sample figures on the **Puppet**, **Crew** and **Settings** pages with your own. One of the settings is the safety margin, which is the room that the puppet has to keep from everything around it.

To try a larger route, run `tmp/main demo --example`, which starts a new show in an example town. Press `a`, and its sheet begins:

    CUE SHEET: NOT READY (4 steps flagged, 1 height unmeasured)

Nobody has measured the town's bunting. Select it on Map, press Enter and give it a height of 9, and the sheet says READY.

## Rehearsing
Tab and Shift-Tab turn the pages, `u` undoes, and `q` quits. Each page lists its own keys, and these are the ones on Rehearse:

| Key | What it does |
|-|-|
| Space or → | Takes a pace, or replays the next step if you've gone back |
| 1 to 9, or ↑ ↓ and Enter | Changes pose. The advice beside each pose says how soon it has to begin |
| `r` | Rests |
| `c` | Hands over to the other team that has the most strength left |
| `p` | Plays the first scene that's due here and has no cue here yet |
| Backspace | Erases the last step |
| `a` | Plans the rest of the walk from here, replacing what was there |
| ←, `[`, `]`, Home, End | Moves through the walk by a step, by a cue or to either end. New steps go in there |
| `f` | Goes to the next flagged step |
| `x` | Cuts off the rest of the walk |

A step that hits something or overtires the carriers isn't refused. It's taken and flagged, with a warning that begins with `!!`. If you change the map or the length of a pace, each cue keeps its pace number, and the whole walk is checked again.

If `a` can't finish the walk, it says what's in the way. If another starting pose or team would get further, it names that too, but leaves the choice to you: press `s` on it, on the Puppet or Crew page.

## Finer points
### Corners
The map doesn't give a junction's true shape, so there's one simple rule. There's a corner at the start of each street whose heading differs from that of the street before, by any angle. Its room is the width of the wider street. The puppet needs the diagonal of its footprint (its width, by its reach ahead plus behind), rounded up to a centimeter, plus twice the margin.

A corner is checked in the same steps as a single wire would be, and the planner and the advice treat it as an obstacle. Its warning looks like this:

    !! TOO BIG by 9.67 m for the corner at Tar Alley 0.00 m

If a junction is roomier than its streets, enter it as a short, wide street between them, and give it the width that's clear in every direction. A narrowed corner is checked if you enter the narrow part as a street of its own.

### Scenes and no-stopping stretches
On Map, `n` adds a stretch where the puppet mustn't stop, such as tram tracks or a tunnel. Every step but a pace is a stop, so it has to keep the margin from a stretch.

On the same page, `p` adds a scene, with its place, the name of its pose, its time and its effort. A scene is due at the first pace at or past its place, and the sheet isn't READY until it's played there, in its pose. These are the warnings for stretches and scenes:

    !! NO STOPPING for crossing at High Street 21.25 m
    !! WRONG POSE: Waking needs Bow
    !! WRONG PLACE: Waking is at High Street 30.41 m
    !! NOT PLAYED: Waking at High Street 30.00 m

- Rehearse shows the next stretch and the next scene, each with its distance. A scene is drawn as `★`, and a stretch as `n` from above and `╳` from the side.
- A plan plays the scenes still ahead. It changes pose, rests and hands over before a stretch, and never in one.
- If you move a scene, its cue stays behind. Erase that cue and play the scene again, or plan from before both.
- Deleting a scene, or its street, erases its cues. Any changes of pose that were made for it stay.

### The time of day
Give Settings a start time, such as `14:30` or `9:05:30`, and the sheet and Rehearse's title go by the 24-hour clock, to the nearest second. Clear it to get the stopwatch back. You still enter the times of paces, changes and the rest in tenths of a second. With a start at 14:30, the first sheet above has these lines:

    Paces 2:37 + changes 0:14 + handovers 0:00 + rests 0:00 = 2:51

    Cue      From        To  Pace  Where                What
      1  14:30:00  14:30:30     0  High Street 0.00 m   Reds walk 20 paces, Upright
      2  14:30:30  14:30:38    20  High Street 16.00 m  BEGIN Bow

The sum always adds up as it's printed. If the nearest seconds of its parts wouldn't, one or two of them are rounded the other way.

### Saving
Each show has a folder, and is saved there as you work, even if you rename the folder meanwhile. `show.json` has all that you entered, and `cue-sheet.txt` has the sheet. A show can be open in just one terminal at a time.

## Limits
**At corners**
- **A READY walk can still jam at a corner** that scaffolding or a van has narrowed. An obstacle beside a corner is only checked as if the route ran straight on, so enter the narrow part as a street of its own.
- The corner rule doesn't count how short the wider street is, so that too may pass a turn that isn't possible.
- The rule may also refuse a turn that's possible, such as a gentle bend.

**In a plan**
- A plan walks in whichever pose takes the least effort, even a slow one that's meant for a scene.
- It doesn't bow for an unmeasured obstacle, and it doesn't go back for a scene that has been passed.

**In your work and its files**
- `u`, `x` and `a` can each drop much of the walk. There's no redo, and once you quit, nothing that you did can be undone.
- The program reads `show.json` just once, when it opens the show. Don't edit or replace that file while its show is open, since the next save would write over it.
- `cue-sheet.txt` is written afresh when the show opens and at every change, so make your notes on a copy. It's replaced even if it's a link, or a file of your own.

**On the screen**
- The list of poses shows three at a time, so use ↑ and ↓ to see the advice for the others.
- Long names are cut short.

## What's proved
A proof holds for every show, where a test only tries some. The proofs treat the puppet as a box, and the route as a straight line. At a corner they prove only the rule under [Corners](#corners).

**What READY means**
- The sheet says READY exactly when the walk reaches the end, no step is flagged, every height is measured, every scene is played, and no two poses or two teams share a name.
- On a READY walk, the puppet never touches a wall or an obstacle on your map, even in the middle of a step. It never stops with any part of it in a stretch, and nobody is overtired.
- On a READY walk, every scene is played in its pose, at its place or less than a pace past it. READY doesn't check the order of scenes that are due at the same pace.

**Which steps are flagged**
- A step is flagged exactly when it does one of these things:
  - It doesn't keep the margin from a wall or an obstacle, or it's too big for a corner.
  - It passes under something unmeasured, or within the margin of it.
  - It's a stop within the margin of a stretch.
  - It plays a scene in the wrong pose, or where it isn't due.
  - It leaves the carrying team past its stamina.
  - It's a pace that starts at or past the route's end.
- A change of pose is checked as the larger of its two shapes in every direction.
- If the advice is "room to change", that change keeps the margin from every wall, obstacle, corner and stretch, and from anything unmeasured.

**The words on the sheet**
- The verdict and its reasons are right, word for word. So are the lists of unmeasured heights and of scenes not played.
- The cues cover every step once, in order. A cue has all the warnings of its steps, with none repeated or made up.
- A cue's Where is the place at which it begins, and its What has the right team, pose, scene and number of paces.
- A change says BEGIN or END only if it's into another pose, and a handover says HAND OVER only if it's to another team.
- Each warning names the right obstacle, stretch, scene or team. Its "by so many meters" is exactly what's missing to keep the margin, in every step that it's about.

**The times on the sheet**
- Each cue's From and To are the exact sums of the steps up to there. The subtotals and their total are right too, scenes included.
- With a start time, From, To and the last row are the start plus those exact sums, to the nearest second, and they go round at midnight.
- With a start time, the total is rounded to the nearest second, and the printed subtotals add up to it. They're rounded to the nearest second too, unless they then wouldn't add up. None is ever a whole second out.
- The start time has no effect on which steps are flagged, or on the verdict.

**Editing**
- After every edit or undo, the cues are those of the show as it is now.
- Inserting or erasing a step leaves every later step at its pace number. No form changes the steps.
- Deleting a pose or a team changes neither the walk nor the usual pose, which is the first in the list. A deletion on the map erases the cues of the scenes that have gone, and no other steps.
- A form that's saved leaves its pose or team with a name that no other has, ignoring capitals.

**Saving**
- No key changes the show without marking it as unsaved. An autosave writes the show and its sheet, or notes the failure. When you quit, any unsaved change is saved, or else the show is printed.
- Nothing is saved until a lock has been taken, and any `show.json` in the folder has been read. The work then starts from just that show.
- A folder is opened by its path just once for saving. Files are only written or removed through that open folder, and never by a path that might have come to name another show.

The proofs are about calls that return, so they don't rule out a panic, such as from a sum that overflows. They take the libraries' word for what a file call does. The ranges of your figures, and that a walk only uses poses, teams and scenes that exist, are checked as the program runs.

## What's only tested
**Plans and advice**
- The planner's walks are compared with a plain search, on small routes with stretches and scenes. Its notice is compared with that search from every starting pose and team. Whatever it plans is then checked like your own steps.
- Apart from "room to change", the advice is compared with rehearsing the change at every pace. Its words are only tested too.
- Tests check which scene `p` plays or names, and the order in which `p` and `a` take scenes that are at one place.

**The printed table and the screen**
- The proofs stop at the table's cells. Lining them up into lines of text, which also puts each cue's warnings under the right line, is only tested. So is where one cue ends and the next begins. For both, the whole sheet is compared with a plain version on generated shows.
- The screen is only tested, including its warnings, the time in Rehearse's title and NOT SAVED.

**Forms and undo**
- Tests type into every field of every form, and compare the whole show with a plain list of its rows. They check that a form saves what's typed, where it was put, changes nothing else and leaves its row selected.
- They check which start times the form accepts, and that setting or clearing one changes no plan, nor the words of any warning.
- What a deletion does to the map is only tested, and so is undo.

**Files**
- Tests check that a save comes within a quarter of a second, even while keys are waiting, and after a signal.
- They check that the lock keeps a second copy out, and that the lock and the saves stay with the folder that was opened, even once it's renamed or another has its name.
- They check what's left after a crash or on a full disk, and that a saved show reads back the same.

[NOTES.md](NOTES.md) has the finer rules, and [AGENTS.md](AGENTS.md) says where things are in the code.
