// What p plays, and what it says when it plays nothing.
import random
import ./driver { Driver, backspace, down, home, last_line, last_lines, left, screen_after }
import ./helpers { finale, staged, steps, waking }
import ./route { Scene, Street }
import ./samples
import ./show { Step }

const already_cued = "Waking already has a cue here. Erase that cue to play it again."

test "p plays a scene just where it's due, and just once" {
  var driver = Driver(staged([waking()], "100"))
  expect last_line(driver.press("")) == "NOT READY (1 scene not played)"
  expect driver.sheet().contains("\n!! NOT PLAYED: Waking at High Street 30.00 m\n")
  expect last_line(driver.press("{home}{" ".repeat(37)}p")) == "No scene is due here."

  screen = driver.press(" p")
  expect screen.contains("PLAY Waking") and screen.contains("!! WRONG POSE: Waking needs Bow")
  expect last_line(screen) == "NOT READY (1 step flagged)"
  expect driver.sheet().contains("0:57.0  2:37.0    38  High Street 30.40 m  PLAY Waking")

  (keys, notice) =
    each(("p", already_cued), ("{left}p", already_cued), (" p", "No scene is due here."))
  expect last_line(driver.press(keys)) == notice
  expect driver.app.show().steps == steps("38 waking 62")
}

test "p says that a scene in the wrong pose has its cue, and plays it once that's erased" {
  var driver = Driver(staged([waking()], ""))
  expect last_line(driver.press("{" ".repeat(37)}p")) == "No scene is due here."
  expect last_line(driver.press(" p2p")) == already_cued
  expect driver.app.show().steps == steps("38 waking b")

  expect last_line(driver.press("{backspace}{backspace}2p")) == "NOT READY (49.60 m to go)"
  expect driver.sheet().contains("1:05.0  2:45.0    38  High Street 30.40 m  PLAY Waking")
}

test "p says that a scene has its cue, if that's just ahead" {
  var driver = Driver(staged([waking()], ""))
  expect last_line(driver.press("a]]p")) == already_cued
  expect driver.app.show().steps == steps("38 b waking u 62")
}

test "a scene's long name doesn't hide what to do about its cue" {
  name = "The giant wakes on the steps of the town hall"
  expect last_lines(screen_after(staged([Scene { ..waking(), name }], "38 waking"), "p"), 2)
      .join(" ")
    == "{name} already has a cue here. Erase that cue to play it again."
}

// The scenes that are due at a pace number, as Map lists them.
fn due_at(show: Show, paces: Int) -> List<Scene> {
  var due = List<Scene>(), start = 0
  for street in show.streets {
    due.append(
      street.scenes
        .sorted_by(scene => scene.at)
        .filter(scene => (start + scene.at.units).ceil_div(show.settings.pace.units) == paces)
    )
    start += street.length.units
  }

  due
}

fn paces_in(walk: [Step]) -> Int { walk.count(step => step is :pace) }

test "anywhere in any walk, p plays the first scene that's due with no cue, or says why not" (
  seed: u64,
) {
  var rng = random.new(seed)
  town = samples.town(edit rng)
  walk = samples.careless_walk(edit rng, town)
  for cursor in 0..=walk.size {
    paces = paces_in(walk[..cursor])
    due = due_at(town, paces)
    var uncued = copy due
    for at, step in walk {
      if paces_in(walk[..at]) == paces { uncued.retain(scene => step != :play(scene.id)) }
    }

    var app = App(Show { ..town, steps: walk })
    app.editor.go_to(cursor)
    app.play_scene()
    added = uncued.first_items(1).map(scene => Step.play(scene.id))
    expect app.show().steps == walk[..cursor] + added + walk[cursor..]
    expect app.notice
      == if due.is_empty() {
        "No scene is due here."
      } else if uncued.is_empty() {
        "{due[0].name} already has a cue here. Erase that cue to play it again."
      } else {
        ""
      }
  }
}

test "p plays the scenes of one pace in route order, even one that has a cue elsewhere" {
  var driver = Driver(staged([waking(), Scene { ..finale(), at: 29.61 }], "3 waking 35"))
  _ = driver.press("ppp")
  expect driver.app.show().steps == steps("3 waking 35 finale waking")
}

test "at a junction, p plays the scene of the earlier street first, whichever was entered first" {
  streets = ["High Street", "Quay Road"].map(name => Street { name, length: 40, width: 9 })
  var driver = Driver(Show { ..Show.new(), streets })
  _ = driver.press_on(:map, "{down}pFirst\r0\rUpright\r60\r0\r{home}pSecond\r40\rUpright\r60\r0\r")
  _ = driver.press_on(:rehearse, "{" ".repeat(50)}p")
  expect driver.sheet().contains("1:15.0  2:15.0    50  Quay Road 0.00 m    PLAY Second\n")
  _ = driver.press("p")
  expect driver.sheet().contains("2:15.0  3:15.0    50  Quay Road 0.00 m    PLAY First\n")
  expect last_line(driver.press("p"))
    == "Second already has a cue here. Erase that cue to play it again."
}
