import random
import ./driver {
  Driver, backspace, clear, commands, down, home, last_line, last_lines, left, screen_after,
  screen_on, shift_tab, tab,
}
import ./example
import ./helpers {
  at_time, crossing, finale, high_street, lane, long_puppet_in_alleys, staged, starting_at, steps,
  stretch, waking, wire,
}
import ./route { Obstacle }
import ./samples
import ./show { Show, Team }

test "keys add paces, changes, rests and handovers" {
  var driver = Driver(lane([], ""))
  screen = driver.press("  2 r{down}{down}\rc  {backspace}")
  expect driver.app.show().steps == steps("2 b 1 r s blues 1")
  expect screen.contains("Lane 3.20 m · pace 4 · 1:10.7")
  expect screen.contains("▸3 Sideways") and screen.contains("▸Blues")
}

test "with a start time, the title has the time of day where the director is in the walk" {
  var driver = Driver(starting_at(at_time(14, 30), high_street([], "")))
  expect driver.press("").contains("pace 0 · 14:30:00 ")
  expect driver.press(" r r ").contains("pace 3 · 14:31:05 ")
  expect driver.press(left.repeat(2)).contains("pace 2 · 14:30:33 ")
}

test "walking into a wire is flagged at once" {
  expect not screen_after(lane([wire(8)], "7"), " ").contains("!!")
  expect screen_after(lane([wire(8)], "8"), " ").contains("!! TOO TALL by 1.75 m for wire")
}

test "the screen shows every warning of the step just taken, and the verdict" (seed: u64) {
  var rng = random.new(seed)
  town = samples.town(edit rng)
  var driver = Driver(Show { ..town, steps: samples.careless_walk(edit rng, town) })
  screen = driver.press(left.repeat(rng.below(4)))
  editor = driver.app.editor
  lines = screen.lines().map(line => "{line.trim_prefix("│").trim_suffix("│").trim()}")
  cue = lines.find_where(line => line.starts_with("Cue ") or line == "At the start")
    else panic("no cue")
  shown = lines[cue + 1..].filter(line => line.starts_with("!! "))

  // U+FEFF takes no cell on the screen.
  expect shown == editor.flags()
    .map(flag => sheet.warning(editor.run, editor.cursor - 1, flag).replace("\u{feff}", ""))
  verdict = sheet.verdict(editor.run)
  expect last_lines(screen, verdict.size.ceil_div(80)).join(" ") == verdict
}

test "a verdict that's too long for one row has all of its reasons on every page" {
  var show = staged([waking()], "9", List.filled(13, wire(8, :unmeasured)))
  show.teams[1].name = "reds"
  expect last_lines(screen_on(each(Page.all), show), 2).join(" ")
    == "NOT READY (72.80 m to go, 1 step flagged, 13 heights unmeasured, 1 scene not played, names repeated)"
}

test "many warnings at once don't push NOT SAVED or the verdict off the screen" {
  var driver = Driver(lane(List.filled(13, wire(8, :unmeasured)), "9"))
  driver.app.save_error = "the disk is full"
  expect last_lines(driver.press(""), 2) == [
    "NOT SAVED: the disk is full",
    "NOT READY (8.80 m to go, 1 step flagged, 13 heights unmeasured)",
  ]
}

test "however much a page has to show, the last two rows are NOT SAVED and the verdict" (
  count: u8,
  extra_rows: u8,
) {
  var crowded = lane(List.filled(count, wire(8)), "9")
  crowded.poses.grow_by(count, crowded.poses[0])
  crowded.teams.grow_by(count, crowded.teams[0])
  var driver = Driver(crowded)
  driver.session.resize((80, 24 + extra_rows % 16))
  driver.app.save_error = "the disk is full"
  for _ in Page.all {
    expect last_lines(driver.press(tab), 2)
      == ["NOT SAVED: the disk is full", sheet.verdict(driver.app.editor.run)]
  }
}

test "a bow is put into a walk that's already finished" {
  screen = screen_after(lane([wire(8)], "20"), "f{left.repeat(4)}2       1")
  expect last_line(screen) == "READY"
}

test "a bow that's begun earlier isn't ended where it used to begin" {
  var driver = Driver(lane([wire(8)], "8 b 4 u 8"))
  expect last_line(driver.press("{home}     2")) == "READY"
  expect driver.instructions()[1..6] == [
    "BEGIN Bow",
    "Reds walk 3 paces, Bow",
    "HOLD Bow",
    "Reds walk 4 paces, Bow",
    "END Bow, back to Upright",
  ]
}

test "what's left of an erased bow begins nothing" {
  var driver = Driver(lane([], "b 2 u"))
  _ = driver.press("{home} {backspace}")
  expect driver.instructions() == ["Reds walk 2 paces, Upright", "HOLD Upright"]
}

test "a team that took over earlier isn't handed the puppet again" {
  var driver = Driver(lane([], "2 blues"))
  _ = driver.press("{home}c")
  expect driver.instructions()
    == ["HAND OVER to Blues", "Blues walk 2 paces, Upright", "WAIT, Blues keep carrying"]
}

test "a scene's cue keeps its pace number when the scene is moved, and goes when it's deleted" {
  var driver = Driver(staged([waking(), finale()], "38 b waking u 62 s finale"))
  expect last_line(driver.press_on(:map, "{down}\r\r{clear}30.4\r\r\r\r")) == "READY"
  expect last_line(driver.press("\r\r{clear}30.41\r\r\r\r"))
    == "NOT READY (1 step flagged, 1 scene not played)"
  moved = driver.sheet()
  expect moved.contains(
    "38  High Street 30.40 m  PLAY Waking\n     !! WRONG PLACE: Waking is at High Street 30.41 m\n"
  )
  expect moved.contains(" = 5:29.0\n")

  _ = driver.press("d")
  deleted = driver.sheet()
  expect deleted.starts_with("CUE SHEET: READY\n") and deleted.contains(" = 3:49.0\n")
  expect deleted.contains("BEGIN Bow") and not deleted.contains("Waking")
  _ = driver.press("u")
  expect driver.sheet() == moved
}

test "the rest of the walk can be cut, and brought back" {
  var driver = Driver(lane([], "5 b 3"))
  _ = driver.press("{home}]x")
  expect driver.app.show().steps == steps("5")
  _ = driver.press("u")
  expect driver.app.show().steps == steps("5 b 3")
}

test "a key that does nothing says why, until the next key" {
  expect screen_after(Show.new(), " ").contains("Add a street first")
  expect screen_after(lane([], "20"), " ").contains("end of the route")
  expect screen_after(lane([], ""), "4").contains("There's no pose 4.")
  expect screen_after(lane([], ""), "1").contains("already in that pose")
  expect not screen_after(lane([], ""), "1 ").contains("already in that pose")
}

test "a show that was just opened has nothing to undo, and no flag to go to" {
  var driver = Driver(high_street([], ""))
  expect last_line(driver.press("u")) == "There's nothing to undo."
  expect last_line(driver.press("f")) == "No step is flagged."
}

// Each row of Carriers' strength, as the team's name and its points.
fn strengths(screen: Str) -> List<Text> {
  lines = screen.lines()
  title = lines.find_where(line => line.contains("Carriers' strength")) else panic("no panel")
  lines[title + 1..title + 4].map(line => {
    (_, some(panel)) = line.cut_text("││") else panic("{line} isn't in the panel")
    words = panel.trim_suffix("│").words().list()
    "{words[0]} {words[words.size - 1]}"
  })
}

test "the team that's carrying is listed first, and the others follow it in turn" {
  var show = high_street([], "")
  show.teams.push(Team { name: "Greens", stamina: 100 })
  expect strengths(screen_after(show, "{" ".repeat(10)}c{" ".repeat(4)}"))
    == ["▸Blues 192", "Greens 100", "Reds 224"]
}

test "Tab and Shift-Tab turn the pages" {
  expect screen_after(example.show(), tab).contains("Rope Walk")
  expect screen_after(example.show(), shift_tab).contains("!! UNMEASURED: bunting")

  // The other tests turn to a page by its name, so this is the one that checks their order.
  pages: List<Page> = [:rehearse, :map, :puppet, :crew, :settings, :sheet, :rehearse]
  (key, order) = each((tab, pages), (shift_tab, pages.reversed()))
  var driver = Driver(example.show())
  for page in order {
    expect driver.app.page == page
    _ = driver.press(key)
  }
}

test "the screen says what's ahead, and how soon to bow" {
  screen = screen_after(example.show(), "")
  expect screen.contains("In the way: tram wires, 6.20 m high, 20.00 m ahead")
  expect screen.contains("Take care: bunting, UNMEASURED, 123.00 m ahead")
  expect screen.contains("begin in 20 paces at most")
}

// What the list of poses says beside one of them, such as "2 Bow".
fn advice_for(pose: Str, take show: Show) -> Text {
  screen = screen_after(show, "")
  (_, some(rest)) = screen.cut_text(pose) else panic("{pose} isn't listed")
  "{rest.cut_text("│").0.trim()}"
}

test "the advice counts down to the last pace for a bow, and says when it's too late or too soon" {
  expect advice_for("2 Bow", high_street([wire(20)], "19")) == "begin in 1 pace at most"
  expect advice_for("2 Bow", high_street([wire(20)], "20")) == "begin now"
  expect advice_for("2 Bow", high_street([wire(20)], "21")) == "too late: go back"
  expect advice_for("2 Bow", high_street([crossing(), wire(60)], "22"))
    == "not yet, but in 48 at most"
}

// What the list of poses says of Upright and of Sideways, after so many paces in Bow.
fn advice_from_bow(take obstacles: List<Obstacle>, paces: Int) -> List<Text> {
  show = Show { ..high_street(obstacles, "{paces}"), first_pose: 1 }
  ["1 Upright", "3 Sideways"].map(pose => advice_for(pose, show))
}

test "the advice doesn't say that there's room under an unmeasured obstacle" {
  bunting = Obstacle { ..wire(20, :unmeasured), name: "bunting" }
  expect advice_from_bow([bunting], each(20, 28)) == ["room to change", "room to change"]
  expect advice_from_bow([bunting], each(21..=26)) == ["height unmeasured", "height unmeasured"]
  expect advice_from_bow([bunting], 27) == ["room to change", "height unmeasured"]

  van = Obstacle { name: "van", at: 24, length: 5, limit: :gap(3) }
  expect advice_from_bow([bunting, van], 25) == ["height unmeasured", "begin now"]
  expect advice_from_bow([bunting, van], 26)[0] == "no room here"
}

test "the screen has the next stretch until it's left behind, and how soon to bow before it" {
  obstacles = [crossing(), wire(28, :headroom(6.2)), stretch("tunnel ".repeat(20), 70, 5)]
  screen = screen_after(high_street(obstacles, ""), "")
  expect screen.contains("No stopping: crossing, 21.25 m ahead")
  expect screen.lines()
    .any(line => line.contains("Bow") and line.contains("begin in 21 paces at most"))
  inside = screen_after(high_street(obstacles, "39"), "")
  expect inside.contains("No stopping: crossing, here") and inside.contains("no stopping here")
  expect screen_after(high_street(obstacles, "40"), "").contains("…, 38.00 m ahead")
}

test "the screen has the next scene until it's played or passed" {
  (walk, expected) = each(
    ("", "Waking, in Bow, 30.00 m ahead"),
    ("38", "Waking, in Bow, here"),
    ("38 b waking", "Finale, in Sideways, 49.60 m ahead"),
    ("39", "Finale, in Sideways, 48.80 m ahead"),
  )
  expect screen_after(staged([finale(), waking()], walk), "").contains("Next scene: {expected}")
  expect not screen_after(staged([waking()], "39"), "").contains("Next scene")
}

test "a key plans the rest of the walk, or says how far it got" {
  var driver = Driver(lane([wire(8)], "20"))
  expect driver.press("{home}  a").contains("Planned to the end")
  expect driver.app.show().steps == steps("5 b 7 u 8") and driver.app.editor.cursor == 2
  expect screen_after(lane([wire(8, :headroom(4))], ""), "a").contains("gets past Lane 6.40 m")
}

test "a tight corner is in the way, and a plan stops short of it" {
  var driver = Driver(long_puppet_in_alleys(""))
  expect driver.press("").contains("In the way: the corner, 3.00 m wide, 20.00 m ahead")
  expect driver.press("a")
    .contains("No walk that the crew can carry gets past Rope Alley 13.60 m (the corner).")
  expect driver.app.show().steps == steps("17")
}

test "the advice and the plan tuck the puppet in for a tight corner" {
  var driver = Driver(long_puppet_in_alleys(""))
  _ = driver.press_on(:puppet, "aTucked\r7.5\r2\r0.5\r0.5\r5\r2\r4\r")
  screen = driver.press_on(:rehearse, down.repeat(3))
  expect screen.lines().any(line => line.contains("Tucked") and line.contains("begin in 17 paces"))
  _ = driver.press("a")
  expect driver.instructions() == [
    "Reds walk 17 paces, Sideways",
    "END Sideways, BEGIN Tucked",
    "Reds walk 8 paces, Tucked",
    "Reds walk 8 paces, Tucked",
    "END Tucked, BEGIN Sideways",
    "Reds walk 17 paces, Sideways",
  ]

  printed = driver.sheet()
  expect printed.starts_with("CUE SHEET: READY\n") and printed.contains(" = 1:55.8\n")
}

test "a plan that changes nothing doesn't offer to take back the edit before it" {
  var driver = Driver(lane([wire(8, :headroom(9))], ""))
  _ = driver.press("a")
  _ = driver.press_on(:map, "{down}\r\r\r\r{clear}8\r")
  screen = driver.press_on(:rehearse, "a")
  expect driver.app.show() == lane([wire(8, :headroom(8))], "20")
  expect last_line(screen) == "The walk already follows the plan, so nothing changed."
}

test "whenever a notice offers u, it takes back just what the last key did" (choices: [u8; 20]) {
  var driver = Driver(lane([wire(8)], "5 b 3"))
  for choice in choices {
    // The second time, a command often has nothing left to do.
    for _ in 0..2 {
      before = copy driver.app.show()
      _ = driver.press(commands[choice % commands.size])
      if not driver.app.notice.words().has("u") { continue }
      var undone = copy driver.app
      undone.undo()
      expect undone.show() == before and driver.app.show() != before
    }
  }
}

test "whatever is typed, no two poses or teams come to share a name" (choices: [u8; 30]) {
  var driver = Driver(lane([], ""))
  _ = driver.press_on(each(:puppet, :crew))
  for choice in choices {
    _ = driver.press(commands[choice % commands.size])
    Show { poses, teams, .. } = driver.app.show()
    expect Set.of(poses.map(pose => pose.name.upper_ascii())).size == poses.size
    expect Set.of(teams.map(team => team.name.upper_ascii())).size == teams.size
  }
}

test "whatever is typed, unmeasured wires are on the sheet, and undo leads back to the start" (
  choices: [u8; 40],
  columns: u8,
  rows: u8,
) {
  original = lane([wire(8), wire(12, :unmeasured)], "5 b 3")
  var driver = Driver(original)
  driver.session.resize((columns % 100, rows % 30))
  for choice in choices {
    _ = driver.press(commands[choice % commands.size])
    obstacles = driver.app.show().streets.flat_map(street => copy street.obstacles)
    listed = driver.sheet().lines().count(line => line.starts_with("!! UNMEASURED"))
    expect listed == obstacles.count(obstacle => obstacle.limit is :unmeasured)
  }

  while driver.app.editor.undo() {}
  expect driver.app.show() == original
}
