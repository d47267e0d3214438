import random
import ./driver { Driver, clear, down, escape, home, last_line, screen_on, set_start_time, tab }
import ./example
import ./helpers {
  alleys, crossing, finale, high_street, lane, staged, starting_at, steps, stretch, waking, wire,
}
import ./plain_forms { Kind, Row, expect_addition, expect_edit, expect_refusal, questions, rows }
import ./planner
import ./clearance { Limit }
import ./route { Obstacle, Scene }
import ./samples
import ./sheet
import ./show { Settings }
import ./units

test "a map is entered from nothing" {
  var driver = Driver(Show.new())
  screen =
    driver.press_on(:map, "sLane\r16\r8\re\rowire\r8\r0\r6\rowire\r12\r0\r\rgwire\r14\r0\r3\r")
  expect driver.app.show() == lane([wire(8), wire(12, :unmeasured), wire(14, :gap(3))], "")
  expect screen.contains("Map: 16.00 m") and screen.contains("UNMEASURED")
}

test "a stretch is added, keeps its street from being too short, and is undone" {
  var driver = Driver(high_street([], "26 r 74"))
  screen = driver.press_on(:map, "ncrossing\r21.25\r9.5\r")
  expect driver.app.show() == high_street([crossing()], "26 r 74")
  expect screen.lines().any(line => line.contains("crossing") and line.contains("no stopping"))
  expect last_line(screen) == "NOT READY (1 step flagged)"
  expect driver.press("{home}\r\r{clear}30.74\r\r\r")
    .contains("That would leave crossing past the end")
  _ = driver.press(escape)
  expect driver.press("u").contains("Undone.") and driver.app.show() == high_street([], "26 r 74")
}

test "scenes are added, listed by their places, and undone" {
  var driver = Driver(high_street([wire(50)], ""))
  screen = driver.press_on(:map, "pWaking\r30\rbow\r100\r20\rpFinale\r80\rSideways\r60\r0\r")
  expect driver.app.show() == staged([waking(), finale()], "", [wire(50)])
  expect driver.app.items() == [:street(0), :scene(0, 0), :obstacle(0, 0), :scene(0, 1)]
  expect screen.lines()
    .any(line => line.contains("Waking") and line.contains("30.00") and line.contains("in Bow"))
  _ = driver.press("u")
  expect driver.app.show() == staged([waking()], "", [wire(50)])
}

test "a scene's pose can't be deleted, even with no steps, and it's kept when another pose goes" {
  var driver = Driver(staged([finale()], ""))
  expect driver.press_on(:puppet, "{down}{down}d").contains("A scene uses that pose.")
  expect driver.app.show() == staged([finale()], "")
  _ = driver.press("{home}{down}d")
  expect driver.app.show().poses.size == 2
  expect forms.values(driver.app.show(), :scene(0, 0))
    == ["Finale", "80.00", "Sideways", "60.0", "0"]
}

test "deleting a scene erases just its cues, keeps the director's place, and is undone at once" {
  show = staged([waking(), finale()], "3 waking 35 b waking u 62 s finale")
  var driver = Driver(show)
  driver.app.editor.go_to(42)
  _ = driver.press_on(:map, "{down}d")
  expect driver.app.show() == staged([finale()], "38 b u 62 s finale")
  expect driver.app.editor.cursor == 40
  _ = driver.press("u")
  expect driver.app.show() == show and driver.app.editor.cursor == 42
}

test "a scene's cues follow its street, and go with it" {
  var driver = Driver(staged([waking()], "38 b waking u"))
  _ = driver.press_on(:map, "sSquare\r8\r9\re\rpDance\r0\rUpright\r5\r0\r[")
  expect driver.sheet().contains("WRONG PLACE: Waking is at High Street 30.00 m")
  _ = driver.press("{down}{down}d")
  expect driver.app.show().steps == steps("38 b u")
}

test "a mistake keeps the form open, at the field to correct" {
  var driver = Driver(Show.new())
  expect driver.press_on(:map, "sLane\rlong\r8\re\r").contains("Enter 0.01 to 10000 meters")
  _ = driver.press("{clear}16\r\r\r")
  expect driver.app.show() == lane([], "") and driver.app.form is none
}

test "keys that are typed into a form aren't commands, and Esc throws them away" {
  var driver = Driver(lane([], "3"))
  _ = driver.press_on(:map, "\rquds{tab}1")
  _ = driver.press(escape)
  expect driver.app.show() == lane([], "3") and driver.app.form is none
  expect driver.app.page == :map and not driver.session.has_quit()
}

test "measuring the last wire makes the walk ready" {
  screen = screen_on(:map, lane([wire(8, :unmeasured)], "20"), "{down}\r\r\r\r9\r")
  expect last_line(screen) == "READY"
}

fn planned_example() -> Driver {
  var driver = Driver(example.show())
  _ = driver.press("a")
  _ = driver.press_on(:map)
  expect sheet.verdict(driver.app.editor.run) == "NOT READY (4 steps flagged, 1 height unmeasured)"
  driver
}

test "a wire whose height is cleared is unmeasured again" {
  var driver = planned_example()
  expect last_line(driver.press("{down}\r\r\r\r{clear}\r"))
    == "NOT READY (14 steps flagged, 2 heights unmeasured)"
}

test "the walk is checked against a street's new width, and a gap on the selected street" {
  var driver = planned_example()
  _ = driver.press("{down.repeat(3)}\r\r\r{clear}3\r\r")
  narrowed = driver.sheet()
  expect narrowed.contains("(45 steps flagged,")
  expect narrowed.contains("!! TOO WIDE by 1.50 m for Rope Walk at Rope Walk 0.00 m\n")

  _ = driver.press("uggate\r5\r0\r3\r")
  gated = driver.sheet()
  expect gated.contains("(8 steps flagged,")
  expect gated.contains("!! TOO WIDE by 1.50 m for gate at Rope Walk 5.00 m\n")
}

fn example_with_walk() -> Show {
  var show = Show { ..example.show(), steps: steps("2 u r reds 1"), first_pose: 1, first_team: 1 }
  show.streets[3].obstacles.push(stretch("tram tracks", 3, 2))
  show.streets[0].scenes.push(Scene { ..waking(), at: 10 })
  show
}

test "each field of each row saves what's typed there, and nothing else changes" {
  all = rows(example_with_walk())
  selected = each(0..all.size)
  for field, question in questions(all[selected].kind, example_with_walk()) {
    var driver = Driver(example_with_walk()), cells = copy all[selected].cells
    for answer in question.answers + [all[selected].cells[field]] {
      // A new place can move the row.
      row = rows(driver.app.show()).find(Row { ..all[selected], cells }) else panic("it's gone")
      cells[field] = answer
      expect_edit(edit driver, row, cells)
    }
  }
}

fn kinds_to_add(selected: Row) -> List<Kind> {
  Kind.all.filter(kind => kind.page == selected.kind.page and kind is not :settings)
}

test "whichever row is selected, a new one goes where it's put, and nothing else changes" {
  all = rows(example_with_walk())
  selected = each(0..all.size)
  for kind in kinds_to_add(all[selected]) {
    var driver = Driver(example_with_walk())
    cells = questions(kind, example_with_walk()).map(question => question.answers[1])
    expect_addition(edit driver, selected, Row { kind, cells })
  }
}

// Returns how many of the forms were refused.
fn fill_in_forms(seed: u64) -> Int {
  var rng = random.new(seed)
  var town = samples.town(edit rng)
  town.steps = samples.careless_walk(edit rng, town)
  for edit street in town.streets { street.length += 9 }
  var driver = Driver(town), refused = 0
  for turn in 0..4 {
    all = rows(driver.app.show())
    selected = rng.below(all.size)
    added: Kind? = if rng.below(2) == 0 { rng.choice(kinds_to_add(all[selected])) } else { none }
    kind = added else all[selected].kind

    // A scene can't be given a pose whose name is shared.
    if questions(kind, driver.app.show()).any(question => question.answers.is_empty()) { continue }
    var cells = List<Text>()
    for field, question in questions(kind, driver.app.show()) {
      is_kept = added is none and rng.below(2) == 0
      cells.push(
        if is_kept {
          all[selected].cells[field]
        } else {
          question.answers[rng.below(question.answers.size)]
        }
      )
    }

    // A name that's taken would be refused.
    if kind is :pose | :team { cells[0] = "Name {turn}" }
    if kind is :scene and driver.app.show().poses.count(pose => pose.name == cells[2]) > 1 {
      expect_refusal(edit driver, selected, cells, "Two poses have that name. Rename one first.")
      refused += 1
    } else if added is none {
      expect_edit(edit driver, selected, cells)
    } else {
      expect_addition(edit driver, selected, Row { kind, cells })
    }
  }

  refused
}

test "on any show, one form after another saves just what's typed" (seed: u64) {
  _ = fill_in_forms(seed)
}

test "among those forms, a scene that keeps a pose whose name is shared is refused" {
  // Few seeds get there. If a change to the samples fails this, look for another that does.
  expect fill_in_forms(24) > 0
}

// With so few answers, most rows are repeats, or differ only in their kind or their street.
test "however alike the rows are, the one that's saved is selected" (
  choices: [(u8, u8, u8, Bool); 10],
) {
  var driver = Driver(alleys(9, ""))
  for (row_choice, kind_choice, place_choice, is_new) in choices {
    map = rows(driver.app.show()).filter(row => row.kind.page is :map)
    selected = row_choice % map.size
    kinds = kinds_to_add(map[selected])
    kind = if is_new { kinds[kind_choice % kinds.size] } else { map[selected].kind }
    var cells = questions(kind, driver.app.show()).map(question => question.answers[1])
    if kind is not :street { cells[1] = ["0.00", "5.01", "7.25"][place_choice % 3] }
    if is_new {
      expect_addition(edit driver, selected, Row { kind, cells })
    } else {
      expect_edit(edit driver, selected, cells)
    }
  }
}

test "a street moves with its obstacles" {
  var driver = Driver(example.show())
  _ = driver.press_on(:map, "[]]")
  streets = example.show().streets
  expect driver.app.show().streets == [streets[1], streets[2], streets[0], streets[3]]
}

test "a deleted street can be brought back" {
  var driver = Driver(lane([wire(8)], "3"))
  expect not driver.press_on(:map, "d").contains("Lane")
  expect driver.press("do").contains("Add a street first.")
  _ = driver.press("u")
  expect driver.app.show() == lane([wire(8)], "3")
}

// The rows of these items but for the scenes, and then but for the obstacles. Where a scene is
// listed among obstacles that are out of order depends on which of them are left.
fn map_rows(show: Show, items: [Item]) -> List<List<Text>> {
  obstacles = items.filter(item => item is not :scene(_, _))
  scenes = items.filter(item => item is :street(_) | :scene(_, _))
  (obstacles + scenes).map(item => forms.values(show, item))
}

test "d deletes the chosen row of the map, with all that's on a street, and no other" (seed: u64) {
  var rng = random.new(seed)
  town = samples.town(edit rng)
  items = forms.map_items(town)
  for row, item in items {
    var driver = Driver(town)
    _ = driver.press_on(:map, "{down.repeat(row)}d")
    count = if item is :street(index) {
      1 + town.streets[index].obstacles.size + town.streets[index].scenes.size
    } else {
      1
    }

    expect map_rows(driver.app.show(), driver.app.items())
      == map_rows(town, items[..row] + items[row + count..])
  }
}

fn without_names_repeated(printed: Str) -> Text {
  printed.replace("NOT READY (names repeated)", "READY").replace(", names repeated)", ")")
}

test "deleting any pose or team leaves the sheet word for word, but for a repeated name" (
  seed: u64,
) {
  var rng = random.new(seed)
  town = samples.town(edit rng)
  var driver = Driver(Show { ..town, steps: samples.careless_walk(edit rng, town).first_items(12) })
  before = driver.sheet()
  _ = driver.press_on(each(:puppet, :crew), "{down.repeat(each(0..3))}d")
  run = driver.app.editor.run
  expect sheet.text(run)
    == if run.repeats_a_name() { before } else { without_names_repeated(before) }
}

test "a new pose can be the one that the walk starts in" {
  var driver = Driver(lane([wire(0, :headroom(4))], "20"))
  screen = driver.press_on(:puppet, "aKneel\r3.5\r3\r1.2\r2.4\r9\r4\r12\rs")
  expect forms.values(driver.app.show(), :pose(3))
    == ["Kneel", "3.50", "3.00", "1.20", "2.40", "9", "4.0", "12.0"]
  expect screen.contains("Kneel (starts)") and last_line(screen) == "READY"
  expect driver.press("d").contains("The walk uses that pose.")
}

test "the first pose is marked as the usual one" {
  var driver = Driver(Show.new())
  expect driver.press_on(:puppet).contains("Upright (usual, starts)")
  screen = driver.press("{down}s")
  expect screen.contains("Upright (usual) ") and screen.contains("Bow (starts)")
  expect not driver.press_on(:crew).contains("usual")
}

test "the usual pose can't be deleted, whether or not the walk uses it" {
  show = Show { ..lane([], each("", "s 2 u")), first_pose: each(1, 0) }
  var driver = Driver(show)
  screen = driver.press_on(:puppet, "d")
  expect driver.app.show() == show
  expect last_line(screen) == "That's the usual pose, so edit it instead."
}

test "a new pose can't take another's name, in any capitals" {
  var driver = Driver(Show.new())
  screen = driver.press_on(:puppet, "a{each("bow", "Bow", " BOW ")}\r3.5\r3\r1\r1\r9\r4\r12\r")
  expect screen.contains("Another pose has that name.") and driver.app.show() == Show.new()

  // The form is still open, at the name.
  _ = driver.press("{clear}Kneel{"\r".repeat(8)}")
  expect driver.app.show().poses.last()?.name == "Kneel"
}

test "a team can't be renamed to another's name" {
  var driver = Driver(Show.new())
  screen = driver.press_on(:crew, "{down}\r{clear}REDS\r\r")
  expect screen.contains("Another team has that name.") and driver.app.show() == Show.new()
  _ = driver.press("{clear}Bow\r\r")
  expect driver.app.show().teams.map(team => "{team.name}") == ["Reds", "Bow"]
}

test "a pose can keep its own name, in any capitals" {
  var driver = Driver(Show.new())
  name = each("Bow", "BOW")
  _ = driver.press_on(:puppet, "{down}\r{clear}{name}{"\r".repeat(8)}")
  expect driver.app.form is none and driver.app.show().poses[1].name == name
}

test "a saved show with two Bows is ready once one is renamed" {
  var show = high_street([], "100")
  show.poses[2].name = "bow"
  var driver = Driver(show)
  expect last_line(driver.press("")) == "NOT READY (names repeated)"
  expect last_line(driver.press_on(:puppet, "{down}{down}\r{clear}Nod{"\r".repeat(8)}")) == "READY"
}

test "a handover goes to the team that has the most left" {
  var driver = Driver(lane([], ""))
  _ = driver.press_on(:crew, "aGreens\r500\r")
  expect driver.press_on(:rehearse, "c").contains("HAND OVER to Greens")
}

test "a handover passes over a later team that has less" {
  var driver = Driver(lane([], ""))
  _ = driver.press_on(:crew, "aGreens\r199\r")
  expect driver.press_on(:rehearse, "c").contains("HAND OVER to Blues")
}

test "another team can be the one that starts" {
  var driver = Driver(lane([], "2"))
  _ = driver.press_on(:crew, "{down}s")
  expect driver.press_on(:rehearse).contains("Blues walk 2 paces")
}

test "a team can be deleted once its handover is undone, and is brought back" {
  var driver = Driver(high_street([], ""))
  _ = driver.press("c")
  expect last_line(driver.press_on(:crew, "{down}d")) == "The walk uses that team."
  expect last_line(driver.press("ud")) == "Deleted that team. Press u to bring it back."
  expect driver.app.show().teams.map(team => "{team.name}") == ["Reds"]
  expect driver.press("u").contains("Blues") and driver.app.show() == high_street([], "")
}

test "a team that's alone can't hand over" {
  var driver = Driver(lane([], ""))
  _ = driver.press_on(:crew, "{down}d")
  expect driver.press_on(:rehearse, "c").contains("There's no other team")
}

test "a longer pace is checked against the same map" {
  screen = screen_on(:settings, lane([wire(8)], "8"), "\r{clear}1\r\r\r\r\r\r\r")
  expect screen.contains("NOT READY (8.00 m to go, 2 steps flagged)")
}

fn shown_start_time(screen: Str) -> Text {
  line = screen.lines().first_where(each => each.contains("Start time")) else panic("no field")
  "{line.replace("│", "").replace("Start time", "").trim()}"
}

test "the start time is blank at first, is shown back in full, and is cleared and undone" {
  var driver = Driver(high_street([], "100"))
  expect shown_start_time(driver.press_on(:settings)) == ""
  expect shown_start_time(driver.press(set_start_time("9:05"))) == "09:05:00"
  expect shown_start_time(driver.press(set_start_time(each("", " ")))) == ""
  expect shown_start_time(driver.press("u")) == "09:05:00"
  expect shown_start_time(driver.press("u")) == "" and driver.app.show() == high_street([], "100")
}

test "a start time that's refused keeps the form open there, and none of its fields is saved" {
  typed = each("24:00", "14:60", "14:30:60", "14:5", "14", "14.30", "2pm", "-1:00", "14:30:00.5")
  var driver = Driver(high_street([], "100"))
  screen = driver.press_on(:settings, "\r{clear}1{"\r".repeat(6)}{typed}\r")
  expect screen.contains("Enter 0:00 to 23:59:59, such as 14:30, or leave it blank.")
  expect driver.app.form is not none and driver.app.show() == high_street([], "100")

  // What's typed next goes in Start time.
  _ = driver.press("{clear}0:01\r")
  expect driver.app.show().settings == Settings { pace: 1, start_time: 60 }
}

// The sheet's words, but for its times. No name that's generated has a colon.
fn without_times(printed: Str) -> List<Text> {
  printed.words().filter(word => not word.has(':') or word.ends_with(":")).map(word => "{word}")
}

test "setting or clearing the start time changes no step, plan, warning or verdict" (seed: u64) {
  var rng = random.new(seed)
  town = samples.town(edit rng)
  var driver = Driver(Show { ..town, steps: samples.careless_walk(edit rng, town) })
  cursor = rng.below(driver.app.show().steps.size + 1)
  driver.app.editor.go_to(cursor)
  before = copy driver.app.editor.run
  _ = driver.press_on(:settings)
  for start in [samples.start_time(edit rng), none] {
    _ = driver.press(set_start_time(start.map(time => units.time_of_day_text(time)) else ""))
    after = driver.app.editor.run
    expect after.show == starting_at(start, before.show) and driver.app.editor.cursor == cursor
    expect planner.plan(after, cursor) == planner.plan(before, cursor)
    expect without_times(sheet.text(after)) == without_times(sheet.text(before))
  }
}

test "the selection follows an obstacle to its place along the street" {
  var driver = Driver(lane([wire(8)], ""))
  _ = driver.press_on(:map, "owire\r3\r0\r6\rd")
  expect driver.app.show() == lane([wire(8)], "")
}

test "d removes an obstacle that was just entered again, or edited into a repeat" {
  (key, first_room, second_room, first_limit, second_limit, verdict) = each(
    ("o", "9\r", "6\r", Limit.headroom(9), Limit.headroom(6), "NOT READY (5 steps flagged)"),
    ("g", "9\r", "3\r", Limit.gap(9), Limit.gap(3), "NOT READY (5 steps flagged)"),
    ("n", "", "", Limit.no_stopping, Limit.no_stopping, "READY"),
  )
  var driver = Driver(high_street([], "100"))
  _ = driver.press_on(
    :map,
    "{key}tram wire\r10\r0\r{first_room}{key}low cable\r50\r0\r{second_room}",
  )
  is_edited = each(false, true)
  _ = driver.press("{key}tram wire\r{if is_edited { 70 } else { 10 }}\r0\r{first_room}")
  if is_edited {
    _ = driver.press("\r\r{clear}10\r\r{if key == "n" { "" } else { "\r" }}")
  }

  _ = driver.press("d")
  expect driver.app.show().streets[0].obstacles == [
    Obstacle { name: "tram wire", at: 10, length: 0, limit: first_limit },
    Obstacle { name: "low cable", at: 50, length: 0, limit: second_limit },
  ]

  expect sheet.verdict(driver.app.editor.run) == verdict
}
