// A show as the rows that the director sees, and what a form should do to them. It calls none of
// the forms' code, so keep it that way.
import ./app { Page }
import ./driver { Driver, clear, down, escape, home }
import ./show { Show }
import ./units { Meters }

pub table Kind | page: Page | add_key: Str {
  street       | :map       | "s"
  overhead     | :map       | "o"
  gap          | :map       | "g"
  stretch      | :map       | "n"
  scene        | :map       | "p"
  pose         | :puppet    | "a"
  team         | :crew      | "a"
  settings     | :settings  | ""
}

// `cells` are in the order of the form's fields.
pub data Row { kind: Kind, cells: List<Text> }

// A field's label, and some things to type there. These obstacles end within 9 m, and these streets
// are long enough for the example's, so no mix of them is refused.
pub data Question { label: Text, answers: List<Text> }

fn ask(label: Str, answers: [Str]) -> Question {
  Question { label, answers: answers.map(answer => "{answer}") }
}

pub fn questions(kind: Kind, show: Show) -> List<Question> {
  name = ask("Name", ["Pont Neuf", "é"])
  at = ask("Starts at (m)", ["0.00", "5.01", "7.25"])
  length = ask("Goes on for (m)", ["0.00", "1.50"])
  width = ask("Width (m)", ["0.01", "3.00", "9999.99"])
  poses = show.poses.map(pose => "{pose.name}")
  match kind {
    :street => [
      name,
      ask("Length (m)", ["59.99", "10000.00"]),
      width,
      ask("Heading", ["N", "NE", "E", "SE", "S", "SW", "W", "NW"]),
    ]
    :overhead => [name, at, length, ask("Height (m)", ["", "0.01", "9999.99"])]
    :gap => [name, at, length, width]
    :stretch => [name, at, length]
    :scene => [
      name,
      ask("Place (m)", ["0.00", "5.01", "9.00"]),
      Question {
        label: "Pose",
        answers: poses.filter(pose => poses.count(each => each == pose) == 1),
      },
      ask("Time (s)", ["0.1", "3600.0"]),
      ask("Effort", ["0", "1000000"]),
    ]
    :pose => [
      name,
      ask("Height (m)", ["0.02", "10000.00"]),
      width,
      ask("Reach ahead (m)", ["0.00", "6.01"]),
      ask("Reach behind (m)", ["0.00", "7.02"]),
      ask("Effort per pace", ["0", "100"]),
      ask("Time per pace (s)", ["0.1", "3599.9"]),
      ask("Time to get into it (s)", ["0.2", "3600.0"]),
    ]
    :team => [name, ask("Stamina", ["1", "1000000"])]
    :settings => [
      ask("Length of a pace (m)", ["0.01", "10000.00"]),
      ask("Safety margin (m)", ["0.02", "9999.99"]),
      ask("Time for a rest (s)", ["0.1", "3599.9"]),
      ask("Effort regained per rest", ["1", "1000000"]),
      ask("Time for a handover (s)", ["0.2", "3600.0"]),
      ask("Regained per pace off duty", ["0", "100"]),
      ask("Start time", ["00:00:00", "09:05:07", "", "23:59:59"]),
    ]
  }
}

// Every row of every page, in order.
pub fn rows(show: Show) -> List<Row> {
  var found = List<Row>()
  for street in show.streets {
    heading = street.heading.name.upper_ascii()
    found.push(Row {
      kind: :street,
      cells: [street.name, "{street.length}", "{street.width}", heading],
    })

    first = found.size
    for obstacle in street.obstacles {
      place: List<Text> = [obstacle.name, "{obstacle.at}", "{obstacle.length}"]
      found.push(match obstacle.limit {
        :headroom(height) => Row { kind: :overhead, cells: place + ["{height}"] }
        :unmeasured => Row { kind: :overhead, cells: place + [""] }
        :gap(width) => Row { kind: :gap, cells: place + ["{width}"] }
        :no_stopping => Row { kind: :stretch, cells: place }
      })
    }

    // A scene is listed before the first obstacle that's further along.
    for scene in street.scenes.sorted_by(each => each.at) {
      further = found[first..].find_where(row => start(row) > scene.at) else found.size - first
      pose = show.poses[scene.pose].name
      cells: List<Text> = [scene.name, "{scene.at}", pose, "{scene.time}", "{scene.effort}"]
      found.insert(first + further, Row { kind: :scene, cells })
    }
  }

  for pose in show.poses {
    shape = pose.shape
    size: List<Text> = ["{shape.height}", "{shape.width}", "{shape.ahead}", "{shape.behind}"]
    cost: List<Text> = ["{pose.effort}", "{pose.pace_time}", "{pose.change_time}"]
    found.push(Row { kind: :pose, cells: ["{pose.name}"] + size + cost })
  }

  for team in show.teams {
    found.push(Row { kind: :team, cells: [team.name, "{team.stamina}"] })
  }

  settings = show.settings
  found.push(Row {
    kind: :settings,
    cells: [
      "{settings.pace}",
      "{settings.margin}",
      "{settings.rest_time}",
      "{settings.rest_recovery}",
      "{settings.handover_time}",
      "{settings.relief_recovery}",
      start_time(show),
    ],
  })

  found
}

fn start_time(show: Show) -> Text {
  seconds = show.settings.start_time else return ""
  [seconds / 3600, seconds % 3600 / 60, seconds % 60]
    .map(part => "{part / 10}{part % 10}")
    .join(":")
}

fn Row.is_on_street(self) -> Bool { @kind is :overhead | :gap | :stretch | :scene }

// Puts what's on each street in order along it. At one place, obstacles come before scenes, and
// scenes go by their cells.
fn in_order(take all: List<Row>) -> List<Row> {
  for last in 1..all.size {
    for at in reverse 1..=last {
      if not (all[at].is_on_street() and all[at - 1].is_on_street()) { break }
      if rank(all[at - 1]) > rank(all[at]) { all.swap(at - 1, at) }
    }
  }

  all
}

fn rank(row: Row) -> (Meters, List<Text>) {
  (start(row), if row.kind is :scene { row.cells } else { [] })
}

fn start(obstacle: Row) -> Meters { Meters.read(obstacle.cells[1]) else panic("it's a distance") }

fn select(edit driver: Driver, selected: Size) {
  all = rows(driver.app.show())
  page = all[selected].kind.page
  above = all[..selected].count(row => row.kind.page == page)
  _ = driver.press_on(page, "{home}{down.repeat(above)}")
}

// Types into just the fields that are to change, saves the form, and checks the whole show and
// the selection.
fn expect_saved(edit driver: Driver, from: [Text], wanted: Row, expected: [Row]) {
  before = copy driver.app.show()
  form = driver.app.form else panic("no form opened")
  expect form.fields.map(field => field.label)
    == questions(wanted.kind, before).map(each => each.label)
  var keys = ""
  for field, cell in wanted.cells {
    keys.add(if from.get(field) == cell { "\r" } else { "{clear}{cell}\r" })
  }

  _ = driver.press(keys)
  after = driver.app.editor.run.show
  expect driver.app.form is none and in_order(rows(after)) == in_order(expected)
  expect (after.steps, after.first_pose, after.first_team)
    == (before.steps, before.first_pose, before.first_team)
  expect_selected(edit driver, wanted)
}

// Enter should open the row. If it's on a street, d should delete it too, which is then undone.
fn expect_selected(edit driver: Driver, wanted: Row) {
  _ = driver.press("\r")
  expect driver.app.form?.fields.map(field => field.value) == wanted.cells
  _ = driver.press(escape)
  if not wanted.is_on_street() { return }

  before = rows(driver.app.show())
  _ = driver.press("d")
  after = rows(driver.app.show())
  expect after.size == before.size - 1
  expect after.count(row => row == wanted) == before.count(row => row == wanted) - 1
  _ = driver.press("u")
}

// Edits a row by its keys. It should then have these cells, and no other row should change, but
// that a scene shows its pose's new name.
pub fn expect_edit(edit driver: Driver, selected: Size, cells: [Text]) {
  before = rows(driver.app.show())
  var expected = copy before
  expected[selected].cells = cells
  if before[selected].kind is :pose {
    renamed = before[..selected].count(row => row.kind is :pose)
    scenes = driver.app.show().streets.flat_map(street => street.scenes.sorted_by(each => each.at))
    var listed = 0
    for edit row in expected {
      if row.kind is not :scene { continue }
      if scenes[listed].pose == renamed { row.cells[2] = cells[0] }
      listed += 1
    }
  }

  select(edit driver, selected)
  _ = driver.press("\r")
  expect_saved(edit driver, before[selected].cells, expected[selected], expected)
}

// Edits a row by its keys. The form should refuse these cells, and the show be as it was.
pub fn expect_refusal(edit driver: Driver, selected: Size, cells: [Text], error: Str) {
  before = copy driver.app.show()
  select(edit driver, selected)
  _ = driver.press("\r{cells.map(cell => "{clear}{cell}\r").join("")}")
  expect driver.app.form?.error == error
  _ = driver.press(escape)
  expect driver.app.form is none and driver.app.show() == before
}

// Adds a row by its keys, from a row of the same page. An obstacle or a scene goes on the selected
// street, a street after it, and a pose or a team last.
pub fn expect_addition(edit driver: Driver, selected: Size, added: Row) {
  var expected = rows(driver.app.show()), at = selected + 1
  while expected[at].is_on_street()
      or (added.kind is :pose | :team and expected[at].kind == added.kind) {
    at += 1
  }

  expected.insert(at, added)
  select(edit driver, selected)
  _ = driver.press(added.kind.add_key)
  expect_saved(edit driver, [], added, expected)
}
