import random
import ./driver { Driver, down, screen_after }
import ./example
import ./helpers { lane, wire }
import ./samples
import ./sheet

const clear = "\x15"
const escape = "\x1b"

test "a map is entered from nothing" {
  var driver = Driver(Show.new())
  screen = driver.press("\tsLane\r16\r8\re\rowire\r8\r0\r6\rowire\r12\r0\r\rgwire\r14\r0\r3\r")
  expect driver.app.show() == lane([wire(8), wire(12, :unmeasured), wire(14, :gap(3))], "")
  expect screen.contains("Map: 16.00 m") and screen.contains("UNMEASURED")
}

test "a mistake keeps the form open, at the field to correct" {
  var driver = Driver(Show.new())
  expect driver.press("\tsLane\rlong\r8\re\r").contains("Enter 0.01 to 10000 meters")
  _ = driver.press("{clear}16\r\r\r")
  expect driver.app.show() == lane([], "") and driver.app.form is none
}

test "keys that are typed into a form aren't commands, and Esc throws them away" {
  var driver = Driver(lane([], "3"))
  _ = driver.press("\t\rquds\t1")
  _ = driver.press(escape)
  expect driver.app.show() == lane([], "3") and driver.app.form is none
  expect driver.app.page == :map and not driver.session.has_quit()
}

test "measuring the last wire makes the walk ready" {
  screen = screen_after(lane([wire(8, :unmeasured)], "20"), "\t{down}\r\r\r\r9\r")
  expect screen.lines().last()?.trim() == "READY"
}

test "a street moves with its obstacles" {
  var driver = Driver(example.show())
  _ = driver.press("\t[]]")
  streets = example.show().streets
  expect driver.app.show().streets == [streets[1], streets[2], streets[0], streets[3]]
}

test "a deleted street can be brought back" {
  var driver = Driver(lane([wire(8)], "3"))
  expect not driver.press("\td").contains("Lane")
  expect driver.press("do").contains("Add a street first.")
  _ = driver.press("u")
  expect driver.app.show() == lane([wire(8)], "3")
}

fn map_rows(show: Show) -> List<List<Text>> {
  forms.map_items(show).map(item => forms.values(show, item))
}

test "d deletes the chosen row of the map, with a street's obstacles, and no other" (seed: u64) {
  var rng = random.new(seed)
  town = samples.town(edit rng)
  rows = map_rows(town)
  for row, item in forms.map_items(town) {
    var driver = Driver(town)
    _ = driver.press("\t{down.repeat(row)}d")
    count = if item is :street(index) { 1 + town.streets[index].obstacles.size } else { 1 }
    expect map_rows(driver.app.show()) == rows[..row] + rows[row + count..]
  }
}

test "deleting any pose or team leaves the sheet as it was, word for word" (seed: u64) {
  var rng = random.new(seed)
  town = samples.town(edit rng)
  var driver = Driver(Show { ..town, steps: samples.careless_walk(edit rng, town).first_items(12) })
  before = sheet.text(driver.app.editor.run)
  _ = driver.press("{"\t".repeat(each(2, 3))}{down.repeat(each(0..3))}d")
  expect sheet.text(driver.app.editor.run) == before
}

test "a new pose can be the one that the walk starts in" {
  var driver = Driver(lane([wire(0, :headroom(4))], "20"))
  screen = driver.press("\t\taKneel\r3.5\r3\r1.2\r2.4\r9\r4\r12\rs")
  expect forms.values(driver.app.show(), :pose(3))
    == ["Kneel", "3.50", "3.00", "1.20", "2.40", "9", "4.0", "12.0"]
  expect screen.contains("Kneel (starts)") and screen.lines().last()?.trim() == "READY"
  expect driver.press("d").contains("The walk uses that pose.")
}

test "the first pose is marked as the usual one" {
  var driver = Driver(Show.new())
  expect driver.press("\t\t").contains("Upright (usual, starts)")
  screen = driver.press("{down}s")
  expect screen.contains("Upright (usual) ") and screen.contains("Bow (starts)")
  expect not driver.press("\t").contains("usual")
}

test "the usual pose can't be deleted, whether or not the walk uses it" {
  show = Show { ..lane([], each("", "s 2 u")), first_pose: each(1, 0) }
  var driver = Driver(show)
  screen = driver.press("\t\td")
  expect driver.app.show() == show
  expect screen.lines().last()?.trim() == "That's the usual pose, so edit it instead."
}

test "a new pose can't take another's name, in any capitals" {
  var driver = Driver(Show.new())
  screen = driver.press("\t\ta{each("bow", "Bow", " BOW ")}\r3.5\r3\r1\r1\r9\r4\r12\r")
  expect screen.contains("Another pose has that name.") and driver.app.show() == Show.new()

  // The form is still open, at the name.
  _ = driver.press("{clear}Kneel{"\r".repeat(8)}")
  expect driver.app.show().poses.last()?.name == "Kneel"
}

test "a team can't be renamed to another's name" {
  var driver = Driver(Show.new())
  screen = driver.press("\t\t\t{down}\r{clear}REDS\r\r")
  expect screen.contains("Another team has that name.") and driver.app.show() == Show.new()
  _ = driver.press("{clear}Bow\r\r")
  expect driver.app.show().teams.map(team => "{team.name}") == ["Reds", "Bow"]
}

test "a pose can keep its own name, in any capitals" {
  var driver = Driver(Show.new())
  name = each("Bow", "BOW")
  _ = driver.press("\t\t{down}\r{clear}{name}{"\r".repeat(8)}")
  expect driver.app.form is none and driver.app.show().poses[1].name == name
}

test "a handover goes to the team that has the most left" {
  screen = screen_after(lane([], ""), "\t\t\taGreens\r500\r\t\t\tc")
  expect screen.contains("HAND OVER to Greens")
}

test "a handover passes over a later team that has less" {
  screen = screen_after(lane([], ""), "\t\t\taGreens\r199\r\t\t\tc")
  expect screen.contains("HAND OVER to Blues")
}

test "another team can be the one that starts" {
  expect screen_after(lane([], "2"), "\t\t\t{down}s\t\t\t").contains("Blues walk 2 paces")
}

test "a team that's alone can't hand over" {
  expect screen_after(lane([], ""), "\t\t\t{down}d\t\t\tc").contains("There's no other team")
}

test "a longer pace is checked against the same map" {
  screen = screen_after(lane([wire(8)], "8"), "\t\t\t\t\r{clear}1\r\r\r\r\r\r")
  expect screen.contains("NOT READY (8.00 m to go, 2 steps flagged)")
}

test "the selection follows an obstacle to its place along the street" {
  var driver = Driver(lane([wire(8)], ""))
  _ = driver.press("\towire\r3\r0\r6\rd")
  expect driver.app.show() == lane([wire(8)], "")
}
