import ./example
import ./helpers { crossing, high_street, staged, steps, waking, wire }
import ./show { Show }

fn picture(take show: Show, size: (Int, Int)) -> Text {
  run = Rehearsal(show)
  var frame = Frame.new(size)
  draw(edit frame, run, run.last_state(), false)
  frame.text()
}

fn row_of(walk: Str, wanted: Str) -> Int {
  lines =
    picture(Show { ..example.show(), steps: steps(walk) }, (78, 9)).lines().map(line => "{line}")
  lines.find_where(line => line.contains(wanted)) else panic("{wanted} isn't in the picture")
}

test "the head is above the tram wires until the puppet bows" {
  expect row_of("15", "(ö)") <= row_of("15", "▄▄▄")
  expect row_of("15 b", "(ö)") > row_of("15 b", "▄▄▄")
}

test "the puppet never hides a low wire or its label, and the label never hides its face" {
  height: Extent = each(0.5, 2, 4, 5.3, 6.2, 7.6)
  walk = "{each("", "b", "s")} {each(28..40)}"
  drawn = picture(high_street([wire(28, :headroom(height))], walk), (78, each(5, 7, 9, 20)))
  expect drawn.contains("▄") and drawn.contains("wire, {height} m high")
  expect drawn.contains("ö") or drawn.contains("(▄)")
}

test "a stretch is drawn on the road, with its name" {
  lines = picture(high_street([crossing()], "20"), (78, 9)).lines().map(line => "{line}")
  expect lines[6].contains("crossing, no stopping") and lines[7].count("╳") == 26
}

test "a scene is drawn with its name, even while the puppet stands on it" {
  drawn = picture(staged([waking()], each("20", "37", "38 b waking")), (78, 7))
  expect drawn.contains("★ Waking") and drawn.contains("(ö)")
}

test "any puppet can be drawn at any size" (shape: Shape, columns: u8, rows: u8) {
  var show = example.show()
  show.poses[0].shape = shape
  _ = picture(show, (columns, rows))
}
