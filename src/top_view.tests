import ./helpers { staged, stretch, waking, wire }

test "a route that goes east and then north is drawn that way" {
  var frame = Frame.new((11, 5))
  streets = [
    Street { name: "Quay", length: 18, width: 8, heading: :e, obstacles: [wire(8, :unmeasured)] },
    Street { name: "Lane", length: 12, width: 8, heading: :n },
  ]
  draw(edit frame, streets, 1)
  lines = frame.text().lines().map(line => "{line.trim()}")
  expect lines.first_where(line => not line.is_empty()) == "F"
  expect lines.any(line => line.starts_with("S░") and line.contains("?") and line.ends_with("█"))
}

test "a stretch is drawn along its length, under what's in it" {
  var frame = Frame.new((12, 3))
  obstacles = [wire(5), stretch("tunnel", 3, 4)]
  draw(edit frame, [Street { name: "Quay", length: 10, width: 8, obstacles }], none)
  expect frame.text().trim() == "S░░nnonn░░F"
}

test "a scene is drawn at its place" {
  var frame = Frame.new((10, 3))
  draw(edit frame, staged([waking()], "").streets, none)
  expect frame.text().trim() == "S░░★░░░░F"
}

test "any route can be drawn at any size" (streets: List<Street>, columns: u8, rows: u8) {
  var frame = Frame.new((columns, rows))
  draw(edit frame, streets, 0)
}
