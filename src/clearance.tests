const upright = Shape { height: 8, width: 4, ahead: 1, behind: 1 }
const bow = Shape { height: 5, width: 4, ahead: 3, behind: 0.5 }

// The hazard is at 10 m and has no thickness. The margin is 0.25 m.
fn is_flagged(shape: Shape, from: Meters, to: Meters, limit: Limit) -> Bool {
  hazard = Hazard { name: "wire", start: 10, end: 10, limit }
  Sweep { shape, from, to }.is_flagged_by(hazard, 0.25)
}

test "the margin is kept overhead, to the centimeter" {
  expect not is_flagged(upright, 10, 10, :headroom(8.25))
  expect is_flagged(upright, 10, 10, :headroom(8.24))
}

test "the margin is kept on both sides" {
  expect not is_flagged(upright, 10, 10, :gap(4.5))
  expect is_flagged(upright, 10, 10, :gap(4.49))
}

test "the margin is kept ahead and behind" {
  expect not is_flagged(upright, 8, 8.75, :headroom(6))
  expect is_flagged(upright, 8, 8.76, :headroom(6))
  expect is_flagged(upright, 11.24, 12, :headroom(6))
  expect not is_flagged(upright, 11.25, 12, :headroom(6))
}

test "a diagonal is rounded up, unless it's exact" {
  expect Shape { height: 1, width: 3, ahead: 1, behind: 3 }.diagonal() == 5
  expect Shape { height: 1, width: 0.01, ahead: 5, behind: 0 }.diagonal() == 5.01
  expect Shape { height: 1, width: 10_000, ahead: 10_000, behind: 10_000 }.diagonal() == 22_360.68
}

test "a long pace can't step over a wire" { expect is_flagged(upright, 5, 15, :headroom(6)) }

test "a change can hit a wire that both of its poses clear" {
  expect not is_flagged(each(upright, bow), 8, 8, :headroom(6))
  expect is_flagged(larger(upright, bow), 8, 8, :headroom(6))
}

test "no shape is low enough for an unmeasured wire" (shape: Shape) {
  expect is_flagged(shape, 10, 10, :unmeasured)
}
