import ./helpers { lane, wire }
import ./route { Obstacle }
import ./units { Meters }

const upright = 0
const bow = 1

fn advice_after(take obstacles: List<Obstacle>, walk: Str, pose: Size) -> Advice {
  run = Rehearsal(lane(obstacles, walk))
  for_pose(run, run.last_state(), pose)
}

test "it counts down to the last place for a bow" {
  expect advice_after([wire(8)], "", bow) == :begin_by(5)
  expect advice_after([wire(8)], "5", bow) == :begin_by(0)
  expect advice_after([wire(8)], "6", bow) == :too_late
}

test "it says when there's room to rise again" {
  expect advice_after([wire(8)], "5 b 6", upright) == :no_room
  expect advice_after([wire(8)], "5 b 7", upright) == :has_room
}

test "it doesn't invite a bow while the puppet is still in a gap" {
  expect advice_after([wire(4, :gap(3)), wire(14)], "s 5", bow) == :begin_later(7)
}

test "it doesn't invite a bow that would walk into a gap on the way to the wire" {
  // There's no room to bow between the gap and the wire, so a bow is no help.
  expect advice_after([wire(9, :gap(3)), wire(12)], "s", bow) == :has_room

  // Here there is, but only once the gap has been passed.
  expect advice_after([wire(5, :gap(3)), wire(14)], "s", bow) == :begin_later(12)
}

test "it doesn't invite a bow that's too wide for the arch" {
  expect advice_after([wire(8), wire(8, :gap(3))], "", bow) == :has_room
}

test "it doesn't say to go back where that wouldn't help" {
  expect advice_after([wire(2)], "", bow) == :no_room
  expect advice_after([wire(9, :gap(3)), wire(12)], "s 11", bow) == :no_room
}

test "an unmeasured wire doesn't hide the low one behind it" {
  expect advice_after([wire(8), wire(3, :unmeasured)], "", bow) == :begin_by(5)
}

type Centimeters = Int where 0 <= it <= 1600

test "a bow on the advised pace is clear, and one pace later it isn't" (at: Centimeters) {
  obstacles: List<Obstacle> = [wire(Meters.units(at))]
  last = match advice_after(obstacles, "", bow) {
    :begin_by(paces) => paces
    :too_late => -1
    :begin_later(_) | :has_room | :no_room => panic("a bow clears that wire")
  }

  if last >= 0 {
    expect Rehearsal(lane(obstacles, "{last} b {20 - last}")).is_ready()
  }

  expect not Rehearsal(lane(obstacles, "{last + 1} b {19 - last}")).is_ready()
}
