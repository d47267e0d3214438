import ./helpers { crossing, flagged, lane, staged, waking, wire }
import ./route { Scene }

test "times add up from paces, changes and rests" {
  last = Rehearsal(lane([], "4 b 3 r u 1")).last_state()
  expect last.time == 59  // 4 * 1.5 + 8 + 3 * 2.5 + 30 + 6 + 1.5
  expect last.position == 6.4 and last.paces == 8
}

test "walking upright into a wire flags every pace that's near it" {
  expect flagged(lane([wire(8)], "20")) == [8, 9, 10, 11]
}

test "a bow that begins and ends clear of the wire isn't flagged" {
  expect flagged(lane([wire(8)], "5 b 7 u 8")).is_empty()
}

test "a bow that begins too late is flagged, though the puppet could stand there in either pose" {
  expect flagged(lane([wire(8)], "6 b 6 u 8")) == [6]
}

test "rising too early is flagged" { expect flagged(lane([wire(8)], "5 b 6 u")) == [12] }

test "every step under an unmeasured wire is flagged, even a rest in a bow" {
  expect flagged(lane([wire(8, :unmeasured)], "b 6 r")) == [6, 7]
}

test "a pace from the end of the route is flagged" {
  expect Rehearsal(lane([], "21")).flags[19..] == [[], [:past_end]]
}

fn fatigue(walk: Str) -> List<Int> { Rehearsal(lane([], walk)).last_state().fatigue }

test "paces and changes tire the team that's carrying" {
  expect fatigue("10") == [20, 0]
  expect fatigue("b 10 u") == [72, 0]
}

test "a team recovers while it rests or is relieved, but never past fresh" {
  expect fatigue("b 10 r") == [26, 0]
  expect fatigue("b 10 r r 1") == [6, 0]
  expect fatigue("10 blues 4") == [16, 8]
}

test "a handover takes time" { expect Rehearsal(lane([], "blues")).last_state().time == 20 }

test "steps are flagged for as long as an overtired team is carrying" {
  // Ten paces use up exactly what the Reds have.
  var show = lane([], "12 blues 1 reds r")
  show.teams[0].stamina = 20
  expect flagged(show) == [10, 11, 14]
}

test "a scene tires its carriers, and the others regain a rest's worth for each whole rest's time" {
  (time, reds) = each((Seconds.units(599), 204), (Seconds.units(600), 240))
  show = staged([Scene { ..waking(), time }], "38 blues b waking")
  last = Rehearsal(show).last_state()
  expect last.strength(1, show) == 174 and last.strength(0, show) == reds
}

test "a scene is checked like a rest, and can overtire its carriers" {
  obstacle = each(wire(30, :headroom(5)), wire(30, :unmeasured), crossing())
  expect Rehearsal(staged([waking()], "b 38 r waking", [obstacle])).flags[39..]
    == [[:hazard(1)], [:hazard(1)]]
  expect flagged(staged([Scene { ..waking(), effort: 158 }], "38 b waking")).is_empty()
  expect flagged(staged([Scene { ..waking(), effort: 159 }], "38 b waking")) == [39]
}

test "a scene is due at the first pace at or past its place" {
  (at, due) = each(
    (Meters.units(0), 0),
    (Meters.units(1), 1),
    (Meters.units(3040), 38),
    (Meters.units(3041), 39),
  )
  for paces in 0..41 {
    show = staged([Scene { ..waking(), at }], "{paces} b waking")
    expect Rehearsal(show).flags.last() == if paces == due { [] } else { [:wrong_place] }
  }
}
