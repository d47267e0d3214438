import ./helpers { lane, wire }

// The indexes of the steps that are flagged.
fn flagged(show: Show) -> List<Int> {
  var found = List<Int>()
  for index, flags in Rehearsal(show).flags {
    if not flags.is_empty() { found.push(index) }
  }

  found
}

test "times add up from paces, changes and rests" {
  last = Rehearsal(lane([], "4 b 3 r u 1")).last_state()
  expect last.time == 59  // 4 * 1.5 + 8 + 3 * 2.5 + 30 + 6 + 1.5
  expect last.position == 6.4 and last.paces == 8
}

test "walking upright into a wire flags every pace that's near it" {
  expect flagged(lane([wire(8)], "20")) == [8, 9, 10, 11]
}

test "a bow that begins and ends clear of the wire isn't flagged" {
  expect flagged(lane([wire(8)], "5 b 7 u 8")).is_empty()
}

test "a bow that begins too late is flagged, though the puppet could stand there in either pose" {
  expect flagged(lane([wire(8)], "6 b 6 u 8")) == [6]
}

test "rising too early is flagged" { expect flagged(lane([wire(8)], "5 b 6 u")) == [12] }

test "every step under an unmeasured wire is flagged, even a rest in a bow" {
  expect flagged(lane([wire(8, :unmeasured)], "b 6 r")) == [6, 7]
}

test "a pace from the end of the route is flagged" {
  expect Rehearsal(lane([], "21")).flags[19..] == [[], [:past_end]]
}

fn fatigue(walk: Str) -> List<Int> { Rehearsal(lane([], walk)).last_state().fatigue }

test "paces and changes tire the team that's carrying" {
  expect fatigue("10") == [20, 0]
  expect fatigue("b 10 u") == [72, 0]
}

test "a team recovers while it rests or is relieved, but never past fresh" {
  expect fatigue("b 10 r") == [26, 0]
  expect fatigue("b 10 r r 1") == [6, 0]
  expect fatigue("10 blues 4") == [16, 8]
}

test "a handover takes time" { expect Rehearsal(lane([], "blues")).last_state().time == 20 }

test "steps are flagged for as long as an overtired team is carrying" {
  // Ten paces use up exactly what the Reds have.
  var show = lane([], "12 blues 1 reds r")
  show.teams[0].stamina = 20
  expect flagged(show) == [10, 11, 14]
}
