import ./helpers { lane, wire }
import ./route { Street }

test "paces and rests are grouped, and each change has a cue of its own" {
  cues = list(Rehearsal(lane([], "4 b s r r 2")))
  expect cues.map(cue => (cue.first, cue.end)) == [(0, 4), (4, 5), (5, 6), (6, 8), (8, 10)]
  expect cues.map(cue => "{cue.to}") == ["6.0", "14.0", "19.0", "79.0", "83.4"]
}

test "a new street starts a new cue" {
  var show = lane([], "25")
  show.streets.push(Street { name: "Square", length: 10, width: 30 })
  expect list(Rehearsal(show)).map(cue => cue.end) == [20, 25]
}

test "a wire that's hit on four paces is one flag on their cue" {
  expect list(Rehearsal(lane([wire(8)], "20"))).map(cue => cue.flags) == [[:hazard(1)]]
}

test "an empty walk has no cues" { expect list(Rehearsal(lane([], ""))).is_empty() }
