import sim
import system { FakeDisk }
import ./helpers { lane, wire }

with Fs, Disk, FileInfo, FileControl = FakeDisk.new()

test "any show reads back as it was saved" (show: Show) {
  expect json.decode_saved<Show>(encode(show)) == show
}

test "a file that breaks the show's rules is refused" {
  io.make_folders("parade")
  valid = json.encode(lane([wire(8)], "b blues"))
  (before, after) = each(
    (`"change":1`, `"change":3`),
    (`"hand_over":1`, `"hand_over":2`),
    (`"at":8.00`, `"at":17.00`),
    (`"margin":0.25`, `"margin":0.00`),
    (`"Lane"`, `"La\nne"`),
    (`"obstacles"`, `"obstacle"`),
  )
  io.save("parade/show.json", valid.replace(before, after))
  expect load("parade") fails json.Error { .. }
}

test "whatever goes wrong in a save, a whole show is left, and no sheet but its own" {
  first = lane([wire(8)], "5 b 7 u 8")
  second = lane([wire(8, :headroom(5))], "5 b 7 u 8")
  io.make_folders("parade")
  save("parade", Rehearsal(first))
  simulate(() => sim.with_crashes(() => {
    save("parade", Rehearsal(second)) catch _ {}
  }))

  Disk.restart(Sim.below(9))
  found = load("parade") else panic("the show was lost")
  expect found == first or found == second
  if io.exists("parade/cue-sheet.txt") {
    expect io.read_text("parade/cue-sheet.txt") == sheet.text(Rehearsal(found))
  }
}
