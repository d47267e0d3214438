import ./helpers { lane, steps, wire }

fn editor_at(cursor: Size, walk: Str) -> Editor {
  var editor = Editor(lane([wire(8)], walk))
  editor.go_to(cursor)
  editor
}

test "going forward replays the walk, adds paces to it, and stops at the end of the route" {
  var editor = editor_at(0, "2 b")
  while editor.forward() {}
  expect editor.run.show.steps == steps("2 b 18") and editor.cursor == 21
}

test "a step goes in at the cursor" {
  var editor = editor_at(5, "20")
  editor.insert(:change(1))
  expect editor.run.show.steps == steps("5 b 15") and editor.cursor == 6
}

test "erasing never moves a later cue" {
  var editor = editor_at(4, "2 r 2 b")
  for _ in 0..5 { editor.erase() }
  expect editor.run.show.steps == steps("4 b") and editor.cursor == 0
}

test "erasing at the end takes a pace back" {
  var editor = editor_at(3, "3")
  editor.erase()
  expect editor.run.show.steps == steps("2")
}

test "undo takes back a run of paces, or one other change" {
  var editor = editor_at(0, "")
  for step in steps("3 b 2") { editor.insert(step) }
  for expected in ["3 b", "3", ""] {
    expect editor.undo() and editor.run.show.steps == steps(expected)
  }

  expect not editor.undo()
}

test "the cursor jumps between cues" {
  var editor = editor_at(2, "5 b 7")
  editor.next_cue()
  expect editor.cursor == 5
  editor.next_cue()
  expect editor.cursor == 6
  editor.previous_cue()
  editor.previous_cue()
  expect editor.cursor == 0
}

test "the search for a flag wraps around" {
  var editor = editor_at(each(0, 10), "6 b 6")
  expect editor.next_flag() and editor.cursor == 7
}

test "a wire that's measured again flags the walk that used to clear it" {
  var editor = editor_at(0, "5 b 7 u 8")
  expect editor.run.is_ready()
  editor.replace_show(lane([wire(8, :headroom(5.3))], "5 b 7 u 8"))
  expect not editor.run.is_ready() and editor.cues[2].flags == [:hazard(1)]
}
