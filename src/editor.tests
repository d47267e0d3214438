import ./helpers { lane, steps, wire }
import ./show { Settings }

fn editor_at(cursor: Size, walk: Str) -> Editor {
  var editor = Editor(lane([wire(8)], walk))
  editor.go_to(cursor)
  editor
}

test "going forward replays the walk, adds paces to it, and stops at the end of the route" {
  var editor = editor_at(0, "2 b")
  while editor.forward() {}
  expect editor.run.show.steps == steps("2 b 18") and editor.cursor == 21
}

test "a step goes in at the cursor" {
  var editor = editor_at(5, "20")
  editor.insert(:change(1))
  expect editor.run.show.steps == steps("5 b 15") and editor.cursor == 6
}

test "erasing never moves a later cue" {
  var editor = editor_at(4, "2 r 2 b")
  for _ in 0..5 { editor.erase() }
  expect editor.run.show.steps == steps("4 b") and editor.cursor == 0
}

test "erasing at the end takes a pace back" {
  var editor = editor_at(3, "3")
  editor.erase()
  expect editor.run.show.steps == steps("2")
}

test "undo takes back a run of paces, or one other change" {
  var editor = editor_at(0, "")
  for step in steps("3 b 2") { editor.insert(step) }
  for expected in ["3 b", "3", ""] {
    expect editor.undo() and editor.run.show.steps == steps(expected)
  }

  expect not editor.undo()
}

test "undo brings back paces that were erased, and leaves those that were walked" {
  var editor = editor_at(0, "")
  for step in steps("10") { editor.insert(step) }
  editor.erase()
  editor.erase()
  expect editor.undo() and editor.run.show.steps == steps("10")
}

test "the cursor jumps between cues" {
  var editor = editor_at(2, "5 b 7")
  editor.next_cue()
  expect editor.cursor == 5
  editor.next_cue()
  expect editor.cursor == 6
  editor.previous_cue()
  editor.previous_cue()
  expect editor.cursor == 0
}

test "the search for a flag wraps around" {
  var editor = editor_at(each(0, 10), "6 b 6")
  expect editor.next_flag() and editor.cursor == 7
}

test "a wire that's measured again flags the walk that used to clear it" {
  var editor = editor_at(0, "5 b 7 u 8")
  expect editor.run.is_ready()
  editor.replace_show(lane([wire(8, :headroom(5.3))], "5 b 7 u 8"))
  expect not editor.run.is_ready() and editor.cues[2].flags == [:hazard(1)]
}

type Command = forward | back | go_home | rest | bow | erase | cut | widen_margin | undo

fn Editor.perform(edit self, command: Command) {
  match command {
    :forward => _ = @forward()
    :back => @back()
    :go_home => @go_to(0)
    :rest => @insert(:rest)
    :bow => @insert(:change(1))
    :erase => @erase()
    :cut => @replace_rest([])
    :widen_margin => {
      settings = Settings { ..@run.show.settings, margin: @run.show.settings.margin + 0.01 }
      @replace_show(Show { ..@run.show, settings })
    }
    :undo => _ = @undo()
  }
}

test "undo brings back at least what was just removed, or removes what was just added" (
  commands: [Command; 30],
) {
  var editor = editor_at(6, "3 b 2")
  for command in commands {
    before = editor.run.show.steps.size
    editor.perform(command)
    after = editor.run.show.steps.size
    if command is :undo or after == before { continue }
    var undone = copy editor
    expect undone.undo()
    restored = undone.run.show.steps.size
    expect if after < before { restored >= before } else { restored <= before }
  }
}

test "undo goes back through every change in turn, and takes a run of paces as one" (
  commands: [Command; 30],
) {
  var editor = editor_at(2, "3 b 2")
  var history = List<(Show, Size)>(), repeated: Command? = none
  for command in commands {
    (before, cursor) = (copy editor.run.show, editor.cursor)
    if command is :undo {
      expected = history.pop()
      expect editor.undo() == (expected is not none)
      expect (editor.run.show, editor.cursor) == (expected else (before, cursor))
      repeated = none
      continue
    }

    editor.perform(command)
    if editor.run.show == before { continue }
    is_pacing = command is :forward or (command is :erase and before.steps[cursor - 1] is :pace)
    if not (is_pacing and repeated == command) { history.push((before, cursor)) }
    repeated = if is_pacing { command } else { none }
  }
}
