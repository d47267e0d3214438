// These tests run the real main on a simulated machine, so waiting takes no time.
import sim
import system { FakeDisk }
import tasks
import extra/tui
import server/scenarios {
  HostProcess, becomes_true, main_host, read_file, run_command, start_command, write_file,
}
import ./driver { Driver, backspace, commands, ctrl_c, set_start_time, shift_tab, tab, turn }
import ./helpers { at_time, finale, high_street, lane, staged, starting_at, waking, wire }
import ./rehearsal { Rehearsal }
import ./sheet

fn screen(running: HostProcess) -> Text {
  var pane = tui.Pane.new(80, 24, 0)
  _ = pane.push(running.terminal_output().bytes)
  pane.frame(0).text()
}

// Types the keys, and waits for the screen to show the text.
fn press(running: HostProcess, keys: Str, expected: Str) {
  running.type_text(keys)
  expect becomes_true(2s, () => screen(running).contains(expected))
}

fn start(arguments: Str) -> HostProcess { start_command(arguments, has_terminal: true) }

fn quit(running: HostProcess) -> Int? {
  running.type_text("q")
  running.wait_for_exit(2s)
}

fn files_in(folder: Str) -> (Text?, Text?) {
  (read_file("{folder}/show.json"), read_file("{folder}/cue-sheet.txt"))
}

fn files_of(show: Show) -> (Text?, Text?) { (storage.encode(show), sheet.text(Rehearsal(show))) }

fn expect_saved(show: Show) { expect files_in("parade") == files_of(show) }

// Leaves the folder with no sheet, so that one only appears if the program saves.
fn write_show(show: Show) { write_file("parade/show.json", storage.encode(show)) }

fn saved_sheet() -> Text {
  read_file("parade/cue-sheet.txt") else panic("there's no sheet")
}

test "README.md's first steps lead from an empty folder to the sheet that it shows" with scenarios {
  scenarios.run(main, autostart: false, () => {
    running = start("parade")
    press(running, "{tab}sHigh Street\r80\r9\rE\r", "Map: 80.00 m")
    press(running, "owire\r20\r0\r6\r", "6.00 m high")
    press(running, "{shift_tab}a", "Planned to the end")
    press(running, shift_tab, "CUE SHEET: READY")
    expect quit(running) == 0
    expect saved_sheet() == """
      CUE SHEET: READY
      80.00 m in paces of 0.80 m, keeping 0.25 m clear.
      Paces 2:37.0 + changes 0:14.0 + handovers 0:00.0 + rests 0:00.0 = 2:51.0

      Cue    From      To  Pace  Where                What
        1  0:00.0  0:30.0     0  High Street 0.00 m   Reds walk 20 paces, Upright
        2  0:30.0  0:38.0    20  High Street 16.00 m  BEGIN Bow
        3  0:38.0  0:55.5    20  High Street 16.00 m  Reds walk 7 paces, Bow
        4  0:55.5  1:01.5    27  High Street 21.60 m  END Bow, back to Upright
        5  1:01.5  2:51.0    27  High Street 21.60 m  Reds walk 73 paces, Upright
           2:51.0           100  High Street 80.00 m  Finish, Upright

      """
  })
}

test "the walk is saved however the program is ended, and carries on" with scenarios {
  scenarios.run(main, autostart: false, () => {
    first = start("parade --example")
    press(first, "  ", "pace 2")
    match each("quit", "Ctrl-C", "SIGTERM") {
      "quit" => {
        first.type_text(" ")
        expect quit(first) == 0
      }
      "Ctrl-C" => {
        first.type_text(" {ctrl_c}")
        expect first.wait_for_exit(2s) == 130
      }
      else => {
        press(first, " ", "pace 3")
        first.signal(:term)
        expect first.wait_for_exit(6s) == 143
      }
    }

    expect saved_sheet().contains("Reds walk 3 paces")
    press(start("parade"), " ", "Quay Road 3.20 m")
  })
}

test "work is saved as it goes, so a kill doesn't lose it" with scenarios {
  scenarios.run(main, autostart: false, () => {
    first = start("parade --example")
    press(first, "  2", "BEGIN Bow")
    _ = tasks.sleep(1s)
    first.signal(:kill)
    _ = first.wait_for_exit(1s)
    expect saved_sheet().contains("BEGIN Bow")
    press(start("parade"), "", "Cue 2 of 2: BEGIN Bow")
  })
}

test "scenes are entered and planned, and are the same after quitting and opening the show again"
    with scenarios {
  scenarios.run(main, autostart: false, () => {
    first = start("parade")
    press(first, "{turn(:rehearse, :map)}sHigh Street\r80\r9\re\r", "Map: 80.00 m")
    press(first, "pWaking\r30\rBow\r100\r20\rpFinale\r80\rSideways\r60\r0\r", "2 scenes not played")
    press(first, "{turn(:map, :rehearse)}a", "Planned to the end")
    expect quit(first) == 0
    planned = staged([waking(), finale()], "38 b waking u 62 s finale")
    expect_saved(planned)

    second = start("parade")
    press(second, turn(:rehearse, :sheet), "+ scenes 2:40.0 = 5:29.0")
    expect quit(second) == 0 and saved_sheet().starts_with("CUE SHEET: READY\n")
    expect_saved(planned)
  })
}

test "a start time is the same after quitting, and is cleared and brought back" with scenarios {
  scenarios.run(main, autostart: false, () => {
    walked = high_street([], "100")
    write_show(high_street([], ""))
    first = start("parade")
    press(
      first,
      "{" ".repeat(100)}{turn(:rehearse, :settings)}{set_start_time("14:30")}",
      "14:30:00",
    )
    expect quit(first) == 0
    expect saved_sheet() == """
      CUE SHEET: READY
      80.00 m in paces of 0.80 m, keeping 0.25 m clear.
      Paces 2:30 + changes 0:00 + handovers 0:00 + rests 0:00 = 2:30

      Cue      From        To  Pace  Where                What
        1  14:30:00  14:32:30     0  High Street 0.00 m   Reds walk 100 paces, Upright
           14:32:30             100  High Street 80.00 m  Finish, Upright

      """

    second = start("parade")
    press(second, turn(:rehearse, :sheet), "1  14:30:00  14:32:30")
    press(second, turn(:sheet, :settings), "Start time")
    press(second, "{set_start_time("")}{turn(:settings, :sheet)}", "1  0:00.0  2:30.0")
    _ = tasks.sleep(251ms)
    expect_saved(walked)
    press(second, "u", "1  14:30:00  14:32:30")
    _ = tasks.sleep(251ms)
    expect_saved(starting_at(at_time(14, 30), walked))
  })
}

// A driver is given the same keys, to say what the show should be.
test "whatever is typed is in the folder a quarter of a second later" (choices: [u8; 12])
    with scenarios {
  scenarios.run(main, autostart: false, () => {
    var driver = Driver(lane([wire(8)], "5 b 3"))
    write_show(driver.app.show())
    running = start("parade")
    press(running, "", "Poses")
    for choice in choices {
      keys = commands[choice % commands.size]
      _ = driver.press(keys)
      running.type_text(keys)
      _ = tasks.sleep(251ms)
      expect_saved(driver.app.show())
    }
  })
}

test "a burst of quick keys doesn't wait for a save after each" with scenarios {
  scenarios.run(main, autostart: false, () => {
    write_show(lane([], ""))
    running = start("parade")
    press(running, "", "Poses")
    running.type_text(" r".repeat(20))
    _ = tasks.sleep(251ms)
    expect_saved(lane([], "1 r ".repeat(20)))
  })
}

const editing_keys = [" ", "r", "c", "2", "a", "x", "u", backspace, tab]

type Milliseconds = Int where 0 <= it <= 600

// Sends each key at once, and has it take that long to handle. The session's time stands still,
// since no timer fires while keys are waiting.
fn expect_timely_saves(keys: [(Str, Duration)]) {
  var work = Work { app: App(lane([wire(8)], "5 b 3")) }, session = ui.Session.new((80, 24))
  io.make_folders("parade")
  folder = storage.open("parade")
  save_changes(folder, edit work)
  var oldest_change: MonotonicTime? = none
  for (key, cost) in keys {
    before = copy work.app.show()
    session.send_keys(key)
    _ = session.render((edit provider) => with ui.View = edit provider {
      show_and_save(folder, edit work)
    })

    saved = storage.load(folder)
    if saved == before or saved == work.app.show() { oldest_change = none }
    _ = tasks.sleep(cost)
    if oldest_change is some(made) { expect Clock.monotonic() - made < 250ms }
    if oldest_change is none and saved != work.app.show() { oldest_change = Clock.monotonic() }
  }
}

test "no change waits a quarter of a second to be saved, however slow the keys behind it" (
  first_rehearsal: Milliseconds,
  bursts: [(u8, u8, Milliseconds, Milliseconds); 6],
) with Fs, Disk, FileInfo, FileControl = FakeDisk.new() {
  // A key takes as long as rehearsing the walk. A plan or an undo can make that any time at all,
  // and take longer still itself.
  var keys = List<(Str, Duration)>(), rehearsal = first_rehearsal
  for (choice, repeats, next_rehearsal, extra) in bursts {
    key = editing_keys[choice % editing_keys.size]
    is_new_walk = key == "a" or key == "u"
    if is_new_walk { rehearsal = next_rehearsal }
    keys.grow_by(
      1 + repeats % 8,
      (key, Duration.from_ms(rehearsal + if is_new_walk { extra } else { 0 })),
    )
  }

  expect_timely_saves(keys)
}

test "a quick rest is saved before a slow plan or undo is begun"
    with Fs, Disk, FileInfo, FileControl = FakeDisk.new() {
  expect_timely_saves([("r", 1ms), ("r", 1ms), (each("a", "u"), 2s)])
}

test "a change is saved if a signal comes before the next save is due" with scenarios {
  scenarios.run(main, autostart: false, () => {
    write_show(lane([], ""))
    running = start("parade")
    _ = tasks.sleep(300ms)
    running.type_text("r")
    _ = tasks.sleep(10ms)
    expect_saved(lane([], ""))
    running.signal(each(:term, :hup, :int, :quit))
    _ = running.wait_for_exit(6s)
    expect_saved(lane([], "r"))
  })
}

test "a sheet that's out of date is replaced, though no key is pressed" with scenarios {
  scenarios.run(main, autostart: false, () => {
    show = lane([wire(8)], "20")
    write_show(show)
    write_file("parade/cue-sheet.txt", "CUE SHEET: READY\n")
    _running = start("parade")
    _ = tasks.sleep(300ms)
    expect_saved(show)
  })
}

test "of two copies that start together, only one opens the show" with scenarios {
  scenarios.run(main, autostart: false, () => {
    copies = [start("parade"), start("parade")]
    _ = tasks.sleep(1s)
    expect copies.count(running => screen(running).contains("Rehearse")) == 1
    expect copies.count(running => screen(running).contains("already open")) == 1
  })
}

fn rename_folder(from: Path, to: Path) { main_host().run_function(() => io.rename(from, to)) }

fn delete_folder(path: Path) { main_host().run_function(() => io.remove_tree(path)) }

fn example_with_rest() -> Show { Show { ..example.show(), steps: [:rest] } }

fn start_example() -> HostProcess {
  running = start("parade --example")
  expect becomes_true(2s, () => files_in("parade") == files_of(example.show()))
  running
}

// Makes a new show that's called parade, and leaves it open or quits.
fn make_new_parade(stays_open: Bool) {
  running = start("parade")
  press(running, "{turn(:rehearse, :map)}sHigh Street\r80\r9\re\r", "Map: 80.00 m")
  if stays_open { _ = tasks.sleep(251ms) } else { expect quit(running) == 0 }
  expect_saved(high_street([], ""))
}

test "a show whose folder is renamed is saved there, and not over a new show of its old name"
    with scenarios {
  scenarios.run(main, autostart: false, () => {
    first = start_example()
    rename_folder("parade", "parade-old")
    make_new_parade(stays_open: each(false, true))
    press(first, "r", "REST")
    expect quit(first) == 0
    expect_saved(high_street([], ""))
    expect files_in("parade-old") == files_of(example_with_rest())
  })
}

test "a show whose folder is deleted is printed, and not saved over a new show of its name"
    with scenarios {
  scenarios.run(main, autostart: false, () => {
    first = start_example()
    delete_folder("parade")
    make_new_parade(stays_open: each(false, true))
    press(first, "r", "NOT SAVED")
    expect quit(first) == 1
    expect first.terminal_output().replace("\r", "").contains(storage.encode(example_with_rest()))
    expect_saved(high_street([], ""))
  })
}

test "a show whose folder is renamed keeps a second copy out, and opens by its new name afterward"
    with scenarios {
  scenarios.run(main, autostart: false, () => {
    first = start_example()
    rename_folder("parade", "parade-old")
    second = run_command("parade-old")
    expect second.exit_code == 1
    expect second.stderr == "giant: that show is already open somewhere else\n"

    press(first, "r", "REST")
    expect quit(first) == 0
    expect not main_host().run_function(() => io.exists("parade"))
    press(start("parade-old"), "", "Cue 1 of 1: REST")
  })
}

test "a folder that's renamed and renamed back has what was done meanwhile" with scenarios {
  scenarios.run(main, autostart: false, () => {
    running = start_example()
    rename_folder("parade", "parade-old")
    press(running, "r", "REST")
    _ = tasks.sleep(1s)
    rename_folder("parade-old", "parade")
    _ = tasks.sleep(251ms)
    expect not screen(running).contains("NOT SAVED") and quit(running) == 0
    expect_saved(example_with_rest())
  })
}

fn write_both_files(folder: Str, show: Show) {
  write_file("{folder}/show.json", storage.encode(show))
  write_file("{folder}/cue-sheet.txt", sheet.text(Rehearsal(show)))
}

// One rest is saved by the autosave, and the other on quitting.
fn rest_twice_and_quit() -> HostProcess {
  running = start("parade")
  press(running, "", "Poses")
  running.type_text("r")
  _ = tasks.sleep(251ms)
  running.type_text("r")
  expect quit(running) == 0
  running
}

const most_file_operations = 120

test "whenever two shows' folders change places, only the show on the screen is changed"
    with scenarios {
  scenarios.run(main, autostart: false, () => {
    write_both_files("parade", lane([], ""))
    write_both_files("other", high_street([], ""))
    operation = each(1..=most_file_operations)
    (running, swapped) = sim.pause_at_file_operation(operation, 1m, rest_twice_and_quit, _ => {
      rename_folder("parade", "moved")
      rename_folder("other", "parade")
    })

    if operation == most_file_operations { expect swapped is none }
    if swapped is none { return }
    (lane_walk, high_street_walk) = if running.terminal_output().contains("Lane") {
      ("r r", "")
    } else {
      ("", "r r")
    }

    expect files_in("moved") == files_of(lane([], lane_walk))
    expect files_in("parade") == files_of(high_street([], high_street_walk))
  })
}

test "a file that isn't a show is left alone" with scenarios {
  scenarios.run(main, autostart: false, () => {
    write_file("parade/show.json", "shopping list")
    result = run_command(each("parade", "parade --example"))
    expect result.exit_code == 1 and result.stderr.contains("can't read show.json")
    expect read_file("parade/show.json") == "shopping list"
  })
}

test "a show.json that can't be opened isn't taken to be missing" with scenarios {
  scenarios.run(main, autostart: false, () => {
    write_file("parade/show.json/notes.txt", "keep")
    write_file("parade/cue-sheet.txt", "an earlier sheet")
    result = run_command("parade")
    expect result.exit_code == 1 and result.stderr.contains("can't read show.json")
    expect saved_sheet() == "an earlier sheet"
  })
}

test "the example doesn't replace a show" with scenarios {
  scenarios.run(main, autostart: false, () => {
    write_show(Show.new())
    result = run_command("parade --example")
    expect result.exit_code == 1 and result.stderr.contains("already has a show")
    expect read_file("parade/show.json") == storage.encode(Show.new())
  })
}

test "a full disk is reported until there's room again" with scenarios {
  scenarios.run(main, autostart: false, () => {
    running = start("parade --example")
    press(running, " ", "pace 1")
    main_host().edit_disk(disk => disk.free_bytes = 0)
    press(running, " ", "NOT SAVED")
    main_host().edit_disk(disk => disk.free_bytes = 1_000_000)
    expect becomes_true(2s, () => not screen(running).contains("NOT SAVED"))
    expect saved_sheet().contains("Reds walk 2 paces")
  })
}

test "a show that can't be saved is printed at the end" with scenarios {
  scenarios.run(main, autostart: false, () => {
    running = start("parade --example")
    press(running, " ", "pace 1")
    main_host().edit_disk(disk => disk.free_bytes = 0)
    running.type_text("r")
    expect quit(running) == 1 and running.terminal_output().contains(`"rest"`)
  })
}

test "it says so if there's no terminal" with scenarios {
  scenarios.run(main, autostart: false, () => {
    result = run_command("parade")
    expect result.exit_code == 1 and result.stderr.contains("can't use the terminal")
  })
}
