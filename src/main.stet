// giant FOLDER [--example]
//
// Rehearses a giant puppet's route on the terminal, and saves the work in FOLDER as it changes.
import cli
import io
import json
import screen_io { ScreenIo }
import terminal
import extra/term_ui as ui
import ./app { App }
import ./example
import ./show { Show }
import ./storage { ShowFolder }
import ./view

// Rehearses a giant puppet's route, and keeps show.json and cue-sheet.txt in FOLDER.
data Options {
  folder: cli.File,
  example: Bool,  // start a new show with an example town
}

Options is cli.Cli { folder as "FOLDER" }

// A change has to be on the disk within a quarter of a second, and the save itself takes some of
// that.
const save_interval = 150ms

// How long the program has to finish after a signal such as SIGTERM.
const time_to_stop = 5s

type Failure { message: LogLine }

// Nothing is written but by a save, and no save is made without the lock, or over a show that
// couldn't be read.
claim never uses files except [
  files.read,
  io.make_folders,
  io.Folder.open_to_edit,
  io.Folder.lock,
  storage.save,
]

claim before storage.save(_, _) { io.Folder.lock returned _ and storage.load returned _ }

// A path can come to name another show's folder. So the folder is opened just once, and whatever is
// locked, written or removed is in that one.
claim never uses files except [
  files.read,
  io.make_folders,
  io.Folder.open_to_edit,
  io.Folder.lock,
  io.Folder.remove,
  io.Folder.save,
]

claim before io.Folder.open_to_edit(_) { io.Folder.open_to_edit never called }

// The director's work, and how much of it has been saved.
//
// `saved` is the editor's revision that's in the folder. It starts as none, so that the sheet is
// written afresh even if show.json was edited by hand. `saved_show` is the show at that revision.
type Work {
  app: App,
  saved: Int? = none,
  saved_show: ProofOnly<Show?> = proof_only(none),
  // Until then, changes can wait behind quick keys.
  next_save: MonotonicTime = MonotonicTime.distant_past(),
}
  // If the revision says that there's nothing to save, then the show is the one last saved.
  claim if @saved is some(revision) { revision <= @app.editor.revision }
  claim if @saved == @app.editor.revision { @saved_show == @app.editor.run.show }

spec fn Work.is_saved(self) -> Bool { @saved_show == @app.editor.run.show }

fn opening_show(folder: ShowFolder, wants_example: Bool) -> Show {
  claim if succeeds {
    any storage.load(from) returned found { from == folder and (found is none or found == result) }
  }

  found = storage.load(folder) catch e {
    reason: LogLine = match e {
      io.Error(problem) => "{problem}"
      json.Error(problem) => "{problem}"
    }

    fail Failure { message: "can't read show.json: {reason}" }
  }

  show = found else return if wants_example { example.show() } else { Show.new() }
  if wants_example {
    fail Failure { message: "that folder already has a show, so leave out --example" }
  }

  show
}

fn save_changes(folder: ShowFolder, edit work: Work) {
  claim work.app.editor == old work.app.editor
  claim if succeeds { work.is_saved() }
  claim work.saved_show == old work.saved_show
    or any storage.save(to, saved) returned _ { to == folder and work.saved_show == saved.show }

  if work.saved == work.app.editor.revision { return }
  storage.save(folder, work.app.editor.run)
  work.saved = work.app.editor.revision
  work.saved_show = proof_only(work.app.editor.run.show)
}

// After a failure the work goes on, and the save is tried again.
fn save_or_note(folder: ShowFolder, edit work: Work) {
  claim work.app.editor == old work.app.editor
  claim work.is_saved() or work.app.save_error is not none

  work.app.save_error = none
  save_changes(folder, edit work) catch e { work.app.save_error = "{e}" }
  work.next_save = Clock.monotonic() + save_interval
}

fn autosave(folder: ShowFolder, edit work: Work) {
  claim work.app.editor == old work.app.editor
  claim if ui.every returned true { work.is_saved() or work.app.save_error is not none }

  // No timer fires while keys are waiting, so changes are also saved before a key: if it's time, or
  // if that key could hold them up.
  ui.intercept_keys(event => {
    if Clock.monotonic() >= work.next_save or view.may_take_long(event) {
      save_or_note(folder, edit work)
    }

    false
  })

  if work.saved != work.app.editor.revision and ui.every("save", save_interval) {
    save_or_note(folder, edit work)
  }
}

// The autosave comes first, so that it sees each key before the view does.
fn show_and_save(folder: ShowFolder, edit work: Work) {
  autosave(folder, edit work)
  view.show(edit work.app)
}

// Takes over the terminal, runs the view until it ends, and then puts the terminal back.
fn run_on_screen(folder: ShowFolder, edit work: Work) -> ui.Ending {
  (ending, received) = terminal.full_screen(time_to_stop, screen => with ScreenIo = screen.io() {
    ui.run(edit work, (edit draft, edit provider) => with ui.View = edit provider {
      show_and_save(folder, edit draft)
    })
  })

  // If a signal stopped the program, it exits by that signal once main has returned.
  if received is some(signal) { Signals.exit_with_signal(signal) }
  ending
}

fn save_at_exit(folder: ShowFolder, edit work: Work) {
  claim work.app.editor == old work.app.editor
  claim if succeeds {
    work.is_saved()
  } else {
    any Console.print(printed) returned _ { printed == storage.encode(work.app.editor.run.show) }
  }

  save_changes(folder, edit work) catch e {
    Console.print(storage.encode(work.app.show()))
    fail Failure { message: "can't save the show, so it's printed above: {e}" }
  }
}

fn run(path: Path, wants_example: Bool) -> ui.Ending {
  // The work starts from the folder's own show, so the first save loses nothing.
  claim before run_on_screen(folder, work) {
    (any storage.open(named) returned opened { named == path and opened == folder })
      and any opening_show(from, _) returned show {
        from == folder and show == work.app.editor.run.show
      }
  }

  claim after run_on_screen returned _ { save_at_exit called }
  claim if succeeds { save_at_exit returned _ }

  io.make_folders(path) catch e { fail Failure { message: "can't make the folder: {e}" } }
  folder = storage.open(path) catch e { fail Failure { message: "can't open the folder: {e}" } }

  // Two copies would each save over the other's work.
  _lock = folder.files.lock(0s) catch e {
    if e.reason is :busy {
      fail Failure { message: "that show is already open somewhere else" }
    }

    fail Failure { message: "can't lock the folder: {e}" }
  }

  var work = Work { app: App(opening_show(folder, wants_example)) }
  ending = run_on_screen(folder, edit work) catch e {
    if work.app.editor.revision > 0 { save_at_exit(folder, edit work) }
    fail Failure { message: "can't use the terminal: {e}" }
  }

  save_at_exit(folder, edit work)
  ending
}

fn main() -> u8 {
  options = cli.read<Options>("giant") catch e { return cli.report(e) }
  ending = run(options.folder.path(), options.example) catch failure {
    return io.report(1, "giant: {failure.message}")
  }

  match ending {
    :quit => 0
    :interrupted => 130  // as a shell reports Ctrl-C
  }
}
