// A show's folder has the show itself, and the cue sheet that goes with it.
import io
import json
import ./rehearsal { Rehearsal }
import ./sheet
import ./show { Show }

fn show_file(folder: Path) -> Path { "{folder}/show.json" }

fn sheet_file(folder: Path) -> Path { "{folder}/cue-sheet.txt" }

// Returns none only if the folder has no show. One that can't be read is a failure, so that it's
// never saved over.
pub fn load(folder: Path) -> Show? {
  claim if succeeds and result is none { io.read failed io.Error { reason: :missing, .. } }
  claim if succeeds and result is some(show) {
    any io.read(path, _) returned bytes {
      path == show_file(folder) and json.decode_saved<Show>(bytes) == show
    }
  }

  bytes = io.read(show_file(folder)) catch io.Error { reason: :missing, .. } { return none }
  json.decode_saved<Show>(bytes)
}

pub fn encode(show: Show) -> Text { json.pretty(json.encode(show)) + "\n" }

// The old sheet goes first, so that a crash can't leave it saying READY beside a changed map.
pub fn save(folder: Path, run: Rehearsal) {
  claim before io.save(_, _, _) {
    any io.remove(removed, is_durable) returned _ { removed == sheet_file(folder) and is_durable }
  }

  claim if succeeds {
    (any io.save(path, contents, is_durable) returned _ {
      path == show_file(folder) and contents == encode(run.show) and is_durable
    })
      and any io.save(path, contents, _) returned _ {
        path == sheet_file(folder) and contents == sheet.text(run)
      }
  }

  io.remove(sheet_file(folder))
  io.save(show_file(folder), encode(run.show))
  io.save(sheet_file(folder), sheet.text(run))
}
