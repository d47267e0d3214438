// A show's folder has the show itself, and the cue sheet that goes with it.
import io
import json
import ./rehearsal { Rehearsal }
import ./sheet
import ./show { Show }

// Returns none only if the folder has no show. One that can't be read is a failure, so that it's
// never saved over.
pub fn load(folder: Path) -> Show? {
  bytes = io.read("{folder}/show.json") catch io.Error { reason: :missing, .. } { return none }
  json.decode_saved<Show>(bytes)
}

pub fn encode(show: Show) -> Text { json.pretty(json.encode(show)) + "\n" }

// The old sheet goes first, so that a crash can't leave it saying READY beside a changed map.
pub fn save(folder: Path, run: Rehearsal) {
  io.remove("{folder}/cue-sheet.txt")
  io.save("{folder}/show.json", encode(run.show))
  io.save("{folder}/cue-sheet.txt", sheet.text(run))
}
