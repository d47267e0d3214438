// A show's folder has the show itself, and the cue sheet that goes with it.
import file_details
import io
import json
import ./rehearsal { Rehearsal }
import ./sheet
import ./show { Show }

const show_name = "show.json"
const sheet_name = "cue-sheet.txt"

// It's held open, so it stays the same folder if it's renamed, or if another takes its name.
pub type ShowFolder { pub readonly files: io.Folder, show_file: Text }

pub fn open(path: Path) -> ShowFolder {
  ShowFolder { files: io.Folder.open_to_edit(path), show_file: show_file(path) }
}

// An open folder follows no link, so one to another file in it is followed here. Any other link,
// or one to the show of a folder inside this one, is left for `load` to refuse.
fn show_file(path: Path) -> Text {
  target = file_details.resolve_inside_text(path, show_name, :follow) catch _ { return show_name }
  if target.ends_with("/{show_name}") { show_name } else { target }
}

// Returns none only if the folder has no show. One that can't be read is a failure, so that it's
// never saved over.
pub fn load(folder: ShowFolder) -> Show? {
  claim if succeeds and result is none { io.Folder.read failed io.Error { reason: :missing, .. } }
  claim if succeeds and result is some(show) {
    any io.Folder.read(from, name, _) returned bytes {
      from == folder.files and name == folder.show_file and json.decode_saved<Show>(bytes) == show
    }
  }

  bytes = folder.files.read(folder.show_file) catch io.Error { reason: :missing, .. } {
    return none
  }

  json.decode_saved<Show>(bytes)
}

pub fn encode(show: Show) -> Text { json.pretty(json.encode(show)) + "\n" }

// The old sheet goes first, so that a crash can't leave it saying READY beside a changed map.
pub fn save(folder: ShowFolder, run: Rehearsal) {
  claim before io.Folder.save(_, _, _, _, _) {
    any io.Folder.remove(from, removed, is_durable) returned _ {
      from == folder.files and removed == sheet_name and is_durable
    }
  }

  claim if succeeds {
    (any io.Folder.save(to, name, contents, _, is_durable) returned _ {
      to == folder.files
        and name == folder.show_file
        and contents == encode(run.show)
        and is_durable
    })
      and any io.Folder.save(to, name, contents, _, _) returned _ {
        to == folder.files and name == sheet_name and contents == sheet.text(run)
      }
  }

  folder.files.remove(sheet_name)
  folder.files.save(folder.show_file, encode(run.show))
  folder.files.save(sheet_name, sheet.text(run))
}
