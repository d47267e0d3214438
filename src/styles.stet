// The colors that the pages share. Nothing is said by color alone.
import extra/term_ui as ui
import extra/tui { Run, Style }

pub const plain = Style {}
pub const faint = Style { dim: true }
pub const good = Style { color: :green, bold: true }
pub const caution = Style { color: :yellow, bold: true }
pub const bad = Style { color: :red, bold: true }
pub const scene = Style { color: :cyan, bold: true }

// One line of help, from pairs of a key and what it does.
pub fn key_line(keys: [(Str, Str)]) {
  var runs = List<Run>()
  for (key, action) in keys {
    runs.push(Run { text: key, style: Style { color: :cyan, bold: true } })
    runs.push(Run { text: " {action}  " })
  }

  ui.styled_text(runs, wraps: false)
}
