// The frame around the pages, and the keys that work on all of them.
import extra/term_ui as ui
import extra/tui { Event, Run, Style }
import ./app { App, Page }
import ./entry_pages
import ./rehearse_page
import ./sheet
import ./styles

pub fn show(edit app: App) {
  // No key changes the show without main noticing that it needs saving.
  claim app.editor.follows(old app.editor)

  // Tab is taken here because it would otherwise move the focus.
  ui.intercept_keys(event => {
    app.notice.clear()
    if app.form is not none { return false }
    match event {
      :key(:tab, :plain) => app.turn_page(1)
      :key(:tab, :shift) => app.turn_page(-1)
      else => return false
    }

    true
  })

  if ui.is_pressed(:char('u')) { app.undo() }
  if ui.is_pressed(:char('q')) { ui.quit() }

  page_titles(app.page)
  ui.component(app.page.name, () => match app.page {
    :rehearse => rehearse_page.show(edit app)
    :map => entry_pages.map_page(edit app)
    :puppet => entry_pages.puppet_page(edit app)
    :crew => entry_pages.crew_page(edit app)
    :settings => entry_pages.settings_page(edit app)
    :sheet => sheet_page(app)
  })

  status_line(app)
  entry_pages.form_dialog(edit app)
}

// Whether a key may take far longer than the last change did. Planning and undoing can bring in a
// much longer walk. Any other key rehearses about the same one again, at most.
pub fn may_take_long(event: Event) -> Bool { event is :key(:char('a' | 'u'), _) }

fn page_titles(current: Page) {
  var runs = Page.all.map(page => Run {
    text: " {page.title} ",
    style: Style { reverse: page == current, bold: page == current },
  })

  runs.push(Run { text: " (Tab)", style: styles.faint })
  ui.styled_text(runs, wraps: false)
}

fn status_line(app: App) {
  if app.save_error is some(reason) { ui.label("NOT SAVED: {reason}", style: styles.bad) }

  // A notice with a long name, or a verdict with many reasons, takes another row.
  if not app.notice.is_empty() { return ui.text(app.notice, style: styles.caution) }
  run = app.editor.run
  ui.text(sheet.verdict(run), style: if run.is_ready() { styles.good } else { styles.faint })
}

fn sheet_page(app: App) {
  text = sheet.text(app.editor.run)
  lines = text.lines()
  ui.scroll_list("sheet", lines.size, row => {
    is_warning = lines[row].trim_start().starts_with(sheet.warning_mark)
    ui.text(lines[row], style: if is_warning { styles.bad } else { styles.plain })
  })

  styles.key_line([("↑↓", "scroll"), ("u", "undo"), ("q", "quit")])
}
