// The frame around the pages, and the keys that work on all of them.
import extra/term_ui as ui
import extra/tui { Run, Style }
import ./app { App, Page }
import ./rehearse_page
import ./route
import ./sheet
import ./styles

pub fn show(edit app: App) {
  // Tab is taken here because it would otherwise move the focus.
  ui.intercept_keys(event => {
    app.notice.clear()
    match event {
      :key(:tab, :plain) => app.turn_page(1)
      :key(:tab, :shift) => app.turn_page(-1)
      else => return false
    }

    true
  })

  if ui.is_pressed(:char('u')) { app.undo() }
  if ui.is_pressed(:char('q')) { ui.quit() }

  page_titles(app.page)
  ui.component(app.page.name, () => match app.page {
    :rehearse => rehearse_page.show(edit app)
    :streets => streets_page(edit app)
    :sheet => sheet_page(app)
  })

  status_line(app)
}

fn page_titles(current: Page) {
  var runs = Page.all.map(page => Run {
    text: " {page.title} ",
    style: Style { reverse: page == current, bold: page == current },
  })

  runs.push(Run { text: " (Tab)", style: styles.faint })
  ui.styled_text(runs, wraps: false)
}

fn status_line(app: App) {
  if not app.notice.is_empty() { return ui.label(app.notice, style: styles.caution) }
  run = app.editor.run
  ui.label(sheet.verdict(run), style: if run.is_ready() { styles.good } else { styles.faint })
}

const street_columns = [
  ui.TableColumn { title: "Street" },
  ui.TableColumn { title: "Length", width: :fixed(8), align: :right },
  ui.TableColumn { title: "Width", width: :fixed(8), align: :right },
]

fn streets_page(edit app: App) {
  streets = app.show().streets
  ui.panel("Streets, {route.length(streets)} m in all", () => {
    app.row = ui.table_list("streets", street_columns, streets.size, app.row, (row, column) => {
      street = streets[row]
      cells: List<Text> = [street.name, "{street.length}", "{street.width}"]
      ui.label(cells[column], align: street_columns[column].align)
    })
  })
}

fn sheet_page(app: App) {
  text = sheet.text(app.editor.run)
  lines = text.lines()
  ui.scroll_list("sheet", lines.size, row => {
    is_warning = lines[row].trim_start().starts_with(sheet.warning_mark)
    ui.text(lines[row], style: if is_warning { styles.bad } else { styles.plain })
  })

  styles.key_line([("↑↓", "scroll"), ("u", "undo"), ("q", "quit")])
}
