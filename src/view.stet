// What the screen shows, and what each key does.
import extra/term_ui as ui
import ./app { App }
import ./route

const street_columns = [
  ui.TableColumn { title: "Street" },
  ui.TableColumn { title: "Length", width: :fixed(8), align: :right },
  ui.TableColumn { title: "Width", width: :fixed(8), align: :right },
]

pub fn show(edit app: App) {
  ui.panel("Streets, {route.length(app.streets)} m in all", () => {
    app.row = ui.table_list("streets", street_columns, app.streets.size, app.row, (row, column) => {
      street = app.streets[row]
      cells: List<Text> = [street.name, "{street.length}", "{street.width}"]
      ui.label(cells[column], align: street_columns[column].align)
    })
  })

  if ui.is_pressed(:char('q'), help: "quit") { ui.quit() }
  ui.key_help()
}
