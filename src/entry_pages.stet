// The pages where the director enters things, and the dialog that they share.
import extra/term_ui as ui
import extra/tui { Style }
import ./app { App }
import ./forms { Form, Item }
import ./top_view
import ./route
import ./show { Show, usual_pose }
import ./styles

const map_columns = [
  ui.TableColumn { title: "Streets, in order" },
  ui.TableColumn { title: "At", width: :fixed(8), align: :right },
  ui.TableColumn { title: "Length", width: :fixed(8), align: :right },
  ui.TableColumn { title: "Room", width: :fixed(14), align: :right },
]

const pose_columns = [
  ui.TableColumn { title: "Pose" },
  ui.TableColumn { title: "Height", width: :fixed(7), align: :right },
  ui.TableColumn { title: "Width", width: :fixed(7), align: :right },
  ui.TableColumn { title: "Ahead", width: :fixed(7), align: :right },
  ui.TableColumn { title: "Behind", width: :fixed(7), align: :right },
  ui.TableColumn { title: "Effort", width: :fixed(6), align: :right },
  ui.TableColumn { title: "Pace", width: :fixed(6), align: :right },
  ui.TableColumn { title: "Change", width: :fixed(6), align: :right },
]

const team_columns = [
  ui.TableColumn { title: "Team" },
  ui.TableColumn { title: "Stamina", width: :fixed(8), align: :right },
]

pub fn map_page(edit app: App) {
  claim app.editor.follows(old app.editor)

  ui.row(height: :fill, () => {
    ui.panel(
      "Map: {route.length(app.show().streets)} m",
      width: :fill,
      () => item_table(edit app, map_columns),
    )
    ui.panel("North ↑", width: :percent(28), () => {
      ui.canvas(
        (edit frame) => top_view.draw(edit frame, app.show().streets, app.selected_street())
      )
    })
  })

  if ui.is_pressed(:char('s')) { app.add(:street) }
  if ui.is_pressed(:char('o')) { app.add(:overhead) }
  if ui.is_pressed(:char('g')) { app.add(:gap) }
  if ui.is_pressed(:char('n')) { app.add(:stretch) }
  if ui.is_pressed(:char('p')) { app.add(:scene) }
  if ui.is_pressed(:char('[')) { app.move_street(-1) }
  if ui.is_pressed(:char(']')) { app.move_street(1) }
  styles.key_line([
    ("s", "add street"),
    ("o", "add overhead"),
    ("g", "add narrow gap"),
    ("n", "add stretch"),
    ("p", "add scene"),
  ])
  shared_keys([("[ ]", "move street")])
}

pub fn puppet_page(edit app: App) {
  claim app.editor.follows(old app.editor)

  ui.panel("Poses, in meters and seconds", () => item_table(edit app, pose_columns))
  if ui.is_pressed(:char('a')) { app.add(:pose) }
  if ui.is_pressed(:char('s')) { app.start_with_selected() }
  styles.key_line([("a", "add pose"), ("s", "start in this pose")])
  shared_keys()
}

pub fn crew_page(edit app: App) {
  claim app.editor.follows(old app.editor)

  ui.panel("Teams of carriers", () => item_table(edit app, team_columns))
  if ui.is_pressed(:char('a')) { app.add(:team) }
  if ui.is_pressed(:char('s')) { app.start_with_selected() }
  styles.key_line([("a", "add team"), ("s", "start with this team")])
  shared_keys()
}

pub fn settings_page(edit app: App) {
  claim app.editor.follows(old app.editor)

  ui.panel("Settings", height: :fill, () => {
    for field in Form.editing(:settings, app.show()).fields {
      ui.label("{field.label.pad_start(27)}  {field.value}")
    }
  })

  if ui.is_pressed(:enter) { app.edit_selected() }
  styles.key_line([("Enter", "edit"), ("u", "undo"), ("q", "quit")])
}

fn shared_keys(first: [(Str, Str)] = []) {
  styles.key_line(
    first + [("↑↓", "choose"), ("Enter", "edit"), ("d", "delete"), ("u", "undo"), ("q", "quit")]
  )
}

fn item_table(edit app: App, columns: [ui.TableColumn]) {
  claim app.editor.follows(old app.editor)

  items = app.items()
  app.row = ui.table_list("items", columns, items.size, app.row, (row, column) => {
    (texts, style) = cells(app.show(), items[row])
    ui.label(texts[column], style: style, align: columns[column].align)
  })

  if ui.is_pressed(:enter) { app.edit_selected() }
  if ui.is_pressed(:char('d')) { app.delete_selected() }
}

fn cells(show: Show, item: Item) -> (List<Text>, Style) {
  match item {
    :street(index) => {
      street = show.streets[index]
      ([street.name, "", "{street.length}", "{street.width} m wide"], Style { bold: true })
    }
    :obstacle(street, index) => {
      obstacle = show.streets[street].obstacles[index]
      style = if obstacle.limit is :unmeasured { styles.caution } else { styles.plain }
      (
        ["  {obstacle.name}", "{obstacle.at}", "{obstacle.length}", obstacle.limit.describe()],
        style,
      )
    }
    :scene(street, index) => {
      scene = show.streets[street].scenes[index]
      (["  {scene.name}", "{scene.at}", "scene", "in {show.poses[scene.pose].name}"], styles.scene)
    }
    :pose(_) | :team(_) | :settings => {
      var texts = forms.values(show, item)
      var marks = List<Str>()
      if item == :pose(usual_pose) { marks.push("usual") }
      if item == :pose(show.first_pose) or item == :team(show.first_team) { marks.push("starts") }
      if not marks.is_empty() { texts[0].add(" ({marks.join(", ")})") }

      (texts, styles.plain)
    }
  }
}

pub fn form_dialog(edit app: App) {
  claim app.editor.follows(old app.editor)

  opened = app.form else return
  title = "{if opened.is_new { "New" } else { "Edit" }} {opened.kind.title}"
  ui.dialog("form", title, width: :fixed(66), () => {
    if form_fields(edit app) and app.submit_form() is some(wrong) { ui.focus("field {wrong}") }
    if ui.is_pressed(:escape) { app.form = none }
    styles.key_line([
      ("Enter", "next, or save"),
      ("↑↓", "move"),
      ("Ctrl-U", "clear"),
      ("Esc", "cancel"),
    ])
  })
}

// Returns true when Enter is pressed in the last field.
fn form_fields(edit app: App) -> Bool {
  claim app.editor.follows(old app.editor)

  edit form = app.form else return false
  var is_done = false
  count = form.fields.size
  for index, edit field in form.fields {
    ui.row(gap: 1, () => {
      ui.label(field.label, align: :right, width: :fixed(26))
      if ui.text_input("field {index}", edit field.value, placeholder: field.hint) {
        if index + 1 < count { ui.focus("field {index + 1}") } else { is_done = true }
      }
    })
  }

  ui.text(form.error, style: styles.bad)
  is_done
}
