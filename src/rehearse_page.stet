// The page where the director walks the puppet through town.
import unicode
import extra/term_ui as ui
import extra/tui { Style }
import ./advice { Advice }
import ./app { App }
import ./clearance { Hazard }
import ./editor { Editor }
import ./route
import ./sheet
import ./side_view
import ./styles
import ./units { Meters, moment_text }

pub fn show(edit app: App) {
  claim app.editor.follows(old app.editor)

  handle_keys(edit app)

  state = app.editor.state()
  place = route.describe(app.show().streets, state.position)
  time = moment_text(app.show().settings.start_time, state.time)
  ui.panel("{place} · pace {state.paces} · {time}", height: :fill, () => {
    // Without this, many warnings would make the panel taller, and push the rest off the screen.
    ui.with_size((_, _) => street_panel(app.editor))
  })

  ui.row(height: :fixed(5), () => {
    ui.panel("Poses", width: :fill, () => pose_list(edit app))
    ui.panel("Carriers' strength", width: :fixed(32), () => team_list(app.editor))
  })

  styles.key_line([
    ("Space", "pace"),
    ("1-9 ↑↓Enter", "pose"),
    ("r", "rest"),
    ("c", "carriers"),
    ("Bksp", "erase"),
    ("a", "plan the rest"),
  ])
  styles.key_line([
    ("p", "play"),
    ("←→", "step"),
    ("[ ]", "cue"),
    ("Home End", "jump"),
    ("f", "next flag"),
    ("x", "cut here"),
    ("u", "undo"),
    ("q", "quit"),
  ])
}

// These come before the lists, which would otherwise take Home and End.
fn handle_keys(edit app: App) {
  claim app.editor.follows(old app.editor)

  if ui.is_pressed(:char(' ')) or ui.is_pressed(:right) { app.walk() }
  for index, digit in "123456789".bytes {
    if ui.is_pressed(:char(Char(digit))) { app.change_pose(index) }
  }

  if ui.is_pressed(:enter) { app.change_pose(app.row) }
  if ui.is_pressed(:char('r')) { app.editor.insert(:rest) }
  if ui.is_pressed(:char('c')) { app.change_carriers() }
  if ui.is_pressed(:char('p')) { app.play_scene() }
  if ui.is_pressed(:char('a')) { app.plan_rest() }
  if ui.is_pressed(:backspace) { app.editor.erase() }
  if ui.is_pressed(:char('x')) { app.editor.replace_rest([]) }

  if ui.is_pressed(:left) { app.editor.back() }
  if ui.is_pressed(:char('[')) { app.editor.previous_cue() }
  if ui.is_pressed(:char(']')) { app.editor.next_cue() }
  if ui.is_pressed(:home) { app.editor.go_to(0) }
  if ui.is_pressed(:end) { app.editor.go_to(app.show().steps.size) }
  if ui.is_pressed(:char('f')) { app.next_flag() }
}

fn street_panel(editor: Editor) {
  // These keep their rows when they're empty, so that the picture doesn't jump.
  flags = editor.flags()
  ui.column(height: :fixed(2), () => look_ahead(editor))
  if editor.run.hazards.any(hazard => hazard.limit is :no_stopping) { next_stretch(editor) }
  if not editor.run.scenes.is_empty() { next_scene(editor) }
  ui.canvas(
    (edit frame) => side_view.draw(edit frame, editor.run, editor.state(), not flags.is_empty())
  )
  ui.column(height: :fixed(1 + max(flags.size, 1)), () => current_cue(editor))
}

fn look_ahead(editor: Editor) {
  state = editor.state()
  if advice.next_obstacle(editor.run, state) is some(hazard) {
    ui.label("In the way: {hazard_text(editor, hazard)}")
  }

  if advice.next_unmeasured(editor.run, state) is some(hazard) {
    ui.label("Take care: {hazard_text(editor, hazard)}", style: styles.caution)
  }
}

fn hazard_text(editor: Editor, hazard: Hazard) -> Text {
  "{hazard.name}, {hazard.limit.describe()}, {how_far(editor, hazard.start)}"
}

fn how_far(editor: Editor, position: Meters) -> Text {
  distance = position - editor.state().position
  if distance > 0 { "{distance} m ahead" } else { "here" }
}

fn next_stretch(editor: Editor) {
  stretch = advice.next_stretch(editor.run, editor.state()) else return ui.label("")
  next_line("No stopping: {stretch.name}", how_far(editor, stretch.start))
}

fn next_scene(editor: Editor) {
  next = editor.run.scenes_ahead(editor.cursor).first() else return ui.label("")
  pose = editor.run.show.poses[next.scene.pose].name
  next_line("Next scene: {next.scene.name}, in {pose}", how_far(editor, next.position))
}

// A long name is cut short, so that the distance stays in sight at 80 columns.
fn next_line(what: Str, distance: Str) { ui.label("{unicode.truncate(what, 56)}, {distance}") }

// The cue that the puppet is in, and what's wrong with the step that it has just taken.
fn current_cue(editor: Editor) {
  index = editor.current_cue() else return ui.label("At the start", style: styles.faint)
  instruction = sheet.instruction(editor.run, editor.cues[index])
  ui.label("Cue {index + 1} of {editor.cues.size}: {instruction}")
  for flag in editor.flags() {
    ui.label(sheet.warning(editor.run, editor.cursor - 1, flag), style: styles.bad)
  }
}

fn pose_list(edit app: App) {
  claim app.editor.follows(old app.editor)

  poses = app.show().poses
  state = app.editor.state()
  app.row = ui.list("poses", poses.size, app.row, takes_focus: false, index => {
    ui.row(gap: 1, () => {
      ui.label("{marker(index == state.pose)}{index + 1} {poses[index].name}", width: :fill)
      if index != state.pose {
        (hint, style) = advice_text(advice.for_pose(app.editor.run, state, index))
        ui.label(hint, style: style)
      }
    })
  })
}

fn advice_text(given: Advice) -> (Text, Style) {
  match given {
    :begin_by(0) => ("begin now", styles.caution)
    :begin_by(paces) => ("begin in {paces.with_noun("pace", "paces")} at most", styles.good)
    :begin_later(paces) => ("not yet, but in {paces} at most", styles.caution)
    :too_late => ("too late: go back", styles.bad)
    :has_room => ("room to change", styles.faint)
    :unmeasured => ("height unmeasured", styles.caution)
    :no_room => ("no room here", styles.faint)
    :no_stopping => ("no stopping here", styles.faint)
  }
}

fn team_list(editor: Editor) {
  state = editor.state()
  teams = editor.run.show.teams

  // The carrying team comes first, so that it's in sight however many there are.
  for offset in 0..teams.size {
    team = (state.team + offset) % teams.size
    strength = state.strength(team, editor.run.show)
    stamina = teams[team].stamina
    style = if strength < 0 {
      styles.bad
    } else if strength * 4 < stamina {
      styles.caution
    } else {
      styles.good
    }

    ui.row(gap: 1, () => {
      ui.label("{marker(offset == 0)}{teams[team].name}", width: :fixed(11))
      ui.progress_bar(max(strength, 0), stamina, style: style)
      ui.label("{strength}", style: style, align: :right, width: :fixed(7))
    })
  }
}

fn marker(is_current: Bool) -> Str {
  if is_current { "▸" } else { " " }
}
