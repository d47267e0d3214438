// Draws the street from the side, with the puppet in it. Cells are far too coarse to judge
// clearance by, so the colors come from the exact measurements.
import unicode
import extra/tui { Frame, Style }
import ./clearance { Hazard, Shape, is_too_large }
import ./rehearsal { Rehearsal, State }
import ./styles
import ./units { Extent, Meters }

// The puppet stays in one column, and the street scrolls past it. Lengths are in centimeters.
type Camera { position: Meters, center: Int, ground: Int, cell_width: Int, cell_height: Int }

fn Camera.columns(self, length: Meters) -> Int { length.units.floor_div(@cell_width) }

fn Camera.column(self, position: Meters) -> Int {
  @center + @columns(position) - @columns(@position)
}

// The row that's just above something of this height, or the top row if that's out of sight.
fn Camera.row_above(self, height: Meters) -> Int {
  max(@ground - 1 - height.units / @cell_height, 0)
}

// The column and the row of the middle of the puppet's head. A pose that reaches further ahead than
// behind is drawn leaning forward.
fn Camera.head(self, shape: Shape) -> (Int, Int) {
  column = @center + @columns(shape.ahead) - @columns(shape.behind)
  (column, min(@row_above(shape.height) + 1, @ground - 1))
}

pub fn draw(edit frame: Frame, run: Rehearsal, state: State, is_flagged: Bool) {
  if frame.rows < 5 { return }
  var tallest = 1
  for pose in run.show.poses { tallest = max(tallest, pose.shape.height.units) }
  camera = Camera {
    position: state.position,
    center: frame.columns / 4,
    ground: frame.rows - 1,
    cell_width: tallest.ceil_div(max(frame.rows * 2 - 4, 20)),
    cell_height: max(tallest / (frame.rows - 2), 1),
  }

  shape = run.show.poses[state.pose].shape
  margin = run.show.settings.margin
  var start: Meters = 0
  for street in run.show.streets {
    draw_ground(edit frame, camera, street.walls(start), shape, margin)
    for obstacle in street.obstacles {
      hazard = obstacle.hazard(start)
      if not is_in_front(hazard, shape, margin) {
        draw_obstacle(edit frame, camera, hazard, shape, margin)
      }
    }

    start += street.length
  }

  frame.put(camera.column(start), camera.ground, "┨ Finish", styles.good)
  style = if is_flagged { styles.bad } else { Style { color: :magenta, bold: true } }
  draw_puppet(edit frame, camera, shape, state.paces, style)

  // These are in front of the puppet too, since it stands right on one to play it.
  for each in run.scenes {
    frame.put(camera.column(each.position), camera.ground - 1, "★ {each.scene.name}", styles.scene)
  }

  for hazard in run.hazards {
    if is_in_front(hazard, shape, margin) {
      draw_obstacle(edit frame, camera, hazard, shape, margin)
    }
  }
}

// A wire that's too low is drawn over the puppet, which would otherwise hide it as it hits it.
fn is_in_front(hazard: Hazard, shape: Shape, margin: Extent) -> Bool {
  hazard.limit is :headroom(_) and is_too_large(shape, hazard, margin)
}

// Fills the columns first..=last of a row, as far as they're in sight.
fn fill(edit frame: Frame, first: Int, last: Int, row: Int, glyph: Str, style: Style) {
  for column in max(first, 0)..min(last + 1, frame.columns) { frame.put(column, row, glyph, style) }
}

fn hazard_style(hazard: Hazard, shape: Shape, margin: Extent) -> Style {
  if hazard.limit is :unmeasured | :no_stopping { return styles.caution }
  if is_too_large(shape, hazard, margin) { styles.bad } else { Style { color: :green } }
}

fn draw_ground(edit frame: Frame, camera: Camera, walls: Hazard, shape: Shape, margin: Extent) {
  first = camera.column(walls.start)
  last = camera.column(walls.end)
  style = if is_too_large(shape, walls, margin) { styles.bad } else { styles.faint }
  fill(edit frame, first, last, camera.ground, "━", style)
  frame.put(first, camera.ground, "┣", style)

  // The name stays in sight for as long as there's room for it on the street.
  label = " {walls.name}, {walls.limit.describe()} "
  column = min(max(first + 2, 0), last - label.char_count())
  if column > first { frame.put(column, camera.ground, label, style) }
}

fn draw_obstacle(edit frame: Frame, camera: Camera, hazard: Hazard, shape: Shape, margin: Extent) {
  first = camera.column(hazard.start)
  last = camera.column(hazard.end)
  style = hazard_style(hazard, shape, margin)
  (top, bottom, glyph) = match hazard.limit {
    :headroom(height) => (camera.row_above(height), camera.row_above(height), "▄")
    :unmeasured => (0, camera.ground / 2, "?")
    :gap(_) => (camera.ground / 2, camera.ground - 1, "░")
    :no_stopping => (camera.ground - 1, camera.ground - 1, "╳")
  }

  for row in top..=bottom { fill(edit frame, first, last, row, glyph, style) }
  label = "{hazard.name}, {hazard.limit.describe()}"
  if top == 0 { return frame.put(last + 2, 0, label, style) }

  // A label that's in front of the puppet moves up a row, rather than hide its face.
  (face, head) = camera.head(shape)
  is_over_face =
    top - 1 == head and first <= face + 1 and face - 1 < first + unicode.display_width(label)
  is_lifted = is_over_face and is_in_front(hazard, shape, margin)
  frame.put(first, if is_lifted { top - 2 } else { top - 1 }, label, style)
}

fn draw_puppet(edit frame: Frame, camera: Camera, shape: Shape, paces: Int, style: Style) {
  feet = camera.ground - 1
  (face, head) = camera.head(shape)
  hips = feet - (feet - head + 1) / 3
  center = camera.center
  front = center + camera.columns(shape.ahead)
  back = center - camera.columns(shape.behind)

  lean = face - center
  if lean == 0 {
    fill(edit frame, back, front, head + 1, "▀", style)
    for hand in [back, front] { frame.put(hand, head + 1, "█", style) }
  } else {
    frame.put(center + lean, head + 2, "╿", style)
  }

  chest = if lean == 0 { 1 } else { 0 }
  torso_rows = max(hips - head, 1)
  for row in head + 1..=hips {
    lower = center + lean * (hips - row) / torso_rows
    upper = center + lean * (hips - row + 1) / torso_rows
    fill(edit frame, min(lower, upper) - 1, max(lower, upper) + chest, row, "█", style)
  }

  for row in hips + 1..=feet {
    stride = if paces % 2 == 1 { row - hips } else { 1 }
    frame.put(center - stride, row, if paces % 2 == 1 { "/" } else { "┃" }, style)
    frame.put(center + stride, row, if paces % 2 == 1 { `\` } else { "┃" }, style)
  }

  frame.put(face - 1, head, "(ö)", style)
  for carrier in [back - 3, back - 2, center + 4, center + 5] {
    frame.put(carrier, feet, "i", Style { color: :cyan })
  }
}
