// Draws the route from above, with north at the top.
import extra/tui { Frame, Style }
import ./route { Street }
import ./styles

// Meters east and south of the start. Only this picture uses floats.
type Point { east: F64, south: F64 }

fn Point.moved(self, street: Street, centimeters: Int) -> Point {
  angle = (F64(Int(street.heading)) * 45).to_radians()
  meters = F64(centimeters) / 100
  Point { east: @east + angle.sin() * meters, south: @south - angle.cos() * meters }
}

// `scale` is in meters per column. A row is twice as tall.
type Projection { middle: Point, scale: F64 }

fn Projection.fitting(corners: [Point], frame: Frame) -> Projection {
  var low = corners[0], high = corners[0]
  for corner in corners {
    low = Point { east: min(low.east, corner.east), south: min(low.south, corner.south) }
    high = Point { east: max(high.east, corner.east), south: max(high.south, corner.south) }
  }

  across = (high.east - low.east) / F64(frame.columns - 2)
  down = (high.south - low.south) / F64((frame.rows - 2) * 2)
  middle = Point { east: (low.east + high.east) / 2, south: (low.south + high.south) / 2 }
  Projection { middle, scale: max(max(across, down), 0.001) }
}

fn Projection.put(self, edit frame: Frame, point: Point, glyph: Str, style: Style) {
  column = F64(frame.columns) / 2 + (point.east - @middle.east) / @scale
  row = F64(frame.rows) / 2 + (point.south - @middle.south) / @scale / 2
  frame.put(
    column.to_int_clamped(0, frame.columns - 1),
    row.to_int_clamped(0, frame.rows - 1),
    glyph,
    style,
  )
}

// Draws so many centimeters in the street's direction.
fn Projection.put_line(
  self,
  edit frame: Frame,
  start: Point,
  street: Street,
  length: Int,
  glyph: Str,
  style: Style,
) {
  dots = (F64(length) / 100 / @scale).to_int_clamped(0, frame.columns + frame.rows * 2) + 1
  for dot in 0..=dots {
    @put(edit frame, start.moved(street, length * dot / dots), glyph, style)
  }
}

pub fn draw(edit frame: Frame, streets: [Street], selected: Size?) {
  if streets.is_empty() or frame.columns < 3 or frame.rows < 3 { return }
  var corners: List<Point> = [Point { east: 0, south: 0 }]
  for index, street in streets {
    corners.push(corners[index].moved(street, street.length.units))
  }

  projection = Projection.fitting(corners, frame)

  for index, street in streets {
    (glyph, style) = if index == selected {
      ("█", Style { color: :cyan })
    } else {
      ("░", styles.plain)
    }

    projection.put_line(edit frame, corners[index], street, street.length.units, glyph, style)
  }

  for index, street in streets {
    for stretch in street.obstacles {
      if stretch.limit is not :no_stopping { continue }
      start = corners[index].moved(street, stretch.at.units)
      projection.put_line(edit frame, start, street, stretch.length.units, "n", styles.plain)
    }
  }

  projection.put(edit frame, corners[streets.size], "F", styles.good)
  projection.put(edit frame, corners[0], "S", styles.good)

  for index, street in streets {
    for scene in street.scenes {
      projection.put(edit frame, corners[index].moved(street, scene.at.units), "★", styles.scene)
    }
  }

  // The unmeasured obstacles go on last, so that nothing is drawn over one.
  for is_last_layer in [false, true] {
    for index, street in streets {
      for obstacle in street.obstacles {
        if (obstacle.limit is :unmeasured) != is_last_layer { continue }
        (glyph, style) = match obstacle.limit {
          :headroom(_) => ("o", styles.plain)
          :gap(_) => ("g", styles.plain)
          :no_stopping => continue
          :unmeasured => ("?", styles.caution)
        }

        projection.put(edit frame, corners[index].moved(street, obstacle.at.units), glyph, style)
      }
    }
  }
}
