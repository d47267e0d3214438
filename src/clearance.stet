// Whether the puppet fits past something. Positions are meters along the route.
import ./units { Distance, Extent, Meters, Name }

// The box around the puppet. `ahead` and `behind` are measured from where the carriers stand.
pub data Shape { height: Extent, width: Extent, ahead: Distance, behind: Distance }

pub type Limit = headroom(Extent) | unmeasured | gap(Extent)

pub fn Limit.describe(self) -> Text {
  match self {
    :headroom(height) => "{height} m high"
    :unmeasured => "UNMEASURED"
    :gap(width) => "{width} m wide"
  }
}

// A stretch of the route where there's only so much room: a wire, an arch or a street's own walls.
pub data Hazard { name: Name, start: Meters, end: Meters, limit: Limit }

// The space that a shape passes through while the carriers go from one position to another.
pub data Sweep { shape: Shape, from: Meters, to: Meters }

pub spec fn Shape.holds(self, other: Shape) -> Bool {
  other.height <= @height
    and other.width <= @width
    and other.ahead <= @ahead
    and other.behind <= @behind
}

// A bow is lower than standing, but reaches further, so neither shape need hold the other.
pub fn larger(a: Shape, b: Shape) -> Shape {
  claim result.holds(a) and result.holds(b)
  claim every other: Shape {
    if other.holds(a) and other.holds(b) { other.holds(result) }
  }

  Shape {
    height: max(a.height, b.height),
    width: max(a.width, b.width),
    ahead: max(a.ahead, b.ahead),
    behind: max(a.behind, b.behind),
  }
}

// Whether a puppet that stands at `position` is in contact with the hazard, or might be because
// nobody has measured it. This is the harm itself, so it knows nothing of margins or sweeps.
pub spec fn may_touch(shape: Shape, position: Meters, hazard: Hazard) -> Bool {
  position - shape.behind <= hazard.end
    and hazard.start <= position + shape.ahead
    and match hazard.limit {
      :headroom(height) => shape.height >= height
      :unmeasured => true
      :gap(width) => shape.width >= width
    }
}

// Whether the sweep comes within the margin of the hazard, along the route.
pub fn Sweep.passes(self, hazard: Hazard, margin: Extent) -> Bool {
  @from - @shape.behind - margin < hazard.end and hazard.start < @to + @shape.ahead + margin
}

// The room that's left above the shape, or on both sides together, once the margin is kept. It's
// negative if the shape doesn't fit, and none if the height is unknown.
pub fn spare_room(shape: Shape, limit: Limit, margin: Extent) -> Meters? {
  match limit {
    :headroom(height) => height - shape.height - margin
    :unmeasured => none
    :gap(width) => width - shape.width - margin * 2
  }
}

pub fn Sweep.is_flagged_by(self, hazard: Hazard, margin: Extent) -> Bool {
  // Nothing that fits in the sweep can touch a hazard that isn't flagged, anywhere on the way.
  claim every shape: Shape, position: Meters {
    if @shape.holds(shape) and @from <= position <= @to and may_touch(shape, position, hazard) {
      result
    }
  }

  // There are no false alarms either: a flag means that the margin isn't kept.
  claim result
    == (hazard.start - (@to + @shape.ahead) < margin
      and @from - @shape.behind - hazard.end < margin
      and match hazard.limit {
        :headroom(height) => height - @shape.height < margin
        :unmeasured => true
        :gap(width) => width - @shape.width < margin + margin
      })

  if not @passes(hazard, margin) { return false }
  spare = spare_room(@shape, hazard.limit, margin) else return true
  spare < 0
}
