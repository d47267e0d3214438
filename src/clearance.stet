// Whether the puppet fits past something. Positions are meters along the route.
import ./units { Distance, Extent, Meters, Name }

// The box around the puppet. `ahead` and `behind` are measured from where the carriers stand.
pub data Shape { height: Extent, width: Extent, ahead: Distance, behind: Distance }

// `no_stopping` is for a stretch that a puppet of any size can walk through, but mustn't stop in.
pub type Limit = headroom(Extent) | unmeasured | gap(Extent) | no_stopping

pub fn Limit.describe(self) -> Text {
  match self {
    :headroom(height) => "{height} m high"
    :unmeasured => "UNMEASURED"
    :gap(width) => "{width} m wide"
    :no_stopping => "no stopping"
  }
}

// A part of the route that limits the puppet: a wire, an arch, a crossing or a street's own walls.
// A corner is a gap that the puppet has to turn in.
pub data Hazard { name: Name, start: Meters, end: Meters, limit: Limit, is_corner: Bool = false }

// The space that a shape passes through while the carriers go from one position to another. If the
// two are the same, it's a stop.
pub data Sweep { shape: Shape, from: Meters, to: Meters }

pub spec fn Shape.holds(self, other: Shape) -> Bool {
  other.height <= @height
    and other.width <= @width
    and other.ahead <= @ahead
    and other.behind <= @behind
}

// Whether the footprint's diagonal is at most this long. It compares squares, so nothing is
// rounded.
pub spec fn Shape.turns_within(self, centimeters: Int) -> Bool {
  claim if result { @width.units <= centimeters }

  length = @ahead.units + @behind.units
  centimeters >= 0 and @width.units * @width.units + length * length <= centimeters * centimeters
}

// Where a shape turns with room to spare, so does any shape that it holds.
pub proof fn smaller_shape_turns(outer: Shape, inner: Shape, enough: Int, room: Int) {
  spec length = inner.ahead.units + inner.behind.units
  claim if outer.holds(inner) and outer.turns_within(enough) and enough < room {
    inner.width.units * inner.width.units + length * length < room * room
  }
}

// The distance between opposite corners of the footprint, rounded up to a centimeter.
pub fn Shape.diagonal(self) -> Meters {
  claim every centimeters: Int { @turns_within(centimeters) == (result.units <= centimeters) }

  length = (@ahead + @behind).units
  square = @width.units * @width.units + length * length
  root = square.isqrt()
  Meters.units(if root * root == square { root } else { root + 1 })
}

// A bow is lower than standing, but reaches further, so neither shape need hold the other.
pub fn larger(a: Shape, b: Shape) -> Shape {
  claim result.holds(a) and result.holds(b)
  claim every other: Shape {
    if other.holds(a) and other.holds(b) { other.holds(result) }
  }

  Shape {
    height: max(a.height, b.height),
    width: max(a.width, b.width),
    ahead: max(a.ahead, b.ahead),
    behind: max(a.behind, b.behind),
  }
}

// Whether a puppet that stands at `position` is in contact with the hazard, or might be because
// nobody has measured it. This is the harm itself, so it knows nothing of margins or sweeps.
pub spec fn may_touch(shape: Shape, position: Meters, hazard: Hazard) -> Bool {
  position - shape.behind <= hazard.end
    and hazard.start <= position + shape.ahead
    and match hazard.limit {
      :headroom(height) => shape.height >= height
      :unmeasured => true
      :gap(width) => shape.width >= width
      :no_stopping => false
    }
}

// Whether the sweep comes within the margin of the hazard, along the route.
pub fn Sweep.passes(self, hazard: Hazard, margin: Extent) -> Bool {
  @from - @shape.behind - margin < hazard.end and hazard.start < @to + @shape.ahead + margin
}

// The room that's left above the shape, or on both sides together, once the margin is kept. It's
// negative if the shape doesn't fit, and none if there's no measurement to compare it with.
pub fn spare_room(shape: Shape, hazard: Hazard, margin: Extent) -> Meters? {
  match hazard.limit {
    :headroom(height) => height - shape.height - margin
    :unmeasured | :no_stopping => none
    :gap(width) if hazard.is_corner => width - shape.diagonal() - margin * 2
    :gap(width) => width - shape.width - margin * 2
  }
}

// This is false for an unmeasured obstacle or a stretch, which have no size to be too large for.
pub fn is_too_large(shape: Shape, hazard: Hazard, margin: Extent) -> Bool {
  spare_room(shape, hazard, margin) is some(spare) and spare < 0
}

pub fn Sweep.hits(self, hazard: Hazard, margin: Extent) -> Bool {
  @passes(hazard, margin) and is_too_large(@shape, hazard, margin)
}

pub spec fn Sweep.lacks_margin(self, hazard: Hazard, margin: Extent) -> Bool {
  hazard.start - (@to + @shape.ahead) < margin
    and @from - @shape.behind - hazard.end < margin
    and match hazard.limit {
      :headroom(height) => height - @shape.height < margin
      :unmeasured => true
      :gap(width) if hazard.is_corner => not @shape.turns_within(width.units - 2 * margin.units)
      :gap(width) => width - @shape.width < margin + margin
      :no_stopping => @from == @to
    }
}

pub fn Sweep.is_flagged_by(self, hazard: Hazard, margin: Extent) -> Bool {
  // Nothing that fits in the sweep can touch a hazard that isn't flagged, anywhere on the way.
  claim every shape: Shape, position: Meters {
    if @shape.holds(shape) and @from <= position <= @to and may_touch(shape, position, hazard) {
      result
    }
  }

  // There are no false alarms either: a flag means that the margin isn't kept.
  claim result == @lacks_margin(hazard, margin)

  if not @passes(hazard, margin) { return false }
  if hazard.limit is :no_stopping { return @from == @to }
  spare = spare_room(@shape, hazard, margin) else return true
  spare < 0
}
