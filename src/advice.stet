// Looks ahead from where the puppet stands. An unmeasured obstacle doesn't count as being in the
// way here, since no pose is known to clear it. It's flagged whatever the director does.
import ./clearance { Hazard, Shape, Sweep, larger, spare_room }
import ./rehearsal { Rehearsal, State }
import ./units { Extent, Meters }

pub fn is_too_large(shape: Shape, hazard: Hazard, margin: Extent) -> Bool {
  spare_room(shape, hazard, margin) is some(spare) and spare < 0
}

pub fn is_hit(swept: Sweep, hazard: Hazard, margin: Extent) -> Bool {
  swept.passes(hazard, margin) and is_too_large(swept.shape, hazard, margin)
}

pub fn has_room(swept: Sweep, hazards: [Hazard], margin: Extent) -> Bool {
  not hazards.any(hazard => is_hit(swept, hazard, margin))
}

// A stretch that keeps the shape from stopping at this position, if there's one.
pub fn stretch_at(shape: Shape, position: Meters, hazards: [Hazard], margin: Extent) -> Hazard? {
  stop = Sweep { shape, from: position, to: position }
  hazards.first_where(hazard => hazard.limit is :no_stopping and stop.passes(hazard, margin))
}

// The nearest hazard that `is_wanted`, of those that the puppet hasn't yet left behind.
fn nearest(run: Rehearsal, state: State, is_wanted: fn(Hazard) -> Bool) -> Hazard? {
  shape = run.show.poses[state.pose].shape
  rest_of_route = Sweep { shape, from: state.position, to: max(run.length, state.position) }
  run.hazards
    .filter(hazard => rest_of_route.passes(hazard, run.show.settings.margin) and is_wanted(hazard))
    .min_by(hazard => hazard.start)
}

// What the puppet would hit first, if it walked on as it is.
pub fn next_obstacle(run: Rehearsal, state: State) -> Hazard? {
  shape = run.show.poses[state.pose].shape
  nearest(run, state, hazard => is_too_large(shape, hazard, run.show.settings.margin))
}

pub fn next_unmeasured(run: Rehearsal, state: State) -> Hazard? {
  nearest(run, state, hazard => hazard.limit is :unmeasured)
}

pub fn next_stretch(run: Rehearsal, state: State) -> Hazard? {
  nearest(run, state, hazard => hazard.limit is :no_stopping)
}

// A change helps if it's in no stretch, there's room for it, and the new pose can then walk up to
// the next obstacle and into it. `begin_by` holds the most paces that can be taken before such a
// change, and `begin_later` is the same where it wouldn't help yet. `too_late` means that it would
// have helped further back. The last four are for a pose that's no help with that obstacle.
pub type Advice =
  | begin_by(Size)
  | begin_later(Size)
  | too_late
  | has_room
  | unmeasured
  | no_room
  | no_stopping

pub fn for_pose(run: Rehearsal, state: State, pose: Size) -> Advice {
  // If she's told that there's room, nothing on the map flags the change.
  spec here = run.show.settings.pace * state.paces
  spec shape = larger(run.show.poses[state.pose].shape, run.show.poses[pose].shape)
  claim if result is :has_room {
    every hazard in run.hazards {
      not Sweep { shape, from: here, to: here }.lacks_margin(hazard, run.show.settings.margin)
    }
  }

  wanted = run.show.poses[pose].shape
  changing = larger(run.show.poses[state.pose].shape, wanted)
  now = state.paces
  has_room_here = fits(run, changing, now, now)
  may_stop_here = stretch_at_pace(run, changing, now) is none

  if next_obstacle(run, state) is some(obstacle) {
    arrival = first_pace_at(run, wanted, obstacle)
    var at = first_pace_at(run, changing, obstacle)
    while at > 0 {
      at -= 1

      // What stops the new pose from here on would stop it from any earlier pace too.
      if not fits(run, wanted, at, arrival) { break }
      if stretch_at_pace(run, changing, at) is some(stretch) {
        at = first_pace_at(run, changing, stretch)
        continue
      }

      if not fits(run, changing, at, at) { continue }
      if at < now { return :too_late }
      helps_now = may_stop_here and has_room_here and fits(run, wanted, now, arrival)
      return if helps_now { :begin_by(at - now) } else { :begin_later(at - now) }
    }
  }

  if not may_stop_here { return :no_stopping }
  if not has_room_here { return :no_room }
  if is_under_unmeasured(run, changing, now) { :unmeasured } else { :has_room }
}

fn is_under_unmeasured(run: Rehearsal, shape: Shape, at: Int) -> Bool {
  settings = run.show.settings
  stop = Sweep { shape, from: settings.pace * at, to: settings.pace * at }
  run.hazards.any(hazard => hazard.limit is :unmeasured and stop.passes(hazard, settings.margin))
}

fn stretch_at_pace(run: Rehearsal, shape: Shape, at: Int) -> Hazard? {
  stretch_at(shape, run.show.settings.pace * at, run.hazards, run.show.settings.margin)
}

// Whether the shape has room all the way from one pace number to another.
fn fits(run: Rehearsal, shape: Shape, from: Int, to: Int) -> Bool {
  settings = run.show.settings
  swept = Sweep { shape, from: settings.pace * from, to: settings.pace * to }
  has_room(swept, run.hazards, settings.margin)
}

// The first pace number at which the shape's front is within the margin of the hazard.
fn first_pace_at(run: Rehearsal, shape: Shape, hazard: Hazard) -> Int {
  settings = run.show.settings
  (hazard.start - settings.margin - shape.ahead).units.floor_div(settings.pace.units) + 1
}
