// Looks ahead from where the puppet stands. An unmeasured obstacle doesn't count as being in the
// way here, since no pose is known to clear it. It's flagged whatever the director does.
import ./clearance { Hazard, Shape, Sweep, larger, spare_room }
import ./rehearsal { Rehearsal, State }
import ./units { Extent }

pub fn is_too_large(shape: Shape, hazard: Hazard, margin: Extent) -> Bool {
  spare_room(shape, hazard, margin) is some(spare) and spare < 0
}

pub fn has_room(swept: Sweep, hazards: [Hazard], margin: Extent) -> Bool {
  not hazards.any(
    hazard => swept.passes(hazard, margin) and is_too_large(swept.shape, hazard, margin)
  )
}

// The nearest hazard that `is_wanted`, of those that the puppet hasn't yet left behind.
fn nearest(run: Rehearsal, state: State, is_wanted: fn(Hazard) -> Bool) -> Hazard? {
  shape = run.show.poses[state.pose].shape
  rest_of_route = Sweep { shape, from: state.position, to: max(run.length, state.position) }
  run.hazards
    .filter(hazard => rest_of_route.passes(hazard, run.show.settings.margin) and is_wanted(hazard))
    .min_by(hazard => hazard.start)
}

// What the puppet would hit first, if it walked on as it is.
pub fn next_obstacle(run: Rehearsal, state: State) -> Hazard? {
  shape = run.show.poses[state.pose].shape
  nearest(run, state, hazard => is_too_large(shape, hazard, run.show.settings.margin))
}

pub fn next_unmeasured(run: Rehearsal, state: State) -> Hazard? {
  nearest(run, state, hazard => hazard.limit is :unmeasured)
}

// A change helps if there's room for it, and the new pose can then walk up to the next obstacle and
// into it. `begin_by` holds the most paces that can be taken before such a change, and
// `begin_later` is the same where it wouldn't help yet. `too_late` means that it would have helped
// further back. The last two are for a pose that's no help with that obstacle.
pub type Advice = begin_by(Size) | begin_later(Size) | too_late | has_room | no_room

pub fn for_pose(run: Rehearsal, state: State, pose: Size) -> Advice {
  wanted = run.show.poses[pose].shape
  changing = larger(run.show.poses[state.pose].shape, wanted)
  now = state.paces
  has_room_here = fits(run, changing, now, now)

  if next_obstacle(run, state) is some(obstacle) {
    arrival = first_pace_at(run, wanted, obstacle)
    for at in reverse 0..first_pace_at(run, changing, obstacle) {
      // What stops the new pose from here on would stop it from any earlier pace too.
      if not fits(run, wanted, at, arrival) { break }
      if not fits(run, changing, at, at) { continue }
      if at < now { return :too_late }
      helps_now = has_room_here and fits(run, wanted, now, arrival)
      return if helps_now { :begin_by(at - now) } else { :begin_later(at - now) }
    }
  }

  if has_room_here { :has_room } else { :no_room }
}

// Whether the shape has room all the way from one pace number to another.
fn fits(run: Rehearsal, shape: Shape, from: Int, to: Int) -> Bool {
  settings = run.show.settings
  swept = Sweep { shape, from: settings.pace * from, to: settings.pace * to }
  has_room(swept, run.hazards, settings.margin)
}

// The first pace number at which the shape's front is within the margin of the hazard.
fn first_pace_at(run: Rehearsal, shape: Shape, hazard: Hazard) -> Int {
  settings = run.show.settings
  (hazard.start - settings.margin - shape.ahead).units.floor_div(settings.pace.units) + 1
}
