// Looks ahead from where the puppet stands. An unmeasured obstacle doesn't count as being in the
// way here, since no pose is known to clear it. It's flagged whatever the director does.
import ./clearance { Hazard, Shape, Sweep, larger, spare_room }
import ./rehearsal { Rehearsal, State }
import ./units { Extent }

pub fn is_too_large(shape: Shape, hazard: Hazard, margin: Extent) -> Bool {
  spare_room(shape, hazard.limit, margin) is some(spare) and spare < 0
}

pub fn has_room(swept: Sweep, hazards: [Hazard], margin: Extent) -> Bool {
  not hazards.any(
    hazard => swept.passes(hazard, margin) and is_too_large(swept.shape, hazard, margin)
  )
}

// The nearest hazard that `is_wanted`, of those that the puppet hasn't yet left behind.
fn nearest(run: Rehearsal, state: State, is_wanted: fn(Hazard) -> Bool) -> Hazard? {
  shape = run.show.poses[state.pose].shape
  rest_of_route = Sweep { shape, from: state.position, to: max(run.length, state.position) }
  run.hazards
    .filter(hazard => rest_of_route.passes(hazard, run.show.settings.margin) and is_wanted(hazard))
    .min_by(hazard => hazard.start)
}

// What the puppet would hit first, if it walked on as it is.
pub fn next_obstacle(run: Rehearsal, state: State) -> Hazard? {
  shape = run.show.poses[state.pose].shape
  nearest(run, state, hazard => is_too_large(shape, hazard, run.show.settings.margin))
}

pub fn next_unmeasured(run: Rehearsal, state: State) -> Hazard? {
  nearest(run, state, hazard => hazard.limit is :unmeasured)
}

// `begin_by` holds the most paces that can be taken before the change that gets past the next
// obstacle, and `begin_later` is the same where there's no room for it yet. The last two are for a
// pose that's no help with that obstacle.
pub type Advice = begin_by(Size) | begin_later(Size) | too_late | has_room | no_room

pub fn for_pose(run: Rehearsal, state: State, pose: Size) -> Advice {
  settings = run.show.settings
  current = run.show.poses[state.pose].shape
  wanted = run.show.poses[pose].shape
  shape = larger(current, wanted)
  here = Sweep { shape, from: state.position, to: state.position }
  has_room_here = has_room(here, run.hazards, settings.margin)

  if next_obstacle(run, state) is some(obstacle)
      and not is_too_large(wanted, obstacle, settings.margin) {
    distance = obstacle.start - settings.margin - shape.ahead - state.position
    for paces in reverse 0..distance.units.floor_div(settings.pace.units) + 1 {
      position = state.position + settings.pace * paces
      if has_room(Sweep { shape, from: position, to: position }, run.hazards, settings.margin) {
        return if has_room_here { :begin_by(paces) } else { :begin_later(paces) }
      }
    }

    return :too_late
  }

  if has_room_here { :has_room } else { :no_room }
}
