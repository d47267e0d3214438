// Looks ahead from where the puppet stands. An unmeasured obstacle doesn't count as being in the
// way here, since no pose is known to clear it. It's flagged whatever the director does.
import ./clearance { Hazard, Shape, Sweep, is_too_large, larger }
import ./course { Course }
import ./rehearsal { Rehearsal, State }

// The nearest hazard that `is_wanted`, of those that the puppet hasn't yet left behind.
fn nearest(run: Rehearsal, state: State, is_wanted: fn(Hazard) -> Bool) -> Hazard? {
  shape = run.show.poses[state.pose].shape
  rest_of_route = Sweep { shape, from: state.position, to: max(run.length, state.position) }

  // This runs several times for each key, and a `filter` would copy most of a long route.
  var found: Hazard? = none
  for hazard in run.hazards {
    if found is some(nearer) and nearer.start <= hazard.start { continue }
    if rest_of_route.passes(hazard, run.show.settings.margin) and is_wanted(hazard) {
      found = hazard
    }
  }

  found
}

// What the puppet would hit first, if it walked on as it is.
pub fn next_obstacle(run: Rehearsal, state: State) -> Hazard? {
  shape = run.show.poses[state.pose].shape
  nearest(run, state, hazard => is_too_large(shape, hazard, run.show.settings.margin))
}

pub fn next_unmeasured(run: Rehearsal, state: State) -> Hazard? {
  nearest(run, state, hazard => hazard.limit is :unmeasured)
}

pub fn next_stretch(run: Rehearsal, state: State) -> Hazard? {
  nearest(run, state, hazard => hazard.limit is :no_stopping)
}

// A change helps if it's in no stretch, there's room for it, and the new pose can then walk up to
// the next obstacle and into it. `begin_by` holds the most paces that can be taken before such a
// change, and `begin_later` is the same where it wouldn't help yet. `too_late` means that it would
// have helped further back. The last four are for a pose that's no help with that obstacle.
pub type Advice =
  | begin_by(Size)
  | begin_later(Size)
  | too_late
  | has_room
  | unmeasured
  | no_room
  | no_stopping

pub fn for_pose(run: Rehearsal, state: State, pose: Size) -> Advice {
  // If she's told that there's room, nothing on the map flags the change.
  spec here = run.show.settings.pace * state.paces
  spec shape = larger(run.show.poses[state.pose].shape, run.show.poses[pose].shape)
  claim if result is :has_room {
    every hazard in run.hazards {
      not Sweep { shape, from: here, to: here }.lacks_margin(hazard, run.show.settings.margin)
    }
  }

  course = Course(run)
  wanted = run.show.poses[pose].shape
  changing = larger(run.show.poses[state.pose].shape, wanted)
  countdown(course, state, changing, wanted) else for_change_here(course, changing, state.paces)
}

// Searches back from the next obstacle for the last pace where the change helps. Returns none if
// there's no such pace. `changing` is the shape during the change, and `wanted` the one after it.
fn countdown(course: Course, state: State, changing: Shape, wanted: Shape) -> Advice? {
  obstacle = try next_obstacle(course.run, state)
  arrival = course.first_pace_at(wanted, obstacle)
  now = state.paces
  var at = course.first_pace_at(changing, obstacle)
  while at > 0 {
    at -= 1

    // What stops the new pose from here on would stop it from any earlier pace too.
    if not course.fits(wanted, at, arrival) { break }
    if course.stretch_at(changing, at) is some(stretch) {
      at = course.first_pace_at(changing, stretch)
      continue
    }

    if not course.fits(changing, at, at) { continue }
    if at < now { return :too_late }
    helps_now = course.can_stand(changing, now) and course.fits(wanted, now, arrival)
    return if helps_now { :begin_by(at - now) } else { :begin_later(at - now) }
  }

  none
}

fn for_change_here(course: Course, changing: Shape, pace: Int) -> Advice {
  if not course.may_stop(changing, pace) { return :no_stopping }
  if not course.fits(changing, pace, pace) { return :no_room }
  if course.is_under_unmeasured(changing, pace) { :unmeasured } else { :has_room }
}
