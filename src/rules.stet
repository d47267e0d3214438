// What a list of steps means, in the slowest and plainest terms. Only claims use these, so keep
// them apart from the code in rehearsal.stet that they check.
import unicode { name_key }
import ./clearance { Limit, Shape }
import ./route { Scene, corner_room, place_of, scene_with, start_of, unmeasured_count }
import ./show { Show, Step, is_same_but_for_start }

pub spec fn pose_after(show: Show, count: Int) -> Int {
  claim 0 <= result < show.poses.size

  if count <= 0 { return show.first_pose }
  if show.steps.get(count - 1) is some(:change(pose)) { pose } else { pose_after(show, count - 1) }
}

pub spec fn paces_after(show: Show, count: Int) -> Int {
  claim result >= 0

  if count <= 0 { return 0 }
  paces_after(show, count - 1) + if show.steps.get(count - 1) is some(:pace) { 1 } else { 0 }
}

// Whether the steps from `from` on in one show are those from `to` on in the other, each of them at
// the same pace as before.
pub spec fn stay_in_place(before: Show, from: Int, after: Show, to: Int) -> Bool {
  0 <= from <= before.steps.size
    and 0 <= to <= after.steps.size
    and before.steps[from..] == after.steps[to..]
    and every index in from..=before.steps.size {
      paces_after(after, index - from + to) == paces_after(before, index)
    }
}

// Putting in a step that isn't a pace, or taking it out again, moves no other step.
pub proof fn only_paces_move_steps(shorter: Show, longer: Show, at: Int) {
  require 0 <= at < longer.steps.size and longer.steps[at] is not :pace
  require shorter.steps == longer.steps.without(at)
  claim stay_in_place(shorter, at, longer, at + 1) and stay_in_place(longer, at + 1, shorter, at)
}

// The scene that the step at `index` plays, if it plays one.
pub spec fn scene_played(show: Show, index: Int) -> Scene? {
  some(:play(id)) = show.steps.get(index) else return none
  scene_with(show.streets, id)
}

// The time that the first `count` steps take, in tenths of a second.
pub spec fn tenths_after(show: Show, count: Int) -> Int {
  claim result >= 0

  if count <= 0 { return 0 }
  tenths_after(show, count - 1) + match show.steps.get(count - 1) {
    some(:pace) => show.poses[pose_after(show, count - 1)].pace_time.units
    some(:change(pose)) => show.poses[pose].change_time.units
    some(:rest) => show.settings.rest_time.units
    some(:hand_over(_)) => show.settings.handover_time.units
    some(:play(_)) => if scene_played(show, count - 1) is some(scene) {
      scene.time.units
    } else {
      0
    }
    none => 0
  }
}

pub type Activity = paces | changes | handovers | rests | scenes

pub spec fn activity_of(step: Step) -> Activity {
  match step {
    :pace => :paces
    :change(_) => :changes
    :hand_over(_) => :handovers
    :rest => :rests
    :play(_) => :scenes
  }
}

// How much of that time goes on one kind of step.
pub spec fn tenths_on(show: Show, activity: Activity, count: Int) -> Int {
  claim result >= 0

  if count <= 0 { return 0 }
  is_counted = show.steps.get(count - 1) is some(step) and activity_of(step) == activity
  tenths_on(show, activity, count - 1)
    + if is_counted { tenths_after(show, count) - tenths_after(show, count - 1) } else { 0 }
}

// The sheet's subtotals leave nothing out, and count nothing twice.
pub proof fn subtotals_add_up(show: Show, count: Int) {
  claim tenths_on(show, :paces, count)
      + tenths_on(show, :changes, count)
      + tenths_on(show, :handovers, count)
      + tenths_on(show, :rests, count)
      + tenths_on(show, :scenes, count)
    == tenths_after(show, count)
}

pub spec fn team_after(show: Show, count: Int) -> Int {
  claim 0 <= result < show.teams.size

  if count <= 0 { return show.first_team }
  if show.steps.get(count - 1) is some(:hand_over(team)) {
    team
  } else {
    team_after(show, count - 1)
  }
}

// The effort that a team has spent in the first `count` steps, and not yet got back.
pub spec fn fatigue_after(show: Show, count: Int, team: Int) -> Int {
  if count <= 0 { return 0 }
  before = fatigue_after(show, count - 1, team)
  is_carrying = team == team_after(show, count - 1)
  effort = show.poses[pose_after(show, count - 1)].effort
  if scene_played(show, count - 1) is some(scene) {
    if is_carrying { return before + scene.effort }
    whole_rests = scene.time.units / show.settings.rest_time.units
    return max(before - whole_rests * show.settings.rest_recovery, 0)
  }

  match show.steps.get(count - 1) {
    some(:pace) if is_carrying => before + effort
    some(:pace) => max(before - show.settings.relief_recovery, 0)
    some(:change(pose)) if is_carrying => before + max(effort, show.poses[pose].effort)
    some(:rest) => max(before - show.settings.rest_recovery, 0)
    else => before
  }
}

pub spec fn is_overtired(show: Show, count: Int) -> Bool {
  team = team_after(show, count)
  fatigue_after(show, count, team) > show.teams[team].stamina
}

// How far the carriers have come after the first `count` steps, in centimeters.
pub spec fn position_after(show: Show, count: Int) -> Int {
  show.settings.pace.units * paces_after(show, count)
}

pub spec fn route_end(show: Show) -> Int { start_of(show.streets, show.streets.size) }

// Whether the step at `index` is a pace that starts with none of the route left.
pub spec fn is_past_end(show: Show, index: Int) -> Bool {
  show.steps.get(index) is some(:pace) and position_after(show, index) >= route_end(show)
}

// Whether the first `count` steps end at the first pace number that's at or past the place.
pub spec fn is_due(show: Show, count: Int, place: Int) -> Bool {
  position_after(show, count) - show.settings.pace.units < place <= position_after(show, count)
}

pub spec fn is_in_wrong_pose(show: Show, index: Int) -> Bool {
  scene_played(show, index) is some(scene) and scene.pose != pose_after(show, index)
}

pub spec fn is_in_wrong_place(show: Show, index: Int) -> Bool {
  show.steps.get(index) is some(:play(id)) and not is_due(show, index, place_of(show.streets, id))
}

// The shape that the step at `index` is checked as. In a change of pose, each measurement is the
// larger of the two.
pub spec fn shape_during(show: Show, index: Int) -> Shape {
  before = show.poses[pose_after(show, index)].shape
  after = show.poses[pose_after(show, index + 1)].shape
  Shape {
    height: max(before.height, after.height),
    width: max(before.width, after.width),
    ahead: max(before.ahead, after.ahead),
    behind: max(before.behind, after.behind),
  }
}

// Whether the step at `index` comes within the margin of start..end, along the route.
spec fn is_near(show: Show, index: Int, start: Int, end: Int) -> Bool {
  shape = shape_during(show, index)
  margin = show.settings.margin.units
  start - (position_after(show, index + 1) + shape.ahead.units) < margin
    and position_after(show, index) - shape.behind.units - end < margin
}

// Whether the step at `index` fails to keep the margin from something that's at start..end. Only
// a stop has to keep it from a stretch, and every step but a pace is a stop.
pub spec fn is_too_close(show: Show, index: Int, start: Int, end: Int, limit: Limit) -> Bool {
  shape = shape_during(show, index)
  margin = show.settings.margin.units
  is_near(show, index, start, end) and match limit {
    :headroom(height) => height.units - shape.height.units < margin
    :unmeasured => true
    :gap(width) => width.units - shape.width.units < 2 * margin
    :no_stopping => show.steps.get(index) is not some(:pace)
  }
}

// Whether the step at `index` is at a corner, and lacks the room to turn there with the margin on
// both sides.
pub spec fn is_too_big(show: Show, index: Int, corner: Int, room: Int) -> Bool {
  left = room - 2 * show.settings.margin.units
  is_near(show, index, corner, corner) and not shape_during(show, index).turns_within(left)
}

// Whether the step at `index` keeps the margin from every wall, corner and obstacle on the map.
pub spec fn is_clear(show: Show, index: Int) -> Bool {
  every at, street in show.streets {
    start = start_of(show.streets, at)
    not is_too_close(show, index, start, start + street.length.units, :gap(street.width))
      and not (corner_room(show.streets, at) is some(room)
        and is_too_big(show, index, start, room.units))
      and every obstacle in street.obstacles {
        from = start + obstacle.at.units
        not is_too_close(show, index, from, from + obstacle.length.units, obstacle.limit)
      }
  }
}

pub spec fn is_flagged(show: Show, index: Int) -> Bool {
  not is_clear(show, index)
    or is_overtired(show, index + 1)
    or is_past_end(show, index)
    or is_in_wrong_pose(show, index)
    or is_in_wrong_place(show, index)
}

pub spec fn is_finished(show: Show) -> Bool {
  show.streets.size > 0 and position_after(show, show.steps.size) >= route_end(show)
}

// Whether two poses, or two teams, have one name. Capitals are ignored.
pub spec fn repeats_a_name(show: Show) -> Bool {
  (any at, pose in show.poses {
    any earlier in 0..at { name_key(show.poses[earlier].name) == name_key(pose.name) }
  })
    or any at, team in show.teams {
      any earlier in 0..at { name_key(show.teams[earlier].name) == name_key(team.name) }
    }
}

// Whether the scene has a cue at the pace where it's due.
pub spec fn is_played(show: Show, id: Size) -> Bool {
  any index, step in show.steps {
    step == :play(id) and is_due(show, index, place_of(show.streets, id))
  }
}

pub spec fn unplayed_count(show: Show) -> Int {
  show.streets.sum(street => street.scenes.count(scene => not is_played(show, scene.id)))
}

pub spec fn is_ready(show: Show) -> Bool {
  is_finished(show)
    and unmeasured_count(show.streets) == 0
    and unplayed_count(show) == 0
    and not repeats_a_name(show)
    and every index in 0..show.steps.size { not is_flagged(show, index) }
}

pub proof fn start_time_moves_nothing(a: Show, b: Show, count: Int) {
  require is_same_but_for_start(a, b)
  claim pose_after(a, count) == pose_after(b, count)
  claim paces_after(a, count) == paces_after(b, count)
  claim team_after(a, count) == team_after(b, count)
  claim every team: Int {
    fatigue_after(a, count, team) == fatigue_after(b, count, team)
  }

  if count > 0 { start_time_moves_nothing(a, b, count - 1) }
}

pub proof fn start_time_flags_nothing(a: Show, b: Show, index: Int) {
  require is_same_but_for_start(a, b)
  claim is_flagged(a, index) == is_flagged(b, index)
}

// The rest is the harm that must never happen. It knows nothing of margins, hazards or flags.

// Whether the puppet could have this shape and position at some moment of the step at `index`.
pub spec fn may_be_at(show: Show, index: Int, shape: Shape, position: Int) -> Bool {
  before = show.poses[pose_after(show, index)].shape
  after = show.poses[pose_after(show, index + 1)].shape
  position_after(show, index) <= position <= position_after(show, index + 1)
    and (shape.height <= before.height or shape.height <= after.height)
    and (shape.width <= before.width or shape.width <= after.width)
    and (shape.ahead <= before.ahead or shape.ahead <= after.ahead)
    and (shape.behind <= before.behind or shape.behind <= after.behind)
}

// Whether a puppet at `position` is in contact with a wall or an obstacle, or might be because
// nobody has measured it.
pub spec fn may_touch_map(show: Show, shape: Shape, position: Int) -> Bool {
  any at, street in show.streets {
    back = position - shape.behind.units - start_of(show.streets, at)
    front = position + shape.ahead.units - start_of(show.streets, at)
    (0 <= front and back <= street.length.units and shape.width >= street.width)
      or any obstacle in street.obstacles {
        obstacle.at.units <= front
          and back <= obstacle.at.units + obstacle.length.units
          and match obstacle.limit {
            :headroom(height) => shape.height >= height
            :unmeasured => true
            :gap(width) => shape.width >= width
            :no_stopping => false
          }
      }
  }
}

// Whether a puppet at `position` is across a bend in the route, and its footprint is too large to
// swing round in either of the two streets.
pub spec fn may_jam(show: Show, shape: Shape, position: Int) -> Bool {
  length = shape.ahead.units + shape.behind.units
  any at in 1..show.streets.size {
    (from, to) = (show.streets[at - 1], show.streets[at])
    room = max(from.width.units, to.width.units)
    from.heading != to.heading
      and position - shape.behind.units
        <= start_of(show.streets, at)
        <= position + shape.ahead.units
      and shape.width.units * shape.width.units + length * length >= room * room
  }
}

// Whether any part of a puppet at `position` is in a no-stopping stretch.
pub spec fn is_in_stretch(show: Show, shape: Shape, position: Int) -> Bool {
  any at, street in show.streets {
    any obstacle in street.obstacles {
      start = start_of(show.streets, at) + obstacle.at.units
      obstacle.limit is :no_stopping
        and start <= position + shape.ahead.units
        and position - shape.behind.units <= start + obstacle.length.units
    }
  }
}

// Whether the puppet never stands still with any part of it in a stretch.
pub spec fn never_blocks_a_stretch(show: Show) -> Bool {
  every index, step in show.steps {
    every shape: Shape, position: Int {
      if step is not :pace and may_be_at(show, index, shape, position) {
        not is_in_stretch(show, shape, position)
      }
    }
  }
}

// Whether the scene is played in its pose, at its place or less than a pace past it.
spec fn is_played_as_written(show: Show, scene: Scene, street_start: Int) -> Bool {
  place = street_start + scene.at.units
  any index, step in show.steps {
    step == :play(scene.id)
      and pose_after(show, index) == scene.pose
      and place <= position_after(show, index) < place + show.settings.pace.units
  }
}

pub spec fn plays_every_scene(show: Show) -> Bool {
  every at, street in show.streets {
    every scene in street.scenes {
      is_played_as_written(show, scene, start_of(show.streets, at))
    }
  }
}

// Whether the crew can do this walk: it gets to the end, every height is known, nobody is
// overtired, and at no moment does the puppet touch anything on the director's map, or jam.
pub spec fn is_safe(show: Show) -> Bool {
  is_finished(show)
    and (every street in show.streets {
      every obstacle in street.obstacles { obstacle.limit is not :unmeasured }
    })
    and every index in 0..show.steps.size {
      not is_overtired(show, index + 1) and every shape: Shape, position: Int {
        if may_be_at(show, index, shape, position) {
          not may_touch_map(show, shape, position) and not may_jam(show, shape, position)
        }
      }
    }
}

proof fn clear_step_never_jams(show: Show, index: Int, shape: Shape, position: Int) {
  require is_clear(show, index) and may_be_at(show, index, shape, position)
  claim not may_jam(show, shape, position)

  spec length = shape.ahead.units + shape.behind.units
  prove every at in 1..show.streets.size {
    if corner_room(show.streets, at) is some(room)
        and is_near(show, index, start_of(show.streets, at), start_of(show.streets, at)) {
      shape.width.units * shape.width.units + length * length < room.units * room.units
    }
  } by {
    if corner_room(show.streets, at) is some(room) {
      clearance.smaller_shape_turns(
        shape_during(show, index),
        shape,
        room.units - 2 * show.settings.margin.units,
        room.units,
      )
    }
  }
}

pub proof fn ready_is_safe(show: Show) {
  claim if is_ready(show) { is_safe(show) }

  prove every index: Int, shape: Shape, position: Int {
    if is_clear(show, index) and may_be_at(show, index, shape, position) {
      not may_jam(show, shape, position)
    }
  } by {
    clear_step_never_jams(show, index, shape, position)
  }
}

proof fn ready_plays_scene(show: Show, at: Int, number: Int) {
  require is_ready(show) and 0 <= at < show.streets.size
  require 0 <= number < show.streets[at].scenes.size
  claim is_played_as_written(show, show.streets[at].scenes[number], start_of(show.streets, at))

  spec scene = show.streets[at].scenes[number]
  prove show.streets[at].scenes.count(each => not is_played(show, each.id)) == 0
  prove is_played(show, scene.id)
  prove every index, step in show.steps {
    if step == :play(scene.id) { pose_after(show, index) == scene.pose }
  }
}

pub proof fn ready_stops_where_it_should(show: Show) {
  claim if is_ready(show) { plays_every_scene(show) and never_blocks_a_stretch(show) }

  if is_ready(show) {
    prove every at, street in show.streets {
      every number, scene in street.scenes {
        is_played_as_written(show, scene, start_of(show.streets, at))
      }
    } by {
      ready_plays_scene(show, at, number)
    }
  }
}
