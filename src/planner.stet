// Proposes the rest of a walk. Its steps are rehearsed like any others, so a slip here is flagged
// and can't reach the crew unnoticed.
import ./clearance { Hazard, larger }
import ./course { Course }
import ./rehearsal { Rehearsal, State }
import ./route { Scene, Staging }
import ./show { Show, Step }
import ./units { Name, Seconds }

// A plan is complete if it reaches the end and plays every scene ahead. `stopped_by` names what's
// in the way, which is nothing if the carriers can't even take a pace.
pub type Ending = complete | stopped_by(List<Name>)

pub data Plan { steps: List<Step>, ending: Ending }

// Goes on from the first `count` steps to the end of the route, or else as far as the puppet can.
pub fn plan(run: Rehearsal, count: Size) -> Plan {
  course = Course(run)
  (moves, ending) = easiest_moves(course, [run.states[count]], run.scenes_ahead(count))
  Plan { steps: with_breaks(course, run.states[count], moves), ending }
}

// How a whole plan could get further than the walk does now. `go_back` keeps the show's own start,
// and the others hold the index of another pose, another team or both.
pub type Remedy = go_back | start_in(Size) | start_with(Size) | start_in_with(Size, Size)

// Returns the first remedy that works, or none if no walk gets further.
pub fn remedy(run: Rehearsal) -> Remedy? {
  course = Course(run)
  Show { first_pose, first_team, .. } = run.show
  if gets_further(course, [first_pose], [first_team]) { return :go_back }

  // One search from every start saves planning a long route again and again, if none of them helps.
  poses = List<Size>.filled_by(run.show.poses.size, pose => pose)
  teams = List<Size>.filled_by(run.show.teams.size, team => team)
  if not gets_further(course, poses, teams) { return none }

  other_poses = poses.filter(pose => pose != first_pose)
  other_teams = teams.filter(team => team != first_team)
  for pose in other_poses {
    if gets_further(course, [pose], [first_team]) { return :start_in(pose) }
  }

  for team in other_teams {
    if gets_further(course, [first_pose], [team]) { return :start_with(team) }
  }

  for pose in other_poses {
    for team in other_teams {
      if gets_further(course, [pose], [team]) { return :start_in_with(pose, team) }
    }
  }

  none
}

// Whether a whole plan that starts in any of the poses, with any of the teams, gets further than
// the walk does, by a pace or by a scene.
fn gets_further(course: Course, poses: [Size], teams: [Size]) -> Bool {
  run = course.run
  states = poses.flat_map(pose => teams.map(team => State { ..run.states[0], pose, team }))
  (moves, _) = easiest_moves(course, states, run.scenes)
  scenes_left = run.scenes.size - moves.count(move => move is :play(_))
  (moves.count(move => move is :pace), -scenes_left)
    > (run.last_state().paces, -run.scenes_ahead(run.show.steps.size).size)
}

// The easiest way that's known to be in some pose at some pace. `came_from` is the pose just
// before, which is the same one if the last step wasn't a change.
//
// `strength` is the most that the carriers can have left. Wherever the puppet may stop, the
// strongest team can take over fresh. Anywhere else, the only way there is to have walked from the
// last such stop in the same pose. So an easier way never has less strength than a harder one.
type Way { effort: Int, time: Seconds, came_from: Size, strength: Int }

fn Way.is_easier(self, other: Way?) -> Bool {
  known = other else return true
  (@effort, @time) < (known.effort, known.time)
}

// Every walk takes the same paces and scenes in the same order, and only differs in its changes
// between them. A stage has the way to each pose after one of those steps, or at the start.
type Stage { arrival: Step?, paces: Size, ways: List<Way?> }

// The paces, changes and scenes that cost the least effort, and of those the least time, with no
// rests or handovers yet. They may begin from any of the states, which are all at one pace.
fn easiest_moves(course: Course, from: [State], scenes: [Staging]) -> (List<Step>, Ending) {
  run = course.run
  var stages = List<Stage>(), stage = first_stage(course, from), played: Size = 0
  while stage.ways.any(way => way is not none) {
    position = course.position(stage.paces)
    is_scene_due = scenes.get(played) is some(next) and next.position <= position
    if position >= run.length and not is_scene_due {
      stages.push(stage)
      return (trace_back(stages), :complete)
    }

    add_changes(edit stage.ways, course, stage.paces)
    next = if is_scene_due {
      after_scene(stage, course, scenes[played].scene)
    } else {
      after_pace(stage, course)
    }

    if is_scene_due { played += 1 }
    stages.push(stage)
    stage = next
  }

  in_the_way = what_stops(stages, stage.arrival, course)
  back_out_of_stretch(edit stages, course)
  (trace_back(stages), :stopped_by(in_the_way))
}

fn first_stage(course: Course, from: [State]) -> Stage {
  show = course.run.show
  var ways = List<Way?>.filled(show.poses.size, none)
  for start in from {
    may_stop = course.may_stop(show.poses[start.pose].shape, start.paces)
    strength = if may_stop { course.stamina } else { start.strength(start.team, show) }
    if ways[start.pose] is some(known) and known.strength >= strength { continue }
    ways[start.pose] = Way { effort: 0, time: 0, came_from: start.pose, strength }
  }

  Stage { arrival: none, paces: from[0].paces, ways }
}

// The scene or the obstacle that keeps every way from taking the next step, and then the stretch
// that they're all stranded in. Either may be missing.
fn what_stops(stages: [Stage], next: Step?, course: Course) -> List<Name> {
  show = course.run.show
  last = stages.last() else panic("the start is always reached")
  poses = List.filled_by(show.poses.size, pose => pose)
  arrived = poses.filter(pose => last.ways[pose] is not none)
  var names = List<Name>()
  if next is some(:play(id)) {
    names.push(route.scene(show.streets, id).name)
  } else if arrived.any(pose => last_obstacle(stages, course, pose) is not none) {
    // A pose that clears the nearest obstacle can be stopped sooner by one beyond it, if it
    // reaches further ahead. That one is then to blame.
    hit = poses.filter_map(pose => last_obstacle(stages, course, pose))
    if hit.max_by(hazard => hazard.start) is some(furthest) { names.push(furthest.name) }
  }

  stranding = arrived.filter_map(pose => course.stretch_at(show.poses[pose].shape, last.paces))
  if stranding.size == arrived.size { names.push(stranding[0].name) }
  names
}

// What the pose would hit first in a pace from the furthest that it gets.
fn last_obstacle(stages: [Stage], course: Course, pose: Size) -> Hazard? {
  from = try stages.last_where(stage => stage.ways[pose] is not none)?.paces
  course.first_hit(course.run.show.poses[pose].shape, from, from + 1)
}

// A walk that can't finish has to end where the puppet may stop, unless it doesn't move at all.
fn back_out_of_stretch(edit stages: List<Stage>, course: Course) {
  for last in reverse 1..stages.size {
    paces = stages[last].paces
    for pose, edit way in stages[last].ways {
      if not course.may_stop(course.run.show.poses[pose].shape, paces) { way = none }
    }

    if stages[last].ways.any(way => way is not none) { return }
    stages.truncate(last)
  }
}

// Two changes through a small pose can fit where one doesn't, so this repeats until nothing gains.
fn add_changes(edit ways: List<Way?>, course: Course, paces: Size) {
  poses = course.run.show.poses
  var has_gained = true
  while has_gained {
    has_gained = false
    for from, before in poses {
      known = ways[from] else continue
      for to, after in poses {
        effort = max(before.effort, after.effort)
        way = Way {
          effort: known.effort + effort,
          time: known.time + after.change_time,
          came_from: from,
          strength: course.stamina,
        }

        if effort > course.stamina or not way.is_easier(ways[to]) { continue }
        if course.can_stand(larger(before.shape, after.shape), paces) {
          ways[to] = way
          has_gained = true
        }
      }
    }
  }
}

fn after_pace(stage: Stage, course: Course) -> Stage {
  Stage { paces, ways, .. } = stage
  to = paces + 1
  var next = List<Way?>.filled(ways.size, none)
  for index, pose in course.run.show.poses {
    way = ways[index] else continue
    if pose.effort <= way.strength and course.fits(pose.shape, paces, to) {
      next[index] = Way {
        effort: way.effort + pose.effort,
        time: way.time + pose.pace_time,
        came_from: index,
        strength: if course.may_stop(pose.shape, to) {
          course.stamina
        } else {
          way.strength - pose.effort
        },
      }
    }
  }

  Stage { arrival: :pace, paces: to, ways: next }
}

fn after_scene(stage: Stage, course: Course, scene: Scene) -> Stage {
  shape = course.run.show.poses[scene.pose].shape
  var ways = List<Way?>.filled(stage.ways.size, none)
  if stage.ways[scene.pose] is some(way)
      and scene.effort <= course.stamina
      and course.can_stand(shape, stage.paces) {
    ways[scene.pose] = Way {
      effort: way.effort + scene.effort,
      time: way.time + scene.time,
      came_from: scene.pose,
      strength: course.stamina,
    }
  }

  Stage { arrival: :play(scene.id), paces: stage.paces, ways }
}

fn trace_back(stages: [Stage]) -> List<Step> {
  furthest = stages.last()?.ways else panic("the start is always reached")
  var pose: Size = 0
  for index, way in furthest {
    if way is some(found) and found.is_easier(furthest[pose]) { pose = index }
  }

  var moves = List<Step>()
  for stage in reverse stages {
    while stage.ways[pose] is some(way) and way.came_from != pose {
      moves.push(:change(pose))
      pose = way.came_from
    }

    if stage.arrival is some(step) { moves.push(step) }
  }

  moves.reversed()
}

// Adds the handovers and rests that keep every team within its stamina.
fn with_breaks(course: Course, start: State, moves: [Step]) -> List<Step> {
  show = course.run.show
  var steps = List<Step>(), state = copy start
  for index, move in moves {
    if course.may_stop(show.poses[state.pose].shape, state.paces) {
      rest = moves[index..]
      needed = max(
        effort_before_next_stop(course, state, rest),
        effort_before_next_break(course, state, rest),
      )
      if state.strength(state.team, show) < needed {
        take_break(edit steps, edit state, show, needed)
      }
    }

    state = state.after(move, show)
    steps.push(move)
  }

  steps
}

// What the next move costs, with any paces after it that it takes to get out of a stretch.
fn effort_before_next_stop(course: Course, state: State, moves: [Step]) -> Int {
  show = course.run.show
  var total = 0, paces = state.paces
  for move in moves {
    total += state.effort(move, show)
    if move is :pace { paces += 1 }
    if course.may_stop(show.poses[state.pose].shape, paces) { break }
  }

  total
}

// Nobody wants to stop halfway through a bow. So a harder pose is paid for before it begins, up to
// the change that ends it, if any team can do that much.
fn effort_before_next_break(course: Course, state: State, moves: [Step]) -> Int {
  show = course.run.show
  first = state.effort(moves[0], show)
  :change(pose) = moves[0] else return first
  if show.poses[pose].effort <= show.poses[state.pose].effort { return first }

  posed = State { ..state, pose }
  var total = first
  for move in moves[1..] {
    total += posed.effort(move, show)
    if move is :change(_) { break }
  }

  if total <= course.stamina { total } else { first }
}

// Rests until some team is fit to carry, and hands over to it. This ends because every rest gives
// something back, and `needed` is within some team's stamina.
fn take_break(edit steps: List<Step>, edit state: State, show: Show, needed: Int) {
  loop {
    fittest = fittest_team(show, state, needed)
    if fittest == state.team { return }
    step: Step = if fittest is some(team) { :hand_over(team) } else { :rest }
    state = state.after(step, show)
    steps.push(step)
  }
}

// A team isn't fit until it's at least half fresh, or tired carriers would stop at every pace.
fn fittest_team(show: Show, state: State, needed: Int) -> Size? {
  var best: Size? = none
  for index, team in show.teams {
    strength = state.strength(index, show)
    if strength < max(needed, team.stamina / 2) { continue }
    if best is some(other) and state.strength(other, show) >= strength { continue }
    best = index
  }

  best
}
