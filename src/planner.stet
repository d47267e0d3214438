// Proposes the rest of a walk. Its steps are rehearsed like any others, so a slip here is flagged
// and can't reach the crew unnoticed.
import ./advice { has_room, stretch_at }
import ./clearance { Hazard, Shape, Sweep, larger }
import ./rehearsal { Rehearsal, State }
import ./show { Show, Step }
import ./units { Meters, Seconds }

// Goes to the end of the route, or else as far as the puppet can get.
pub fn plan(run: Rehearsal, start: State) -> List<Step> {
  course = Course(run)
  with_breaks(course, start, easiest_moves(course, start))
}

// How far the puppet can get if the whole walk is planned afresh.
pub fn furthest_position(run: Rehearsal) -> Meters {
  run.show.settings.pace * easiest_moves(Course(run), run.states[0]).count(move => move is :pace)
}

// `stamina` is that of the strongest team.
type Course { run: read Rehearsal, stretches: List<Hazard>, stamina: Int }

fn Course.new(run: Rehearsal) -> Course {
  stretches = run.hazards.filter(hazard => hazard.limit is :no_stopping)
  stamina = run.show.teams.map(team => Int(team.stamina)).max() else panic("a show has a team")
  Course { run, stretches, stamina }
}

fn Course.may_stop(self, shape: Shape, position: Meters) -> Bool {
  stretch_at(shape, position, @stretches, @run.show.settings.margin) is none
}

fn Course.has_room(self, shape: Shape, from: Meters, to: Meters) -> Bool {
  has_room(Sweep { shape, from, to }, @run.hazards, @run.show.settings.margin)
}

// The easiest way that's known to be in some pose at some position. `came_from` is the pose just
// before, which is the same one if the last step was a pace.
//
// `strength` is the most that the carriers can have left. Wherever the puppet may stop, the
// strongest team can take over fresh. Anywhere else, the only way there is to have walked from the
// last such stop in the same pose. So an easier way never has less strength than a harder one.
type Way { effort: Int, time: Seconds, came_from: Size, strength: Int }

fn Way.is_easier(self, other: Way?) -> Bool {
  known = other else return true
  (@effort, @time) < (known.effort, known.time)
}

// The paces and changes that cost the least effort, and of those the least time.
fn easiest_moves(course: Course, start: State) -> List<Step> {
  run = course.run
  may_stop = course.may_stop(run.show.poses[start.pose].shape, start.position)
  strength = if may_stop { course.stamina } else { start.strength(start.team, run.show) }
  var ways = List<Way?>.filled(run.show.poses.size, none)
  ways[start.pose] = Way { effort: 0, time: 0, came_from: start.pose, strength }

  // This has the ways to each pose, at each pace from the start.
  var reached = List<List<Way?>>(), position = start.position
  while ways.any(way => way is not none) {
    if position >= run.length {
      reached.push(ways)
      return trace_back(reached)
    }

    add_changes(edit ways, course, position)
    next = after_pace(ways, course, position)
    reached.push(ways)
    ways = next
    position += run.show.settings.pace
  }

  back_out_of_stretch(edit reached, course, start)
  trace_back(reached)
}

// A walk that can't finish has to end where the puppet may stop, unless it doesn't move at all.
fn back_out_of_stretch(edit reached: List<List<Way?>>, course: Course, start: State) {
  show = course.run.show
  for paces in reverse 1..reached.size {
    position = start.position + show.settings.pace * paces
    for index, edit way in reached[paces] {
      if not course.may_stop(show.poses[index].shape, position) { way = none }
    }

    if reached[paces].any(way => way is not none) { return }
    reached.truncate(paces)
  }
}

// Two changes through a small pose can fit where one doesn't, so this repeats until nothing gains.
fn add_changes(edit ways: List<Way?>, course: Course, position: Meters) {
  poses = course.run.show.poses
  var has_gained = true
  while has_gained {
    has_gained = false
    for from, before in poses {
      known = ways[from] else continue
      for to, after in poses {
        effort = max(before.effort, after.effort)
        way = Way {
          effort: known.effort + effort,
          time: known.time + after.change_time,
          came_from: from,
          strength: course.stamina,
        }

        if effort > course.stamina or not way.is_easier(ways[to]) { continue }
        shape = larger(before.shape, after.shape)
        if course.may_stop(shape, position) and course.has_room(shape, position, position) {
          ways[to] = way
          has_gained = true
        }
      }
    }
  }
}

fn after_pace(ways: [Way?], course: Course, position: Meters) -> List<Way?> {
  to = position + course.run.show.settings.pace
  var next = List<Way?>.filled(ways.size, none)
  for index, pose in course.run.show.poses {
    way = ways[index] else continue
    if pose.effort <= way.strength and course.has_room(pose.shape, position, to) {
      next[index] = Way {
        effort: way.effort + pose.effort,
        time: way.time + pose.pace_time,
        came_from: index,
        strength: if course.may_stop(pose.shape, to) {
          course.stamina
        } else {
          way.strength - pose.effort
        },
      }
    }
  }

  next
}

fn trace_back(reached: [List<Way?>]) -> List<Step> {
  furthest = reached.last() else panic("the start is always reached")
  var pose: Size = 0
  for index, way in furthest {
    if way is some(found) and found.is_easier(furthest[pose]) { pose = index }
  }

  var moves = List<Step>()
  for paces, ways in reverse reached {
    while ways[pose] is some(way) and way.came_from != pose {
      moves.push(:change(pose))
      pose = way.came_from
    }

    if paces > 0 { moves.push(:pace) }
  }

  moves.reversed()
}

// Adds the handovers and rests that keep every team within its stamina.
fn with_breaks(course: Course, start: State, moves: [Step]) -> List<Step> {
  show = course.run.show
  var steps = List<Step>(), state = copy start
  for index, move in moves {
    if course.may_stop(show.poses[state.pose].shape, state.position) {
      rest = moves[index..]
      needed = max(
        effort_before_next_stop(course, state, rest),
        effort_before_next_break(course, state, rest),
      )
      if state.strength(state.team, show) < needed {
        take_break(edit steps, edit state, show, needed)
      }
    }

    state = state.after(move, show)
    steps.push(move)
  }

  steps
}

// What the next move costs, with any paces after it that it takes to get out of a stretch.
fn effort_before_next_stop(course: Course, state: State, moves: [Step]) -> Int {
  show = course.run.show
  var total = 0, position = state.position
  for move in moves {
    total += state.effort(move, show)
    if move is :pace { position += show.settings.pace }
    if course.may_stop(show.poses[state.pose].shape, position) { break }
  }

  total
}

// Nobody wants to stop halfway through a bow. So a harder pose is paid for before it begins, up to
// the change that ends it, if any team can do that much.
fn effort_before_next_break(course: Course, state: State, moves: [Step]) -> Int {
  show = course.run.show
  first = state.effort(moves[0], show)
  :change(pose) = moves[0] else return first
  if show.poses[pose].effort <= show.poses[state.pose].effort { return first }

  posed = State { ..state, pose }
  var total = first
  for move in moves[1..] {
    total += posed.effort(move, show)
    if move is :change(_) { break }
  }

  if total <= course.stamina { total } else { first }
}

// Rests until some team is fit to carry, and hands over to it. This ends because every rest gives
// something back, and `needed` is within some team's stamina.
fn take_break(edit steps: List<Step>, edit state: State, show: Show, needed: Int) {
  loop {
    fittest = fittest_team(show, state, needed)
    if fittest == state.team { return }
    step: Step = if fittest is some(team) { :hand_over(team) } else { :rest }
    state = state.after(step, show)
    steps.push(step)
  }
}

// A team isn't fit until it's at least half fresh, or tired carriers would stop at every pace.
fn fittest_team(show: Show, state: State, needed: Int) -> Size? {
  var best: Size? = none
  for index, team in show.teams {
    strength = state.strength(index, show)
    if strength < max(needed, team.stamina / 2) { continue }
    if best is some(other) and state.strength(other, show) >= strength { continue }
    best = index
  }

  best
}
