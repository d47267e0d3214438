// Proposes the rest of a walk. Its steps are rehearsed like any others, so a slip here is flagged
// and can't reach the crew unnoticed.
import ./advice { has_room }
import ./clearance { Shape, Sweep, larger }
import ./rehearsal { Rehearsal, State }
import ./show { Show, Step }
import ./units { Meters, Seconds }

// Goes to the end of the route, or else as far as the puppet can get.
pub fn plan(run: Rehearsal, start: State) -> List<Step> {
  with_breaks(run.show, start, easiest_moves(run, start))
}

// How far the puppet can get if the whole walk is planned afresh.
pub fn furthest_position(run: Rehearsal) -> Meters {
  run.show.settings.pace * easiest_moves(run, run.states[0]).count(move => move is :pace)
}

// The easiest way that's known to be in some pose at some position. `came_from` is the pose just
// before, which is the same one if the last step was a pace.
type Way { effort: Int, time: Seconds, came_from: Size }

fn Way.is_easier(self, other: Way?) -> Bool {
  known = other else return true
  (@effort, @time) < (known.effort, known.time)
}

// The paces and changes that cost the least effort, and of those the least time.
fn easiest_moves(run: Rehearsal, start: State) -> List<Step> {
  var ways = List<Way?>.filled(run.show.poses.size, none)
  ways[start.pose] = Way { effort: 0, time: 0, came_from: start.pose }

  // This has the ways to each pose, at each pace from the start.
  var reached = List<List<Way?>>(), position = start.position
  while ways.any(way => way is not none) {
    if position >= run.length {
      reached.push(ways)
      break
    }

    add_changes(edit ways, run, position)
    next = after_pace(ways, run, position)
    reached.push(ways)
    ways = next
    position += run.show.settings.pace
  }

  trace_back(reached)
}

fn greatest_stamina(show: Show) -> Int {
  show.teams.map(team => Int(team.stamina)).max() else panic("a show has a team")
}

fn is_possible(run: Rehearsal, shape: Shape, from: Meters, to: Meters, effort: Int) -> Bool {
  effort <= greatest_stamina(run.show)
    and has_room(Sweep { shape, from, to }, run.hazards, run.show.settings.margin)
}

// Two changes through a small pose can fit where one doesn't, so this repeats until nothing gains.
fn add_changes(edit ways: List<Way?>, run: Rehearsal, position: Meters) {
  var has_gained = true
  while has_gained {
    has_gained = false
    for from, before in run.show.poses {
      known = ways[from] else continue
      for to, after in run.show.poses {
        effort = max(before.effort, after.effort)
        way = Way {
          effort: known.effort + effort,
          time: known.time + after.change_time,
          came_from: from,
        }

        shape = larger(before.shape, after.shape)
        if way.is_easier(ways[to]) and is_possible(run, shape, position, position, effort) {
          ways[to] = way
          has_gained = true
        }
      }
    }
  }
}

fn after_pace(ways: [Way?], run: Rehearsal, position: Meters) -> List<Way?> {
  var next = List<Way?>.filled(ways.size, none)
  for index, pose in run.show.poses {
    way = ways[index] else continue
    if is_possible(run, pose.shape, position, position + run.show.settings.pace, pose.effort) {
      next[index] = Way {
        effort: way.effort + pose.effort,
        time: way.time + pose.pace_time,
        came_from: index,
      }
    }
  }

  next
}

fn trace_back(reached: [List<Way?>]) -> List<Step> {
  furthest = reached.last() else panic("the start is always reached")
  var pose: Size = 0
  for index, way in furthest {
    if way is some(found) and found.is_easier(furthest[pose]) { pose = index }
  }

  var moves = List<Step>()
  for paces, ways in reverse reached {
    while ways[pose] is some(way) and way.came_from != pose {
      moves.push(:change(pose))
      pose = way.came_from
    }

    if paces > 0 { moves.push(:pace) }
  }

  moves.reversed()
}

// Adds the handovers and rests that keep every team within its stamina.
fn with_breaks(show: Show, start: State, moves: [Step]) -> List<Step> {
  var steps = List<Step>(), state = copy start
  for index, move in moves {
    needed = effort_before_next_break(show, state, moves[index..])
    if state.strength(state.team, show) < needed {
      take_break(edit steps, edit state, show, needed)
    }

    state = state.after(move, show)
    steps.push(move)
  }

  steps
}

// Nobody wants to stop halfway through a bow. So a harder pose is paid for before it begins, up to
// the change that ends it, if any team can do that much.
fn effort_before_next_break(show: Show, state: State, moves: [Step]) -> Int {
  first = state.effort(moves[0], show)
  :change(pose) = moves[0] else return first
  if show.poses[pose].effort <= show.poses[state.pose].effort { return first }

  posed = State { ..state, pose }
  var total = first
  for move in moves[1..] {
    total += posed.effort(move, show)
    if move is :change(_) { break }
  }

  if total <= greatest_stamina(show) { total } else { first }
}

// Rests until some team is fit to carry, and hands over to it. This ends because every rest gives
// something back, and `needed` is within some team's stamina.
fn take_break(edit steps: List<Step>, edit state: State, show: Show, needed: Int) {
  loop {
    fittest = fittest_team(show, state, needed)
    if fittest == state.team { return }
    step: Step = if fittest is some(team) { :hand_over(team) } else { :rest }
    state = state.after(step, show)
    steps.push(step)
  }
}

// A team isn't fit until it's at least half fresh, or tired carriers would stop at every pace.
fn fittest_team(show: Show, state: State, needed: Int) -> Size? {
  var best: Size? = none
  for index, team in show.teams {
    strength = state.strength(index, show)
    if strength < max(needed, team.stamina / 2) { continue }
    if best is some(other) and state.strength(other, show) >= strength { continue }
    best = index
  }

  best
}
