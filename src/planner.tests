import random
import ./app { App }
import ./clearance { Limit }
import ./example
import ./helpers { lane, steps, wire }
import ./route { Obstacle, Street }
import ./samples
import ./show { Pose, Settings, Team }

fn planned(take show: Show) -> Rehearsal {
  run = Rehearsal(show)
  Rehearsal(Show { ..run.show, steps: run.show.steps + plan(run, run.last_state()) })
}

test "it bows as late as it can, and rises as soon as it can" {
  expect planned(lane([wire(8)], "")).show.steps == steps("5 b 7 u 8")
}

test "it carries on from the director's own steps" {
  expect planned(lane([wire(8)], "b 6")).show.steps == steps("b 12 u 8")
}

test "it stops short of a wire that no pose clears" {
  expect planned(lane([wire(8, :headroom(4))], "")).show.steps == steps("8")
}

test "it uses a harder pose where no other gets through" {
  // The wire is too low for Sideways, and the gap just after it is too narrow for Bow.
  var show = Show { ..lane([wire(0), wire(3.75, :gap(3))], ""), first_pose: 1 }
  small = Shape { height: 5, width: 2, ahead: 1, behind: 1 }
  expect not planned(show).is_finished()
  show.poses.push(Pose { name: "Curl", shape: small, effort: 9, pace_time: 3, change_time: 9 })
  expect planned(show).is_ready()
}

test "tired carriers hand over before a bow, and not in the middle of it" {
  var show = lane([wire(8)], "")
  show.teams[0].stamina = 40
  expect planned(show).show.steps == steps("5 blues b 7 u 8")
}

test "a team that's alone rests, and doesn't stop again at once" {
  var show = lane([], "")
  show.teams = [Team { name: "Reds", stamina: 20 }]
  show.settings.rest_recovery = 2
  expect planned(show).show.steps == steps("10 r r r r r 5 r r r r r 5")
}

test "the example town can be walked, but for its unmeasured bunting" {
  run = planned(example.show())
  expect run.is_finished() and not run.is_ready()
  for flag in run.flags.flat_map(flags => copy flags) {
    expect flag is :hazard(index) and run.hazards[index].name == "bunting"
  }
}

// A small world in whole meters, where obstacles often overlap and sizes often tie.
type Few = Int where 0 <= it <= 3
type Spot = Int where 0 <= it <= 11

data SmallPose {
  height: Few,
  width: Few,
  ahead: Few,
  behind: Few,
  effort: Few,
  pace_time: Few,
  change_time: Few,
}

data SmallObstacle { at: Spot, length: Few, is_gap: Bool, room: Few }

// The second street starts `at` + 1 m along the route. Both are `room` + 5 m wide.
data SmallJunction { at: Spot, is_corner: Bool, room: Few }

const small_length = 14

// The stretch from..to of the route, with the part of each obstacle that's on it.
fn small_street(from: Int, to: Int, width: Int, obstacles: [SmallObstacle; 3]) -> Street {
  meter: Meters = 1
  placed = obstacles.filter(each => each.at <= to and from <= each.at + each.length).map(each => {
    room = meter * (each.room + 2)
    limit: Limit = if each.is_gap { :gap(room) } else { :headroom(room) }
    (start, end) = (max(each.at, from), min(each.at + each.length, to))
    Obstacle { name: "obstacle", at: meter * (start - from), length: meter * (end - start), limit }
  })

  Street { name: "Lane", length: meter * (to - from), width: meter * width, obstacles: placed }
}

fn small_show(
  poses: [SmallPose; 3],
  obstacles: [SmallObstacle; 3],
  junction: SmallJunction,
  stamina: [Spot; 2],
) -> Show {
  meters = [Meters.units(0), 1, 2, 3, 4]
  first = small_street(0, junction.at + 1, junction.room + 5, obstacles)
  second = small_street(junction.at + 1, small_length, junction.room + 5, obstacles)
  var show = Show {
    streets: [
      first,
      Street { ..second, heading: if junction.is_corner { :n } else { first.heading } },
    ],
    poses: poses.map(each => Pose {
      name: "pose",
      shape: Shape {
        height: meters[each.height + 1],
        width: meters[each.width + 1],
        ahead: meters[each.ahead],
        behind: meters[each.behind],
      },
      effort: each.effort,
      pace_time: Seconds.units(each.pace_time + 1),
      change_time: Seconds.units(each.change_time + 1),
    }),
    teams: stamina.map(points => Team { name: "team", stamina: points + 1 }),
    settings: Settings { pace: 1, rest_recovery: 1, relief_recovery: 0 },
  }

  for index, edit pose in show.poses { pose.name = "pose {index}" }
  show.teams[1].name = "other team"
  show
}

// The least effort that gets to the end, and then the fewest tenths of a second for its moves, by
// trying every move from everywhere until none helps.
// With whole meters and a small margin, two things are too close exactly when they touch.
fn model_cost(
  poses: [SmallPose; 3],
  obstacles: [SmallObstacle; 3],
  junction: SmallJunction,
  stamina: Int,
) -> (Int, Int)? {
  var best = Map.of_pairs([((0, 0), (0, 0))]), has_gained = true
  while has_gained {
    has_gained = false
    for (at, pose), spent in copy best {
      if at == small_length { continue }
      for (to, next) in [(at + 1, pose), (at, 0), (at, 1), (at, 2)] {
        (a, b) = (poses[pose], poses[next])
        is_hit = obstacles.any(each => {
          size = if each.is_gap { max(a.width, b.width) } else { max(a.height, b.height) }
          size + 1 >= each.room + 2
            and each.at <= to + max(a.ahead, b.ahead)
            and at - max(a.behind, b.behind) <= each.at + each.length
        })

        // This is in half meters, since the two margins take one of those.
        (ahead, behind) = (max(a.ahead, b.ahead), max(a.behind, b.behind))
        (across, along) = (2 * (max(a.width, b.width) + 1), 2 * (ahead + behind))
        room = 2 * (junction.room + 5) - 1
        is_jammed = junction.is_corner
          and at - behind <= junction.at + 1 <= to + ahead
          and across * across + along * along > room * room

        effort = max(a.effort, b.effort)
        if is_hit or is_jammed or effort > stamina { continue }
        tenths = 1 + if to > at { a.pace_time } else { b.change_time }
        cost = (spent.0 + effort, spent.1 + tenths)
        if best.get((to, next)) is some(known) and known <= cost { continue }
        best[(to, next)] = cost
        has_gained = true
      }
    }
  }

  [0, 1, 2].filter_map(pose => best.get((small_length, pose))).min()
}

test "a plan is never flagged, finishes if any walk can, and takes the least effort, then time" (
  poses: [SmallPose; 3],
  obstacles: [SmallObstacle; 3],
  junction: SmallJunction,
  stamina: [Spot; 2],
) {
  run = planned(small_show(poses, obstacles, junction, stamina))
  expect run.flags.all(flags => flags.is_empty())

  var spent = 0, tenths = 0
  for index, step in run.show.steps {
    if step is :rest | :hand_over(_) { continue }
    spent += run.states[index].effort(step, run.show)
    tenths += (run.states[index + 1].time - run.states[index].time).units
  }

  found: (Int, Int)? = if run.is_ready() { (spent, tenths) } else { none }
  expect found == model_cost(poses, obstacles, junction, max(stamina[0], stamina[1]) + 1)
}

test "a plan that stops short blames the route only if no walk finishes" (
  poses: [SmallPose; 3],
  obstacles: [SmallObstacle; 3],
  junction: SmallJunction,
  stamina: [Spot; 2],
) {
  can_finish = model_cost(poses, obstacles, junction, max(stamina[0], stamina[1]) + 1) is not none
  for paces in 0..small_length {
    var app =
      App(Show { ..small_show(poses, obstacles, junction, stamina), steps: steps("{paces}") })
    app.plan_rest()
    if app.editor.run.is_finished() { continue }
    if not app.notice.contains("further back") {
      expect not can_finish
      continue
    }

    // If she's told to go back, that gets her further.
    reached = app.editor.run.last_state().position
    app.editor.go_to(0)
    app.plan_rest()
    expect app.editor.run.last_state().position > reached
  }
}

test "after any start on any streets, a plan is only flagged for what's unmeasured" (seed: u64) {
  var rng = random.new(seed)
  town = samples.town(edit rng)
  start = samples.careless_walk(edit rng, town).first_items(rng.below(8))
  run = planned(Show { ..town, steps: start })

  // Carriers who were overtired already may stay so while they rest.
  for index in start.size..run.show.steps.size {
    for flag in run.flags[index] {
      expect match flag {
        :hazard(at) => run.hazards[at].limit is :unmeasured
        :overtired =>
          index > 0 and run.flags[index - 1].has(:overtired) and run.show.steps[index] is :rest
        :past_end => false
      }
    }
  }
}
