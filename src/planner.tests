import random
import unicode
import ./app { App }
import ./clearance { Limit, Shape }
import ./example
import ./helpers {
  avenue, crossing, finale, high_street, lane, planned, staged, steps, stretch, waking, wire,
}
import ./route { Obstacle, Scene, Street }
import ./samples
import ./show { Pose, Settings, Team }
import ./units { Meters }

test "it bows as late as it can, and rises as soon as it can" {
  expect planned(lane([wire(8)], "")).show.steps == steps("5 b 7 u 8")
}

test "it carries on from the director's own steps" {
  expect planned(lane([wire(8)], "b 6")).show.steps == steps("b 12 u 8")
}

test "it stops short of a wire that no pose clears" {
  expect planned(lane([wire(8, :headroom(4))], "")).show.steps == steps("8")
}

test "it uses a harder pose where no other gets through" {
  // The wire is too low for Sideways, and the gap just after it is too narrow for Bow.
  var show = Show { ..lane([wire(0), wire(3.75, :gap(3))], ""), first_pose: 1 }
  small = Shape { height: 5, width: 2, ahead: 1, behind: 1 }
  expect not planned(show).is_finished()
  show.poses.push(Pose { name: "Curl", shape: small, effort: 9, pace_time: 3, change_time: 9 })
  expect planned(show).is_ready()
}

test "tired carriers hand over before a bow, and not in the middle of it" {
  var show = lane([wire(8)], "")
  show.teams[0].stamina = 40
  expect planned(show).show.steps == steps("5 blues b 7 u 8")
}

test "a team that's alone rests, and doesn't stop again at once" {
  var show = lane([], "")
  show.teams = [Team { name: "Reds", stamina: 20 }]
  show.settings.rest_recovery = 2
  expect planned(show).show.steps == steps("10 r r r r r 5 r r r r r 5")
}

test "the example town can be walked, but for its unmeasured bunting" {
  run = planned(example.show())
  expect run.is_finished() and not run.is_ready()
  for flag in run.flags.flat_map(flags => copy flags) {
    expect flag is :hazard(index) and run.hazards[index].name == "bunting"
  }
}

test "it bows before a stretch that has a wire in it, and rises after it" {
  low = wire(28, :headroom(6.2))
  expect planned(high_street([low], "")).show.steps == steps("30 b 7 u 63")
  run = planned(high_street([crossing(), low], ""))
  expect run.is_ready() and run.show.steps == steps("21 b 19 u 36 blues 24")
}

test "it rests before a stretch that takes all of a team's stamina" {
  run = planned(avenue(93.5))
  expect run.is_ready() and run.show.steps == steps("25 r r 120 blues 55")
}

test "it doesn't walk into a stretch that it can't leave, or further into one" {
  expect planned(avenue(93.51)).show.steps == steps("25")
  expect planned(Show { ..avenue(93.5), steps: steps("26") }).show.steps == steps("26")
}

test "it makes the puppet shorter, if that gets it from one stop to the next" {
  var show = avenue(93.51)
  shape = Shape { height: 7.5, width: 2, ahead: 0.1, behind: 0.1 }
  show.poses.push(Pose { name: "Tucked", shape, effort: 2, pace_time: 2, change_time: 4 })
  run = planned(show)
  expect run.is_ready()
    and run.show.steps == steps("25") + [:change(3)] + steps("1 r r 120 blues 54")
}

test "it finishes in a stretch" {
  expect planned(lane([stretch("square", 8, 8)], "")).show.steps == steps("20")
}

test "it plays each scene in its pose, even at the finish" {
  run = planned(staged([finale(), waking()], ""))
  expect run.is_ready() and run.show.steps == steps("38 b waking u 62 s finale")
}

test "it plays a scene at the end of a street before one at the start of the next" {
  var show = staged([finale()], "")
  scenes: List<Scene> = [Scene { ..waking(), at: 0 }]
  show.streets.push(Street { name: "Quay Road", length: 8, width: 9, scenes })
  expect planned(show).show.steps.filter(step => step is :play(_)) == steps("finale waking")
}

test "it plays a scene that's due here, but none that has been played or passed" {
  expect planned(staged([waking()], "38")).show.steps == steps("38 b waking u 62")
  expect planned(staged([waking()], "38 b waking")).show.steps == steps("38 b waking u 62")
  expect planned(staged([waking()], "37 waking 1")).show.steps
    == steps("37 waking 1 b waking u 56 blues 6")
  expect planned(staged([waking()], "39")).show.steps == steps("100")

  // A cue that the plan replaces doesn't count.
  expect plan(Rehearsal(staged([waking()], "38 b waking")), 39).steps == steps("waking u 62")
}

test "it rests before a scene that takes all of a team's stamina, and doesn't pass a harder one" {
  expect planned(staged([Scene { ..waking(), effort: 240 }], "")).is_ready()
  expect planned(staged([Scene { ..waking(), effort: 241 }], "")).show.steps == steps("38")
}

test "it stays out of a stretch that has a scene in it, even at the finish" {
  expect planned(staged([waking()], "", [crossing()])).show.steps == steps("25")
  expect planned(staged([finale()], "", [stretch("square", 21.25, 58.75)])).show.steps
    == steps("25")
}

// A small world in whole meters, where obstacles often overlap and sizes often tie.
type Few = Int where 0 <= it <= 3
type Spot = Int where 0 <= it <= 11

data SmallPose {
  height: Few,
  width: Few,
  ahead: Few,
  behind: Few,
  effort: Few,
  pace_time: Few,
  change_time: Few,
}

data SmallObstacle { at: Spot, length: Few, is_gap: Bool, room: Few }

// The second street starts `at` + 1 m along the route. Both are `room` + 5 m wide.
data SmallJunction { at: Spot, is_corner: Bool, room: Few }

data SmallStretch { at: Spot, length: Few }

type Place = Int where 0 <= it <= 28
type PoseIndex = Int where 0 <= it <= 2

data SmallScene { half_meters: Place, pose: PoseIndex, effort: Spot }

data SmallWorld {
  poses: [SmallPose; 3],
  obstacles: [SmallObstacle; 3],
  stretches: [SmallStretch?; 2],
  scenes: [SmallScene?; 2],
  junction: SmallJunction,
  stamina: [Spot; 2],
}

const small_length = 14

// The part from..to of the route, with the part of each obstacle and stretch that's on it.
fn SmallWorld.street(self, from: Int, to: Int) -> Street {
  meter: Meters = 1
  var things = List<(Int, Int, Limit)>(), obstacles = List<Obstacle>()
  for each in @obstacles {
    room = meter * (each.room + 2)
    things.push((each.at, each.length, if each.is_gap { :gap(room) } else { :headroom(room) }))
  }

  for each in @stretches.filter_map(each => each) {
    things.push((each.at, each.length, :no_stopping))
  }

  for (at, length, limit) in things {
    (start, end) = (max(at, from), min(at + length, to))
    if start > end { continue }
    obstacles.push(Obstacle {
      name: "obstacle",
      at: meter * (start - from),
      length: meter * (end - start),
      limit,
    })
  }

  // A scene at the junction is on the first street.
  var scenes = List<Scene>()
  for id, scene in @scenes {
    each = scene else continue
    if each.half_meters > 2 * to or (from > 0 and each.half_meters <= 2 * from) { continue }
    at = Meters.units(50 * each.half_meters) - meter * from
    scenes.push(Scene { id, name: "scene", at, pose: each.pose, time: 0.1, effort: each.effort })
  }

  Street {
    name: "Lane",
    length: meter * (to - from),
    width: meter * (@junction.room + 5),
    obstacles,
    scenes,
  }
}

fn SmallWorld.show(self, paces: Int) -> Show {
  meters = [Meters.units(0), 1, 2, 3, 4]
  first = @street(0, @junction.at + 1)
  second = @street(@junction.at + 1, small_length)
  var show = Show {
    streets: [
      first,
      Street { ..second, heading: if @junction.is_corner { :n } else { first.heading } },
    ],
    poses: @poses.map(each => Pose {
      name: "pose",
      shape: Shape {
        height: meters[each.height + 1],
        width: meters[each.width + 1],
        ahead: meters[each.ahead],
        behind: meters[each.behind],
      },
      effort: each.effort,
      pace_time: Seconds.units(each.pace_time + 1),
      change_time: Seconds.units(each.change_time + 1),
    }),
    teams: @stamina.map(points => Team { name: "team", stamina: points + 1 }),
    settings: Settings { pace: 1, rest_recovery: 1, relief_recovery: 0 },
    steps: steps("{paces}"),
  }

  for index, edit pose in show.poses { pose.name = "pose {index}" }
  show.teams[1].name = "other team"
  show
}

// Whether a step from one pose to another, over at..to, hits an obstacle or jams at the corner.
// With whole meters and a small margin, two things are too close exactly when they touch.
fn SmallWorld.is_hit(self, a: SmallPose, b: SmallPose, at: Int, to: Int) -> Bool {
  (ahead, behind) = (max(a.ahead, b.ahead), max(a.behind, b.behind))
  is_hit = @obstacles.any(each => {
    size = if each.is_gap { max(a.width, b.width) } else { max(a.height, b.height) }
    size + 1 >= each.room + 2 and each.at <= to + ahead and at - behind <= each.at + each.length
  })

  // This is in half meters, since the two margins take one of those.
  (across, along) = (2 * (max(a.width, b.width) + 1), 2 * (ahead + behind))
  room = 2 * (@junction.room + 5) - 1
  is_jammed = @junction.is_corner
    and at - behind <= @junction.at + 1 <= to + ahead
    and across * across + along * along > room * room
  is_hit or is_jammed
}

fn SmallWorld.is_in_stretch(self, a: SmallPose, b: SmallPose, at: Int) -> Bool {
  @stretches.any(
    stretch => stretch is some(each)
      and each.at <= at + max(a.ahead, b.ahead)
      and at - max(a.behind, b.behind) <= each.at + each.length
  )
}

// `left` is the strength of the team that's carrying, and `behind` counts the scenes played or
// passed.
data Situation { at: Int, pose: Int, left: Int, behind: Int }

fn SmallWorld.script(self) -> List<SmallScene> {
  @scenes.filter_map(each => each).sorted_by(each => each.half_meters)
}

// Each step that isn't flagged, as where it leads, its effort and its tenths of a second. Rests and
// handovers are one step, which takes no time and leaves the strongest team carrying, fresh.
fn SmallWorld.moves(self, from: Situation) -> List<(Situation, Int, Int)> {
  Situation { at, pose, left, behind } = from
  a = @poses[pose]
  var found = List<(Situation, Int, Int)>()
  if @script().get(behind) is some(scene) and scene.half_meters <= 2 * at {
    if scene.pose == pose and not @is_hit(a, a, at, at) and not @is_in_stretch(a, a, at) {
      found.push(
        (Situation { ..from, left: left - scene.effort, behind: behind + 1 }, scene.effort, 1)
      )
    }
  } else if at < small_length and not @is_hit(a, a, at, at + 1) {
    found.push((Situation { ..from, at: at + 1, left: left - a.effort }, a.effort, a.pace_time + 1))
  }

  for next, b in @poses {
    if @is_hit(a, b, at, at) or @is_in_stretch(a, b, at) { continue }
    effort = max(a.effort, b.effort)
    found.push((Situation { ..from, pose: next, left: left - effort }, effort, b.change_time + 1))
    if next == pose {
      found.push((Situation { ..from, left: max(@stamina[0], @stamina[1]) + 1 }, 0, 0))
    }
  }

  found.filter(((to, _, _)) => to.left >= 0)
}

// How many paces a walk ends at, how many scenes are then ahead of it, and the effort and the
// tenths of a second of its moves.
data Outcome { paces: Int, scenes_left: Int, effort: Int, tenths: Int }

fn Outcome.is_complete(self) -> Bool { @paces == small_length and @scenes_left == 0 }

// The best walk after so many paces, by trying every move from everywhere until none helps.
fn SmallWorld.best_walk(self, paces: Int, pose: Size = 0, team: Size = 0) -> Outcome {
  passed = @script().count(each => each.half_meters <= 2 * (paces - 1))
  left = @stamina[team] + 1 - paces * @poses[pose].effort
  start = Situation { at: paces, pose, left, behind: passed }
  var best = Map.of_pairs([(start, (0, 0))]), waiting = Deque<Situation>()
  waiting.push_back(start)
  while waiting.pop_front() is some(from) {
    spent = best.get(from) else panic("it was reached")
    for (to, effort, tenths) in @moves(from) {
      cost = (spent.0 + effort, spent.1 + tenths)
      if best.get(to) is some(known) and known <= cost { continue }
      best[to] = cost
      waiting.push_back(to)
    }
  }

  var endings = List<Outcome>()
  for end, (effort, tenths) in best {
    is_stranded = @is_in_stretch(@poses[end.pose], @poses[end.pose], end.at)
    outcome = Outcome { paces: end.at, scenes_left: @script().size - end.behind, effort, tenths }
    if end == start or outcome.is_complete() or not is_stranded { endings.push(outcome) }
  }

  endings.min_by(each => (-each.paces, each.scenes_left, each.effort, each.tenths))
    else panic("the start is one")
}

// The plan starts after each number of paces that can be walked with no flag.
fn expect_best_plans(world: SmallWorld) {
  for paces in 0..=small_length {
    if Rehearsal(world.show(paces)).flags.any(flags => not flags.is_empty()) { break }
    run = planned(world.show(paces))
    expect run.flags.all(flags => flags.is_empty())

    passed = world.script().count(each => each.half_meters <= 2 * (paces - 1))
    scenes_left = run.unplayed.size - passed
    var found = Outcome { paces: run.last_state().paces, scenes_left, effort: 0, tenths: 0 }
    for index in paces..run.show.steps.size {
      step = run.show.steps[index]
      if step is :rest | :hand_over(_) { continue }
      found.effort += run.states[index].effort(step, run.show)
      found.tenths += (run.states[index + 1].time - run.states[index].time).units
    }

    expect found == world.best_walk(paces)
      and run.is_ready() == (found.is_complete() and passed == 0)
  }
}

test "a plan is never flagged, gets as far as any walk can, and takes the least effort, then time" (
  world: SmallWorld,
) {
  expect_best_plans(world)
}

fn progress(run: Rehearsal) -> (Int, Int) { (run.last_state().paces, -run.unplayed.size) }

test "a plan that stops short blames the route only if no walk finishes" (world: SmallWorld) {
  can_finish = world.best_walk(0).is_complete()
  for paces in 0..small_length {
    var app = App(world.show(paces))
    app.plan_rest()
    is_complete = world.best_walk(paces).is_complete()
    expect (app.notice.starts_with("Planned") or app.notice.contains("already follows"))
      == is_complete
    if is_complete { continue }
    if not app.notice.contains("further back") {
      expect not can_finish
      continue
    }

    // If she's told to go back, that gets her further.
    reached = progress(app.editor.run)
    app.editor.go_to(0)
    app.plan_rest()
    expect progress(app.editor.run) > reached
  }
}

fn Outcome.progress(self) -> (Int, Int) { (@paces, -@scenes_left) }

// How the notice should begin if a plan stops short, by searching from every start in turn.
fn SmallWorld.what_to_try(self, paces: Int, pose: Size, team: Size) -> Text {
  reached = @best_walk(paces, pose, team).progress()
  if @best_walk(0, pose, team).progress() > reached { return "Plan from further back" }
  for other in 0..3 {
    if @best_walk(0, other, team).progress() > reached { return "Start in pose {other} to " }
  }

  relief = ["other team", "team"][team]
  if @best_walk(0, pose, 1 - team).progress() > reached { return "Start with {relief} to " }
  for other in 0..3 {
    if @best_walk(0, other, 1 - team).progress() > reached {
      return "Start in pose {other} with {relief} to "
    }
  }

  "No walk"
}

test "a plan that stops short names the first start that gets further, and else says that none does" (
  drawn: SmallWorld,
  first_pose: PoseIndex,
  paces: Few,
  opening_stretch: Few?,
) {
  // The starting team only matters if the walk starts in a stretch.
  var world = copy drawn
  if opening_stretch is some(length) { world.stretches[0] = SmallStretch { at: 0, length } }
  first_team = each(0, 1)
  for walked in [0, paces] {
    if world.best_walk(walked, first_pose, first_team).is_complete() { continue }
    var app = App(Show { ..world.show(walked), first_pose, first_team })
    app.plan_rest()
    expect app.notice.starts_with(world.what_to_try(walked, first_pose, first_team))
    expect (app.show().first_pose, app.show().first_team) == (first_pose, first_team)
  }
}

test "a plan that stops short names something on the map, unless a pace is too much effort" (
  seed: u64,
) {
  var rng = random.new(seed)
  town = samples.town(edit rng)
  var app = App(town)
  :stopped_by(in_the_way) = plan(app.editor.run, 0).ending else return
  is_too_hard = town.teams.all(team => team.stamina < town.poses[town.first_pose].effort)
  expect is_too_hard or not in_the_way.is_empty()

  app.plan_rest()
  expect unicode.display_width(app.notice) <= 80

  // Only a start to try that has both a pose and a team is long enough to crowd these out.
  if app.notice.contains(" with ") and app.notice.ends_with("…") { return }
  for name in in_the_way { expect app.notice.contains(name) }
}

test "after any start on any streets, a plan is only flagged for what's unmeasured" (seed: u64) {
  var rng = random.new(seed)
  town = samples.town(edit rng)
  start = samples.careless_walk(edit rng, town).first_items(rng.below(8))
  run = planned(Show { ..town, steps: start })

  // Carriers who were overtired already may stay so while they rest.
  for index in start.size..run.show.steps.size {
    for flag in run.flags[index] {
      expect match flag {
        :hazard(at) => run.hazards[at].limit is :unmeasured
        :overtired =>
          index > 0 and run.flags[index - 1].has(:overtired) and run.show.steps[index] is :rest
        :past_end | :wrong_pose | :wrong_place => false
      }
    }
  }
}
