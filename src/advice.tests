import random
import ./helpers { alleys, crossing, high_street, lane, steps, stretch, wire }
import ./route { Obstacle }
import ./samples
import ./show { Show, Step }
import ./units { Meters }

const upright = 0
const bow = 1
const sideways = 2

fn advice_after(take show: Show, pose: Size) -> Advice {
  run = Rehearsal(show)
  for_pose(run, run.last_state(), pose)
}

test "it counts down to the last place for a bow" {
  expect advice_after(lane([wire(8)], ""), bow) == :begin_by(5)
  expect advice_after(lane([wire(8)], "5"), bow) == :begin_by(0)
  expect advice_after(lane([wire(8)], "6"), bow) == :too_late
}

test "it says when there's room to rise again" {
  expect advice_after(lane([wire(8)], "5 b 6"), upright) == :no_room
  expect advice_after(lane([wire(8)], "5 b 7"), upright) == :has_room
}

test "it doesn't invite a bow while the puppet is still in a gap" {
  expect advice_after(lane([wire(4, :gap(3)), wire(14)], "s 5"), bow) == :begin_later(7)
}

test "it doesn't invite a bow that would walk into a gap on the way to the wire" {
  // There's no room to bow between the gap and the wire, so a bow is no help.
  expect advice_after(lane([wire(9, :gap(3)), wire(12)], "s"), bow) == :has_room

  // Here there is, but only once the gap has been passed.
  expect advice_after(lane([wire(5, :gap(3)), wire(14)], "s"), bow) == :begin_later(12)
}

test "it doesn't invite a bow that's too wide for the arch" {
  expect advice_after(lane([wire(8), wire(8, :gap(3))], ""), bow) == :has_room
}

test "it doesn't say to go back where that wouldn't help" {
  expect advice_after(lane([wire(2)], ""), bow) == :no_room
  expect advice_after(lane([wire(9, :gap(3)), wire(12)], "s 11"), bow) == :no_room
}

test "an unmeasured wire doesn't hide the low one behind it" {
  expect advice_after(lane([wire(8), wire(3, :unmeasured)], ""), bow) == :begin_by(5)
}

test "it says not yet at a corner that's too tight for the change, though not for either pose" {
  (paces, expected) =
    each((22, Advice.begin_by(18)), (23, Advice.begin_later(17)), (28, Advice.begin_by(12)))
  var show = alleys(5, "{paces}")
  show.streets[1].obstacles = [wire(15, :gap(3))]
  expect advice_after(show, sideways) == expected
}

test "it counts down to the last pace before a stretch, if the wire is in it" {
  obstacles = [crossing(), wire(28, :headroom(6.2))]
  expect advice_after(high_street(obstacles, ""), bow) == :begin_by(21)
  expect advice_after(high_street(obstacles, "21"), bow) == :begin_by(0)
  expect advice_after(high_street(obstacles, each("22", "30")), bow) == :too_late
}

test "it says not yet in a stretch that ends before the wire" {
  obstacles = [crossing(), wire(60)]
  expect advice_after(high_street(obstacles, "21"), bow) == :begin_by(49)
  expect advice_after(high_street(obstacles, "40"), bow) == :begin_by(30)
  expect advice_after(high_street(obstacles, "22"), bow) == :begin_later(48)
}

test "it doesn't offer a change in a stretch, though there's room" {
  expect advice_after(high_street([crossing()], each("22", "39")), bow) == :no_stopping
  expect advice_after(high_street([crossing()], each("21", "40")), bow) == :has_room
  expect advice_after(high_street([stretch("tunnel", 0, 40), wire(28)], ""), bow) == :no_stopping
}

type Centimeters = Int where 0 <= it <= 1600

test "a bow on the advised pace is clear, and one pace later it isn't" (at: Centimeters) {
  obstacles: List<Obstacle> = [wire(Meters.units(at))]
  last = match advice_after(lane(obstacles, ""), bow) {
    :begin_by(paces) => paces
    :no_room => -1
    :begin_later(_) | :too_late | :has_room | :unmeasured | :no_stopping =>
      panic("a bow clears that wire, and this is the start")
  }

  if last >= 0 {
    expect Rehearsal(lane(obstacles, "{last} b {20 - last}")).is_ready()
  }

  expect not Rehearsal(lane(obstacles, "{last + 1} b {19 - last}")).is_ready()
}

fn hits_something(run: Rehearsal, step: Int) -> Bool {
  run.flags[step].any(flag => flag is :hazard(at) and run.hazards[at].limit is not :unmeasured)
}

fn is_in_stretch(run: Rehearsal, step: Int) -> Bool {
  run.flags[step].any(flag => flag is :hazard(at) and run.hazards[at].limit is :no_stopping)
}

// Whether the step hits a corner or stops in a stretch, and hits nothing else.
fn is_stopped_by_corners_or_stretches(run: Rehearsal, step: Int) -> Bool {
  hits_something(run, step) and run.flags[step].all(flag => match flag {
    :hazard(at) => run.hazards[at].is_corner or run.hazards[at].limit is :unmeasured | :no_stopping
    :overtired | :past_end | :wrong_pose | :wrong_place => true
  })
}

// Rehearses a walk that's in the state's pose until pace `at`, and then in the new one.
fn changing_at(run: Rehearsal, state: State, pose: Size, at: Int) -> Rehearsal {
  walk = steps("{at}") + [Step.change(pose)] + steps("{paces_to_end(run)}")
  Rehearsal(Show { ..run.show, first_pose: state.pose, steps: walk })
}

fn paces_to_end(run: Rehearsal) -> Int { run.length.units.ceil_div(run.show.settings.pace.units) }

// Whether that walk gets as far as its first pace at the next obstacle, and hits nothing.
fn gets_through(run: Rehearsal, state: State, pose: Size, at: Int) -> Bool {
  obstacle = next_obstacle(run, state) else return false
  tried = changing_at(run, state, pose, at)
  for step in min(at, state.paces)..tried.show.steps.size {
    if hits_something(tried, step) { return false }
    swept = rehearsal.sweep(tried.show, tried.states[step], tried.states[step + 1])
    if step > at and swept.passes(obstacle, run.show.settings.margin) { return true }
  }

  false
}

fn expect_sound_advice(run: Rehearsal, state: State, pose: Size) {
  works = List.filled_by(paces_to_end(run), at => gets_through(run, state, pose, at))
  last = works.find_last_where(is_clear => is_clear)
  now = state.paces
  match for_pose(run, state, pose) {
    :begin_by(paces) => {
      expect last == now + paces and works[now]

      // Any pace between will do too, but for a stretch, or a corner that's too tight for the
      // change.
      for at in now..now + paces {
        expect works[at]
          != is_stopped_by_corners_or_stretches(changing_at(run, state, pose, at), at)
      }
    }
    :begin_later(paces) => expect last == now + paces and not works[now]
    :too_late => expect last is some(at) and at < now
    :has_room => {
      flags = changing_at(run, state, pose, now).flags[now]
      expect last is none and not flags.any(flag => flag is :hazard(_))
    }
    :unmeasured => {
      tried = changing_at(run, state, pose, now)
      expect last is none and not hits_something(tried, now)
      expect tried.flags[now].any(flag => flag is :hazard(_))
    }
    :no_room => {
      tried = changing_at(run, state, pose, now)
      expect last is none and hits_something(tried, now) and not is_in_stretch(tried, now)
    }
    :no_stopping => expect last is none and is_in_stretch(changing_at(run, state, pose, now), now)
  }
}

test "on any streets, the advice is what trying the change at every pace shows" (seed: u64) {
  var rng = random.new(seed)
  town = samples.town(edit rng)
  run = Rehearsal(Show { ..town, steps: samples.careless_walk(edit rng, town) })
  for state in run.states {
    for pose in 0..town.poses.size {
      if pose != state.pose { expect_sound_advice(run, state, pose) }
    }
  }
}
