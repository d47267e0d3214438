// Plays a show's steps through, and flags each one that goes wrong.
import unicode { name_key }
import ./clearance { Hazard, Shape, Sweep, larger, may_touch }
import ./route { Staging }
import ./rules {
  fatigue_after, is_overtired, is_past_end, paces_after, pose_after, route_end, team_after,
  tenths_after,
}
import ./show { Show, Step }
import ./units { Extent, Meters, Name, Seconds }

// How things stand between two steps. `fatigue` has each team's.
pub data State {
  paces: Size,
  position: Meters,
  time: Seconds,
  pose: Size,
  team: Size,
  fatigue: List<Int>,
}

// `hazard` holds an index into the rehearsal's hazards.
pub type Flag = hazard(Size) | wrong_pose | wrong_place | overtired | past_end

// The show can't be changed in here, so the results are never out of date. Step i leads from
// states[i] to states[i + 1], and flags[i] is what's wrong with it. `unplayed` has those of the
// scenes that have no cue where they're due.
pub type Rehearsal {
  pub readonly show: Show,
  pub readonly hazards: List<Hazard>,
  pub readonly length: Meters,
  pub readonly states: List<State>,
  pub readonly flags: List<List<Flag>>,
  pub readonly scenes: List<Staging>,
  pub readonly unplayed: List<Staging>,
}
  claim route.is_laid_out(@show.streets, @hazards)
  claim every hazard in @hazards { hazard.start >= 0 }
  claim @hazards.count(hazard => hazard.limit is :unmeasured)
    == route.unmeasured_count(@show.streets)
  claim @length == @show.streets.sum(street => street.length) and @length.units == route_end(@show)
  claim @states.size == @show.steps.size + 1 and @flags.size == @show.steps.size
  claim every count, state in @states { is_after(@show, count, state) }
  claim every index, flags in @flags {
    flags_hazards(flags, @show, @hazards, @states[index], @states[index + 1])
  }
  claim every index, flags in @flags { flags.has(:overtired) == is_overtired(@show, index + 1) }
  claim every index, flags in @flags { flags.has(:past_end) == is_past_end(@show, index) }
  claim every index, flags in @flags {
    flags.has(:wrong_pose) == rules.is_in_wrong_pose(@show, index)
  }
  claim every index, flags in @flags {
    flags.has(:wrong_place) == rules.is_in_wrong_place(@show, index)
  }
  claim every flags in @flags { has_no_strays(flags, @hazards.size) }
  claim route.is_staged(@show.streets, @scenes)
  claim @unplayed == @scenes.filter(each => not rules.is_played(@show, each.scene.id))
  claim @unplayed.size == rules.unplayed_count(@show)

// Whether no flag is there twice, or is for a hazard that doesn't exist.
pub spec fn has_no_strays(flags: [Flag], hazard_count: Int) -> Bool {
  every at, flag in flags {
    not flags[..at].has(flag) and if flag is :hazard(index) { index < hazard_count }
  }
}

// Whether this is the state that the rules give for the first `count` steps.
spec fn is_after(show: Show, count: Int, state: State) -> Bool {
  state.pose == pose_after(show, count)
    and state.paces == paces_after(show, count)
    and state.position.units == show.settings.pace.units * state.paces
    and state.time.units == tenths_after(show, count)
    and state.team == team_after(show, count)
    and state.fatigue.size == show.teams.size
    and every team, spent in state.fatigue { spent == fatigue_after(show, count, team) }
}

spec fn flags_hazards(
  flags: [Flag],
  show: Show,
  hazards: [Hazard],
  before: State,
  after: State,
) -> Bool {
  before.pose < show.poses.size
    and after.pose < show.poses.size
    and every index, hazard in hazards {
      flags.has(:hazard(index))
        == sweep(show, before, after).lacks_margin(hazard, show.settings.margin)
    }
}

pub fn State.first(show: Show) -> State {
  fatigue = List.filled(show.teams.size, 0)
  State { paces: 0, position: 0, time: 0, pose: show.first_pose, team: show.first_team, fatigue }
}

// What the step costs the team that's carrying. A change is one pace's worth of the harder pose.
pub fn State.effort(self, step: Step, show: Show) -> Int {
  match step {
    :pace => show.poses[@pose].effort
    :change(pose) => max(show.poses[@pose].effort, show.poses[pose].effort)
    :play(id) => route.scene(show.streets, id).effort
    :rest | :hand_over(_) => 0
  }
}

// How much more effort the team can spend. It's negative once they're overtired.
pub fn State.strength(self, team: Size, show: Show) -> Int {
  show.teams[team].stamina - @fatigue[team]
}

// The team that has the most left, other than the one that's carrying.
pub fn State.relief(self, show: Show) -> Size? {
  var best: Size? = none
  for team in 0..show.teams.size {
    if team == @team { continue }
    if best is some(other) and @strength(other, show) >= @strength(team, show) { continue }
    best = team
  }

  best
}

pub fn State.after(self, step: Step, show: Show) -> State {
  var next = copy self
  match step {
    :pace => {
      next.paces += 1
      next.position += show.settings.pace
      next.time += show.poses[@pose].pace_time
      next.fatigue = recovered(@fatigue, show.settings.relief_recovery)
      next.fatigue[@team] = @fatigue[@team]
    }
    :change(pose) => {
      next.pose = pose
      next.time += show.poses[pose].change_time
    }
    :rest => {
      next.time += show.settings.rest_time
      next.fatigue = recovered(@fatigue, show.settings.rest_recovery)
    }
    :hand_over(team) => {
      next.team = team
      next.time += show.settings.handover_time
    }
    :play(id) => {
      time = route.scene(show.streets, id).time
      whole_rests = time.units / show.settings.rest_time.units
      next.time += time
      next.fatigue = recovered(@fatigue, whole_rests * show.settings.rest_recovery)
      next.fatigue[@team] = @fatigue[@team]
    }
  }

  next.fatigue[@team] += @effort(step, show)
  next
}

// Whether this is the first pace number that's at or past the place.
pub fn State.is_at(self, place: Meters, show: Show) -> Bool {
  @position - show.settings.pace < place <= @position
}

// Resting when fresh stores nothing up for later.
fn recovered(fatigue: [Int], recovery: Int) -> List<Int> {
  fatigue.map(spent => max(spent - recovery, 0))
}

// Every step is checked the same way. If it isn't a change, the two shapes are the same.
pub fn sweep(show: Show, before: State, after: State) -> Sweep {
  require before.pose < show.poses.size and after.pose < show.poses.size

  shape = larger(show.poses[before.pose].shape, show.poses[after.pose].shape)
  Sweep { shape, from: before.position, to: after.position }
}

fn hazard_flags(hazards: [Hazard], swept: Sweep, margin: Extent) -> List<Flag> {
  claim every index, hazard in hazards {
    result.has(:hazard(index)) == swept.lacks_margin(hazard, margin)
  }

  claim not result.has(:overtired) and not result.has(:past_end)
  claim not result.has(:wrong_pose) and not result.has(:wrong_place)
  claim has_no_strays(result, hazards.size)

  var flags = List<Flag>()
  for index, hazard in hazards {
    if swept.is_flagged_by(hazard, margin) { flags.push(:hazard(index)) }
  }

  flags
}

pub fn Rehearsal.new(take show: Show) -> Rehearsal {
  claim result.show == old show

  hazards = route.hazards(show.streets)
  length = route.length(show.streets)
  var states: List<State> = [State.first(show)], flags = List<List<Flag>>()
  for index, step in show.steps {
    invariant states.size == index + 1 and flags.size == index
    invariant every at, found in flags { found.has(:overtired) == is_overtired(show, at + 1) }
    invariant every count, state in states { is_after(show, count, state) }

    before = states[index]
    after = before.after(step, show)
    var found = hazard_flags(hazards, sweep(show, before, after), show.settings.margin)
    if step is :play(id) {
      if route.scene(show.streets, id).pose != before.pose { found.push(:wrong_pose) }
      if not before.is_at(route.scene_position(show.streets, id), show) { found.push(:wrong_place) }
    }

    if after.strength(after.team, show) < 0 { found.push(:overtired) }
    if step is :pace and before.position >= length { found.push(:past_end) }
    flags.push(found)
    states.push(after)
  }

  scenes = route.stagings(show.streets)
  unplayed = unplayed_scenes(show, scenes, flags)
  Rehearsal { show, hazards, length, states, flags, scenes, unplayed }
}

fn unplayed_scenes(show: Show, scenes: [Staging], flags: [List<Flag>]) -> List<Staging> {
  proved require route.has_each_once(show.streets, scenes) and flags.size == show.steps.size
  proved require every index, found in flags {
    found.has(:wrong_place) == rules.is_in_wrong_place(show, index)
  }

  claim result == scenes.filter(each => not rules.is_played(show, each.scene.id))
  claim result.size == rules.unplayed_count(show)

  var played = Set<Size>()
  for index, step in show.steps {
    invariant every id: Size {
      played.has(id) == any at in 0..index {
        show.steps[at] == :play(id) and not rules.is_in_wrong_place(show, at)
      }
    }

    if step is :play(id) and not flags[index].has(:wrong_place) { _ = played.add(id) }
  }

  prove every id: Size { played.has(id) == rules.is_played(show, id) }
  prove scenes.count(each => not played.has(each.scene.id))
    == show.streets.sum(street => street.scenes.count(each => not played.has(each.id)))
  prove every street in show.streets {
    street.scenes.count(each => not played.has(each.id))
      == street.scenes.count(each => not rules.is_played(show, each.id))
  }

  prove scenes.filter(each => not played.has(each.scene.id)).size
    == scenes.count(each => not played.has(each.scene.id))
  scenes.filter(each => not played.has(each.scene.id))
}

pub fn Rehearsal.last_state(self) -> State { @states[@show.steps.size] }

// Whatever the puppet might touch has a flag of its own, and so is named in a warning.
// `flags_follow_the_map` only says that the step has some flag, which could be for something else.
pub proof fn every_touch_is_flagged(
  run: Rehearsal,
  index: Size,
  hazard: Size,
  shape: Shape,
  position: Meters,
) {
  require index < run.show.steps.size and hazard < run.hazards.size
  claim if rules.may_be_at(run.show, index, shape, position.units)
      and may_touch(shape, position, run.hazards[hazard]) {
    run.flags[index].has(:hazard(hazard))
  }
}

// Each hazard is flagged just where the rules say, margin and all, so no flag is a false alarm.
pub proof fn flag_means_too_close(run: Rehearsal, index: Size, at: Size) {
  require index < run.show.steps.size and at < run.hazards.size

  spec hazard = run.hazards[at]
  claim run.flags[index].has(:hazard(at))
    == if hazard.is_corner and hazard.limit is :gap(room) {
      rules.is_too_big(run.show, index, hazard.start.units, room.units)
    } else {
      rules.is_too_close(run.show, index, hazard.start.units, hazard.end.units, hazard.limit)
    }

  claim if run.flags[index].has(:hazard(at)) { not rules.is_clear(run.show, index) }
}

// The flags are right for the director's own map, and not just for the hazards made from it.
pub proof fn flags_follow_the_map(run: Rehearsal, index: Size) {
  require index < run.show.steps.size
  claim run.flags[index].any(flag => flag is :hazard(_)) == not rules.is_clear(run.show, index)
  claim (run.flags[index].size > 0) == rules.is_flagged(run.show, index)
  claim every shape: Shape, position: Int {
    if rules.may_be_at(run.show, index, shape, position)
        and rules.may_touch_map(run.show, shape, position) {
      run.flags[index].any(flag => flag is :hazard(_))
    }
  }

  if run.flags[index].first_where(flag => flag is :hazard(_)) is some(:hazard(at)) {
    flag_means_too_close(run, index, at)
  } else {
    prove every at, hazard in run.hazards {
      not if hazard.is_corner and hazard.limit is :gap(room) {
        rules.is_too_big(run.show, index, hazard.start.units, room.units)
      } else {
        rules.is_too_close(run.show, index, hazard.start.units, hazard.end.units, hazard.limit)
      }
    } by {
      flag_means_too_close(run, index, at)
    }

    prove rules.is_clear(run.show, index)
  }
}

// These come from the map, so they're listed even if the walk hasn't got to them.
pub fn Rehearsal.unmeasured(self) -> List<Hazard> {
  claim every hazard in @hazards { result.has(hazard) == (hazard.limit is :unmeasured) }
  claim result.size == route.unmeasured_count(@show.streets)

  @hazards.filter(hazard => hazard.limit is :unmeasured)
}

// The scenes that are still to come after the first `count` steps, in route order.
pub fn Rehearsal.scenes_ahead(self, count: Size) -> List<Staging> {
  state = @states[count]
  arrival = @show.steps[..count].find_last_where(step => step is :pace) else 0
  @scenes.filter(each => if state.is_at(each.position, @show) {
    not @show.steps[arrival..count].has(:play(each.scene.id))
  } else {
    each.position > state.position
  })
}

pub fn Rehearsal.is_finished(self) -> Bool {
  claim result == rules.is_finished(@show)

  not @show.streets.is_empty() and @last_state().position >= @length
}

// The forms refuse a name that's taken, but a show that was saved earlier may have one.
pub fn Rehearsal.repeats_a_name(self) -> Bool {
  claim result == rules.repeats_a_name(@show)

  has_repeat(@show.poses.map(pose => pose.name)) or has_repeat(@show.teams.map(team => team.name))
}

fn has_repeat(names: [Name]) -> Bool {
  claim result == any at, name in names {
    any earlier in 0..at { name_key(names[earlier]) == name_key(name) }
  }

  var keys = Set<Text>()
  for name in names {
    if not keys.add(name_key(name)) { return true }
  }

  false
}

pub fn Rehearsal.is_ready(self) -> Bool {
  // These two rule out the harm itself, so they'd catch a slip in the rule below.
  claim if result { rules.is_safe(@show) } by { rules.ready_is_safe(@show) }
  claim if result {
    rules.plays_every_scene(@show) and rules.never_blocks_a_stretch(@show)
  } by {
    rules.ready_stops_where_it_should(@show)
  }

  // This is the rule. It adds that a walk which keeps to it is never refused.
  claim result == rules.is_ready(@show)

  // `rules.is_ready` works from the show alone. This adds that the verdict agrees with the
  // rehearsal's own flags and hazards, which the warnings are printed from.
  claim result
    == (@show.streets.size > 0
      and @show.settings.pace.units * paces_after(@show, @show.steps.size) >= @length.units
      and rules.unplayed_count(@show) == 0
      and not rules.repeats_a_name(@show)
      and (every flags in @flags { flags.size == 0 })
      and every hazard in @hazards { hazard.limit is not :unmeasured })

  prove every index in 0..@show.steps.size {
    (@flags[index].size > 0) == rules.is_flagged(@show, index)
  } by {
    flags_follow_the_map(self, index)
  }

  @is_finished()
    and @flags.all(flags => flags.is_empty())
    and @unmeasured().is_empty()
    and @unplayed.is_empty()
    and not @repeats_a_name()
}
