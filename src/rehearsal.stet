// Plays a show's steps through, and flags each one that goes wrong.
import ./clearance { Hazard, Sweep, larger }
import ./route
import ./rules { paces_after, pose_after, tenths_after }
import ./show { Show, Step }
import ./units { Extent, Meters, Seconds }

// How things stand between two steps.
pub data State { paces: Size, position: Meters, time: Seconds, pose: Size }

// `hazard` holds an index into the rehearsal's hazards.
pub type Flag = hazard(Size) | past_end

// The show can't be changed in here, so the results are never out of date. Step i leads from
// states[i] to states[i + 1], and flags[i] is what's wrong with it.
pub type Rehearsal {
  pub readonly show: Show,
  pub readonly hazards: List<Hazard>,
  pub readonly length: Meters,
  pub readonly states: List<State>,
  pub readonly flags: List<List<Flag>>,
}
  claim route.is_laid_out(@show.streets, @hazards)
  claim @length == @show.streets.sum(street => street.length)
  claim @states.size == @show.steps.size + 1 and @flags.size == @show.steps.size
  claim every count, state in @states { is_after(@show, count, state) }
  claim every index, flags in @flags {
    flags_hazards(flags, @show, @hazards, @states[index], @states[index + 1])
  }

// Whether this is the state that the rules give for the first `count` steps.
spec fn is_after(show: Show, count: Int, state: State) -> Bool {
  state.pose == pose_after(show, count)
    and state.paces == paces_after(show, count)
    and state.position.units == show.settings.pace.units * state.paces
    and state.time.units == tenths_after(show, count)
}

spec fn flags_hazards(
  flags: [Flag],
  show: Show,
  hazards: [Hazard],
  before: State,
  after: State,
) -> Bool {
  before.pose < show.poses.size
    and after.pose < show.poses.size
    and every index, hazard in hazards {
      flags.has(:hazard(index))
        == sweep(show, before, after).is_flagged_by(hazard, show.settings.margin)
    }
}

pub fn State.first(show: Show) -> State {
  State { paces: 0, position: 0, time: 0, pose: show.first_pose }
}

pub fn State.after(self, step: Step, show: Show) -> State {
  match step {
    :pace => State {
      ..self,
      paces: @paces + 1,
      position: @position + show.settings.pace,
      time: @time + show.poses[@pose].pace_time,
    }
    :change(pose) => State { ..self, pose, time: @time + show.poses[pose].change_time }
    :rest => State { ..self, time: @time + show.settings.rest_time }
  }
}

// Every step is checked the same way. If it isn't a change, the two shapes are the same.
pub fn sweep(show: Show, before: State, after: State) -> Sweep {
  require before.pose < show.poses.size and after.pose < show.poses.size

  shape = larger(show.poses[before.pose].shape, show.poses[after.pose].shape)
  Sweep { shape, from: before.position, to: after.position }
}

fn hazard_flags(hazards: [Hazard], swept: Sweep, margin: Extent) -> List<Flag> {
  claim every index, hazard in hazards {
    result.has(:hazard(index)) == swept.is_flagged_by(hazard, margin)
  }

  var flags = List<Flag>()
  for index, hazard in hazards {
    if swept.is_flagged_by(hazard, margin) { flags.push(:hazard(index)) }
  }

  flags
}

pub fn Rehearsal.new(take show: Show) -> Rehearsal {
  claim result.show == old show

  hazards = route.hazards(show.streets)
  length = route.length(show.streets)
  var states: List<State> = [State.first(show)], flags = List<List<Flag>>()
  for index, step in show.steps {
    invariant states.size == index + 1 and flags.size == index
    invariant every count, state in states { is_after(show, count, state) }
    invariant every at, found in flags {
      flags_hazards(found, show, hazards, states[at], states[at + 1])
    }

    before = states[index]
    after = before.after(step, show)
    var found = hazard_flags(hazards, sweep(show, before, after), show.settings.margin)
    if step is :pace and before.position >= length { found.push(:past_end) }
    flags.push(found)
    states.push(after)
  }

  Rehearsal { show, hazards, length, states, flags }
}

pub fn Rehearsal.last_state(self) -> State { @states[@show.steps.size] }
