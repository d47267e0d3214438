// Groups a rehearsal's steps into the cues that the crew is given.
import ./rehearsal { Flag, Rehearsal, has_no_strays }
import ./route
import ./rules { paces_after, pose_after, position_after, team_after, tenths_after }
import ./units { Seconds }

// One change, handover or scene, a run of rests or a run of paces along one street. It covers the
// steps first..end, and has each of their flags once.
pub data Cue { first: Size, end: Size, from: Seconds, to: Seconds, flags: List<Flag> }

pub spec fn is_faithful(cue: Cue, run: Rehearsal) -> Bool {
  cue.first < cue.end <= run.show.steps.size
    and cue.from.units == tenths_after(run.show, cue.first)
    and cue.to.units == tenths_after(run.show, cue.end)
    and (every index in cue.first..cue.end { run.show.steps[index] == run.show.steps[cue.first] })
    and (run.show.steps[cue.first] is :pace | :rest or cue.end == cue.first + 1)
    and has_flags_of_steps(cue.flags, run, cue.first, cue.end)
}

// Whether these are the flags of the steps first..end, each once, and no others.
spec fn has_flags_of_steps(flags: [Flag], run: Rehearsal, first: Int, end: Int) -> Bool {
  0 <= first <= end <= run.flags.size
    and has_no_strays(flags, run.hazards.size)
    and (every index in first..end {
      every flag in run.flags[index] { flags.has(flag) }
    })
    and every flag in flags {
      any index in first..end { run.flags[index].has(flag) }
    }
}

// A cue names one pose, one team and a number of paces, and they're right for all of its steps.
pub proof fn cue_is_uniform(run: Rehearsal, cue: Cue, index: Int) {
  require is_faithful(cue, run) and cue.first <= index <= cue.end
  require run.show.steps[cue.first] is :pace | :rest
  claim pose_after(run.show, index) == pose_after(run.show, cue.first)
  claim team_after(run.show, index) == team_after(run.show, cue.first)
  claim paces_after(run.show, index) - paces_after(run.show, cue.first)
    == if run.show.steps[cue.first] is :pace { index - cue.first } else { 0 }
}

// All of a cue's time goes on its one kind of step.
pub proof fn cue_has_one_activity(run: Rehearsal, cue: Cue, activity: rules.Activity, index: Int) {
  require is_faithful(cue, run) and cue.first <= index <= cue.end
  claim rules.tenths_on(run.show, activity, index) - rules.tenths_on(run.show, activity, cue.first)
    == if rules.activity_of(run.show.steps[cue.first]) == activity {
      tenths_after(run.show, index) - tenths_after(run.show, cue.first)
    } else {
      0
    }
}

// Whether every step of the cue starts on the street that its first step does.
spec fn keeps_to_its_street(cue: Cue, run: Rehearsal) -> Bool {
  every street in 0..run.show.streets.size {
    if route.is_on_street(run.show.streets, street, position_after(run.show, cue.first)) {
      every index in cue.first..cue.end {
        route.is_on_street(run.show.streets, street, position_after(run.show, index))
      }
    }
  }
}

// Whether the cues cover the first `count` steps in order, with no gap and no overlap.
spec fn covers(cues: [Cue], count: Int) -> Bool {
  if cues.size == 0 { return count == 0 }
  cues[0].first == 0
    and cues[cues.size - 1].end == count
    and every index in 1..cues.size { cues[index - 1].end == cues[index].first }
}

// Whether the cues tell the whole walk, and nothing else.
pub spec fn are_cues_of(cues: [Cue], run: Rehearsal) -> Bool {
  covers(cues, run.show.steps.size) and every cue in cues { is_faithful(cue, run) }
}

pub fn list(run: Rehearsal) -> List<Cue> {
  claim are_cues_of(result, run)
  claim every cue in result { keeps_to_its_street(cue, run) }
  claim result.sum(cue => cue.to.units - cue.from.units)
    == tenths_after(run.show, run.show.steps.size)

  var cues = List<Cue>(), first: Size = 0
  while first < run.show.steps.size {
    next = starting_at(run, first)
    first = next.end
    cues.push(next)
  }

  cues
}

fn starting_at(run: Rehearsal, first: Size) -> Cue {
  require first < run.show.steps.size
  claim result.first == first and is_faithful(result, run)
  claim keeps_to_its_street(result, run)

  var end = first + 1, flags = copy run.flags[first]
  while end < run.show.steps.size and run.show.steps[end] == run.show.steps[first] {
    if not can_share_cue(run, first, end) { break }
    flags.append(run.flags[end].filter(flag => not flags.has(flag)))
    end += 1
  }

  Cue { first, end, from: run.states[first].time, to: run.states[end].time, flags }
}

// Whether a later step of the same kind belongs to the cue that begins at `first`.
fn can_share_cue(run: Rehearsal, first: Size, later: Size) -> Bool {
  match run.show.steps[first] {
    :pace => street_at(run, first) == street_at(run, later)
    :rest => true
    :change(_) | :hand_over(_) | :play(_) => false
  }
}

fn street_at(run: Rehearsal, index: Size) -> Size? {
  route.locate(run.show.streets, run.states[index].position)?.street
}
