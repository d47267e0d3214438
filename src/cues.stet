// Groups a rehearsal's steps into the cues that the crew is given.
import ./rehearsal { Flag, Rehearsal }
import ./route
import ./rules { tenths_after }
import ./units { Seconds }

// One change, one handover, a run of rests or a run of paces along one street. It covers the steps
// first..end, and has each of their flags once.
pub data Cue { first: Size, end: Size, from: Seconds, to: Seconds, flags: List<Flag> }

spec fn is_faithful(cue: Cue, run: Rehearsal) -> Bool {
  cue.first < cue.end <= run.show.steps.size
    and cue.from.units == tenths_after(run.show, cue.first)
    and cue.to.units == tenths_after(run.show, cue.end)
    and every index in cue.first..cue.end {
      run.show.steps[index] == run.show.steps[cue.first]
        and every flag in run.flags[index] { cue.flags.has(flag) }
    }
}

// Whether the cues cover the first `count` steps in order, with no gap and no overlap.
spec fn covers(cues: [Cue], count: Int) -> Bool {
  if cues.size == 0 { return count == 0 }
  cues[0].first == 0
    and cues[cues.size - 1].end == count
    and every index in 1..cues.size { cues[index - 1].end == cues[index].first }
}

pub fn list(run: Rehearsal) -> List<Cue> {
  claim covers(result, run.show.steps.size)
  claim every cue in result { is_faithful(cue, run) }
  claim result.sum(cue => cue.to.units - cue.from.units)
    == tenths_after(run.show, run.show.steps.size)

  var cues = List<Cue>(), first: Size = 0
  while first < run.show.steps.size {
    next = starting_at(run, first)
    first = next.end
    cues.push(next)
  }

  cues
}

fn starting_at(run: Rehearsal, first: Size) -> Cue {
  require first < run.show.steps.size
  claim result.first == first and is_faithful(result, run)

  var end = first + 1, flags = copy run.flags[first]
  while end < run.show.steps.size and run.show.steps[end] == run.show.steps[first] {
    if not can_share_cue(run, first, end) { break }
    flags.append(run.flags[end].filter(flag => not flags.has(flag)))
    end += 1
  }

  Cue { first, end, from: run.states[first].time, to: run.states[end].time, flags }
}

// Whether a later step of the same kind belongs to the cue that begins at `first`.
fn can_share_cue(run: Rehearsal, first: Size, later: Size) -> Bool {
  match run.show.steps[first] {
    :pace => street_at(run, first) == street_at(run, later)
    :rest => true
    :change(_) | :hand_over(_) => false
  }
}

fn street_at(run: Rehearsal, index: Size) -> Size? {
  route.locate(run.show.streets, run.states[index].position)?.street
}
