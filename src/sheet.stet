// The cue sheet, in the words that the crew reads.
import unicode
import ./clearance { spare_room }
import ./cues { Cue }
import ./rehearsal { Flag, Rehearsal }
import ./rounding { Subtotals }
import ./route
import ./rules { pose_after, team_after, tenths_on }
import ./show { Step, usual_pose }
import ./units { Seconds, stopwatch_text, moment_text, minutes_text }
import ./wording

// Every warning starts with this, so that it stands out on paper too.
pub const warning_mark = "!!"

pub fn text(run: Rehearsal) -> Text {
  // The crew is never told READY about a walk that would harm the puppet or its carriers.
  claim if result.starts_with("CUE SHEET: READY") { rules.is_safe(run.show) }

  // Nor about one that misses a scene, or stops where it mustn't.
  claim if result.starts_with("CUE SHEET: READY") {
    rules.plays_every_scene(run.show) and rules.never_blocks_a_stretch(run.show)
  }

  // This is the whole sheet. The claims on `table_rows` say what's in the table's cells.
  spec lines = aligned_rows(run, cues.list(run)).lines()
  claim result
    == wording.heading(run.show)
      + wording.unmeasured_lines(run)
      + wording.unplayed_lines(run)
      + "\n"
      + wording.with_warnings(lines, lines.size, run, cues.list(run))

  // The verdict starts just after "CUE SHEET: ", and its first letter gives it away.
  prove (wording.heading(run.show)[11] == 'R') == rules.is_ready(run.show)
  proof rules.ready_is_safe(run.show)
  proof rules.ready_stops_where_it_should(run.show)

  all_cues = cues.list(run)
  heading(run, all_cues)
    + unmeasured_lines(run)
    + unplayed_lines(run)
    + "\n"
    + cue_table(run, all_cues)
}

fn heading(run: Rehearsal, all_cues: [Cue]) -> Text {
  proved require cues.are_cues_of(all_cues, run)
  claim result == wording.heading(run.show)

  settings = run.show.settings
  "CUE SHEET: {verdict(run)}\n"
    + "{run.length} m in paces of {settings.pace} m, keeping {settings.margin} m clear.\n"
    + "{totals(run, all_cues)}\n"
}

fn unmeasured_lines(run: Rehearsal) -> Text {
  claim result == wording.unmeasured_lines(run)

  unmeasured = run.unmeasured()
  var output = ""
  for at, hazard in unmeasured {
    invariant output == unmeasured[..at].flat_map(each => wording.unmeasured_line(run.show, each))

    prove hazard.start >= 0
    place = route.describe(run.show.streets, hazard.start)
    output.add("{warning_mark} UNMEASURED: {hazard.name} at {place}\n")
  }

  output
}

fn unplayed_lines(run: Rehearsal) -> Text {
  claim result == wording.unplayed_lines(run)

  var output = ""
  for staging in run.unplayed {
    place = route.describe(run.show.streets, staging.position)
    output.add("{warning_mark} NOT PLAYED: {staging.scene.name} at {place}\n")
  }

  output
}

pub fn verdict(run: Rehearsal) -> Text {
  claim result == wording.verdict(run.show)

  if run.is_ready() { return "READY" }
  var reasons = List<Text>()
  if run.show.streets.is_empty() {
    reasons.push("no streets")
  } else if not run.is_finished() {
    reasons.push("{run.length - run.last_state().position} m to go")
  }

  flagged = run.flags.count(flags => not flags.is_empty())
  prove every index in 0..run.show.steps.size {
    (run.flags[index].size > 0) == rules.is_flagged(run.show, index)
  } by {
    rehearsal.flags_follow_the_map(run, index)
  }

  prove flagged == wording.flagged_count(run.show)
  if flagged > 0 {
    reasons.push(flagged.with_noun("step flagged", "steps flagged"))
  }

  unmeasured = run.unmeasured().size
  if unmeasured > 0 {
    reasons.push(unmeasured.with_noun("height", "heights") + " unmeasured")
  }

  prove reasons.join(", ") == wording.walk_reasons(run.show)
  if not run.unplayed.is_empty() {
    reasons.push(run.unplayed.size.with_noun("scene", "scenes") + " not played")
  }

  prove reasons.join(", ")
    == wording.listed(wording.walk_reasons(run.show), wording.scene_reason(run.show))
  if run.repeats_a_name() { reasons.push("names repeated") }
  "NOT READY ({reasons.join(", ")})"
}

fn totals(run: Rehearsal, all_cues: [Cue]) -> Text {
  proved require cues.are_cues_of(all_cues, run)
  claim result == wording.totals(run.show)

  var paces: Seconds = 0, changes: Seconds = 0, handovers: Seconds = 0, rests: Seconds = 0
  var scenes: Seconds = 0
  for at, cue in all_cues {
    spec done = if at == 0 { 0 } else { all_cues[at - 1].end }

    invariant paces.units == tenths_on(run.show, :paces, done)
    invariant changes.units == tenths_on(run.show, :changes, done)
    invariant handovers.units == tenths_on(run.show, :handovers, done)
    invariant rests.units == tenths_on(run.show, :rests, done)
    invariant scenes.units == tenths_on(run.show, :scenes, done)

    proof cues.cue_has_one_activity(run, cue, :paces, cue.end)
    proof cues.cue_has_one_activity(run, cue, :changes, cue.end)
    proof cues.cue_has_one_activity(run, cue, :handovers, cue.end)
    proof cues.cue_has_one_activity(run, cue, :rests, cue.end)
    proof cues.cue_has_one_activity(run, cue, :scenes, cue.end)
    match run.show.steps[cue.first] {
      :pace => paces += cue.to - cue.from
      :change(_) => changes += cue.to - cue.from
      :hand_over(_) => handovers += cue.to - cue.from
      :rest => rests += cue.to - cue.from
      :play(_) => scenes += cue.to - cue.from
    }
  }

  (terms, total) = sum_times(run, [paces, changes, handovers, rests, scenes])
  has_scenes = run.show.streets.any(street => not street.scenes.is_empty())
  second_line: Text = if has_scenes { "\n+ scenes {terms[4]}" } else { "" }
  "Paces {terms[0]} + changes {terms[1]} + handovers {terms[2]}"
    + " + rests {terms[3]}{second_line} = {total}"
}

// The sum's parts and its total, which are in whole seconds if there's a start time.
fn sum_times(run: Rehearsal, parts: Subtotals) -> (List<Text>, Text) {
  proved require every index in 0..5 { parts[index].units == wording.subtotals(run.show)[index] }
  claim result.0.size == 5
  claim every index in 0..5 { result.0[index] == wording.subtotal(run.show, index) }
  claim result.1 == wording.total(run.show)

  total = run.last_state().time
  if run.show.settings.start_time is none {
    return (parts.map(part => stopwatch_text(part)), stopwatch_text(total))
  }

  rounded = rounding.whole_seconds(parts)
  (rounded.map(part => minutes_text(part)), minutes_text(total.to_int(:half_up)))
}

fn cue_row(run: Rehearsal, number: Int, cue: Cue) -> List<Text> {
  proved require cues.is_faithful(cue, run)
  claim wording.is_cue_row(result, run.show, number, cue.first, cue.end)

  state = run.states[cue.first]
  place = route.describe(run.show.streets, state.position)
  start = run.show.settings.start_time
  (from, to) = (moment_text(start, cue.from), moment_text(start, cue.to))
  ["{number}", from, to, "{state.paces}", place, instruction(run, cue)]
}

fn last_row(run: Rehearsal) -> List<Text> {
  claim wording.is_last_row(result, run.show)

  last = run.last_state()
  ending = "{if run.is_finished() { "Finish" } else { "Stop" }}, {run.show.poses[last.pose].name}"
  place = route.describe(run.show.streets, last.position)
  ["", moment_text(run.show.settings.start_time, last.time), "", "{last.paces}", place, ending]
}

// The table's titles, a row for each cue in order, and a row for the end.
fn table_rows(run: Rehearsal, all_cues: [Cue]) -> List<List<Text>> {
  proved require cues.are_cues_of(all_cues, run)
  claim result.size == all_cues.size + 2
  claim result[0] == ["Cue", "From", "To", "Pace", "Where", "What"]
  claim every index, cue in all_cues {
    wording.is_cue_row(result[index + 1], run.show, index + 1, cue.first, cue.end)
  }

  claim wording.is_last_row(result[all_cues.size + 1], run.show)

  var rows: List<List<Text>> = [["Cue", "From", "To", "Pace", "Where", "What"]]
  for index, cue in all_cues { rows.push(cue_row(run, index + 1, cue)) }
  rows.push(last_row(run))
  rows
}

// The proofs don't see inside `format_table`, so it's only tested that this keeps the cells as they
// are, with a line for each row.
fn aligned_rows(run: Rehearsal, all_cues: [Cue]) -> Text {
  proved require cues.are_cues_of(all_cues, run)

  unicode.format_table(table_rows(run, all_cues), [:right, :right, :right, :right])
}

// The warnings are added afterward, so that they don't widen the columns.
fn cue_table(run: Rehearsal, all_cues: [Cue]) -> Text {
  proved require cues.are_cues_of(all_cues, run)
  spec lines = aligned_rows(run, all_cues).lines()
  claim result == wording.with_warnings(lines, lines.size, run, all_cues)

  aligned = aligned_rows(run, all_cues)
  var output = ""
  for row, line in aligned.lines() {
    output.add("{line}\n")
    if all_cues.get(row - 1) is some(cue) { output.add(warnings(run, cue)) }
  }

  output
}

fn warnings(run: Rehearsal, cue: Cue) -> Text {
  claim result == wording.warnings(run, cue)

  var output = ""
  for at, flag in cue.flags {
    invariant output
      == cue.flags[..at].flat_map(each => "     " + wording.warning(run, cue.first, each) + "\n")

    output.add("     {warning(run, cue.first, flag)}\n")
  }

  output
}

pub fn instruction(run: Rehearsal, cue: Cue) -> Text {
  claim if cues.is_faithful(cue, run) {
    result == wording.instruction(run.show, cue.first, cue.end)
  }

  // The crew is told to begin or end a pose just where the change was checked, as two shapes.
  claim if cues.is_faithful(cue, run) and run.show.steps[cue.first] is :change(_) {
    (result.starts_with("BEGIN ") or result.starts_with("END "))
      == (pose_after(run.show, cue.first) != pose_after(run.show, cue.end))
  }

  // It's told to hand over just where another team takes the puppet.
  claim if cues.is_faithful(cue, run) and run.show.steps[cue.first] is :hand_over(_) {
    result.starts_with("HAND OVER ")
      == (team_after(run.show, cue.first) != team_after(run.show, cue.end))
  }

  prove if cues.is_faithful(cue, run) and run.show.steps[cue.first] is :pace {
    rules.paces_after(run.show, cue.end) - rules.paces_after(run.show, cue.first)
      == cue.end - cue.first
  }

  state = run.states[cue.first]
  pose = run.show.poses[state.pose].name
  team = run.show.teams[state.team].name
  count = cue.end - cue.first
  match run.show.steps[cue.first] {
    :pace => "{team} walk {count.with_noun("pace", "paces")}, {pose}"
    // An edit further back can leave a change or a handover with nothing to do but take its time.
    :change(next) if next == state.pose => "HOLD {pose}"
    :hand_over(next) if next == state.team => "WAIT, {team} keep carrying"
    :change(next) if state.pose == usual_pose => "BEGIN {run.show.poses[next].name}"
    :change(next) if next == usual_pose => "END {pose}, back to {run.show.poses[next].name}"
    :change(next) => "END {pose}, BEGIN {run.show.poses[next].name}"
    :rest => "REST"
    :play(id) => "PLAY {route.scene(run.show.streets, id).name}"
    :hand_over(next) => "HAND OVER to {run.show.teams[next].name}"
  }
}

// Explains a flag, given any step of the cue that it's on.
pub fn warning(run: Rehearsal, step: Size, flag: Flag) -> Text {
  claim result == wording.warning(run, step, flag)

  after = run.states[step + 1]
  problem = match flag {
    :hazard(index) => hazard_warning(run, step, index)
    :wrong_pose => {
      scene = route.scene(run.show.streets, scene_id(run, step))
      "WRONG POSE: {scene.name} needs {run.show.poses[scene.pose].name}"
    }
    :wrong_place => {
      (streets, id) = (run.show.streets[..], scene_id(run, step))
      place = route.describe(streets, route.scene_position(streets, id))
      "WRONG PLACE: {route.scene(streets, id).name} is at {place}"
    }
    :overtired => "OVERTIRED: {run.show.teams[after.team].name} are past their stamina"
    :past_end => "PAST THE END of the route"
  }

  "{warning_mark} {problem}"
}

fn scene_id(run: Rehearsal, step: Size) -> Size {
  :play(id) = run.show.steps[step] else panic("only a scene is in the wrong pose or place")
  id
}

fn hazard_warning(run: Rehearsal, step: Size, index: Size) -> Text {
  claim result == wording.hazard_warning(run.show, step, run.hazards[index])

  hazard = run.hazards[index]
  what = "{hazard.name} at {route.describe(run.show.streets, hazard.start)}"
  problem = match hazard.limit {
    :gap(_) if hazard.is_corner => "BIG"
    :gap(_) => "WIDE"
    :headroom(_) | :unmeasured => "TALL"
    :no_stopping => return "NO STOPPING for {what}"
  }

  shape = rehearsal.sweep(run.show, run.states[step], run.states[step + 1]).shape
  spare = spare_room(shape, hazard, run.show.settings.margin) else return "UNMEASURED: {what}"
  "TOO {problem} by {-spare} m for {what}"
}
