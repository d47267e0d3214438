// What the cue sheet has to say about a show, word for word. Only claims use these, so keep them
// apart from the code in sheet.stet that they check.
import ./clearance { Hazard }
import ./cues { Cue }
import ./rehearsal { Flag, Rehearsal }
import ./route { Staging, place_name, place_of, unmeasured_count }
import ./rules {
  is_finished, is_flagged, is_ready, paces_after, pose_after, position_after, route_end, team_after,
  tenths_after, tenths_on,
}
import ./show { Show, is_same_but_for_start }
import ./units { at_moment, in_meters, in_minutes, nearest_second, on_stopwatch }

spec fn counted(count: Int, one: [u8], many: [u8]) -> [u8] {
  decimal_with_commas(count) + " " + if count == 1 { one } else { many }
}

// Joins two parts of a list, either of which may be empty.
pub spec fn listed(first: [u8], second: [u8]) -> [u8] {
  if first.size > 0 and second.size > 0 { first + ", " + second } else { first + second }
}

pub spec fn flagged_count(show: Show) -> Int {
  range_list(0, show.steps.size).count(index => is_flagged(show, index))
}

// The verdict's first three reasons.
pub spec fn walk_reasons(show: Show) -> [u8] {
  left = route_end(show) - position_after(show, show.steps.size)
  distance: [u8] = if show.streets.size == 0 {
    "no streets"
  } else if left > 0 {
    in_meters(left) + " to go"
  } else {
    ""
  }

  flagged = flagged_count(show)
  flags: [u8] = if flagged > 0 { counted(flagged, "step flagged", "steps flagged") } else { "" }
  unmeasured = unmeasured_count(show.streets)
  heights: [u8] = if unmeasured > 0 {
    counted(unmeasured, "height", "heights") + " unmeasured"
  } else {
    ""
  }

  listed(listed(distance, flags), heights)
}

pub spec fn scene_reason(show: Show) -> [u8] {
  unplayed = rules.unplayed_count(show)
  if unplayed > 0 { counted(unplayed, "scene", "scenes") + " not played" } else { "" }
}

pub spec fn verdict(show: Show) -> [u8] {
  if is_ready(show) { return "READY" }
  names: [u8] = if rules.repeats_a_name(show) { "names repeated" } else { "" }
  "NOT READY (" + listed(listed(walk_reasons(show), scene_reason(show)), names) + ")"
}

pub proof fn start_time_keeps_the_verdict(a: Show, b: Show) {
  require is_same_but_for_start(a, b)
  claim verdict(a) == verdict(b)

  prove every count: Int { paces_after(a, count) == paces_after(b, count) } by {
    rules.start_time_moves_nothing(a, b, count)
  }

  prove every index: Int { is_flagged(a, index) == is_flagged(b, index) }

  prove every id: Size { rules.is_played(a, id) == rules.is_played(b, id) }
  prove every street in a.streets {
    street.scenes.count(each => not rules.is_played(a, each.id))
      == street.scenes.count(each => not rules.is_played(b, each.id))
  }

  prove rules.unplayed_count(a) == rules.unplayed_count(b)
  prove flagged_count(a) == flagged_count(b)
}

// The sum's parts in tenths, in the order that they're printed.
pub spec fn subtotals(show: Show) -> [Int] {
  all = show.steps.size
  [
    tenths_on(show, :paces, all),
    tenths_on(show, :changes, all),
    tenths_on(show, :handovers, all),
    tenths_on(show, :rests, all),
    tenths_on(show, :scenes, all),
  ]
}

// How many parts go up before this one: those with more tenths, and earlier ones with the same.
spec fn turn_of(parts: [Int], index: Int) -> Int {
  own = parts.get(index) else return 0
  range_list(0, parts.size)
    .count(at => parts[at] % 10 > own % 10 or (parts[at] % 10 == own % 10 and at < index))
}

// A part of the sum in whole seconds. It goes up only if the total is still short at its turn.
pub spec fn rounded_part(parts: [Int], index: Int) -> Int {
  own = parts.get(index) else return 0
  so_far = parts.sum(part => part / 10) + turn_of(parts, index)
  own / 10 + if so_far < nearest_second(parts.sum()) { 1 } else { 0 }
}

// Whoever adds up the printed parts gets the printed total.
pub proof fn rounded_sum_adds_up(show: Show) {
  claim range_list(0, 5).sum(index => rounded_part(subtotals(show), index))
    == nearest_second(tenths_after(show, show.steps.size))

  rules.subtotals_add_up(show, show.steps.size)
  rounded_parts_add_up(subtotals(show))
}

proof fn rounded_parts_add_up(parts: [Int]) {
  require parts.size == 5 and every part in parts { part >= 0 }
  claim range_list(0, 5).sum(index => rounded_part(parts, index)) == nearest_second(parts.sum())

  spec short = nearest_second(parts.sum()) - parts.sum(part => part / 10)
  turns_are_shared_out(parts, short)
}

// No two parts have the same turn.
proof fn turns_are_shared_out(parts: [Int], count: Int) {
  require parts.size == 5 and 0 <= count <= 5
  claim range_list(0, 5).count(index => turn_of(parts, index) < count) == count by { cases count }
}

// No part is a whole second out, and each is at its nearest second if that adds up.
pub proof fn rounded_part_is_close(parts: [Int], index: Int) {
  require parts.size == 5 and 0 <= index < 5 and every part in parts { part >= 0 }
  claim -10 < 10 * rounded_part(parts, index) - parts[index] < 10 by { cases index }
  claim if parts.sum(part => nearest_second(part)) == nearest_second(parts.sum()) {
    rounded_part(parts, index) == nearest_second(parts[index])
  } by {
    cases index
  }
}

pub spec fn subtotal(show: Show, index: Int) -> [u8] {
  if show.settings.start_time is none { return on_stopwatch(subtotals(show).get(index) else 0) }
  in_minutes(rounded_part(subtotals(show), index))
}

pub spec fn total(show: Show) -> [u8] {
  tenths = tenths_after(show, show.steps.size)
  if show.settings.start_time is none { return on_stopwatch(tenths) }
  in_minutes(nearest_second(tenths))
}

pub spec fn totals(show: Show) -> [u8] {
  scenes: [u8] = if show.streets.any(street => street.scenes.size > 0) {
    "\n+ scenes " + subtotal(show, 4)
  } else {
    ""
  }

  "Paces "
    + subtotal(show, 0)
    + " + changes "
    + subtotal(show, 1)
    + " + handovers "
    + subtotal(show, 2)
    + " + rests "
    + subtotal(show, 3)
    + scenes
    + " = "
    + total(show)
}

pub spec fn heading(show: Show) -> [u8] {
  "CUE SHEET: "
    + verdict(show)
    + "\n"
    + in_meters(route_end(show))
    + " in paces of "
    + in_meters(show.settings.pace.units)
    + ", keeping "
    + in_meters(show.settings.margin.units)
    + " clear.\n"
    + totals(show)
    + "\n"
}

spec fn pose_name(show: Show, count: Int) -> [u8] { show.poses[pose_after(show, count)].name }

spec fn team_name(show: Show, count: Int) -> [u8] { show.teams[team_after(show, count)].name }

spec fn scene_name(show: Show, index: Int) -> [u8] {
  if rules.scene_played(show, index) is some(scene) { scene.name } else { "" }
}

// What the crew is told to do in the steps first..end. The number of paces is how many further the
// puppet gets.
pub spec fn instruction(show: Show, first: Int, end: Int) -> [u8] {
  match show.steps.get(first) {
    some(:pace) => {
      paces = counted(paces_after(show, end) - paces_after(show, first), "pace", "paces")
      team_name(show, first) + " walk " + paces + ", " + pose_name(show, first)
    }
    some(:change(_)) => {
      if pose_after(show, first) == pose_after(show, end) { return "HOLD " + pose_name(show, end) }
      if pose_after(show, first) == 0 { return "BEGIN " + pose_name(show, end) }
      next: [u8] = if pose_after(show, end) == 0 { ", back to " } else { ", BEGIN " }
      "END " + pose_name(show, first) + next + pose_name(show, end)
    }
    some(:rest) => "REST"
    some(:play(_)) => "PLAY " + scene_name(show, first)
    some(:hand_over(_)) => {
      if team_after(show, first) != team_after(show, end) {
        return "HAND OVER to " + team_name(show, end)
      }

      "WAIT, " + team_name(show, end) + " keep carrying"
    }
    none => ""
  }
}

spec fn time_after(show: Show, count: Int) -> [u8] {
  at_moment(show.settings.start_time, tenths_after(show, count))
}

// Whether these are the Cue, From, To, Pace, Where and What of the steps first..end.
pub spec fn is_cue_row(cells: [Text], show: Show, number: Int, first: Int, end: Int) -> Bool {
  cells.size == 6
    and cells[0] == signed_decimal(number)
    and cells[1] == time_after(show, first)
    and cells[2] == time_after(show, end)
    and cells[3] == signed_decimal(paces_after(show, first))
    and cells[4] == place_name(show.streets, position_after(show, first))
    and cells[5] == instruction(show, first, end)
}

// Whether these cells say when, where and in what pose the walk ends.
pub spec fn is_last_row(cells: [Text], show: Show) -> Bool {
  all = show.steps.size
  ending: [u8] = if is_finished(show) { "Finish, " } else { "Stop, " }
  cells.size == 6
    and cells[0] == ""
    and cells[1] == time_after(show, all)
    and cells[2] == ""
    and cells[3] == signed_decimal(paces_after(show, all))
    and cells[4] == place_name(show.streets, position_after(show, all))
    and cells[5] == ending + pose_name(show, all)
}

spec fn hazard_name(show: Show, hazard: Hazard) -> [u8] {
  hazard.name + " at " + place_name(show.streets, hazard.start.units)
}

// How many centimeters lower, narrower or shorter across its diagonal the puppet would have to be
// in the step at `index`, to keep the margin from the hazard. It's none if nobody knows, or no
// size would help.
spec fn excess(show: Show, index: Int, hazard: Hazard) -> Int? {
  shape = rules.shape_during(show, index)
  margin = show.settings.margin.units
  match hazard.limit {
    :headroom(height) => shape.height.units + margin - height.units
    :unmeasured | :no_stopping => none
    :gap(width) if hazard.is_corner => margin + shape.diagonal().units + margin - width.units
    :gap(width) => margin + shape.width.units + margin - width.units
  }
}

pub spec fn hazard_warning(show: Show, index: Int, hazard: Hazard) -> [u8] {
  if hazard.limit is :no_stopping { return "NO STOPPING for " + hazard_name(show, hazard) }
  centimeters = excess(show, index, hazard) else return "UNMEASURED: " + hazard_name(show, hazard)
  problem: [u8] = if hazard.limit is :headroom(_) {
    "TOO TALL"
  } else if hazard.is_corner {
    "TOO BIG"
  } else {
    "TOO WIDE"
  }

  problem + " by " + in_meters(centimeters) + " for " + hazard_name(show, hazard)
}

// The warning for a flag on the step at `index`.
pub spec fn warning(run: Rehearsal, index: Int, flag: Flag) -> [u8] {
  match flag {
    :hazard(at) => {
      hazard = run.hazards.get(at) else return ""
      "!! " + hazard_warning(run.show, index, hazard)
    }
    :wrong_pose => {
      scene = rules.scene_played(run.show, index) else return ""
      pose = run.show.poses.get(scene.pose) else return ""
      "!! WRONG POSE: " + scene.name + " needs " + pose.name
    }
    :wrong_place => {
      some(:play(id)) = run.show.steps.get(index) else return ""
      place = place_name(run.show.streets, place_of(run.show.streets, id))
      "!! WRONG PLACE: " + scene_name(run.show, index) + " is at " + place
    }
    :overtired => "!! OVERTIRED: " + team_name(run.show, index + 1) + " are past their stamina"
    :past_end => "!! PAST THE END of the route"
  }
}

// The sheet words a cue's warnings for its first step, which may not be the one that's flagged.
pub proof fn warning_fits_every_step(run: Rehearsal, cue: Cue, index: Int, flag: Flag) {
  require cues.is_faithful(cue, run) and cue.first <= index < cue.end
  claim warning(run, cue.first, flag) == warning(run, index, flag)

  if run.show.steps[cue.first] is :pace | :rest { cues.cue_is_uniform(run, cue, index + 1) }
}

// No warning says that the puppet is too large by nothing, or by less than nothing.
pub proof fn excess_is_positive(run: Rehearsal, index: Size, at: Size) {
  require index < run.show.steps.size and at < run.hazards.size
  claim if run.flags[index].has(:hazard(at))
      and excess(run.show, index, run.hazards[at]) is some(centimeters) {
    centimeters > 0
  }

  rehearsal.flag_means_too_close(run, index, at)
}

pub spec fn warnings(run: Rehearsal, cue: Cue) -> [u8] {
  cue.flags.flat_map(flag => "     " + warning(run, cue.first, flag) + "\n")
}

// The first `count` lines of the table, with each cue's warnings under its line.
pub spec fn with_warnings(lines: [Str], count: Int, run: Rehearsal, all_cues: [Cue]) -> [u8] {
  if not (0 < count <= lines.size) { return "" }
  under: [u8] = if all_cues.get(count - 2) is some(cue) { warnings(run, cue) } else { "" }
  with_warnings(lines, count - 1, run, all_cues) + lines[count - 1] + "\n" + under
}

pub spec fn unmeasured_line(show: Show, hazard: Hazard) -> [u8] {
  "!! UNMEASURED: " + hazard_name(show, hazard) + "\n"
}

pub spec fn unmeasured_lines(run: Rehearsal) -> [u8] {
  run.hazards
    .filter(hazard => hazard.limit is :unmeasured)
    .flat_map(hazard => unmeasured_line(run.show, hazard))
}

pub spec fn unplayed_line(show: Show, staging: Staging) -> [u8] {
  "!! NOT PLAYED: "
    + staging.scene.name
    + " at "
    + place_name(show.streets, staging.position.units)
    + "\n"
}

pub spec fn unplayed_lines(run: Rehearsal) -> [u8] {
  run.unplayed.flat_map(staging => unplayed_line(run.show, staging))
}
