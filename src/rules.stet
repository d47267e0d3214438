// What a list of steps means, in the slowest and plainest terms. Only claims use these, so keep
// them apart from the code in rehearsal.stet that they check.
import ./route { start_of }
import ./show { Show, Step }

pub spec fn pose_after(show: Show, count: Int) -> Int {
  claim 0 <= result < show.poses.size

  if count <= 0 { return show.first_pose }
  if show.steps.get(count - 1) is some(:change(pose)) { pose } else { pose_after(show, count - 1) }
}

pub spec fn paces_after(show: Show, count: Int) -> Int {
  claim result >= 0

  if count <= 0 { return 0 }
  paces_after(show, count - 1) + if show.steps.get(count - 1) is some(:pace) { 1 } else { 0 }
}

// The time that the first `count` steps take, in tenths of a second.
pub spec fn tenths_after(show: Show, count: Int) -> Int {
  if count <= 0 { return 0 }
  tenths_after(show, count - 1) + match show.steps.get(count - 1) {
    some(:pace) => show.poses[pose_after(show, count - 1)].pace_time.units
    some(:change(pose)) => show.poses[pose].change_time.units
    some(:rest) => show.settings.rest_time.units
    some(:hand_over(_)) => show.settings.handover_time.units
    none => 0
  }
}

pub spec fn team_after(show: Show, count: Int) -> Int {
  claim 0 <= result < show.teams.size

  if count <= 0 { return show.first_team }
  if show.steps.get(count - 1) is some(:hand_over(team)) {
    team
  } else {
    team_after(show, count - 1)
  }
}

// The effort that a team has spent in the first `count` steps, and not yet got back.
pub spec fn fatigue_after(show: Show, count: Int, team: Int) -> Int {
  if count <= 0 { return 0 }
  before = fatigue_after(show, count - 1, team)
  is_carrying = team == team_after(show, count - 1)
  effort = show.poses[pose_after(show, count - 1)].effort
  match show.steps.get(count - 1) {
    some(:pace) if is_carrying => before + effort
    some(:pace) => max(before - show.settings.relief_recovery, 0)
    some(:change(pose)) if is_carrying => before + max(effort, show.poses[pose].effort)
    some(:rest) => max(before - show.settings.rest_recovery, 0)
    else => before
  }
}

pub spec fn is_overtired(show: Show, count: Int) -> Bool {
  team = team_after(show, count)
  fatigue_after(show, count, team) > show.teams[team].stamina
}

// How far the carriers have come after the first `count` steps, in centimeters.
pub spec fn position_after(show: Show, count: Int) -> Int {
  show.settings.pace.units * paces_after(show, count)
}

pub spec fn route_end(show: Show) -> Int { start_of(show.streets, show.streets.size) }

// Whether the step at `index` is a pace that starts with none of the route left.
pub spec fn is_past_end(show: Show, index: Int) -> Bool {
  show.steps.get(index) is some(:pace) and position_after(show, index) >= route_end(show)
}
