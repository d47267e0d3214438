// What a list of steps means, in the slowest and plainest terms. Only claims use these, so keep
// them apart from the code in rehearsal.stet that they check.
import ./show { Show, Step }

pub spec fn pose_after(show: Show, count: Int) -> Int {
  claim 0 <= result < show.poses.size

  if count <= 0 { return show.first_pose }
  if show.steps.get(count - 1) is some(:change(pose)) { pose } else { pose_after(show, count - 1) }
}

pub spec fn paces_after(show: Show, count: Int) -> Int {
  if count <= 0 { return 0 }
  paces_after(show, count - 1) + if show.steps.get(count - 1) is some(:pace) { 1 } else { 0 }
}

// The time that the first `count` steps take, in tenths of a second.
pub spec fn tenths_after(show: Show, count: Int) -> Int {
  if count <= 0 { return 0 }
  tenths_after(show, count - 1) + match show.steps.get(count - 1) {
    some(:pace) => show.poses[pose_after(show, count - 1)].pace_time.units
    some(:change(pose)) => show.poses[pose].change_time.units
    some(:rest) => show.settings.rest_time.units
    none => 0
  }
}
