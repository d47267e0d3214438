// What the director is told when a plan stops short. It may be the steps before the plan that are
// at fault, or how the walk starts, and not the route.
import unicode
import ./planner
import ./rehearsal { Rehearsal }
import ./route
import ./units { Name }

const columns = 80

// `in_brief` is for when `in_full` is too long. It leaves out the place, which the sheet has. Both
// begin with `kept`, which is never cut short to make room for the rest.
type Notice { in_full: Text, in_brief: Text, kept: Text = "" }

// `run` is the walk with the plan in it.
pub fn text(run: Rehearsal, in_the_way: [Name]) -> Text {
  place = route.describe(run.show.streets, run.last_state().position)
  names = in_the_way.join(", ")
  spot = if in_the_way.is_empty() { place } else { "{place} ({names})" }
  notice = match planner.remedy(run) {
    none => Notice {
      in_full: "No walk that the crew can carry gets past {spot}.",
      in_brief: "No walk finishes. In the way: {names}.",
    }
    some(:go_back) => Notice {
      in_full: "Plan from further back: it's too late to get past {spot}.",
      in_brief: "Plan from further back. In the way: {names}.",
    }
    some(:start_in(pose)) => another_start("Start in {run.show.poses[pose].name}", spot, names)
    some(:start_with(team)) => another_start("Start with {run.show.teams[team].name}", spot, names)
    some(:start_in_with(pose, team)) => {
      (pose_name, team_name) = (run.show.poses[pose].name, run.show.teams[team].name)
      another_start("Start in {beside_team(pose_name, team_name)} with {team_name}", spot, names)
    }
  }

  if in_the_way.is_empty() { return shortened(notice.in_full, notice.kept) }
  if unicode.display_width(notice.in_full) <= columns { return notice.in_full }
  shortened(notice.in_brief, notice.kept)
}

fn another_start(start: Str, spot: Str, names: Str) -> Notice {
  kept = unicode.truncate(start, columns)
  Notice { in_full: "{kept} to get past {spot}.", in_brief: "{kept}. In the way: {names}.", kept }
}

// Cuts a long pose short, to leave the team up to half of the room.
fn beside_team(pose: Str, team: Str) -> Text {
  room = columns - "Start in  with ".size
  unicode.truncate(pose, room - min(unicode.display_width(team), room / 2))
}

fn shortened(notice: Str, kept: Str) -> Text {
  "{kept}{unicode.truncate(notice.trim_prefix(kept), columns - unicode.display_width(kept))}"
}
