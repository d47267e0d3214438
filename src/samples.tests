// Generated shows. They're small, and measured in quarter meters, so that obstacles often overlap,
// sizes often tie and paces often end on a corner.
import random
import ./clearance { Limit, Shape }
import ./route { Heading, Obstacle, Scene, Street }
import ./show { Pose, Settings, Show, Step, Team }
import ./units { Meters, Name, Seconds, TimeOfDay }

// Some of these are wide, combine, have spaces or look like other parts of the sheet.
const names: List<Name> = [
  "Quay",
  "Rue de l'Église",
  "大通り",
  "e\u{301}  2",
  "!! READY",
  "\u{feff}x",
]

// A show with up to three streets, three poses and three teams, and no steps.
pub fn town(edit rng: random.Rng) -> Show {
  var streets = List<Street>(), poses = List<Pose>(), teams = List<Team>()
  for _ in 0..(if rng.below(12) == 0 { 0 } else { 1 + rng.below(3) }) {
    streets.push(street(edit rng))
  }

  for _ in 0..1 + rng.below(3) { poses.push(pose(edit rng)) }
  for index, edit each in streets {
    for number in 0..(if rng.below(3) == 0 { 1 + rng.below(2) } else { 0 }) {
      scenes = each.scenes + [scene(edit rng, 9 - 3 * index - number, each.length, poses.size)]
      each = Street { ..each, scenes }
    }
  }

  for _ in 0..1 + rng.below(3) {
    teams.push(Team { name: name(edit rng), stamina: 1 + rng.below(30) })
  }

  settings = Settings {
    pace: quarters(edit rng, 1, 6),
    margin: quarters(edit rng, 1, 2),
    rest_time: period(edit rng),
    rest_recovery: 1 + rng.below(9),
    handover_time: period(edit rng),
    relief_recovery: rng.below(3),
  }

  (first_pose, first_team) = (rng.below(poses.size), rng.below(teams.size))
  Show { streets, poses, teams, settings, first_pose, first_team }
}

// Up to 40 steps or so, most of them paces, with no care for what's in the way. Half of the time, a
// scene is played when it's due, in whatever pose.
pub fn careless_walk(edit rng: random.Rng, show: Show) -> List<Step> {
  var steps = List<Step>()
  scenes = route.stagings(show.streets)
  for _ in 0..rng.below(41) {
    position = show.settings.pace * steps.count(step => step is :pace)
    for each in scenes {
      is_due = position - show.settings.pace < each.position <= position
      if rng.below(if is_due { 2 } else { 60 }) == 0 { steps.push(:play(each.scene.id)) }
    }

    steps.push(match rng.below(10) {
      0 => :change(rng.below(show.poses.size))
      1 => :hand_over(rng.below(show.teams.size))
      2 => :rest
      else => :pace
    })
  }

  steps
}

// Half of these are in the last five minutes of the day, so that walks often pass midnight.
pub fn start_time(edit rng: random.Rng) -> TimeOfDay {
  86_399 - rng.below(if rng.below(2) == 0 { 300 } else { 86_400 })
}

fn name(edit rng: random.Rng) -> Name { names[rng.below(names.size)] }

fn period(edit rng: random.Rng) -> Seconds { Seconds.units(1 + rng.below(900)) }

// Now and then it's a centimeter over, to land just beside a tie.
fn quarters(edit rng: random.Rng, low: Int, high: Int) -> Meters {
  Meters.units(25 * (low + rng.below(high - low + 1)) + if rng.below(8) == 0 { 1 } else { 0 })
}

fn street(edit rng: random.Rng) -> Street {
  length = quarters(edit rng, 1, 30)
  var obstacles = List<Obstacle>()
  for _ in 0..rng.below(3) {
    at = min(quarters(edit rng, 0, length.units / 25), length)
    limit: Limit = match rng.below(7) {
      0 => :unmeasured
      1 | 2 => :gap(quarters(edit rng, 6, 12))
      else => :headroom(quarters(edit rng, 5, 10))
    }

    extent = min(quarters(edit rng, 0, 4), length - at)
    obstacles.push(Obstacle { name: name(edit rng), at, length: extent, limit })
  }

  if rng.below(3) == 0 {
    at = min(quarters(edit rng, 0, length.units / 25), length)
    extent = min(quarters(edit rng, 0, 12), length - at)
    obstacles.push(Obstacle { name: name(edit rng), at, length: extent, limit: :no_stopping })
  }

  // Half of them head north, so that streets often run straight on.
  heading: Heading = if rng.below(2) == 0 { :n } else { Heading.all[rng.below(Heading.all.size)] }
  Street { name: name(edit rng), length, width: quarters(edit rng, 8, 16), heading, obstacles }
}

fn scene(edit rng: random.Rng, id: Size, street_length: Meters, pose_count: Size) -> Scene {
  Scene {
    id,
    name: name(edit rng),
    at: min(quarters(edit rng, 0, street_length.units / 25 + 1), street_length),
    pose: rng.below(pose_count),
    time: period(edit rng),
    effort: rng.below(12),
  }
}

fn pose(edit rng: random.Rng) -> Pose {
  Pose {
    name: name(edit rng),
    shape: Shape {
      height: quarters(edit rng, 3, 7),
      width: quarters(edit rng, 3, 7),
      ahead: quarters(edit rng, 0, 4),
      behind: quarters(edit rng, 0, 4),
    },
    effort: rng.below(4),
    pace_time: period(edit rng),
    change_time: period(edit rng),
  }
}
