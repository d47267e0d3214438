// Short ways to write a show in a test, and to walk it. They all use the puppet of `Show.new`.
import ./clearance { Limit }
import ./planner
import ./rehearsal { Rehearsal }
import ./route { Obstacle, Scene, Street }
import ./show { Settings, Show, Step }
import ./units { Distance, Extent, Name, TimeOfDay }

// Reads a walk such as "3 b 2 u r". A number is that many paces, u, b and s are changes to Upright,
// Bow and Sideways, r is a rest, reds and blues are handovers, and waking and finale are scenes.
pub fn steps(walk: Str) -> List<Step> {
  var found = List<Step>()
  for word in walk.words() {
    match word {
      "u" => found.push(:change(0))
      "b" => found.push(:change(1))
      "s" => found.push(:change(2))
      "r" => found.push(:rest)
      "reds" => found.push(:hand_over(0))
      "blues" => found.push(:hand_over(1))
      "waking" => found.push(:play(0))
      "finale" => found.push(:play(1))
      else => for _ in 0..(word.to_int() else panic("{word} isn't a step")) { found.push(:pace) }
    }
  }

  found
}

pub fn wire(at: Distance, limit: Limit = :headroom(6)) -> Obstacle {
  Obstacle { name: "wire", at, length: 0, limit }
}

pub fn stretch(name: Name, at: Distance, length: Distance) -> Obstacle {
  Obstacle { name, at, length, limit: :no_stopping }
}

// On High Street, an upright puppet may stop up to pace 25, and again from pace 40.
pub fn crossing() -> Obstacle { stretch("crossing", 21.25, 9.5) }

// A street of 16 m, which is 20 paces.
pub fn lane(take obstacles: List<Obstacle>, walk: Str) -> Show {
  street = Street { name: "Lane", length: 16, width: 8, obstacles }
  Show { ..Show.new(), streets: [street], steps: steps(walk) }
}

// A street of 80 m, which is 100 paces.
pub fn high_street(take obstacles: List<Obstacle>, walk: Str) -> Show {
  street = Street { name: "High Street", length: 80, width: 9, obstacles }
  Show { ..Show.new(), streets: [street], steps: steps(walk) }
}

pub fn starting_at(start_time: TimeOfDay?, show: Show) -> Show {
  Show { ..show, settings: Settings { ..show.settings, start_time } }
}

pub fn at_time(hours: Int, minutes: Int, seconds: Int = 0) -> TimeOfDay {
  hours * 3600 + minutes * 60 + seconds
}

// On High Street, these are due at paces 38 and 100.
pub fn waking() -> Scene {
  Scene { id: 0, name: "Waking", at: 30, pose: 1, time: 100, effort: 20 }
}

pub fn finale() -> Scene {
  Scene { id: 1, name: "Finale", at: 80, pose: 2, time: 60, effort: 0 }
}

pub fn staged(take scenes: List<Scene>, walk: Str, take obstacles: List<Obstacle> = []) -> Show {
  street = Street { ..high_street(obstacles, "").streets[0], scenes }
  Show { ..Show.new(), streets: [street], steps: steps(walk) }
}

// High Street is 160 m long, with a long stretch where the crossing would be.
pub fn avenue(length: Distance) -> Show {
  var show = high_street([], "")
  show.streets[0].length = 160
  show.streets[0].obstacles = [stretch("avenue", 21.25, length)]
  show
}

// Two alleys of 20 m, which is 50 paces in all, with a right angle between them.
pub fn alleys(width: Extent, walk: Str) -> Show {
  streets = [
    Street { name: "Rope Alley", length: 20, width, heading: :e },
    Street { name: "Tar Alley", length: 20, width, heading: :n },
  ]

  Show { ..Show.new(), streets, steps: steps(walk) }
}

// The alleys are 3 m wide, and the walk starts in a Sideways that's 12 m long.
pub fn long_puppet_in_alleys(walk: Str) -> Show {
  var show = Show { ..alleys(3, walk), first_pose: 2 }
  show.poses[2].shape.ahead = 6
  show.poses[2].shape.behind = 6
  show
}

// The show's own steps, and then a plan for the rest.
pub fn planned(show: Show) -> Rehearsal {
  rest = planner.plan(Rehearsal(show), show.steps.size).steps
  Rehearsal(Show { ..show, steps: show.steps + rest })
}

// The indexes of the steps that are flagged.
pub fn flagged(show: Show) -> List<Int> {
  flags = Rehearsal(show).flags
  List.filled_by(flags.size, index => index).filter(index => not flags[index].is_empty())
}
