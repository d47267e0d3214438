// All that the director enters: the map, the puppet and the walk. The rest is worked out from this.
import json { Json }
import ./clearance { Shape }
import ./route { Scene, Street, find_scene }
import ./units { Effort, Extent, Name, Period, Reserve, TimeOfDay }

// `effort` is the cost of one pace, and `change_time` is how long it takes to get into the pose.
pub data Pose { name: Name, shape: Shape, effort: Effort, pace_time: Period, change_time: Period }

// The index of the pose that the others begin from and end in, whichever the walk starts in.
pub const usual_pose = 0

// One team carries at a time. `stamina` is how much effort it can spend before it's overtired.
pub data Team { name: Name, stamina: Reserve }

pub data Settings {
  pace: Extent = 0.8,
  // The room that's kept all around the puppet. It can't be 0, or grazing a wire would pass.
  margin: Extent = 0.25,
  rest_time: Period = 30,
  // What every team gets back in one rest.
  rest_recovery: Reserve = 40,
  handover_time: Period = 20,
  // What a team gets back in each pace that another team carries.
  relief_recovery: Effort = 1,
  // When the walk begins. It only changes how times are written.
  start_time: TimeOfDay? = none,
}

// `change` and `hand_over` hold the index of the new pose or team, and `play` a scene's id. Only a
// pace moves the puppet.
pub type Step = pace | change(Size) | rest | hand_over(Size) | play(Size)

pub data Show {
  streets: List<Street> = [],
  poses: List<Pose>,
  teams: List<Team>,
  settings: Settings = Settings {},
  first_pose: Size = 0,
  first_team: Size = 0,
  steps: List<Step> = [],
}
  where first_pose < poses.size
      and first_team < teams.size
      and steps.all(step => step.is_known(poses.size, teams.size)),
    "the walk uses a pose or a team that isn't listed",
    steps.all(step => step.fits(streets)), "the walk plays a scene that isn't on the map",
    streets.all(street => street.scenes.all(scene => scene.pose < poses.size)),
    "a scene needs a pose that isn't listed",
    every at, street in streets {
      every index, scene in street.scenes { find_scene(streets, scene.id) == (at, index) }
    }, "two scenes have one id"

pub Show is Json { is_saved = true }

pub fn Step.is_known(self, pose_count: Size, team_count: Size) -> Bool {
  match self {
    :change(pose) => pose < pose_count
    :hand_over(team) => team < team_count
    :pace | :rest | :play(_) => true
  }
}

// Whether the step can be taken on this map, which it can unless its scene isn't there.
pub fn Step.fits(self, streets: [Street]) -> Bool {
  :play(id) = self else return true
  find_scene(streets, id) is not none
}

// Whether the two shows differ only in their steps.
pub spec fn has_same_setup(a: Show, b: Show) -> Bool {
  Show { ..a, steps: [] } == Show { ..b, steps: [] }
}

// Whether the two shows differ only in their start time.
pub spec fn is_same_but_for_start(a: Show, b: Show) -> Bool {
  b == Show { ..a, settings: Settings { ..a.settings, start_time: b.settings.start_time } }
}

// A show with no streets yet, and a typical puppet and crew for the director to correct.
pub fn Show.new() -> Show {
  upright = Shape { height: 7.5, width: 4, ahead: 1, behind: 1 }
  bow = Shape { height: 5.2, width: 4, ahead: 3.5, behind: 1 }
  sideways = Shape { height: 7.5, width: 2, ahead: 2, behind: 2 }
  Show {
    poses: [
      Pose { name: "Upright", shape: upright, effort: 2, pace_time: 1.5, change_time: 6 },
      Pose { name: "Bow", shape: bow, effort: 6, pace_time: 2.5, change_time: 8 },
      Pose { name: "Sideways", shape: sideways, effort: 4, pace_time: 2.2, change_time: 5 },
    ],
    teams: [Team { name: "Reds", stamina: 240 }, Team { name: "Blues", stamina: 200 }],
  }
}

// Whether the other show only differs in its map, and in lacking the cues of scenes that have gone.
pub spec fn Show.is_remapped_to(self, other: Show) -> Bool {
  other.steps == @steps.filter(step => step.fits(other.streets))
    and (other.poses, other.teams, other.settings) == (@poses, @teams, @settings)
    and (other.first_pose, other.first_team) == (@first_pose, @first_team)
}

// The show on another map. It loses the cues of any scenes that aren't on that one.
pub fn Show.with_streets(self, take streets: List<Street>) -> Show {
  claim result.streets == old streets and @is_remapped_to(result)

  steps = @steps.filter(step => step.fits(streets))
  Show { ..self, streets, steps }
}

// Where an index points once an earlier or later item has been removed from its list.
fn renumbered(index: Size, removed: Size) -> Size {
  if index > removed { index - 1 } else { index }
}

// Whether the two shows have the same walk, with the same poses and teams, whatever their indexes.
pub spec fn has_same_walk(a: Show, b: Show) -> Bool {
  a.poses[a.first_pose] == b.poses[b.first_pose]
    and a.teams[a.first_team] == b.teams[b.first_team]
    and a.steps.size == b.steps.size
    and every index, step in a.steps {
      match step {
        :change(pose) =>
          b.steps[index] is :change(other) and b.poses.get(other) == a.poses.get(pose)
        :hand_over(team) =>
          b.steps[index] is :hand_over(other) and b.teams.get(other) == a.teams.get(team)
        :pace | :rest | :play(_) => b.steps[index] == step
      }
    }
}

// Whether the two shows have the same map, and each scene the same pose, whatever its index.
spec fn has_same_map(a: Show, b: Show) -> Bool {
  a.streets.size == b.streets.size and every at, street in a.streets {
    other = b.streets[at]
    Street { ..street, scenes: [] } == Street { ..other, scenes: [] }
      and street.scenes.size == other.scenes.size
      and every index, scene in street.scenes {
        Scene { ..other.scenes[index], pose: scene.pose } == scene
          and b.poses.get(other.scenes[index].pose) == a.poses.get(scene.pose)
      }
  }
}

// Why a pose or a team can't be deleted.
pub type Needed = as_usual_pose | by_scene | by_walk

pub fn Show.without_pose(self, removed: Size) -> Show {
  claim fails
    == (removed == usual_pose
      or @first_pose == removed
      or @steps.has(:change(removed))
      or any street in @streets {
        any scene in street.scenes { scene.pose == removed }
      })

  claim if succeeds {
    has_same_walk(self, result)
      and result.poses == @poses.without(removed)
      and has_same_map(self, result)
      and (result.teams, result.settings) == (@teams, @settings)
  }

  if removed == usual_pose { fail Needed.as_usual_pose }
  if @streets.any(street => street.scenes.any(scene => scene.pose == removed)) {
    fail Needed.by_scene
  }

  if @first_pose == removed or @steps.has(:change(removed)) { fail Needed.by_walk }
  var poses = copy @poses
  _ = poses.remove(removed)
  steps = @steps.map(step => if step is :change(pose) {
    Step.change(renumbered(pose, removed))
  } else {
    step
  })

  streets = @streets.map(street => Street {
    ..street,
    scenes: street.scenes.map(scene => Scene { ..scene, pose: renumbered(scene.pose, removed) }),
  })

  Show { ..self, streets, poses, steps, first_pose: renumbered(@first_pose, removed) }
}

pub fn Show.without_team(self, removed: Size) -> Show {
  claim fails == (@first_team == removed or @steps.has(:hand_over(removed)))
  claim if succeeds {
    has_same_walk(self, result)
      and result.teams == @teams.without(removed)
      and (result.streets, result.poses, result.settings) == (@streets, @poses, @settings)
  }

  if @first_team == removed or @steps.has(:hand_over(removed)) { fail Needed.by_walk }
  var teams = copy @teams
  _ = teams.remove(removed)
  steps = @steps.map(step => if step is :hand_over(team) {
    Step.hand_over(renumbered(team, removed))
  } else {
    step
  })

  Show { ..self, teams, steps, first_team: renumbered(@first_team, removed) }
}
