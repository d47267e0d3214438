// All that the director enters: the map, the puppet and the walk. The rest is worked out from this.
import ./clearance { Shape }
import ./route { Street }
import ./units { Effort, Extent, Name, Period, Reserve }

// `effort` is the cost of one pace, and `change_time` is how long it takes to get into the pose.
pub data Pose { name: Name, shape: Shape, effort: Effort, pace_time: Period, change_time: Period }

// One team carries at a time. `stamina` is how much effort it can spend before it's overtired.
pub data Team { name: Name, stamina: Reserve }

pub data Settings {
  pace: Extent = 0.8,
  // The room that's kept all around the puppet. It can't be 0, or grazing a wire would pass.
  margin: Extent = 0.25,
  rest_time: Period = 30,
  // What every team gets back in one rest.
  rest_recovery: Reserve = 40,
  handover_time: Period = 20,
  // What a team gets back in each pace that another team carries.
  relief_recovery: Effort = 1,
}

// `change` and `hand_over` hold the index of the new pose or team. Only a pace moves the puppet.
pub type Step = pace | change(Size) | rest | hand_over(Size)

pub data Show {
  streets: List<Street> = [],
  poses: List<Pose>,
  // The first team starts.
  teams: List<Team>,
  settings: Settings = Settings {},
  first_pose: Size = 0,
  steps: List<Step> = [],
}
  where first_pose < poses.size
      and teams.size > 0
      and steps.all(step => step.is_known(poses.size, teams.size)),
    "the walk uses a pose or a team that isn't listed"

pub fn Step.is_known(self, pose_count: Size, team_count: Size) -> Bool {
  match self {
    :change(pose) => pose < pose_count
    :hand_over(team) => team < team_count
    :pace | :rest => true
  }
}

// A show with no streets yet, and a typical puppet and crew for the director to correct.
pub fn Show.new() -> Show {
  upright = Shape { height: 7.5, width: 4, ahead: 1, behind: 1 }
  bow = Shape { height: 5.2, width: 4, ahead: 3.5, behind: 1 }
  sideways = Shape { height: 7.5, width: 2, ahead: 2, behind: 2 }
  Show {
    poses: [
      Pose { name: "Upright", shape: upright, effort: 2, pace_time: 1.5, change_time: 6 },
      Pose { name: "Bow", shape: bow, effort: 6, pace_time: 2.5, change_time: 8 },
      Pose { name: "Sideways", shape: sideways, effort: 4, pace_time: 2.2, change_time: 5 },
    ],
    teams: [Team { name: "Reds", stamina: 240 }, Team { name: "Blues", stamina: 200 }],
  }
}
