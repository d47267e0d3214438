// All that the director enters: the map, the puppet and the walk. The rest is worked out from this.
import ./clearance { Shape }
import ./route { Street }
import ./units { Extent, Name, Period }

// `change_time` is how long it takes to get into this pose from another.
pub data Pose { name: Name, shape: Shape, pace_time: Period, change_time: Period }

pub data Settings {
  pace: Extent = 0.8,
  // The room that's kept all around the puppet. It can't be 0, or grazing a wire would pass.
  margin: Extent = 0.25,
  rest_time: Period = 30,
}

// `change` holds the index of the new pose. Only a pace moves the puppet.
pub type Step = pace | change(Size) | rest

pub data Show {
  streets: List<Street> = [],
  poses: List<Pose>,
  settings: Settings = Settings {},
  first_pose: Size = 0,
  steps: List<Step> = [],
}
  where first_pose < poses.size and steps.all(step => step.is_known(poses.size)),
    "the walk uses a pose that isn't listed"

pub fn Step.is_known(self, pose_count: Size) -> Bool {
  match self {
    :change(pose) => pose < pose_count
    :pace | :rest => true
  }
}

// A show with no streets yet, and a typical puppet for the director to correct.
pub fn Show.new() -> Show {
  upright = Shape { height: 7.5, width: 4, ahead: 1, behind: 1 }
  bow = Shape { height: 5.2, width: 4, ahead: 3.5, behind: 1 }
  sideways = Shape { height: 7.5, width: 2, ahead: 2, behind: 2 }
  Show {
    poses: [
      Pose { name: "Upright", shape: upright, pace_time: 1.5, change_time: 6 },
      Pose { name: "Bow", shape: bow, pace_time: 2.5, change_time: 8 },
      Pose { name: "Sideways", shape: sideways, pace_time: 2.2, change_time: 5 },
    ],
  }
}
