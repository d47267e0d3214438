import sim
import system { FakeDisk }
import ./helpers { finale, lane, staged, waking, wire }
import ./route { Heading, Obstacle, Scene, Street }
import ./show { Pose, Settings, Step, Team }

with Fs, Disk, FileInfo, FileControl = FakeDisk.new()

// The indexes and lengths are fitted to the rest, since a valid show is slow to find by chance.
test "any show reads back as it was saved" (
  obstacles: List<Obstacle>,
  pose: Pose,
  team: Team,
  settings: Settings,
  steps: List<Step>,
  heading: Heading,
  scene: Scene,
) {
  street = Street {
    name: team.name,
    length: 10_000,
    width: pose.shape.width,
    heading,
    obstacles: obstacles.filter(each => each.at + each.length <= 10_000),
    scenes: [Scene { ..scene, pose: scene.pose % 4 }],
  }

  show = Show {
    streets: [street],
    poses: Show.new().poses + [pose],
    teams: Show.new().teams + [team],
    settings,
    first_pose: steps.size % 4,
    first_team: steps.size % 3,
    steps: steps.map(step => match step {
      :change(index) => Step.change(index % 4)
      :hand_over(index) => Step.hand_over(index % 3)
      :play(_) => Step.play(scene.id)
      :pace | :rest => step
    }),
  }

  expect json.decode_saved<Show>(encode(show)) == show
}

// This was saved before names had to differ, and before corners were checked.
const earlier_show = `
  {
    "streets": [
      {"name": "Rope Alley", "length": 20.00, "width": 3.00, "heading": "e", "obstacles": []},
      {"name": "Tar Alley", "length": 20.00, "width": 3.00, "heading": "n", "obstacles": []}
    ],
    "poses": [
      {"name": "Bow", "effort": 2, "pace_time": 1.5, "change_time": 6.0,
        "shape": {"height": 7.50, "width": 2.00, "ahead": 6.00, "behind": 6.00}},
      {"name": "Bow", "effort": 6, "pace_time": 2.5, "change_time": 8.0,
        "shape": {"height": 5.20, "width": 2.00, "ahead": 6.00, "behind": 6.00}}
    ],
    "teams": [{"name": "Reds", "stamina": 240}, {"name": "REDS", "stamina": 200}],
    "steps": ["pace", {"change": 1}, "rest", {"hand_over": 1}, "pace"]
  }
  `

test "a saved show whose poses or teams share a name still opens, with all its steps" {
  io.make_folders("parade")
  io.save("parade/show.json", earlier_show)
  found = load(open("parade")) else panic("the show was lost")
  expect found.steps == [:pace, :change(1), :rest, :hand_over(1), :pace]
  expect found.poses.map(pose => "{pose.name}") == ["Bow", "Bow"]
  expect found.teams.map(team => "{team.name}") == ["Reds", "REDS"]
}

test "a show that was saved before there were start times opens with none" {
  settings = `
    "settings": {"pace": 0.70, "margin": 0.25, "rest_time": 30.0, "rest_recovery": 40,
      "handover_time": 20.0, "relief_recovery": 1},
    "steps"
    `
  io.make_folders("parade")
  io.save("parade/show.json", earlier_show.replace(`"steps"`, settings))
  found = load(open("parade")) else panic("the show was lost")
  expect found.settings == Settings { pace: 0.7, start_time: none } and found.steps.size == 5
}

test "a file that breaks the show's rules is refused" {
  io.make_folders("parade")
  valid = json.encode(lane([wire(8)], "b blues"))
  (before, after) = each(
    (`"change":1`, `"change":3`),
    (`"hand_over":1`, `"hand_over":2`),
    (`"at":8.00`, `"at":17.00`),
    (`"margin":0.25`, `"margin":0.00`),
    (`"margin":0.25`, `"margin":0.25,"start_time":86400`),
    (`"Lane"`, `"La\nne"`),
    (`"obstacles"`, `"obstacle"`),
  )
  io.save("parade/show.json", valid.replace(before, after))
  expect load(open("parade")) fails json.Error { .. }
}

test "a file whose scenes don't fit the show is refused" {
  io.make_folders("parade")
  valid = json.encode(staged([waking(), finale()], "waking"))
  (before, after) = each(
    (`"play":0`, `"play":2`),
    (`"id":1`, `"id":0`),
    (`"pose":2`, `"pose":3`),
    (`"at":80.00`, `"at":80.01`),
  )
  io.save("parade/show.json", valid.replace(before, after))
  expect load(open("parade")) fails json.Error { .. }
}

test "a show.json that's a link to another file in its folder is read and saved through it" {
  io.make_folders("parade")
  io.save("parade/draft.json", encode(lane([], "")))
  file_details.make_symlink("draft.json", "parade/show.json")
  folder = open("parade")
  expect load(folder) == lane([], "")
  save(folder, Rehearsal(lane([], "r")))
  expect io.read_text("parade/draft.json") == encode(lane([], "r"))
}

test "a show.json that's a link to another folder's show, or to nothing, is refused" {
  io.make_folders("parade/inner")
  io.make_folders("outer")
  io.save("parade/inner/show.json", encode(lane([], "")))
  io.save("outer/show.json", encode(lane([], "")))
  targets: [Path; 3] = ["inner/show.json", "../outer/show.json", "missing.json"]
  file_details.make_symlink(targets[each(0..3)], "parade/show.json")
  expect load(open("parade")) fails io.Error { reason: :link, .. }
}

test "whatever goes wrong in a save, a whole show is left, and no sheet but its own" {
  first = lane([wire(8)], "5 b 7 u 8")
  second = lane([wire(8, :headroom(5))], "5 b 7 u 8")
  io.make_folders("parade")
  save(open("parade"), Rehearsal(first))
  simulate(() => sim.with_crashes(() => {
    save(open("parade"), Rehearsal(second)) catch _ {}
  }))

  Disk.restart(Sim.below(9))
  found = load(open("parade")) else panic("the show was lost")
  expect found == first or found == second
  if io.exists("parade/cue-sheet.txt") {
    expect io.read_text("parade/cue-sheet.txt") == sheet.text(Rehearsal(found))
  }
}
