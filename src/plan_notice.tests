// planner.tests also compares the start that's named with a plain search.
import ./app { App }
import ./driver { Driver, down, home, last_line, screen_after }
import ./helpers {
  avenue, crossing, finale, high_street, lane, staged, steps, stretch, waking, wire,
}
import ./route { Obstacle, Scene, Street }
import ./show { Pose, Show, Team }
import ./units { Extent }

test "a plan that's begun too late for a bow doesn't blame the route" {
  expect last_line(screen_after(lane([wire(8)], "6"), "a"))
    == "Plan from further back: it's too late to get past Lane 6.40 m (wire)."
}

fn depot_door(height: Extent = 6) -> Obstacle {
  Obstacle { name: "depot door", at: 0, length: 0.5, limit: :headroom(height) }
}

test "a plan that's stopped by its starting pose names one that gets further" {
  arch = Obstacle { ..wire(40, :headroom(4)), name: "arch" }
  show = high_street([depot_door(), arch][..each(1, 2)], "")
  var driver = Driver(show)
  expect last_line(driver.press("a")) == "Start in Bow to get past High Street 0.00 m (depot door)."
  expect driver.app.show() == show

  in_bow = Show { ..high_street([depot_door(), arch], ""), first_pose: 1 }
  expect last_line(screen_after(in_bow, "a"))
    == "No walk that the crew can carry gets past High Street 38.40 m (arch)."
  expect last_line(screen_after(high_street([depot_door(5)], ""), "a"))
    == "No walk that the crew can carry gets past High Street 0.00 m (depot door)."
}

// High Street is 120 m long, and Blues start.
fn with_blues(take obstacles: List<Obstacle>) -> Show {
  street = Street { name: "High Street", length: 120, width: 9, obstacles }
  Show { ..Show.new(), streets: [street], first_team: 1 }
}

test "a plan that's stopped by its starting team names another, with a pose if it needs both" {
  expect last_line(screen_after(with_blues([stretch("avenue", 0, 85)]), "a"))
    == "Start with Reds to get past High Street 0.00 m (avenue)."

  show = with_blues([stretch("avenue", 0, 28), depot_door()])
  var driver = Driver(show)
  expect last_line(driver.press("a"))
    == "Start in Bow with Reds to get past High Street 0.00 m (depot door, avenue)."
  expect driver.app.show() == show
  _ = driver.press_on(:puppet, "{down}s")
  _ = driver.press_on(:crew, "s")
  _ = driver.press_on(:rehearse, "a")
  printed = driver.sheet()
  expect printed.starts_with("CUE SHEET: READY\n") and printed.contains(" = 5:38.0\n")
}

test "the start that's named is the first pose that helps, else the first team, else the first pair" {
  var show = with_blues([stretch("avenue", 0, 85)])
  show.teams.push(Team { name: "Greens", stamina: 1000 })
  expect last_line(screen_after(show, "a")).starts_with("Start with Reds to ")

  // Blues can carry either of these along the avenue.
  for name in ["Stroll", "Glide"] { show.poses.push(Pose { ..show.poses[0], name, effort: 1 }) }
  expect last_line(screen_after(show, "a")).starts_with("Start in Stroll to ")

  // Only Greens can carry a bow that far, though Reds can carry a crouch.
  show = Show { ..with_blues([stretch("avenue", 0, 85), depot_door()]), teams: show.teams }
  show.poses.push(Pose { ..show.poses[1], name: "Crouch", effort: 2 })
  expect last_line(screen_after(show, "a")).starts_with("Start in Bow with Greens to ")
}

test "a start that gets a scene further is named, though it gets no pace further" {
  show = staged([Scene { ..waking(), at: 0 }], "", [depot_door(), wire(4, :headroom(4))])
  expect last_line(screen_after(show, "a"))
    == "Start in Bow to get past High Street 0.00 m (Waking)."
}

test "however long the names are, the start to try is kept before all else" {
  var show = with_blues([stretch("avenue", 0, 28), depot_door()])
  show.streets[0].name = "Boulevard du Maréchal de Lattre de Tassigny"
  expect last_line(screen_after(show, "a"))
    == "Start in Bow with Reds. In the way: depot door, avenue."

  show.poses[1].name = each("B", "大").repeat(each(1, 16, 32, 33, 61, 64, 90))
  show.teams[0].name = "R".repeat(each(1, 4, 32, 33, 64, 90))
  (pose, team) = (show.poses[1].name, show.teams[0].name)
  var app = App(show)
  app.plan_rest()
  notice = app.notice
  expect unicode.display_width(notice) <= 80
  wanted = "Start in {pose} with {team}"
  if unicode.display_width(wanted) <= 80 {
    expect notice.starts_with(wanted)
  } else {
    expect notice.starts_with("Start in {pose.first_bytes(30)}")
    expect notice.contains(" with {team.first_bytes(30)}")
  }
}

test "a plan names nothing in the way if no team can take a pace, and hands over if one can" {
  var show = high_street([], "")
  for edit team in show.teams { team.stamina = 1 }
  var driver = Driver(show)
  expect last_line(driver.press("a"))
    == "No walk that the crew can carry gets past High Street 0.00 m."
  expect driver.app.show() == show

  show.teams[1].stamina = 200
  driver = Driver(show)
  _ = driver.press("a")
  expect driver.instructions() == ["HAND OVER to Blues", "Blues walk 100 paces, Upright"]
  printed = driver.sheet()
  expect printed.starts_with("CUE SHEET: READY\n") and printed.contains(" = 2:50.0\n")
}

test "a narrowed corner stops a plan, if the narrow part is a street of its own" {
  streets = [
    Street { name: "High Street", length: 30, width: 9, heading: :e },
    Street { name: "Scaffolded", length: 10, width: 2.6, heading: :e },
    Street { name: "Tar Alley", length: 40, width: 3, heading: :n },
  ]

  var driver = Driver(Show { ..Show.new(), streets })
  expect last_line(driver.press("a"))
    == "No walk that the crew can carry gets past Scaffolded 7.60 m (the corner)."
  expect driver.app.show().steps == steps("34 s 13")
  expect driver.sheet().starts_with("CUE SHEET: NOT READY (42.40 m to go)\n")
}

test "a plan that stops before a stretch or a scene names it" {
  var driver = Driver(avenue(93.51))
  expect last_line(driver.press("a"))
    == "No walk that the crew can carry gets past High Street 20.00 m (avenue)."
  expect last_line(driver.press(home)) == "NOT READY (140.00 m to go)"

  driver = Driver(staged([waking()], "", [crossing()]))
  expect last_line(driver.press("a")) == "No walk finishes. In the way: Waking, crossing."
  expect last_line(driver.press(home)) == "NOT READY (60.00 m to go, 1 scene not played)"
}

test "a plan that reaches the finish, but can't play the scene there, says so" {
  expect last_line(screen_after(staged([Scene { ..finale(), effort: 241 }], ""), "a"))
    == "No walk that the crew can carry gets past High Street 80.00 m (Finale)."
}

test "a plan that's begun too late to bow for a scene says to go back" {
  // A bow may stop at the finish, but an upright puppet is still in the gate.
  var show = staged([Scene { ..finale(), pose: 1 }], "100", [stretch("gate", 76, 2.9)])
  show.poses[0].shape.behind = 2
  show.poses[1].shape.behind = 0
  expect last_line(screen_after(show, "a")) == "Plan from further back. In the way: Finale, gate."
}

test "a plan blames the bridge that no pose clears, and not the wire just before it" {
  bridge = Obstacle { ..wire(9, :headroom(4)), name: "bridge" }
  expect last_line(screen_after(lane([wire(8), bridge], ""), "a")).ends_with("6.40 m (bridge).")
}

test "however long the names are, a plan's notice has what's in the way within 80 columns" {
  var show = lane([Obstacle { ..wire(8), name: "大".repeat(each(1..60)) }], each("6", "9"))
  show.streets[0].name = "Lane ".repeat(each(1, 20))
  var app = App(show)
  app.plan_rest()
  expect unicode.display_width(app.notice) <= 80 and app.notice.contains("大")
}
