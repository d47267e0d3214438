import random
import ./example
import ./helpers { finale, lane, staged, waking, wire }
import ./rehearsal { Rehearsal }
import ./samples
import ./sheet

// What goes on a street goes on the first.
fn blank_form(kind: Kind, show: Show) -> Form {
  Form.adding(kind, show, 0) else panic("a street is selected")
}

fn filled(take form: Form, values: [Str]) -> Form {
  for index, value in values { form.fields[index].value = value }
  form
}

test "a form that's left as it was changes nothing" {
  show = example.show()
  for item in map_items(show) + [:pose(1), :team(1), :settings] {
    expect Form.editing(item, show).apply(show).show == show
  }
}

test "saving any form as it was loses nothing, but a shared name has to be changed" (seed: u64) {
  var rng = random.new(seed)
  town = samples.town(edit rng)
  streets = town.streets.map(street => Street {
    ..street,
    obstacles: street.obstacles.sorted_by(each => each.at),
  })

  show = Show { ..town, streets, steps: samples.careless_walk(edit rng, town) }
  for item in map_items(show) + [:pose(show.first_pose), :team(show.first_team), :settings] {
    namesakes = match item {
      :pose(index) => show.poses.count(pose => pose.name == show.poses[index].name)
      :team(index) => show.teams.count(team => team.name == show.teams[index].name)
      :scene(street, index) => {
        name = show.poses[show.streets[street].scenes[index].pose].name
        show.poses.count(pose => pose.name == name)
      }
      else => 1
    }

    if namesakes > 1 {
      expect Form.editing(item, show).apply(show) fails Invalid { field, .. }
        and field == if item is :scene(_, _) { 2 } else { 0 }
    } else {
      expect Form.editing(item, show).apply(show).show == show
    }
  }
}

// Fills in a form by its labels, as the director does.
fn labeled(take form: Form, values: [(Str, Str)]) -> Form {
  for (label, value) in values {
    edit field = form.fields.first_where(each => each.label == label) else panic("no {label}")
    field.value = value
  }

  form
}

test "each figure of a pose goes where its label says" {
  form = labeled(blank_form(:pose, Show.new()), [
    ("Name", "Kneel"),
    ("Height (m)", "1"),
    ("Width (m)", "2"),
    ("Reach ahead (m)", "3"),
    ("Reach behind (m)", "4"),
    ("Effort per pace", "5"),
    ("Time per pace (s)", "6"),
    ("Time to get into it (s)", "7"),
  ])

  shape = Shape { height: 1, width: 2, ahead: 3, behind: 4 }
  expect form.apply(Show.new()).show.poses
    == Show.new().poses + [Pose { name: "Kneel", shape, effort: 5, pace_time: 6, change_time: 7 }]
}

test "capitals are ignored in any alphabet, but accents count" {
  var show = Show.new()
  show.teams[0].name = "Équipe"
  form = blank_form(:team, show)
  expect filled(form, [each("éQUIPE", "E\u{301}quipe"), "5"]).apply(show) fails Invalid {
    field: 0,
    ..,
  }

  expect filled(form, ["Equipe", "5"]).apply(show).show.teams.size == 3
}

test "each setting goes where its label says" {
  form = labeled(Form.editing(:settings, Show.new()), [
    ("Length of a pace (m)", "1"),
    ("Safety margin (m)", "2"),
    ("Time for a rest (s)", "3"),
    ("Effort regained per rest", "4"),
    ("Time for a handover (s)", "5"),
    ("Regained per pace off duty", "6"),
    ("Start time", "0:07"),
  ])

  expect form.apply(Show.new()).show.settings == Settings {
    pace: 1,
    margin: 2,
    rest_time: 3,
    rest_recovery: 4,
    handover_time: 5,
    relief_recovery: 6,
    start_time: 7 * 60,
  }
}

test "an overhead obstacle with no height is unmeasured, and takes its place along the street" {
  show = lane([wire(8)], "")
  form = filled(blank_form(:overhead, show), ["wire", "3", "0", " "])
  expect form.apply(show).show == lane([wire(3, :unmeasured), wire(8)], "")
}

test "a gap has to be measured" {
  show = lane([], "")
  expect filled(blank_form(:gap, show), ["gate", "3", "1", ""]).apply(show) fails Invalid {
    field: 3,
    ..,
  }
}

test "an obstacle can't end up off its street" {
  show = lane([wire(8)], "")
  form = Form.editing(:obstacle(0, 0), show)
  expect filled(form, ["wire", "16.01"]).apply(show) fails Invalid { field: 1, .. }
  expect filled(form, ["wire", "15", "1.01"]).apply(show) fails Invalid { field: 2, .. }
  street = Form.editing(:street(0), show)
  expect filled(street, ["Lane", "7.99"]).apply(show) fails Invalid { field: 1, .. }
}

test "a scene has to be on its street, in a pose that's known, and within the ranges" {
  show = staged([waking()], "")
  (field, typed) = each((1, "80.01"), (2, "Kneel"), (2, ""), (3, "0"), (4, "1000001"), (4, "-1"))
  var form = Form.editing(:scene(0, 0), show)
  form.fields[field].value = typed
  expect form.apply(show) fails Invalid { field: wrong, .. } and wrong == field
}

test "a street can't be made too short for a scene" {
  show = staged([waking()], "")
  form = Form.editing(:street(0), show)
  expect filled(form, ["High Street", "29.99"]).apply(show) fails Invalid { field: 1, .. }
  expect filled(form, ["High Street", "30"]).apply(show).show.streets[0].scenes == [waking()]
}

test "a scene isn't given one of two poses that share a name" {
  var show = staged([waking()], "")
  show.poses[0].name = "bow"
  expect Form.editing(:scene(0, 0), show).apply(show) fails Invalid { field: 2, .. }
}

test "deleting an item leaves the others" {
  show = lane([wire(3), wire(8)], "2")
  expect delete(show, :obstacle(0, 0)) == lane([wire(8)], "2")
  expect delete(show, :street(0)) == Show { ..show, streets: [] }
}

test "a pose or a team that the walk uses can't be deleted" {
  expect delete(lane([], "b blues"), each(:pose(1), :team(0), :team(1))) fails :by_walk
}

test "a pose that's needed for several reasons is kept as the usual one, or else for its scene" {
  show = staged([Scene { ..waking(), pose: 0 }, Scene { ..finale(), pose: 1 }], "b u")
  expect delete(each(show, lane([], "b blues")), :pose(0)) fails :as_usual_pose
  expect delete(show, :pose(1)) fails :by_scene
}

test "deleting a pose or a team leaves the walk with the same ones as before" {
  show = Show { ..lane([], "s 1 blues"), first_pose: 2, first_team: 1 }
  fewer = delete(delete(show, :pose(1)), :team(0))
  expect fewer.poses.size == 2 and fewer.teams.size == 1
  expect sheet.text(Rehearsal(fewer)) == sheet.text(Rehearsal(show))
}
