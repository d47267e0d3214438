import ./example
import ./helpers { lane, wire }
import ./rehearsal { Rehearsal }
import ./sheet

fn filled(take form: Form, values: [Str]) -> Form {
  for index, value in values { form.fields[index].value = value }
  form
}

test "a form that's left as it was changes nothing" {
  show = example.show()
  for item in map_items(show) + [:pose(1), :team(1), :settings] {
    expect Form.editing(item, show).apply(show) == show
  }
}

test "an overhead obstacle with no height is unmeasured, and takes its place along the street" {
  form = filled(Form.adding(:overhead(0, 1)), ["wire", "3", "0", " "])
  expect form.apply(lane([wire(8)], "")) == lane([wire(3, :unmeasured), wire(8)], "")
}

test "a gap has to be measured" {
  form = filled(Form.adding(:gap(0, 0)), ["gate", "3", "1", ""])
  expect form.apply(lane([], "")) fails Invalid { field: 3, .. }
}

test "an obstacle can't end up off its street" {
  show = lane([wire(8)], "")
  form = Form.editing(:overhead(0, 0), show)
  expect filled(form, ["wire", "16.01"]).apply(show) fails Invalid { field: 1, .. }
  expect filled(form, ["wire", "15", "1.01"]).apply(show) fails Invalid { field: 2, .. }
  street = Form.editing(:street(0), show)
  expect filled(street, ["Lane", "7.99"]).apply(show) fails Invalid { field: 1, .. }
}

test "deleting an item leaves the others" {
  show = lane([wire(3), wire(8)], "2")
  expect delete(show, :overhead(0, 0)) == lane([wire(8)], "2")
  expect delete(show, :street(0)) == Show { ..show, streets: [] }
}

test "a pose or a team that the walk uses can't be deleted" {
  expect delete(lane([], "b blues"), each(:pose(0), :pose(1), :team(0), :team(1))) is none
}

test "deleting a pose or a team leaves the walk with the same ones as before" {
  show = Show { ..lane([], "s 1 blues"), first_pose: 2, first_team: 1 }
  fewer = delete(delete(show, :pose(1)) else panic("unused"), :team(0)) else panic("unused")
  expect fewer.poses.size == 2 and fewer.teams.size == 1
  expect sheet.text(Rehearsal(fewer)) == sheet.text(Rehearsal(show))
}
