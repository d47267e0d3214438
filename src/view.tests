import ./example

test "the streets are listed" {
  var app = App { streets: example.streets() }, session = ui.Session.new((80, 24))
  frame = session.render((edit provider) => with ui.View = edit provider { show(edit app) })
  expect frame.text().contains("Streets, 200.00 m in all") and frame.text().contains("Rope Walk")
}
