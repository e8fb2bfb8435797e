// A Session runs the view with no terminal.

test "the screen shows the log and the keys" {
  var session = ui.Session.new((40, 10))
  frame = session.render((edit provider) => with ui.View = edit provider { show(["a line"]) })
  expect frame.text().contains("a line") and frame.text().contains("quit")
}
