// A Session runs the view with no terminal.

test "the first screen shows the first letters and the keys" {
  var app = App.new(), session = ui.Session.new((80, 24))
  frame = session.render((edit provider) => with ui.View = edit provider { show(edit app) })
  expect frame.text().contains("E •        T –        A • –")
  expect frame.text().contains("quit")
}
