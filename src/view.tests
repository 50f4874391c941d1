// A Session runs the view with no terminal.

// Returns the text on the screen after these keys are typed.
fn screen_after(keys: Str) -> Text {
  var app = App.new(), session = ui.Session.new((40, 10))
  session.send_keys(keys)
  frame = session.render((edit provider) => with ui.View = edit provider { show(edit app) })
  frame.text()
}

test "g changes the gauge, and the limits with it" {
  expect screen_after("").contains("12 in: 23.3 ft")
  expect screen_after("g").contains("12 in: 16.5 ft")
  expect screen_after("gg").contains("12 in: 33.0 ft")
}
