// A Session runs the view with no terminal.

// Returns the text on the screen after these keys are typed.
fn screen_after(keys: Str) -> Text {
  var app = App.new(1), session = ui.Session.new((80, 24))
  session.send_keys(keys)
  frame = session.render((edit provider) => with ui.View = edit provider { show(edit app) })
  frame.text()
}

test "the table shows each participant's traits, help and results" {
  lines = screen_after("").lines().map(line => line.words().list().join(" "))
  expect lines[1] == "Age Town Season Pet Drink Travel Helped Saved up Got a job Proud"
  expect lines[3] == "45-64 Dimble Spring Dog Tea Foot yes no no no"
}
