// A Session runs the view with no terminal.

// Returns the text on the screen after these keys are typed.
fn screen_after(keys: Str) -> Text {
  var walk = Drill.new(), session = ui.Session.new((40, 10))
  session.send_keys(keys)
  frame = session.render((edit provider) => with ui.View = edit provider { show(edit walk) })
  frame.text()
}

test "the warden walks until something is in her way" {
  expect screen_after("").contains("██@ · ██")
  expect screen_after("\x1b[C\x1b[C").contains("██· @ ██")
}
