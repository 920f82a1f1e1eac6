// A Session runs the view with no terminal.

type Desk { app: App, session: ui.Session }

fn Desk.new(text: Str, size: (Int, Int) = (100, 30)) -> Desk {
  var desk = Desk { app: App(text), session: ui.Session.new(size) }
  _ = desk.press("")
  desk
}

// Types the keys, and returns the text on the screen.
fn Desk.press(edit self, keys: Str) -> Text {
  @session.send_keys(keys)
  @session.render((edit provider) => with ui.View = edit provider { show(edit @app) }).text()
}

test "what's typed is on the screen" {
  var desk = Desk("")
  screen = desk.press("# quiz\r# next")
  expect screen.contains(" 1 # quiz") and screen.contains(" 2 # next")
  expect not desk.session.has_quit()
}

test "Ctrl-Q quits" {
  var desk = Desk("")
  _ = desk.press("\x11")
  expect desk.session.has_quit()
}
