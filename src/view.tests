// A Session runs the view with no terminal.

type Player { app: App, session: ui.Session }

fn Player.new(size: (Int, Int) = (80, 24)) -> Player {
  Player { app: App {}, session: ui.Session.new(size) }
}

// Types these keys, and returns the text on the screen.
fn Player.press(edit self, keys: Str) -> Text {
  @session.send_keys(keys)
  @session.render((edit provider) => with ui.View = edit provider { show(edit @app) }).text()
}

// Lets the timer beat so many times, and returns the text on the screen.
fn Player.wait(edit self, beats: Int) -> Text {
  for _ in 0..beats {
    @session.advance(@app.pace.beat)
    _ = @press("")
  }

  @press("")
}

test "the days pass only while the game runs" {
  var player = Player()
  expect player.wait(5).contains("Year 1  1 Jan  paused")
  _ = player.press(" ")
  expect player.wait(5).contains("Year 1  6 Jan  steady")
  _ = player.press(" ")
  expect player.wait(5).contains("Year 1  6 Jan  paused")
}

test "+ and - change the pace, and stop at each end" {
  var player = Player()
  expect player.press(" ---").contains("slow")
  expect player.press("+=++").contains("racing")
  expect player.wait(2).contains("13 Jan")
}
