// Plays the game by its keys. A Session runs the view with no terminal.
import colors { ColorSupport }
import extra/term_ui as ui
import extra/tui { Frame }
import ../app { App }
import ../atlas { Stop }
import ../view

pub type Player { pub app: App, pub session: ui.Session }

pub fn Player.new(take app: App, size: (Int, Int) = (80, 24)) -> Player {
  Player { app, session: ui.Session.new(size) }
}

// A player who has closed the help and protected these stops, and is back at Aurora Cape.
pub fn Player.on_globe(seed: u32, protected: [Stop] = []) -> Player {
  var player = Player(App(seed))
  _ = player.press("\r")
  for stop in protected {
    _ = player.press("j".repeat(Int(stop)) + "\r" + "k".repeat(Int(stop)))
  }

  player
}

pub fn Player.frame(edit self, palette: ColorSupport = :true_color) -> Frame {
  @session.render((edit provider) => with ui.View = edit provider { view.show(edit @app, palette) })
}

// Types these keys, and returns the text on the screen.
pub fn Player.press(edit self, keys: Str) -> Text {
  @session.send_keys(keys)
  @frame().text()
}

// Lets the timer beat so many times, and returns the text on the screen.
pub fn Player.wait(edit self, beats: Int) -> Text {
  for _ in 0..beats {
    @session.advance(@app.pace.beat)
    _ = @press("")
  }

  @press("")
}

pub fn Player.sees(edit self, text: Str) -> Bool { @press("").contains(text) }

// What a window of 80 by 24 would show if these keys were pressed now. The game isn't changed.
pub fn Player.preview(self, keys: Str) -> Text {
  var other = Player(@app)
  other.press(keys)
}

// How far a drawn window is from the smallest that the game takes.
pub type Extra = u8 where it <= 60

pub const up = "\x1b[A"
pub const down = "\x1b[B"

const keys_but_quit: [Str] = [
  "\r",
  "p",
  "j",
  "k",
  up,
  down,
  "\x1b[C",
  "\x1b[D",
  "\t",
  " ",
  "+",
  "-",
  "n",
  "?",
  "r",
  "v",
  "1",
  "2",
  "3",
  "4",
  "5",
  "6",
  "[",
  "]",
  "s",
]

// The key for a drawn number.
pub fn key_for(choice: u8) -> Str { keys_but_quit[choice % keys_but_quit.size] }
