import colors { ColorSupport }
import ./app { Page, Verdict }
import ./atlas { Stop }
import ./calendar { Day, year_days }
import ./testing/player { Extra, Player }
import ./testing/screen { header_rows }
import ./testing/worlds { Years, live_days }

// What a terminal of this size shows once it has been sent `output`.
pub fn played(output: [u8], columns: Int, rows: Int) -> Frame {
  var terminal = tui.Pane.new(columns, rows, 0)
  _ = terminal.push(output)
  terminal.frame(0)
}

// The runs that have more than spaces and the blocks that pictures are made of.
pub fn writing_on(screen: Frame) -> List<Run> {
  screen.runs()
    .flat_map(row => row)
    .filter(run => run.text.char_list().any(char => char is not (' ' | '▀'..='▟')))
}

// Of the 16 colors, black and blue are dark on any terminal. Cyan, white and the bright ones are
// light, except for bright black and bright blue.
pub fn is_easy_in_16_colors(style: Style) -> Bool {
  style.background is :black | :blue
    and style.color is :cyan | :white | :numbered(9..=11) | :numbered(13..=15)
}

// What can't be read on the screen, once a terminal with this palette has drawn it.
fn Player.illegible(edit self, palette: ColorSupport) -> List<Run> {
  frame = @frame(palette)
  var display = tui.Display.new(tui.Modes { palette })
  screen = played(display.draw(frame).bytes, frame.columns, frame.rows)
  writing_on(screen).filter(
    drawn => drawn.style.color == drawn.style.background
      or palette is :ansi16 and not is_easy_in_16_colors(drawn.style)
  )
}

fn Player.expect_legible(edit self) {
  for palette in [ColorSupport.ansi16, :ansi256, :true_color] { expect @illegible(palette) == [] }
}

test "on any day, page and card, all that's written can be read in 16 colors, 256 or more" (
  seed: u32,
  protected: [Stop; 3],
  chosen: Stop,
  years: Years,
  day: Day,
  wider: Extra,
  taller: Extra,
) {
  set_time_limit(120s)
  var player = Player.on_globe(seed, protected)
  live_days(edit player.app.world, Int(years) * year_days + day)
  player.app.unprotected = player.app.world
  player.app.latest_verdict = Verdict(player.app.world, player.app.unprotected)
  player.app.stop = chosen

  // Enter is refused on page 5, and then closes each card.
  player.session.resize((80 + Int(wider), 24 + Int(taller) / 2))
  for keys in ["1", "2", "3", "4", "6", "5", "\r", "?", "\rv", "\r "] {
    player.session.send_keys(keys)
    player.expect_legible()
  }

  player.session.resize((79, 24))
  player.expect_legible()
}

test "in every season, the globe's letters, birds and winds can be read on whatever is behind them" (
  seed: u32,
  taller: Extra,
  first: Day,
) {
  set_time_limit(120s)
  var player = Player.on_globe(seed)
  player.session.resize((80 + Int(taller), 24 + Int(taller) / 2))
  for day in 0..year_days {
    player.app.world.live_day()
    if day % 45 == first % 45 { player.expect_legible() }
  }
}

test "16 colors change no text, and the chosen row still stands out" {
  var player = Player.on_globe(21)
  page = each(Page.all)
  screen = player.press("{Int(page) + 1}")
  frame = player.frame(:ansi16)
  expect frame.text() == screen
  for runs in frame.runs()[header_rows..23] {
    if runs.first() is some(first) {
      expect (first.style.background == band) == first.text.contains("›")
    }
  }
}

test "with 256 colors or more, the small print keeps its own grays" {
  var player = Player.on_globe(1)
  runs = player.frame(each(:ansi256, :true_color)).runs()[1]
  expect runs.map(drawn => drawn.style.color).has(gray)
  expect runs.map(drawn => drawn.style.color).has(slate)
}
