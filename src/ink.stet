// The colors and small marks that every page shares.
import extra/tui { Color, Frame, Run, Style }
import ./atlas { Heading }
import ./fare { Fare }
import ./flock { Flock, hungry_fat }

pub const night: Color = :rgb(10, 14, 26)
pub const band: Color = :rgb(32, 42, 66)
pub const white: Color = :rgb(232, 238, 246)
pub const gray: Color = :rgb(132, 146, 170)
pub const slate: Color = :rgb(88, 102, 132)
pub const green: Color = :rgb(74, 204, 146)
pub const deep_green: Color = :rgb(30, 104, 92)
pub const gold: Color = :rgb(255, 208, 84)
pub const orange: Color = :rgb(255, 158, 72)
pub const red: Color = :rgb(255, 92, 104)

// The game paints its own background, so that it looks the same on a light terminal.
pub fn style(color: Color, background: Color = night) -> Style { Style { color, background } }

pub fn run(text: Str, color: Color, background: Color = night) -> Run {
  Run { text, style: style(color, background) }
}

pub fn fill_row(edit frame: Frame, row: Int, background: Color) {
  frame.put(0, row, " ".repeat(frame.columns), style(white, background))
}

pub fn blank(columns: Int, rows: Int) -> Frame {
  var frame = Frame.new((columns, rows))
  for row in 0..rows { fill_row(edit frame, row, night) }
  frame
}

// A terminal with 16 colors shows `band`, `gray` and `slate` as one dark blue, and the pictures in
// colors too light to write on. So this makes all writing light, on black or blue.
pub fn adapt_to_16_colors(edit frame: Frame) {
  for row, runs in frame.runs() {
    frame.put_row(0, row, runs.map(drawn => in_16_colors(drawn)))
  }
}

fn in_16_colors(drawn: Run) -> Run {
  is_picture = drawn.text.chars.all(char => char is ' ' | '▀'..='▟')
  if is_picture { return drawn }

  was = drawn.style
  color: Color = if was.color == gray or was.color == slate { :white } else { was.color }
  background = if was.background == night { night } else { band }
  Run { ..drawn, style: Style { ..was, color, background } }
}

// Keys, each followed by what it does.
pub fn key_hints(hints: [(Str, Str)]) -> List<Run> {
  hints.flat_map(((key, action)) => [run(key, gold, band), run(" {action}  ", gray, band)])
}

pub fn arrow(heading: Heading) -> Str {
  if heading is :north { "▲" } else { "▼" }
}

// The arrow for birds that land, which is hollow if they go hungry.
pub fn landing(heading: Heading, fare: Fare) -> Str {
  if not fare.is_hungry { arrow(heading) } else if heading is :north { "△" } else { "▽" }
}

pub table fare_color(fare: Fare) -> Color {
  :good => white
  :thin => orange
  :poor => red
}

// A flock's color, by how much fat it has left.
pub fn condition(flock: Flock) -> Color {
  if flock.fat < hungry_fat { red } else if flock.fat < 2 * hungry_fat { orange } else { white }
}

pub fn signed(number: Int) -> Text {
  if number > 0 { "+{number}" } else { "{number}" }
}

// A column of a bar chart, so many eighths of a cell high. What doesn't fit goes in other cells.
pub fn eighths(height: Int) -> Str {
  [" ", "▁", "▂", "▃", "▄", "▅", "▆", "▇", "█"][height.clamp(0, 8)]
}

expect signed(3) == "+3" and signed(0) == "0" and signed(-3) == "-3"
