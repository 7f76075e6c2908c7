// The colors and small marks that every page shares.
import extra/tui { Color, Frame, Run, Style }
import ./atlas { Heading }
import ./flock { upkeep }
import ./food { Catch }

pub const night: Color = :rgb(10, 14, 26)
pub const band: Color = :rgb(32, 42, 66)
pub const white: Color = :rgb(232, 238, 246)
pub const gray: Color = :rgb(132, 146, 170)
pub const slate: Color = :rgb(88, 102, 132)
pub const green: Color = :rgb(74, 204, 146)
pub const gold: Color = :rgb(255, 208, 84)
pub const orange: Color = :rgb(255, 158, 72)
pub const red: Color = :rgb(255, 92, 104)

// The game paints its own background, so that it looks the same on a light terminal.
pub fn style(color: Color, background: Color = night) -> Style { Style { color, background } }

pub fn run(text: Str, color: Color, background: Color = night) -> Run {
  Run { text, style: style(color, background) }
}

pub fn fill_row(edit frame: Frame, row: Int, background: Color) {
  frame.put(0, row, " ".repeat(frame.columns), style(white, background))
}

pub fn blank(columns: Int, rows: Int) -> Frame {
  var frame = Frame.new((columns, rows))
  for row in 0..rows { fill_row(edit frame, row, night) }
  frame
}

pub fn arrow(heading: Heading) -> Str {
  if heading is :north { "▲" } else { "▼" }
}

// How well birds do on some fishing.
pub table Fare | color: Color {
  good         | white
  thin         | orange
  poor         | red
}

pub fn fare(catch_rate: Catch) -> Fare {
  if catch_rate >= upkeep + 250 {
    :good
  } else if catch_rate >= upkeep + 120 {
    :thin
  } else {
    :poor
  }
}

pub fn signed(number: Int) -> Text {
  if number > 0 { "+{number}" } else { "{number}" }
}

// A column of a bar chart, so many eighths of a cell high. What doesn't fit goes in other cells.
pub fn eighths(height: Int) -> Str {
  [" ", "▁", "▂", "▃", "▄", "▅", "▆", "▇", "█"][height.clamp(0, 8)]
}

expect fare(600) == :good and fare(300) == :thin and fare(200) == :poor
expect signed(3) == "+3" and signed(0) == "0" and signed(-3) == "-3"
