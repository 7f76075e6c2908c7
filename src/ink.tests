// What a terminal of this size shows once it has been sent `output`.
pub fn played(output: [u8], columns: Int, rows: Int) -> Frame {
  var terminal = tui.Pane.new(columns, rows, 0)
  _ = terminal.push(output)
  terminal.frame(0)
}

// The runs that have more than spaces and the blocks that pictures are made of.
pub fn writing_on(screen: Frame) -> List<Run> {
  screen.runs()
    .flat_map(row => row)
    .filter(run => run.text.char_list().any(char => char is not (' ' | '▀'..='▟')))
}

// Of the 16 colors, black and blue are dark on any terminal. Cyan, white and the bright ones are
// light, except for bright black and bright blue.
pub fn is_easy_in_16_colors(style: Style) -> Bool {
  style.background is :black | :blue
    and style.color is :cyan | :white | :numbered(9..=11) | :numbered(13..=15)
}
