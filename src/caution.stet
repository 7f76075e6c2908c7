// The warning for a stop where a reserve tends to be wasted. README.md has the measurements.
// Each page that shows a stop draws it, in a place of its own choosing.
import extra/tui { Frame }
import ./atlas { Stop }
import ./ink

table caution(stop: Stop) -> Str? {
  :bramble           => "A reserve here can draw southbound flocks into a headwind."
  :lantern           => "A reserve here can draw northbound flocks into a headwind."
  :aurora or :nether => "A reserve at a summer home seldom helps."
  _                  => none
}

pub fn applies(stop: Stop) -> Bool { caution(stop) is not none }

// Takes one row from `top`, or two of a narrow frame. It moves up if it would run off the bottom,
// where a chart has a blank row or its legend.
pub fn draw(edit frame: Frame, top: Int, stop: Stop) {
  text = caution(stop) else return
  lines = tui.wrap([ink.run(text, ink.orange)], frame.columns - 2)
  for at, runs in lines {
    row = min(top, frame.rows - lines.size) + at
    ink.fill_row(edit frame, row, ink.night)
    frame.put_row(1, row, runs)
  }
}
