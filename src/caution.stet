// The warning for a stop where a reserve tends to be wasted. README.md has the measurements.
import extra/tui { Frame }
import ./atlas { Stop }
import ./ink

table caution(stop: Stop) -> Str? {
  :bramble           => "A reserve here can draw southbound flocks into a headwind."
  :lantern           => "A reserve here can draw northbound flocks into a headwind."
  :aurora or :nether => "A reserve at a summer home seldom helps."
  _                  => none
}

// Takes the last row of a chart, or the last two of a narrow one. Those are blank, or else they
// hold its legend.
pub fn draw(edit chart: Frame, stop: Stop) {
  text = caution(stop) else return
  lines = tui.wrap([ink.run(text, ink.orange)], chart.columns - 2)
  for at, runs in lines {
    row = chart.rows - lines.size + at
    ink.fill_row(edit chart, row, ink.night)
    chart.put_row(1, row, runs)
  }
}
