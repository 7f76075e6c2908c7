// The chart of arrivals against blooms: a row for each stop, across the last twelve months.
import extra/tui { Color, Frame, Run }
import ./atlas { Heading, Stop, stop_count }
import ./calendar { months, year_days }
import ./caution
import ./food { Catch }
import ./ink
import ./journey { Journey, latest_journey }
import ./survey { Landing }
import ./world { World }

// The chart needs this many columns, at two for each month.
pub const min_columns = 44

// The months above the stops, and the mark for today and the legend below them.
const other_rows = 4

// A wide chart has room for whole names.
data Layout { is_wide: Bool, left: Int, width: Int, top: Int, row_height: Int }

fn Layout.new(frame: Frame) -> Layout {
  is_wide = frame.columns >= 70
  left = if is_wide { 16 } else { 11 }
  room = frame.columns - left - if is_wide { 15 } else { 9 }
  row_height = if frame.rows >= 2 * stop_count + other_rows { 2 } else { 1 }

  // It's centered, except that the first two spare rows go below it, where a caution may need them.
  spare_rows = frame.rows - stop_count * row_height - other_rows
  top = if spare_rows > 2 { spare_rows / 2 } else { 0 }
  Layout { is_wide, left, width: room / 12 * 12, top, row_height }
}

fn Layout.cell_of(self, day: Int) -> Int { day * @width / year_days }

// A narrow chart's figures can fill their four columns, so it leaves a fifth between them.
fn Layout.figures_column(self, heading: Heading) -> Int {
  @left + @width + Int(heading) * if @is_wide { 7 } else { 5 }
}

pub fn draw(edit frame: Frame, world: World, selected: Stop) {
  layout = Layout(frame)
  month_width = layout.width / 12
  for at, month in months {
    label = month.first_bytes(if month_width > 3 { 3 } else { 1 })
    frame.put(layout.left + at * month_width, layout.top, label, ink.style(ink.gray))
  }

  for heading in Heading.all {
    title = if layout.is_wide { " late {ink.arrow(heading)}" } else { "   {ink.arrow(heading)}" }
    frame.put(layout.figures_column(heading), layout.top, title, ink.style(ink.gray))
  }

  for stop in Stop.all { draw_stop(edit frame, layout, world, stop, stop == selected) }

  below = layout.top + 1 + stop_count * layout.row_height
  frame.put(layout.left + layout.cell_of(world.date.day) - 6, below, "today ╵", ink.style(ink.gray))
  frame.put_row(1, below + 1, [
    ink.run("▂▅▂", ink.green),
    ink.run(" food  ", ink.gray),
    ink.run("▲▼", ink.white),
    ink.run(" landed, fed well ", ink.gray),
    ink.run("△▽", ink.red),
    ink.run(" hungry", ink.gray),
  ])
  frame.put(1, below + 2, "+ days late  - days early  ~ no birds came", ink.style(ink.gray))
  caution.draw(edit frame, below + 3, selected)
}

fn draw_stop(edit frame: Frame, layout: Layout, world: World, stop: Stop, is_selected: Bool) {
  row = layout.top + 1 + Int(stop) * layout.row_height
  background = if is_selected { ink.band } else { ink.night }
  for line in 0..layout.row_height { ink.fill_row(edit frame, row + line, background) }

  is_protected = world.reserves.covers(stop)
  name = if layout.is_wide { stop.title } else { stop.short_title() }
  label = "{if is_selected { "›" } else { " " }}{if is_protected { "◆" } else { " " }} {name}"
  frame.put(0, row, label, ink.style(if is_protected { ink.gold } else { ink.white }, background))

  fishing = world.survey.fishing[Int(stop)]
  for cell in 0..layout.width {
    height = bloom_height(fishing[(2 * cell + 1) * year_days / (2 * layout.width)])
    glyph = if height > 0 { ink.eighths(height) } else { "▁" }
    frame.put(layout.left + cell, row, glyph, ink.style(bloom_color(height), background))
  }

  for heading in Heading.all {
    if not heading.calls_at(stop) { continue }
    figure = lateness(latest_journey(world, stop, heading), layout, background)
    frame.put_row(layout.figures_column(heading), row, [figure])
  }

  // On a tall chart the landings go under the blooms, and otherwise over them.
  for cell, landing in shown_landings(world.survey.landings, stop, layout) {
    fare = landing.fare()
    glyph = ink.landing(landing.heading, fare)
    is_on_bloom = layout.row_height == 1 and not fare.is_hungry
    style = ink.style(ink.fare_color(fare), if is_on_bloom { ink.deep_green } else { background })
    frame.put(layout.left + cell, row + layout.row_height - 1, glyph, style)
  }
}

// The landing to draw in each cell of a stop's row: the one that fared worst, and of equals the
// latest. `landings` are in order of time.
fn shown_landings(landings: [Landing], stop: Stop, layout: Layout) -> Map<Int, Landing> {
  // No landing is hidden by one that fared better.
  claim every landing in landings {
    if landing.stop == stop {
      result.get(layout.cell_of(landing.date.day)) is some(drawn)
        and hardship(drawn) >= hardship(landing)
    }
  }

  // Each is one of this stop's landings, in the cell of its own day.
  claim every cell, drawn in result {
    landings.has(drawn) and drawn.stop == stop and layout.cell_of(drawn.date.day) == cell
  }

  var shown = Map<Int, Landing>()
  for landing in landings {
    if landing.stop != stop { continue }
    cell = layout.cell_of(landing.date.day)
    if shown.get(cell) is some(earlier) and hardship(earlier) > hardship(landing) { continue }
    shown[cell] = landing
  }

  shown
}

fn hardship(landing: Landing) -> Int { Int(landing.fare()) }

// In eighths of a cell. The fishing between blooms is 0, and the very best fills the cell.
fn bloom_height(catch_rate: Catch) -> Int { (catch_rate - 200) / 50 }

fn bloom_color(height: Int) -> Color {
  if height <= 0 { return ink.band }
  :rgb(u8(22 + 7 * height), u8(72 + 17 * height), u8(76 + 10 * height))
}

// How late the birds were for a bloom. If none came, it's how late their timetable would make them.
fn lateness(journey: Journey, layout: Layout, background: Color) -> Run {
  width = if layout.is_wide { 7 } else { 4 }
  came = journey.passage else {
    days = journey.due_day - journey.peak_day
    return ink.run("~{days}".pad_start(width), ink.slate, background)
  }

  ink.run(ink.signed(came.days_late).pad_start(width), ink.fare_color(came.fare()), background)
}
