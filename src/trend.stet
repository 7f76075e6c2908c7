// One stop, year by year: the day that its bloom peaked, against the day that the birds landed.
import extra/tui { Frame }
import ./atlas { Heading, Stop }
import ./calendar { day_text }
import ./caution
import ./ink
import ./world { World }
import ./year_axis { YearAxis }

const label_columns = 8

pub fn draw(edit frame: Frame, world: World, stop: Stop) {
  draw_panels(edit frame, world, stop)
  caution.draw(edit frame, frame.rows - 1, stop)
}

// The panels leave their last row blank.
fn draw_panels(edit frame: Frame, world: World, stop: Stop) {
  headings = Heading.all.filter(heading => heading.calls_at(stop))
  width = frame.columns / headings.size
  for at, heading in headings {
    var panel = ink.blank(width, frame.rows)
    draw_journey(edit panel, world, stop, heading)
    frame.put_frame(at * width, 0, panel)
  }
}

fn draw_journey(edit panel: Frame, world: World, stop: Stop, heading: Heading) {
  panel.put_row(1, 0, [
    ink.run("●", ink.green),
    ink.run(" bloom peaks  ", ink.gray),
    ink.run(ink.arrow(heading), ink.white),
    ink.run(" {heading.name}bound landings", ink.gray),
  ])

  years = YearAxis(world.date.year, label_columns, panel.columns - label_columns - 1)
  years.draw(edit panel, panel.rows - 2)

  var days = List<Int>()
  for year in years.first..=world.date.year {
    days.push(world.atlas.peak_day(stop, heading, year))
    if landing_day(world, stop, heading, year) is some(day) { days.push(day) }
  }

  scale = DayScale(days, panel.rows - 3)
  for row in 0..scale.rows by 2 {
    panel.put(
      1,
      1 + row,
      day_text(scale.first + row * scale.days_per_row).pad_start(6),
      ink.style(ink.gray),
    )
  }

  for year in years.first..=world.date.year {
    column = years.column_of(year)
    peak = world.atlas.peak_day(stop, heading, year)
    peak_row = 1 + scale.row_of(peak)
    panel.put(column, peak_row, "●", ink.style(ink.green))

    passage = world.survey.passage(stop, heading, year) else continue
    landing_row = 1 + scale.row_of(peak + passage.days_late)
    for row in min(peak_row, landing_row) + 1..max(peak_row, landing_row) {
      panel.put(column, row, "┊", ink.style(ink.slate))
    }

    fare = passage.fare()
    background = if landing_row == peak_row { ink.deep_green } else { ink.night }
    panel.put(
      column,
      landing_row,
      ink.landing(heading, fare),
      ink.style(ink.fare_color(fare), background),
    )
  }
}

fn landing_day(world: World, stop: Stop, heading: Heading, year: Size) -> Int? {
  world.atlas.peak_day(stop, heading, year)
    + (try world.survey.passage(stop, heading, year)).days_late
}

// Spreads some days over the rows of a chart, with the earliest at the top.
data DayScale { first: Int, days_per_row: Int, rows: Int }

fn DayScale.new(days: [Int], rows: Int) -> DayScale {
  require not days.is_empty(), rows > 0

  earliest = days.min() else panic("there are days")
  span = (days.max() else panic("there are days")) - earliest + 1

  // A finer scale would make a gap of a few days look alarming.
  days_per_row = max(span.ceil_div(rows), 3)
  DayScale { first: earliest - (rows * days_per_row - span) / 2, days_per_row, rows }
}

fn DayScale.row_of(self, day: Int) -> Int { (day - @first) / @days_per_row }
