// The page of the yearly report: where birds landed late, went hungry and died in a finished year.
import extra/tui { Color, Frame, Run }
import ./atlas { Stop, stop_count }
import ./caution
import ./ink
import ./logbook { Crossing, Entry, Report, late_days }
import ./stars
import ./stop_lines
import ./world { World }

table Figure | title: Str | color: Color {
  landed     | "Landed"   | ink.white
  late       | "Late"     | ink.green
  hungry     | "Hungry"   | ink.white
  starved    | "Starved"  | ink.orange
  at_sea     | "At sea"   | ink.red
}

fn Figure.count(self, entry: Entry) -> Int {
  match self {
    :landed => entry.landed
    :late => entry.late
    :hungry => entry.hungry
    :starved => entry.starved
    :at_sea => entry.at_sea()
  }
}

const label_columns = 22
const figure_columns = 10

// The stops, with the titles above them and the totals below.
const table_rows = stop_count + 2

// The table, its legend, a caution, and two lines on the chosen stop.
const min_rows = table_rows + 5

pub fn draw(edit frame: Frame, world: World, year: Size, selected: Stop) {
  top = (frame.rows - min_rows) / 2
  draw_table(edit frame, top, world, year, selected)

  below = top + table_rows
  draw_legend(edit frame, below)
  caution.draw(edit frame, below + 2, selected)
  frame.put_row(1, below + 3, stop_lines.describe_protection(world, selected))

  crossings = world.logbook.reports[year].entry(selected).crossings()
  for at, runs in fit_crossings(crossings, frame.columns - 2, frame.rows - below - 4) {
    frame.put_row(1, below + 4 + at, runs)
  }
}

fn draw_table(edit frame: Frame, top: Int, world: World, year: Size, selected: Stop) {
  report = world.logbook.reports[year]
  frame.put(1, top, "Report on year {year}", ink.style(ink.white))
  titles = Figure.all.map(figure => ink.run(figure.title.pad_start(figure_columns), ink.gray))
  frame.put_row(label_columns, top, titles)

  starred = stars.choose(report)
  for at, stop in Stop.all {
    row = top + 1 + at
    entry = report.entry(stop)
    is_protected = world.reserves.covers(stop)
    background = if stop == selected { ink.band } else { ink.night }
    ink.fill_row(edit frame, row, background)
    frame.put_row(0, row, [
      mark("›", stop == selected, ink.white, background),
      mark("◆", is_protected, ink.gold, background),
      ink.run(
        " {stop.title.pad_end(13)}",
        if is_protected { ink.gold } else { ink.white },
        background,
      ),
      mark("★", starred.has(stop), ink.green, background),
      ink.run(" ", ink.white, background),
      mark("●", entry.was_reserve, ink.gold, background),
    ])
    cells = Figure.all.map(figure => cell(figure, figure.count(entry), background))
    frame.put_row(label_columns, row, cells)
  }

  frame.put(3, top + 1 + stop_count, "Total", ink.style(ink.gray))
  frame.put_row(label_columns, top + 1 + stop_count, totals(report))
}

fn totals(report: Report) -> List<Run> {
  Figure.all.map(
    figure => cell(figure, report.entries.sum(entry => figure.count(entry)), ink.night)
  )
}

fn mark(glyph: Str, applies: Bool, color: Color, background: Color) -> Run {
  ink.run(if applies { glyph } else { " " }, color, background)
}

fn cell(figure: Figure, count: Int, background: Color) -> Run {
  color = if count == 0 { ink.slate } else { figure.color }
  ink.run(count.with_commas().pad_start(figure_columns), color, background)
}

fn draw_legend(edit frame: Frame, top: Int) {
  frame.put_row(1, top, [
    ink.run("◆", ink.gold),
    ink.run(" reserve now  ", ink.gray),
    ink.run("●", ink.gold),
    ink.run(" reserve that year  ", ink.gray),
    ink.run("★", ink.green),
    ink.run(" most late birds, cautioned stops aside", ink.gray),
  ])
  frame.put_row(1, top + 1, [
    ink.run("Late", ink.green),
    ink.run(": landed {late_days}+ days after peak  ", ink.gray),
    ink.run("[ ]", ink.gold),
    ink.run(" year before/after  ", ink.gray),
    ink.run("s", ink.gold),
    ink.run(" move reserves to ", ink.gray),
    ink.run("★", ink.green),
  ])
}

// Names as many of the crossings as fit in so many columns and rows. There's always room for one.
fn fit_crossings(crossings: [Crossing], columns: Size, rows: Size) -> List<List<Run>> {
  if crossings.is_empty() {
    return [[ink.run("No crossing from here lost a bird.", ink.gray)]]
  }

  var named = crossings.size
  loop {
    lines = tui.wrap([ink.run(list_crossings(crossings, named), ink.gray)], columns)
    if lines.size <= rows or named == 1 { return lines }
    named -= 1
  }
}

fn list_crossings(crossings: [Crossing], named: Size) -> Text {
  var items =
    crossings[..named].map(crossing => "{crossing.to.title} {crossing.lost.with_commas()}")
  rest = crossings[named..].sum(crossing => crossing.lost)
  if rest > 0 { items.push("others {rest.with_commas()}") }
  "Lost at sea, bound for: {items.join(", ")}"
}
