// The page of the census: each year's count, beside what it would have been with no reserves.
import extra/tui { Frame, Run }
import ./census { Ledger }
import ./ink
import ./year_axis { YearAxis }

const table_columns = 44
const label_columns = 7

// `unprotected` is the ledger of the same globe with no reserves, which has as many years.
pub fn draw(edit frame: Frame, ledger: Ledger, unprotected: Ledger) {
  var bars = ink.blank(frame.columns - table_columns, frame.rows)
  draw_bars(edit bars, ledger, unprotected)
  frame.put_frame(0, 0, bars)

  frame.put(bars.columns, 0, "year  last chicks  aged hunger at sea count", ink.style(ink.gray))
  for year in max(ledger.years.size - (frame.rows - 2), 0)..ledger.years.size {
    frame.put_row(bars.columns, ledger.years.size - year, table_row(ledger, year))
  }
}

fn table_row(ledger: Ledger, year: Size) -> List<Run> {
  census = ledger.years[year]
  last = if year == 0 { ledger.founders } else { ledger.years[year - 1].birds }
  [
    ink.run("{year}".pad_start(4) + "{last}".pad_start(6), ink.gray),
    ink.run(ink.signed(census.chicks).pad_start(7), ink.green),
    ink.run(ink.signed(-census.losses.aged).pad_start(6), ink.gray),
    ink.run(ink.signed(-census.losses.starved).pad_start(7), ink.orange),
    ink.run(ink.signed(-census.losses.exhausted).pad_start(7), ink.red),
    ink.run("{census.birds}".pad_start(6), ink.white),
  ]
}

fn draw_bars(edit frame: Frame, ledger: Ledger, unprotected: Ledger) {
  frame.put_row(label_columns, 0, [
    ink.run("▆", ink.deep_green),
    ink.run(" terns  ", ink.gray),
    ink.run("•", ink.orange),
    ink.run(" with no reserves", ink.gray),
  ])

  last_year = ledger.years.size - 1
  axis = YearAxis(last_year, label_columns, frame.columns - label_columns - 2)
  axis.draw(edit frame, frame.rows - 2)

  var most = 1
  for year in axis.first..=last_year {
    most = max(most, max(ledger.years[year].birds, unprotected.years[year].birds))
  }

  rows = frame.rows - 3
  birds_per_row = most.ceil_div(rows).round_up(50)
  for level in 1..=rows by 2 {
    frame.put(
      0,
      rows + 1 - level,
      (level * birds_per_row).with_commas().pad_start(6),
      ink.style(ink.gray),
    )
  }

  for year in axis.first..=last_year {
    column = axis.column_of(year)
    height = (8 * ledger.years[year].birds).ceil_div(birds_per_row)
    for level in 0..rows {
      bar = ink.eighths(height - 8 * level).repeat(max(axis.year_columns - 1, 1))
      frame.put(column, rows - level, bar, ink.style(ink.deep_green))
    }

    level = max(unprotected.years[year].birds - 1, 0) / birds_per_row
    frame.put(
      column,
      rows - level,
      "•",
      ink.style(ink.orange, if height - 8 * level >= 4 { ink.deep_green } else { ink.night }),
    )
  }
}

// Two lines on the year so far.
pub fn describe(ledger: Ledger, birds: Size, unprotected_birds: Size) -> List<List<Run>> {
  sum = "{ledger.last_count().with_commas()} + {ledger.chicks.with_commas()} chicks - {ledger.losses.total().with_commas()} lost"
  [
    [ink.run("This year so far: {sum} = ", ink.gray), ink.run(birds.with_commas(), ink.white)],
    [ink.run("With no reserves there would be {unprotected_birds.with_commas()}.", ink.gray)],
  ]
}
