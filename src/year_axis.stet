// The years along the bottom of a chart: the player's whole term, or as many of the latest years.
import extra/tui { Frame }
import ./calendar { term_years }
import ./ink

pub data YearAxis { first: Size, left: Int, year_columns: Int }

const axis_years = term_years + 2

pub fn YearAxis.new(this_year: Size, left: Int, columns: Int) -> YearAxis {
  require columns >= axis_years

  YearAxis { first: max(this_year + 1 - axis_years, 0), left, year_columns: columns / axis_years }
}

pub fn YearAxis.column_of(self, year: Size) -> Int { @left + (year - @first) * @year_columns }

pub fn YearAxis.draw(self, edit frame: Frame, row: Int) {
  frame.put(@left - 5, row, "year", ink.style(ink.gray))
  for year in @first..@first + axis_years {
    if year % 5 == 0 {
      frame.put(@column_of(year), row, "{year}", ink.style(ink.gray))
    }
  }
}
