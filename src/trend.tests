import ./testing/player { Player }
import ./testing/screen { single_spaced }
import ./testing/worlds { after_years }

// The text of the page, as it would be if no stop had a caution.
pub fn without_caution(world: World, stop: Stop, columns: Int, rows: Int) -> Text {
  var frame = ink.blank(columns, rows)
  draw_panels(edit frame, world, stop)
  frame.text()
}

test "every day gets a row of the chart" (first: i16, second: i16, extra_rows: u8) {
  scale = DayScale([first, second], 1 + Int(extra_rows))
  expect 0 <= scale.row_of(min(first, second)) <= scale.row_of(max(first, second)) < scale.rows
}

test "a stop's bloom climbs away from its birds" {
  world = after_years(12, 1)
  var frame = ink.blank(40, 18)
  draw_journey(edit frame, world, :cold, :north)
  rows = frame.text().lines()[1..].map(line => "{line}")
  expect rows.find_where(row => row.contains("●")) is some(bloom)
    and rows.find_last_where(row => row.contains("△")) is some(hungry)
    and hungry - bloom >= 8
}

test "each year's peak and landing are drawn beside their dates" {
  world = after_years(12, 1)
  var frame = ink.blank(40, 18)
  draw_journey(edit frame, world, :cold, :north)
  rows = frame.text().lines()[1..16].map(line => line.pad_end(40))

  // Every other row is labeled with its first day.
  dates = List.filled_by(360, day => day_text(day).pad_start(7))
  labels = rows.filter_map(row => dates.find_where(date => row.starts_with(date)))
  days_per_row = (labels[1] - labels[0]) / 2
  for year in 0..=13 {
    column = rows.map(row => row.char_list()[label_columns + year])
    peak = world.atlas.peak_day(:cold, :north, year) - labels[0]
    landing_row = world.survey.passage(:cold, :north, year)
      .map(passage => (peak + passage.days_late) / days_per_row)
    expect column.find_where(mark => mark is '▲' | '△') == landing_row

    // A landing in the peak's row covers it.
    expect (column.find('●') else landing_row) == peak / days_per_row
  }
}

test "a home has one chart, and another stop has two, with the northbound one on the left" {
  var player = Player.on_globe(21)
  north = "● bloom peaks ▲ northbound landings"
  expect single_spaced(player.press("n".repeat(25) + "\rnnnnn3").lines()[2]) == north
  mist = player.press("kk")
  expect mist.contains("Mist Haven: open to the fleets")
  expect single_spaced(mist.lines()[2]) == "{north} ● bloom peaks ▼ southbound landings"
}
