fn row_of(world: World, stop: Stop, size: (Int, Int)) -> Text {
  var frame = ink.blank(size.0, size.1)
  draw(edit frame, world, :aurora)
  lines = frame.text().lines()
  name = stop.short_title()
  lines.first_where(line => line.contains(name)) else panic("every stop has a row")
}

test "at first the birds land on the blooms" {
  row = row_of(World(1), :halcyon, (each(min_columns, 80), 18))
  expect row.contains("▲") and row.contains("▼") and not row.contains("△")
}

test "a landing is drawn in its month" {
  row = row_of(World(1), :aurora, (80, 18)).char_list()
  may = 16 + 4 * 4
  expect row.find('▲') is some(column) and may <= column < may + 4
}

test "years later, a stop whose bloom has moved shows hungry birds, and how late they were" {
  var world = World(1)
  for _ in 0..20 * year_days { world.live_day() }
  broken = Stop.all.filter(
    stop => world.survey.latest(stop, :north, world.date) is some(passage)
      and ink.fare(passage.catch_rate) is :poor
  )
  expect not broken.is_empty()
  for stop in broken {
    passage = world.survey.latest(stop, :north, world.date) else panic("it was just found")
    row = row_of(world, stop, (80, 18))
    expect row.contains("△") and row.contains(ink.signed(passage.days_late))
  }
}
