import ./calendar { Date }
import ./food { bloom_growth }

fn row_of(world: World, stop: Stop, size: (Int, Int)) -> Text {
  var frame = ink.blank(size.0, size.1)
  draw(edit frame, world, :aurora)
  lines = frame.text().lines()
  name = stop.short_title()
  lines.first_where(line => line.contains(name)) else panic("every stop has a row")
}

test "at first the birds land on the blooms" {
  row = row_of(World(1), :halcyon, (each(min_columns, 80), 18))
  expect row.contains("▲") and row.contains("▼") and not row.contains("△")
}

test "a landing is drawn in its month" {
  row = row_of(World(1), :aurora, (80, 18)).char_list()
  may = 16 + 4 * 4
  expect row.find('▲') is some(column) and may <= column < may + 4
}

test "years later, a stop whose bloom has moved shows hungry birds, and how late they were" {
  var world = World(1)
  for _ in 0..20 * year_days { world.live_day() }
  broken = Stop.all.filter(
    stop => world.survey.latest(stop, :north, world.date) is some(passage)
      and ink.fare(passage.catch_rate) is :poor
  )
  expect not broken.is_empty()
  for stop in broken {
    passage = world.survey.latest(stop, :north, world.date) else panic("it was just found")
    row = row_of(world, stop, (80, 18))
    expect row.contains("△") and row.contains(ink.signed(passage.days_late))
  }
}

// Globe 1 in the autumn of year 12, when some blooms have left their birds behind.
fn drifted_world() -> World {
  var world = World(1)
  for _ in 0..11 * year_days + 260 { world.live_day() }
  world
}

test "each cell of a tall chart shows the food and the landings of its own days" {
  world = drifted_world()
  var frame = ink.blank(151, 32)  // This has 120 cells of three days each, from column 16.
  draw(edit frame, world, :aurora)
  rows = frame.text().lines().map(line => line.pad_end(151).char_list())
  for at, month in months { expect rows[0][16 + 10 * at..][..3] == month.char_list() }

  for stop in Stop.all {
    for cell in 0..120 {
      height = max(bloom_height(world.survey.fishing[Int(stop)][3 * cell + 1]), 1)
      expect "{rows[1 + 2 * Int(stop)][16 + cell]}" == ink.eighths(height)

      latest = world.survey.landings.last_where(
        landing => landing.stop == stop and landing.date.day / 3 == cell
      )
      marks = match latest?.heading {
        none => " "
        some(:north) => "▲△"
        some(:south) => "▼▽"
      }

      expect marks.char_list().has(rows[2 + 2 * Int(stop)][16 + cell])
    }
  }
}

test "where no birds came, the chart says how far the bloom has moved from their timetable" {
  world = drifted_world()
  layout = Layout(ink.blank(80, 18))
  for stop in Stop.all.filter(stop => not stop.is_home()) {
    for heading in Heading.all {
      days = heading.due_day(stop) - richest_day(world, stop, heading, world.date.year)
      expect lateness(world, stop, heading, none, layout, ink.night).text.trim() == "~{days}"
    }
  }
}

test "a stop's description says whether the birds landed before its peak or after it" {
  world = drifted_world()
  var sides = Set<Text>()
  for stop in Stop.all {
    passage = world.survey.latest(stop, :north, world.date) else continue
    if passage.days_late.abs() < 2 { continue }
    side = if passage.days_late > 0 { "after" } else { "before" }
    sides.add(side)
    gap = "landed {passage.days_late.abs()} days {side} it in year 12"
    expect text_of(describe_passage(world, stop, :north)).contains(gap)
  }

  expect sides.size == 2
}

fn text_of(runs: [Run]) -> Text { runs.map(run => run.text).join("") }

// Finds the day near the birds' timetable on which most food grows. Of two, it's the later.
fn richest_day(world: World, stop: Stop, heading: Heading, year: Size) -> Int {
  due = heading.due_day(stop)
  last = if stop.is_home() { due + 50 } else { due }
  var best = 0, most = 0
  for day in last - 50..=last {
    growth = bloom_growth(world.atlas, stop, Date { year, day: day.floor_mod(year_days) })
    if growth >= most { (best, most) = (day, growth) }
  }

  best
}

test "the date that's shown for a peak is when most food grows, and it never gets later" {
  var world = World(each(1, 2))
  for _ in 0..8 {
    for _ in 0..year_days { world.live_day() }
    for stop in Stop.all {
      for heading in Heading.all.filter(heading => heading.calls_at(stop)) {
        year = world.survey.latest(stop, heading, world.date)?.year else world.date.year
        peak = richest_day(world, stop, heading, year)
        expect text_of(describe_passage(world, stop, heading)).contains("Peak {day_text(peak)}.")
        expect peak <= richest_day(world, stop, heading, year - 1)
      }
    }
  }
}

test "the shift that's promised for next year is how far each of the stop's blooms then moves" {
  var world = World(1)
  for _ in 0..each(0, 12) * year_days { world.live_day() }
  year = world.date.year
  for stop in Stop.all {
    for heading in Heading.all {
      tenths = world.atlas.peak_tenths(stop, heading, year)
        - world.atlas.peak_tenths(stop, heading, year + 1)
      days = (F64(tenths) / 10.0).to_fixed(1)
      expect text_of(describe(world, stop)[0]).ends_with("it blooms {days} days earlier.")
    }
  }
}
