import ./calendar { Date, Day }
import ./fare { Fare }
import ./journey { richest_day }
import ./stop_lines { journey_line }
import ./testing/diary { Diary, Visit, full_diary }
import ./testing/player { Player }
import ./testing/worlds { Years, after_years, drifted_world }

fn row_of(world: World, stop: Stop, size: (Int, Int)) -> Text {
  var frame = ink.blank(size.0, size.1)
  draw(edit frame, world, :aurora)
  lines = frame.text().lines()
  name = stop.short_title()
  lines.first_where(line => line.contains(name)) else panic("every stop has a row")
}

test "at first the birds land on the blooms" {
  row = row_of(World(1), :halcyon, (each(min_columns, 80), 18))
  expect row.contains("▲") and row.contains("▼") and not row.contains("△")
}

test "a landing is drawn in its month" {
  row = row_of(World(1), :aurora, (80, 18)).char_list()
  may = 16 + 4 * 4
  expect row.find('▲') is some(column) and may <= column < may + 4
}

test "years later, a stop whose bloom has moved shows hungry birds, and how late they were" {
  world = after_years(20, 1)
  broken = Stop.all.filter(
    stop => latest_journey(world, stop, :north).passage is some(passage) and passage.fare() is :poor
  )
  expect not broken.is_empty()
  for stop in broken {
    passage = latest_journey(world, stop, :north).passage else panic("it was just found")
    row = row_of(world, stop, (80, 18))
    expect row.contains("△") and row.contains(ink.signed(passage.days_late))
  }
}

test "each cell of a tall chart shows the food and the landings of its own days" {
  world = drifted_world()
  var frame = ink.blank(151, 32)  // This has 120 cells of three days each, from column 16.
  draw(edit frame, world, :aurora)
  rows = frame.text().lines().map(line => line.pad_end(151).char_list())
  for at, month in months { expect rows[0][16 + 10 * at..][..3] == month.char_list() }

  for stop in Stop.all {
    for cell in 0..120 {
      height = max(bloom_height(world.survey.fishing[Int(stop)][3 * cell + 1]), 1)
      expect "{rows[1 + 2 * Int(stop)][16 + cell]}" == ink.eighths(height)

      latest = world.survey.landings.last_where(
        landing => landing.stop == stop and landing.date.day / 3 == cell
      )
      marks = match latest?.heading {
        none => " "
        some(:north) => "▲△"
        some(:south) => "▼▽"
      }

      expect marks.char_list().has(rows[2 + 2 * Int(stop)][16 + cell])
    }
  }
}

test "where no birds came, the chart says how far the bloom has moved from their timetable" {
  world = drifted_world()
  layout = Layout(ink.blank(80, 18))
  for stop in Stop.all.filter(stop => not stop.is_home()) {
    for heading in Heading.all {
      journey = Journey { ..latest_journey(world, stop, heading), passage: none }
      days = heading.due_day(stop) - richest_day(world, stop, heading, journey.year)
      expect lateness(journey, layout, ink.night).text.trim() == "~{days}"
    }
  }
}

fn Visit.is_charted(self, today: Date) -> Bool {
  (today.year - @landed.year) * year_days + today.day - @landed.day <= year_days
}

// The arrows in one row of a frame, by column.
fn arrows_in(row: [Run]) -> Map<Int, (Char, Color)> {
  var arrows = Map<Int, (Char, Color)>(), column = 0
  for run in row {
    for char in run.text.chars {
      if char is '▲' | '▼' | '△' | '▽' { arrows[column] = (char, run.style.color) }
      column += 1
    }
  }

  arrows
}

table arrow_for(fare: Fare, heading: Heading) -> (Char, Color) {
  :good | :north => ('▲', ink.white)
  :good | :south => ('▼', ink.white)
  :thin | :north => ('△', ink.orange)
  :thin | :south => ('▽', ink.orange)
  :poor | :north => ('△', ink.red)
  :poor | :south => ('▽', ink.red)
}

// The arrows that a stop's row should have, if its cells begin at column `left`.
fn Diary.arrows(self, stop: Stop, left: Int, cells: Int) -> Map<Int, (Char, Color)> {
  var arrows = Map<Int, (Char, Color)>()
  charted = @visits.filter(visit => visit.stop == stop and visit.is_charted(@world.date))
  for fare in [Fare.good, :thin, :poor] {
    for visit in charted.filter(visit => visit.fare() == fare) {
      arrows[left + visit.landed.day * cells / year_days] = arrow_for(fare, visit.heading)
    }
  }

  arrows
}

test "each arrow goes by its flock's whole stay so far, and a cell shows the worst, then the latest" (
  seed: u32,
  protected: [Stop; 3],
  years: Years,
  day: Day,
) {
  set_time_limit(120s)
  var diary = full_diary(seed, protected, years)
  diary.live(day)
  for _ in 0..6 {
    for (columns, rows, left, cells, row_height) in [
      (min_columns, 18, 11, 24, 1),
      (80, 18, 16, 48, 1),
      (151, 32, 16, 120, 2),
    ] {
      var frame = ink.blank(columns, rows)
      draw(edit frame, diary.world, :aurora)
      drawn = frame.runs()
      for stop in Stop.all {
        expect arrows_in(drawn[(Int(stop) + 1) * row_height]) == diary.arrows(stop, left, cells)
      }
    }

    diary.live(61)
  }
}

// The stops whose line tells of a hungry journey that's all on the chart, with no hollow arrow.
fn Diary.hidden_breaks(self) -> List<Stop> {
  var frame = ink.blank(min_columns, 18)
  draw(edit frame, @world, :aurora)
  rows = frame.text().lines()
  Stop.all.filter(stop => {
    row = rows[1 + Int(stop)]
    not (row.contains("△") or row.contains("▽"))
      and Heading.all.any(heading => @tells_of_charted_hunger(stop, heading))
  })
}

fn Diary.tells_of_charted_hunger(self, stop: Stop, heading: Heading) -> Bool {
  line = journey_line(@world, stop, heading)
  var landed = 0
  for visit in @visits {
    if visit.stop != stop or visit.heading != heading or not visit.is_charted(@world.date) {
      continue
    }

    is_past_new_year = heading is :south and visit.landed.day < 180
    year = visit.landed.year - if is_past_new_year { 1 } else { 0 }
    if line.ends_with("year {year}: thin fishing.")
        or line.ends_with("year {year}: poor fishing.") {
      landed += visit.days[0].0
    }
  }

  line.contains(" {landed.with_commas()} landed ")
}

test "a journey that the line calls thin or poor has a hollow arrow, while it's all on the chart" (
  seed: u32,
  protected: [Stop; 3],
  years: Years,
) {
  set_time_limit(120s)
  var diary = full_diary(seed, protected, years)
  for _ in 0..24 {
    expect diary.hidden_breaks() == []
    diary.live(15)
  }
}

test "the line doesn't blame a journey for a flock that has been stranded since the one before" {
  (seed, protected, years, day): (u32, List<Stop>, Int, Int) =
    each((63504, [], 21, 241), (42695, [:bramble, :ember, :mist], 24, 57))
  var diary = Diary(seed, protected)
  diary.live(years * year_days + day)
  expect diary.hidden_breaks() == []
}

test "birds that catch the end of a bloom, and then go hungry, are drawn as hungry" {
  var player = Player.on_globe(21)
  expect player.press("n".repeat(19) + "j".repeat(Int(Stop.jade))).contains("Year 20   1 Jan")

  // Where Jade Shelf's landings of February and March are drawn.
  for (page, size, row, column, cells) in [
    ("2", (80, 24), 12, 20, 8),
    ("1", (80, 24), 12, 49, 4),
    ("2", (160, 46), 26, 26, 20),
  ] {
    player.session.resize(size)
    screen = player.press(page)
    expect screen.contains("2,235 landed 16 days after it in year 19: poor fishing.")
    expect screen.lines()[row].pad_end(size.0).char_list()[column..][..cells].has('△')
  }
}

test "on page 1, a figure of three digits is whole and apart from its neighbor, at any width" {
  var player = Player.on_globe(21)
  _ = player.press("n".repeat(25) + "\rn1")
  for columns in 80..=160 {
    player.session.resize((columns, 24))
    row = player.press("").lines()[3 + Int(Stop.kelp)]
    expect row.words().list().last_items(2) == ["~37", "+105"]
  }
}
