// Which year's journey the chart's figures and the lines on a stop go by.
import ./calendar { Date, day_text, months, year_days }
import ./chart
import ./food { bloom_growth }
import ./ink
import ./stop_lines { journey_line }
import ./testing/diary { Diary, full_diary }
import ./testing/player { Player }
import ./testing/screen { chosen_row }
import ./testing/worlds { Years, live_days }

// Runs the game until the top row has this date.
fn Player.run_to(edit self, year: Size, day: Str) {
  while @app.world.date.year < year { _ = @press("n") }
  @app.pace = :slow
  @app.is_running = true
  while day_text(@app.world.date.day) != day { @app.beat() }
  expect @press(" ").contains("Year {year}  {day.pad_start(6)}")
}

// The two figures of the chosen stop's row, on page 1 or 2.
fn chosen_figures(screen: Str) -> Text { chosen_row(screen).words().list().last_items(2).join(" ") }

fn peak_lines(screen: Str) -> List<Text> {
  screen.lines().filter(line => line.contains(" Peak ")).map(line => "{line.trim()}")
}

test "a journey with no birds keeps its own year's peak, until the next birds are 60 days overdue" {
  var player = Player.on_globe(1)
  _ = player.press("kk")
  north_in_10 = "▲ Peak 4 Mar. No northbound birds came in year 10."
  for (year, day, figures, north) in [
    (10, "30 Dec", "~3 ~3", north_in_10),
    (11, "1 Jan", "~3 ~3", north_in_10),
    (11, "6 May", "~3 ~3", north_in_10),
    (11, "7 May", "~7 ~3", "▲ Peak 30 Feb. No northbound birds came in year 11."),
  ] {
    player.run_to(year, day)
    for page in ["1", "2"] { expect chosen_figures(player.press(page)) == figures }
    for page in ["1", "2", "3"] {
      expect peak_lines(player.press(page))
        == [north, "▼ Peak 19 Oct. No southbound birds came in year 10."]
    }
  }
}

test "a journey's peak stays put when its first birds land after New Year" {
  var player = Player.on_globe(5)
  player.run_to(13, "1 Jan")
  screen = player.press("2" + "j".repeat(Int(Stop.kelp)))
  expect chosen_figures(screen).ends_with(" ~7")
  expect peak_lines(screen)[1] == "▼ Peak 3 Oct. No southbound birds came in year 12."
  player.run_to(13, "3 Jan")
  expect peak_lines(player.press(""))[1]
    == "▼ Peak 3 Oct. 210 landed 89 days after it in year 12: poor fishing."
}

test "on the first day, the latest journey is year 0's" {
  var player = Player.on_globe(21)
  cold = player.press("2jj")
  expect peak_lines(cold)[1]
    == "▼ Peak 22 Aug. 2,273 landed 0 days after it in year 0: good fishing."
  expect chosen_figures(cold) == "~0 0"
  expect peak_lines(player.press("j"))[0]
    == "▲ Peak 25 Apr. 1,175 landed 1 day before it in year 0: good fishing."
}

test "a home's ~ figure is negative, since birds are due there before its peak" {
  var player = Player.on_globe(37)
  screen = player.press("n".repeat(25) + "\rn\rnn2")
  expect screen.contains("Year 28   1 Jan") and chosen_row(screen).ends_with(" ~-31")
  expect chosen_row(player.press("k")).ends_with(" ~-33")
}

test "the latest journey is last year's until this year's birds have come, or are overdue" {
  var world = World(1)
  expect latest_journey(world, :aurora, :north) is Journey { year: 0, passage: some(_), .. }
  expect world.survey.latest_year(:aurora, :north, Date { year: 1, day: 300 }) == 1
  expect world.survey.passage(:aurora, :north, 1) is none
  live_days(edit world, 180)
  expect latest_journey(world, :aurora, :north) is Journey { year: 1, passage: some(_), .. }
}

// Finds the day near the birds' timetable on which most food grows. Of two, it's the later.
pub fn richest_day(world: World, stop: Stop, heading: Heading, year: Size) -> Int {
  due = heading.due_day(stop)
  last = if stop.is_home() { due + 50 } else { due }
  var best = 0, most = 0
  for day in last - 50..=last {
    growth = bloom_growth(world.atlas, stop, Date { year, day: day.floor_mod(year_days) })
    if growth >= most { (best, most) = (day, growth) }
  }

  best
}

test "the date that's shown for a peak is when most food grows, and it never gets later" {
  var world = World(each(1, 2))
  for _ in 0..8 {
    live_days(edit world, year_days)
    for stop in Stop.all {
      for heading in Heading.all.filter(heading => heading.calls_at(stop)) {
        year = world.date.year - 1  // It's New Year, so the latest journey is last year's.
        peak = richest_day(world, stop, heading, year)
        expect journey_line(world, stop, heading).contains("Peak {day_text(peak)}.")
        expect peak <= richest_day(world, stop, heading, year - 1)
      }
    }
  }
}

// The year of the latest journey that has brought birds here, or is 60 days overdue. A journey is
// over by the New Year after it, whatever became of it.
fn Diary.latest_year(self, stop: Stop, heading: Heading) -> Size {
  today = @world.date
  has_come = @visits.last_where(visit => visit.stop == stop and visit.heading == heading)
      is some(visit)
    and visit.landed.year == today.year
    and (heading is :north or visit.landed.day >= 180)
  if has_come or today.day - heading.due_day(stop) >= 60 { today.year } else { today.year - 1 }
}

test "on every day, each line and each ~ goes by the peak of the latest journey, and names its year" (
  seed: u32,
  protected: [Stop; 3],
  years: Years,
) {
  set_time_limit(120s)
  var diary = full_diary(seed, protected, years)
  for _ in 0..year_days {
    var frame = ink.blank(80, 18)
    chart.draw(edit frame, diary.world, :aurora)
    rows = frame.text().lines().map(row => row.pad_end(80).char_list())
    for stop in Stop.all {
      for heading in Heading.all.filter(heading => heading.calls_at(stop)) {
        year = diary.latest_year(stop, heading)
        peak = diary.world.atlas.peak_day(stop, heading, year)
        line = journey_line(diary.world, stop, heading)
        expect line.contains("Peak {day_text(peak)}.")
        if line.contains(" landed ") {
          expect line.contains(" it in year {year}: ")
        } else {
          expect line.ends_with("No {heading.name}bound birds came in year {year}.")
          expect rows[1 + Int(stop)][64 + 7 * Int(heading)..][..7]
            == "~{heading.due_day(stop) - peak}".pad_start(7).char_list()
        }
      }
    }

    diary.live(1)
  }
}

// The day of the year that a line gives for its peak.
fn peak_in(line: Str) -> Int {
  words = line.words().list()
  day = words[2].to_int() else panic("{line} has no day")
  month = months.find(words[3].trim_suffix(".")) else panic("{line} has no month")
  30 * month + day - 1
}

test "the date that's shown for a peak never moves later from one day to the next" (
  seed: u32,
  years: Years,
) {
  set_time_limit(120s)
  var world = World(seed), shown = Map<(Stop, Heading), Int>()
  live_days(edit world, (1 + Int(years)) * year_days - 1)
  for _ in 0..2 * year_days {
    for stop in Stop.all {
      for heading in Heading.all.filter(heading => heading.calls_at(stop)) {
        peak = peak_in(journey_line(world, stop, heading))
        if shown.get((stop, heading)) is some(yesterday) { expect peak <= yesterday }
        shown[(stop, heading)] = peak
      }
    }

    world.live_day()
  }
}
