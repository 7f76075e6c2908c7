// Which year's journey the chart's figures and the lines on a stop go by.
import ./calendar { Date, day_text }
import ./testing/player { Player }
import ./testing/screen { chosen_row }
import ./testing/worlds { live_days }

// Runs the game until the top row has this date.
fn Player.run_to(edit self, year: Size, day: Str) {
  while @app.world.date.year < year { _ = @press("n") }
  @app.pace = :slow
  @app.is_running = true
  while day_text(@app.world.date.day) != day { @app.beat() }
  expect @press(" ").contains("Year {year}  {day.pad_start(6)}")
}

// The two figures of the chosen stop's row, on page 1 or 2.
fn chosen_figures(screen: Str) -> Text { chosen_row(screen).words().list().last_items(2).join(" ") }

fn peak_lines(screen: Str) -> List<Text> {
  screen.lines().filter(line => line.contains(" Peak ")).map(line => "{line.trim()}")
}

test "a journey with no birds keeps its own year's peak, until the next birds are 60 days overdue" {
  var player = Player.on_globe(1)
  _ = player.press("kk")
  north_in_10 = "▲ Peak 4 Mar. No northbound birds came in year 10."
  for (year, day, figures, north) in [
    (10, "30 Dec", "~3 ~3", north_in_10),
    (11, "1 Jan", "~3 ~3", north_in_10),
    (11, "6 May", "~3 ~3", north_in_10),
    (11, "7 May", "~7 ~3", "▲ Peak 30 Feb. No northbound birds came in year 11."),
  ] {
    player.run_to(year, day)
    for page in ["1", "2"] { expect chosen_figures(player.press(page)) == figures }
    for page in ["1", "2", "3"] {
      expect peak_lines(player.press(page))
        == [north, "▼ Peak 19 Oct. No southbound birds came in year 10."]
    }
  }
}

test "a journey's peak stays put when its first birds land after New Year" {
  var player = Player.on_globe(5)
  player.run_to(13, "1 Jan")
  screen = player.press("2" + "j".repeat(Int(Stop.kelp)))
  expect chosen_figures(screen).ends_with(" ~7")
  expect peak_lines(screen)[1] == "▼ Peak 3 Oct. No southbound birds came in year 12."
  player.run_to(13, "3 Jan")
  expect peak_lines(player.press(""))[1]
    == "▼ Peak 3 Oct. 210 landed 89 days after it in year 12: poor fishing."
}

test "on the first day, the latest journey is year 0's" {
  var player = Player.on_globe(21)
  cold = player.press("2jj")
  expect peak_lines(cold)[1]
    == "▼ Peak 22 Aug. 2,273 landed 0 days after it in year 0: good fishing."
  expect chosen_figures(cold) == "~0 0"
  expect peak_lines(player.press("j"))[0]
    == "▲ Peak 25 Apr. 1,175 landed 1 day before it in year 0: good fishing."
}

test "a home's ~ figure is negative, since birds are due there before its peak" {
  var player = Player.on_globe(37)
  screen = player.press("n".repeat(25) + "\rn\rnn2")
  expect screen.contains("Year 28   1 Jan") and chosen_row(screen).ends_with(" ~-31")
  expect chosen_row(player.press("k")).ends_with(" ~-33")
}

test "the latest journey is last year's until this year's birds have come, or are overdue" {
  var world = World(1)
  expect latest_journey(world, :aurora, :north) is Journey { year: 0, passage: some(_), .. }
  expect world.survey.latest_year(:aurora, :north, Date { year: 1, day: 300 }) == 1
  expect world.survey.passage(:aurora, :north, 1) is none
  live_days(edit world, 180)
  expect latest_journey(world, :aurora, :north) is Journey { year: 1, passage: some(_), .. }
}
