// What New Year does to a game that's running, and where n and Space leave the player.
import ./app { App, Page }
import ./calendar { year_days }
import ./testing/milestone { Milestone }
import ./testing/player { Player, key_for }

// A player who has let the game run from this page into New Year, and so has the report.
fn run_into_new_year(page: Page) -> Player {
  var player = Player(App { ..Milestone.new_year.approach(), page })
  _ = player.wait(5)
  player
}

test "at any pace and from any day, a running game pauses on 1 January and turns to the report" {
  var player = Player.on_globe(1)
  _ = player.press(" ")
  _ = player.wait(each(1..=6))
  _ = player.press(each("-", "", "+", "++"))
  screen = player.wait(year_days / player.app.pace.days + 5)
  expect screen.contains("Year 2   1 Jan") and screen.contains("paused")
  expect screen.contains("[6 Report]") and screen.contains("Report on year 1 ")
}

test "whatever is pressed, a running game never slips through New Year" (choices: [u8; 12]) {
  set_time_limit(120s)
  var player = Player(Milestone.new_year.approach())
  for key in choices.map(choice => key_for(choice)) {
    _ = player.press(key)
    year = player.app.world.date.year
    screen = player.wait(2)
    if player.app.world.date.year != year {
      expect screen.contains("Year {year + 1}   1 Jan") and screen.contains("paused")
      expect screen.contains("Report on year {year} ")
    }
  }
}

test "after New Year's pause, Space runs on and goes back to the page that was showing, just once" {
  page = each(Page.all)
  var player = run_into_new_year(page)
  expect player.press(each("", "jjjp", "s", "[", "6", "+", "? ", "n")).contains("[6 Report]")
  expect player.press(" ").contains("{page.title}]") and not player.sees("paused")
  expect not player.wait(1).contains(" 1 Jan")
  expect player.press("6  ").contains("[6 Report]")
}

test "once the page has been turned, even back to the report, Space leaves it where it is" {
  (keys, tab) = each(("3", "[3 "), ("\t", "[1 "), ("36", "[6 "), ("\x1b[D\x1b[C", "[6 "))
  var player = run_into_new_year(:chart)
  expect player.press(keys + " ").contains(tab) and not player.sees("paused")
}

test "a verdict turns the page too, so Space doesn't go back after it" {
  var player = run_into_new_year(:chart)
  expect player.press("n".repeat(24) + "\r ").contains("[5 Census]")
}

test "n skips to New Year and pauses" {
  var player = Player.on_globe(1)
  expect player.press(" nn").contains("Year 3   1 Jan") and player.sees("paused")
}

test "n stays on its page, even if the game was running, and so does the Space after it" {
  var player = Player.on_globe(1)
  expect player.press(each("3n", "3 n")).contains("[3 Trend]") and player.sees("Year 2   1 Jan")
  expect player.press(" ").contains("[3 Trend]")
}
