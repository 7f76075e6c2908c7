import ./testing/player { Player }
import ./testing/screen { single_spaced }

test "after the term, the years along the bottom of pages 3 and 5 move on" {
  var player = Player.on_globe(21)
  _ = player.press("n".repeat(25) + "\rnnnnn")
  expect single_spaced(player.press("3").lines()[18]) == "year 5 10 15 20 25 30"

  // The census's table has the columns from 36 on.
  expect single_spaced(player.press("5").lines()[18].first_bytes(36)) == "year 5 10 15 20 25 30"
}

expect YearAxis(26, 8, 60).column_of(26) == 60 and YearAxis(100, 8, 60).column_of(100) == 60
