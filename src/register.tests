import ./testing/player { Player }
import ./testing/screen { lines_below }
import ./testing/worlds { after_years }

// The words of a year's row in the census table: year, last, chicks, aged, hunger, at sea, count.
fn census_row(screen: Str, year: Int) -> List<Str> {
  rows = screen.lines()[3..19].map(line => copy line.words().list().last_items(7))
  rows.first_where(row => row.first() == "{year}") else panic("year {year} isn't shown")
}

test "each row of the census adds up as it's shown, and starts from the row below" {
  var player = Player.on_globe(1), rows = List<List<Int>>()
  for line in player.press("jjjjjp5nnnnnnnnnnnn").lines()[3..16] {
    words = line.words().list()
    rows.push(words.last_items(7).map(word => word.to_int() else panic("{word} isn't a number")))
  }

  for at, row in rows {
    expect row[0] == 12 - at and row[1..6].sum() == row[6]
    if at > 0 { expect rows[at - 1][1] == row[6] }
  }

  expect rows[0][6] == player.app.world.birds()
}

test "the census says 0 of a year with no chicks, or with none lost at sea" {
  var bare = Player.on_globe(21), guarded = Player.on_globe(62, [:drift, :halcyon, :lantern])
  term = "n".repeat(25) + "\r"
  expect census_row(bare.press(term), 22) == ["22", "690", "0", "-51", "-205", "-58", "376"]
  expect census_row(guarded.press(term), 24)[5] == "0"
}

test "a player who protects nothing gets just what the comparison shows" {
  var player = Player.on_globe(1)
  _ = player.press("5nnnnnnnn")
  expect player.sees("With no reserves there would be {player.app.world.birds().with_commas()}.")
  expect player.app.world.ledger.years == player.app.unprotected.ledger.years
}

test "the comparison is the globe with no reserves, whatever the player protects" {
  var player = Player.on_globe(1)
  _ = player.press("jjjpjjpjjjjp5nnn")
  bare = after_years(3, 1)
  expect player.app.world.birds() != bare.birds()
  expect player.sees("With no reserves there would be {bare.birds().with_commas()}.")
  expect player.app.unprotected.ledger.years == bare.ledger.years
}

test "the year so far counts the chicks once they've fledged, and j has nothing to choose" {
  var player = Player.on_globe(21)
  _ = player.press("5 ")
  before = player.wait(210)
  expect before.contains("Year 1   1 Aug")
  expect lines_below(before)[0] == "This year so far: 3,965 + 0 chicks - 317 lost = 3,648"
  after = player.wait(1)
  expect after.contains("Year 1   2 Aug")
  expect lines_below(after)[0] == "This year so far: 3,965 + 726 chicks - 319 lost = 4,372"

  paused = player.press(" ")
  expect paused.contains("paused") and player.press("j") == paused
}
