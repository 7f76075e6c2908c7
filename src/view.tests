import ./atlas { Stop }
import ./calendar { term_years }
import ./testing/milestone { Milestone }
import ./testing/player { Extra, Player, down, key_for, up }
import ./testing/screen { single_spaced }
import ./testing/worlds { after_years }

test "the days pass only while the game runs" {
  var player = Player.on_globe(1)
  expect player.wait(5).contains("Year 1   1 Jan") and player.sees("paused")
  _ = player.press(" ")
  expect player.wait(5).contains("Year 1   6 Jan") and player.sees("steady")
  _ = player.press(" ")
  expect player.wait(5).contains("Year 1   6 Jan") and player.sees("paused")
}

test "+ and - change the pace, and stop at each end" {
  var player = Player.on_globe(1)
  expect player.press(" ---").contains("slow")
  expect player.press("+=++").contains("racing")
  expect player.wait(2).contains("13 Jan")
}

test "the arrows choose a stop, and go around the ends" {
  var player = Player.on_globe(1)
  expect player.press(up).contains("Nether Ice: open to the fleets")
  expect player.press("{down}jjk").contains("Bramble Bank: open to the fleets")
}

test "Enter protects a stop, and says why when it can't" {
  var player = Player.on_globe(1)
  expect player.press("j\r").contains("Bramble Bank: a new reserve") and player.sees("◆◇◇")
  expect player.press("jpjpjp").contains("All three reserves are in use") and player.sees("◆◆◆")
  expect not player.press("k ").contains("All three")
  _ = player.wait(1)
  expect player.press("\r").contains("The reserve at Drift Sound stays until New Year")
  expect player.press("n").contains("Drift Sound: a reserve, free to move")
  expect player.press("\r").contains("Drift Sound: open to the fleets") and player.sees("◆◆◇")
}

test "on each page of stops, Enter protects the chosen stop and no other" {
  stop = each(Stop.all)
  var player = Player.on_globe(1)
  expect player.press(each("1", "2", "3", "6") + "j".repeat(Int(stop)) + "\r")
    .contains("{stop.title}: a new reserve")
  expect Stop.all.filter(other => player.app.world.reserves.covers(other)) == [stop]
}

test "a refusal doesn't outlast New Year, or hide the verdict's keys" {
  year = each(1, term_years)
  var player = Player.on_globe(1)
  _ = player.press("n".repeat(year - 1) + "2jp++ ")
  _ = player.wait(1)
  expect player.press("p").contains("The reserve at Bramble Bank stays until New Year")
  expect player.wait(30).contains("stays until New Year")
  expect not player.wait(30).contains("stays until New Year")
  expect player.sees(if year == term_years { "r try this globe again" } else { "Enter lift" })
}

test "a window that's too small says so" {
  var player = Player(App { ..App(1), card: none }, each((79, 24), (80, 23), (30, 2)))
  expect player.sees("The game needs 80 by 24")
}

test "the game waits while the window is too small, and goes on when there's room again" {
  var player = Player.on_globe(1)
  _ = player.press(" ")
  expect player.wait(5).contains("6 Jan")
  player.session.resize((70, 24))
  expect player.sees("Enlarge the window")
  _ = player.wait(100)
  _ = player.press("p")
  player.session.resize((80, 24))
  expect player.sees("Year 1   6 Jan") and player.sees("◇◇◇")
  expect player.wait(5).contains("11 Jan")
}

test "the digits, Tab and the arrows turn the pages" {
  var player = Player.on_globe(1)
  expect player.sees("[1 Globe]")
  expect player.press("2").contains("[2 Chart]") and player.sees("Jan Feb Mar")
  expect player.press("\x1b[D").contains("[1 Globe]")
  expect player.press("\t").contains("[2 Chart]")
  expect player.press("5\t").contains("[6 Report]") and player.press("\t").contains("[1 Globe]")
  expect player.press("\x1b[D").contains("[6 Report]")
}

test "the row of pages has every page, the v key and every digit of the globe's number" {
  digits = each(1..=10)
  seed = "4294967295".first_bytes(digits)
  var player = Player.on_globe(u32(seed.to_int() else panic("it's a number")))
  pages = "1 Globe 2 Chart 3 Trend 4 Flocks 5 Census [6 Report]"
  expect single_spaced(player.press("6").lines()[1]) == "{pages} globe no. {seed}"

  label = match digits {
    1 => "globe no. {seed}"
    2..=5 => "globe {seed}"
    else => "#{seed}"
  }

  row = player.press("n".repeat(25) + "\r6").lines()[1]
  expect single_spaced(row) == "{pages} v verdict {label}"
}

test "birds that catch the end of a bloom, and then go hungry, are drawn as hungry" {
  var player = Player.on_globe(21)
  expect player.press("n".repeat(19) + "j".repeat(Int(Stop.jade))).contains("Year 20   1 Jan")

  // Where Jade Shelf's landings of February and March are drawn.
  for (page, size, row, column, cells) in [
    ("2", (80, 24), 12, 20, 8),
    ("1", (80, 24), 12, 49, 4),
    ("2", (160, 46), 26, 26, 20),
  ] {
    player.session.resize(size)
    screen = player.press(page)
    expect screen.contains("2,235 landed 16 days after it in year 19: poor fishing.")
    expect screen.lines()[row].pad_end(size.0).char_list()[column..][..cells].has('△')
  }
}

test "on page 1, a figure of three digits is whole and apart from its neighbor, at any width" {
  var player = Player.on_globe(21)
  _ = player.press("n".repeat(25) + "\rn1")
  for columns in 80..=160 {
    player.session.resize((columns, 24))
    row = player.press("").lines()[3 + Int(Stop.kelp)]
    expect row.words().list().last_items(2) == ["~37", "+105"]
  }
}

test "the page of flocks says what each is doing, and the arrows choose a flock there" {
  var player = Player.on_globe(1)
  expect player.press("4").count("at Nether Ice, staying for the summer") == 12
  expect player.press("j").contains("Azure leaves the south on 26 Feb, and the north on 11 Aug")
  expect player.sees("▲ Aurora ") and player.sees(" Nether")
  expect player.press("\r").contains("Choose a stop") and player.sees("◇◇◇")
  _ = player.press("++ ")
  expect player.wait(10).contains(" g flight")
  expect player.press("1").contains("Aurora Cape: open to the fleets")
}

test "each row of the census adds up as it's shown, and starts from the row below" {
  var player = Player.on_globe(1), rows = List<List<Int>>()
  for line in player.press("jjjjjp5nnnnnnnnnnnn").lines()[3..16] {
    words = line.words().list()
    rows.push(words.last_items(7).map(word => word.to_int() else panic("{word} isn't a number")))
  }

  for at, row in rows {
    expect row[0] == 12 - at and row[1..6].sum() == row[6]
    if at > 0 { expect rows[at - 1][1] == row[6] }
  }

  expect rows[0][6] == player.app.world.birds()
}

test "a player who protects nothing gets just what the comparison shows" {
  var player = Player.on_globe(1)
  _ = player.press("5nnnnnnnn")
  expect player.sees("With no reserves there would be {player.app.world.birds().with_commas()}.")
  expect player.app.world.ledger.years == player.app.unprotected.ledger.years
}

test "the comparison is the globe with no reserves, whatever the player protects" {
  var player = Player.on_globe(1)
  _ = player.press("jjjpjjpjjjjp5nnn")
  bare = after_years(3, 1)
  expect player.app.world.birds() != bare.birds()
  expect player.sees("With no reserves there would be {bare.birds().with_commas()}.")
  expect player.app.unprotected.ledger.years == bare.ledger.years
}

fn Player.last_row_after(self, key: Str) -> Text { @preview(key).lines()[23] }

test "as the days pass, the bottom row has the keys, or else just what Enter would be told now" {
  set_time_limit(120s)
  app = each(Milestone.all).approach()
  keys = ["", "p", "j", "4", "?"]
  for first in keys {
    for second in keys {
      var player = Player(app)
      _ = player.press(first + second)
      for _ in 0..5 {
        row = player.wait(1).lines()[23]
        unused_key = "x"
        expect row == player.last_row_after(unused_key) or row == player.last_row_after("\r")
      }
    }
  }
}

test "any keys at any size leave a whole screen, and three reserves at most" (
  seed: u32,
  choices: [u8; 25],
  wider: Extra,
  taller: Extra,
) {
  set_time_limit(120s)
  var player = Player(App(seed), (80 + Int(wider), 24 + Int(taller) / 2))
  for choice in choices {
    _ = player.press(key_for(choice))
    expect player.wait(1).contains("{player.app.world.birds().with_commas()} terns")
    expect Stop.all.count(stop => player.app.world.reserves.covers(stop)) <= 3
  }
}

test "on a screen that doesn't show the game, no key or time changes it, and q still quits" (
  seen: [u8; 4],
  unseen: [u8; 8],
  narrower: Extra,
  shorter: Extra,
) {
  set_time_limit(120s)
  var player = Player.on_globe(1)
  _ = player.press("2" + each("", " ") + seen.map(choice => key_for(choice)).join(""))
  player.session.resize(each((79 - Int(narrower), 24), (80, 23 - Int(shorter) / 3), (1, 1)))
  expect not player.sees("terns")

  before = player.preview("")
  for choice in unseen {
    _ = player.press(key_for(choice))
    _ = player.wait(1)
    expect player.preview("") == before
  }

  _ = player.press("q")
  expect player.session.has_quit()
}

// The words of a year's row in the census table: year, last, chicks, aged, hunger, at sea, count.
fn census_row(screen: Str, year: Int) -> List<Str> {
  rows = screen.lines()[3..19].map(line => copy line.words().list().last_items(7))
  rows.first_where(row => row.first() == "{year}") else panic("year {year} isn't shown")
}

test "the census says 0 of a year with no chicks, or with none lost at sea" {
  var bare = Player.on_globe(21), guarded = Player.on_globe(62, [:drift, :halcyon, :lantern])
  term = "n".repeat(25) + "\r"
  expect census_row(bare.press(term), 22) == ["22", "690", "0", "-51", "-205", "-58", "376"]
  expect census_row(guarded.press(term), 24)[5] == "0"
}

test "no page puts a sign on a zero, in good years or bad" (seed: u32) {
  set_time_limit(120s)
  var player = Player.on_globe(seed)
  for _ in 0..3 {
    if player.press("n".repeat(10)).contains("carry on") { _ = player.press("\r") }
    for page in Page.all {
      screen = player.press("{Int(page) + 1}")
      expect screen.words().filter(word => word is "+0" | "-0") == []
    }
  }
}

// Runs the game until the top row has this date.
fn Player.run_to(edit self, year: Size, day: Str) {
  while @app.world.date.year < year { _ = @press("n") }
  @app.pace = :slow
  @app.is_running = true
  while day_text(@app.world.date.day) != day { @app.beat() }
  expect @press(" ").contains("Year {year}  {day.pad_start(6)}")
}

// The two figures of the chosen stop's row, on page 1 or 2.
fn chosen_figures(screen: Str) -> Text {
  row = screen.lines().first_where(line => line.contains("›")) else panic("no stop is chosen")
  row.words().list().last_items(2).join(" ")
}

fn peak_lines(screen: Str) -> List<Text> {
  screen.lines().filter(line => line.contains(" Peak ")).map(line => "{line.trim()}")
}

test "a journey with no birds keeps its own year's peak, until the next birds are 60 days overdue" {
  var player = Player.on_globe(1)
  _ = player.press("kk")
  north_in_10 = "▲ Peak 4 Mar. No northbound birds came in year 10."
  for (year, day, figures, north) in [
    (10, "30 Dec", "~3 ~3", north_in_10),
    (11, "1 Jan", "~3 ~3", north_in_10),
    (11, "6 May", "~3 ~3", north_in_10),
    (11, "7 May", "~7 ~3", "▲ Peak 30 Feb. No northbound birds came in year 11."),
  ] {
    player.run_to(year, day)
    for page in ["1", "2"] { expect chosen_figures(player.press(page)) == figures }
    for page in ["1", "2", "3"] {
      expect peak_lines(player.press(page))
        == [north, "▼ Peak 19 Oct. No southbound birds came in year 10."]
    }
  }
}

test "a journey's peak stays put when its first birds land after New Year" {
  var player = Player.on_globe(5)
  player.run_to(13, "1 Jan")
  screen = player.press("2" + "j".repeat(Int(Stop.kelp)))
  expect chosen_figures(screen).ends_with(" ~7")
  expect peak_lines(screen)[1] == "▼ Peak 3 Oct. No southbound birds came in year 12."
  player.run_to(13, "3 Jan")
  expect peak_lines(player.press(""))[1]
    == "▼ Peak 3 Oct. 210 landed 89 days after it in year 12: poor fishing."
}
