// The keys and the window. Each page's tests are beside its module, and the rules that span several
// modules have new_year.tests and verdict.tests.
import ./atlas { Stop }
import ./calendar { term_years }
import ./testing/milestone { Milestone }
import ./testing/player { Extra, Player, down, key_for, up }
import ./testing/screen { single_spaced }

fn Player.last_row_after(self, key: Str) -> Text { @preview(key).lines()[23] }

// The keys that move the days, the pages and the choice.

test "the days pass only while the game runs" {
  var player = Player.on_globe(1)
  expect player.wait(5).contains("Year 1   1 Jan") and player.sees("paused")
  _ = player.press(" ")
  expect player.wait(5).contains("Year 1   6 Jan") and player.sees("steady")
  _ = player.press(" ")
  expect player.wait(5).contains("Year 1   6 Jan") and player.sees("paused")
}

test "+ and - change the pace, and stop at each end" {
  var player = Player.on_globe(1)
  expect player.press(" ---").contains("slow")
  expect player.press("+=++").contains("racing")
  expect player.wait(2).contains("13 Jan")
}

test "the digits, Tab and the arrows turn the pages" {
  var player = Player.on_globe(1)
  expect player.sees("[1 Globe]")
  expect player.press("2").contains("[2 Chart]") and player.sees("Jan Feb Mar")
  expect player.press("\x1b[D").contains("[1 Globe]")
  expect player.press("\t").contains("[2 Chart]")
  expect player.press("5\t").contains("[6 Report]") and player.press("\t").contains("[1 Globe]")
  expect player.press("\x1b[D").contains("[6 Report]")
}

test "the arrows choose a stop, and go around the ends" {
  var player = Player.on_globe(1)
  expect player.press(up).contains("Nether Ice: open to the fleets")
  expect player.press("{down}jjk").contains("Bramble Bank: open to the fleets")
}

// Enter, and its refusals.

test "Enter protects a stop, and says why when it can't" {
  var player = Player.on_globe(1)
  expect player.press("j\r").contains("Bramble Bank: a new reserve") and player.sees("◆◇◇")
  expect player.press("jpjpjp").contains("All three reserves are in use") and player.sees("◆◆◆")
  expect not player.press("k ").contains("All three")
  _ = player.wait(1)
  expect player.press("\r").contains("The reserve at Drift Sound stays until New Year")
  expect player.press("n").contains("Drift Sound: a reserve, free to move")
  expect player.press("\r").contains("Drift Sound: open to the fleets") and player.sees("◆◆◇")
}

test "on each page of stops, Enter protects the chosen stop and no other" {
  stop = each(Stop.all)
  var player = Player.on_globe(1)
  expect player.press(each("1", "2", "3", "6") + "j".repeat(Int(stop)) + "\r")
    .contains("{stop.title}: a new reserve")
  expect Stop.all.filter(other => player.app.world.reserves.covers(other)) == [stop]
}

test "a refusal doesn't outlast New Year, or hide the verdict's keys" {
  year = each(1, term_years)
  var player = Player.on_globe(1)
  _ = player.press("n".repeat(year - 1) + "2jp++ ")
  _ = player.wait(1)
  expect player.press("p").contains("The reserve at Bramble Bank stays until New Year")
  expect player.wait(30).contains("stays until New Year")
  expect not player.wait(30).contains("stays until New Year")
  expect player.sees(if year == term_years { "r try this globe again" } else { "Enter lift" })
}

test "as the days pass, the bottom row has the keys, or else just what Enter would be told now" {
  set_time_limit(120s)
  app = each(Milestone.all).approach()
  keys = ["", "p", "j", "4", "?"]
  for first in keys {
    for second in keys {
      var player = Player(app)
      _ = player.press(first + second)
      for _ in 0..5 {
        row = player.wait(1).lines()[23]
        unused_key = "x"
        expect row == player.last_row_after(unused_key) or row == player.last_row_after("\r")
      }
    }
  }
}

// A window that's too small.

test "a window that's too small says so" {
  var player = Player(App { ..App(1), card: none }, each((79, 24), (80, 23), (30, 2)))
  expect player.sees("The game needs 80 by 24")
}

test "the game waits while the window is too small, and goes on when there's room again" {
  var player = Player.on_globe(1)
  _ = player.press(" ")
  expect player.wait(5).contains("6 Jan")
  player.session.resize((70, 24))
  expect player.sees("Enlarge the window")
  _ = player.wait(100)
  _ = player.press("p")
  player.session.resize((80, 24))
  expect player.sees("Year 1   6 Jan") and player.sees("◇◇◇")
  expect player.wait(5).contains("11 Jan")
}

test "on a screen that doesn't show the game, no key or time changes it, and q still quits" (
  seen: [u8; 4],
  unseen: [u8; 8],
  narrower: Extra,
  shorter: Extra,
) {
  set_time_limit(120s)
  var player = Player.on_globe(1)
  _ = player.press("2" + each("", " ") + seen.map(choice => key_for(choice)).join(""))
  player.session.resize(each((79 - Int(narrower), 24), (80, 23 - Int(shorter) / 3), (1, 1)))
  expect not player.sees("terns")

  before = player.preview("")
  for choice in unseen {
    _ = player.press(key_for(choice))
    _ = player.wait(1)
    expect player.preview("") == before
  }

  _ = player.press("q")
  expect player.session.has_quit()
}

// What every page has in common.

test "the row of pages has every page, the v key and every digit of the globe's number" {
  digits = each(1..=10)
  seed = "4294967295".first_bytes(digits)
  var player = Player.on_globe(u32(seed.to_int() else panic("it's a number")))
  pages = "1 Globe 2 Chart 3 Trend 4 Flocks 5 Census [6 Report]"
  expect single_spaced(player.press("6").lines()[1]) == "{pages} globe no. {seed}"

  label = match digits {
    1 => "globe no. {seed}"
    2..=5 => "globe {seed}"
    else => "#{seed}"
  }

  row = player.press("n".repeat(25) + "\r6").lines()[1]
  expect single_spaced(row) == "{pages} v verdict {label}"
}

test "no page puts a sign on a zero, in good years or bad" (seed: u32) {
  set_time_limit(120s)
  var player = Player.on_globe(seed)
  for _ in 0..3 {
    if player.press("n".repeat(10)).contains("carry on") { _ = player.press("\r") }
    for page in Page.all {
      screen = player.press("{Int(page) + 1}")
      expect screen.words().filter(word => word is "+0" | "-0") == []
    }
  }
}

test "any keys at any size leave a whole screen, and three reserves at most" (
  seed: u32,
  choices: [u8; 25],
  wider: Extra,
  taller: Extra,
) {
  set_time_limit(120s)
  var player = Player(App(seed), (80 + Int(wider), 24 + Int(taller) / 2))
  for choice in choices {
    _ = player.press(key_for(choice))
    expect player.wait(1).contains("{player.app.world.birds().with_commas()} terns")
    expect Stop.all.count(stop => player.app.world.reserves.covers(stop)) <= 3
  }
}
