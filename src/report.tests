import ./atlas { per_stop }
import ./testing/player { Player }
import ./testing/screen { single_spaced, text_of, verdict_on }

// The line of a screen that has this stop's row of the table.
fn row_of(screen: Str, stop: Stop) -> Str {
  screen.lines().first_where(line => line.contains(stop.title)) else panic("every stop has a row")
}

fn numbers_in(line: Str) -> List<Int> {
  line.words().filter_map(word => word.replace(",", "").to_int())
}

fn figures_at(screen: Str, stop: Stop) -> List<Int> { numbers_in(row_of(screen, stop)) }

fn totals_on(screen: Str) -> List<Int> {
  numbers_in(screen.lines().first_where(line => line.contains("Total")) else panic("it has none"))
}

fn marked(screen: Str, glyph: Str) -> List<Stop> {
  Stop.all.filter(stop => row_of(screen, stop).contains(glyph))
}

// What's between the chosen stop's line and the keys.
fn crossings_on(screen: Str) -> Text {
  lines = screen.lines()
  above = lines.find_where(line => line.contains("Next year it blooms")) else panic("it has none")
  single_spaced(lines[above + 1..lines.size - 1].join(" "))
}

test "the game opens with a report on year 0" {
  var player = Player.on_globe(21)
  screen = player.press("6")
  expect single_spaced(screen.lines()[2]) == "Report on year 0 Landed Late Hungry Starved At sea"
  for at, stop in Stop.all { expect screen.lines()[3 + at].contains(stop.title) }
  expect totals_on(screen) == [35_892, 762, 1031, 17, 0]
  expect marked(screen, "★") == [:ember, :fathom, :halcyon]
  expect figures_at(screen, :fathom)[1] == 381 and figures_at(screen, :halcyon)[1] == 381
  expect figures_at(screen, :ember)[..2] == [3248, 0]
  expect marked(screen, "›") == [:aurora]
  expect screen.contains("A reserve at a summer home seldom helps.")
  expect crossings_on(screen) == "No crossing from here lost a bird."
  expect player.press("[") == screen and player.press("]") == screen
}

test "n stays on the report, which shows the year that has just finished" {
  var player = Player.on_globe(21)
  screen = player.press("6" + "n".repeat(19))
  expect screen.contains("Report on year 19 ")
  expect totals_on(screen) == [23_035, 13_262, 10_908, 681, 311]
  expect figures_at(screen, :halcyon) == [3494, 1413, 1413, 502, 51]
  expect figures_at(screen, :mist) == [536, 536, 529, 0, 0]
  expect marked(screen, "★") == [:fathom, :halcyon, :jade]
  expect figures_at(screen, :lantern)[1] == 2790
  expect crossings_on(player.press("j".repeat(Int(Stop.glass))))
    == "Lost at sea, bound for: Ember Shoal 3, Indigo Bight 1"
}

test "a year with no terns has only zeros, and no star" {
  var player = Player.on_globe(37)
  expect player.press("n".repeat(25)).contains("Year 26   1 Jan")
  expect player.press("\rn").contains("The last tern has gone")
  expect player.press("\r6n").contains("Report on year 26 ")
  expect totals_on(player.press(""))[3..] == [3, 1]

  screen = player.press("n")
  expect screen.contains("Year 28   1 Jan") and screen.contains("Report on year 27 ")
  expect Stop.all.all(stop => figures_at(screen, stop) == [0, 0, 0, 0, 0])
  expect totals_on(screen) == [0, 0, 0, 0, 0] and marked(screen, "★") == []
}

test "the report marks that year's reserves apart from today's, and shares the chosen stop" {
  var player = Player.on_globe(2, [:drift, :halcyon, :kelp])
  expect player.press("njjj6").contains("Drift Sound: a reserve, free to move")
  screen = player.press("\rjj\r")
  expect marked(screen, "●") == [:drift, :halcyon, :kelp]
  expect marked(screen, "◆") == [:fathom, :halcyon, :kelp]
  expect player.press("jp").contains("All three reserves are in use")
  expect player.press("k1").contains("Fathom Reef: a new reserve")
}

test "a warden who runs the game can move reserves at each report, and run on" {
  var player = Player.on_globe(2, [:drift, :halcyon, :kelp])
  _ = player.press("++ ")
  first = player.wait(70)
  expect first.contains("Year 2   1 Jan   3,987 terns") and first.contains("paused")
  expect first.contains("Report on year 1 ") and marked(first, "●") == [:drift, :halcyon, :kelp]
  expect marked(first, "★") == [:fathom, :halcyon, :kelp]
  expect figures_at(first, :fathom)[1] == 403 and figures_at(first, :halcyon)[1] == 400
  expect figures_at(first, :kelp)[..2] == [3820, 0]

  expect marked(player.press("jjj\rjj\r"), "●") == [:drift, :halcyon, :kelp]
  expect player.press(" ").contains("[1 Globe]") and player.sees("racing")
  second = player.wait(70)
  expect second.contains("Year 3   1 Jan   4,290 terns") and second.contains("Report on year 2 ")
  expect marked(second, "●") == [:fathom, :halcyon, :kelp]
  expect figures_at(second, :fathom) == [4599, 395, 0, 9, 0]
}

test "at any size the whole report shows, whichever stop is chosen, and a caution covers none of it" {
  var player = Player.on_globe(21)
  plain = player.press("6" + "n".repeat(19))
  player.session.resize(each((80, 24), (81, 25), (160, 46)))
  for chosen in Stop.all {
    screen = player.press("")
    expect Stop.all.all(stop => figures_at(screen, stop) == figures_at(plain, stop))
    expect totals_on(screen) == totals_on(plain) and marked(screen, "›") == [chosen]
    for words in [
      "Report on year 19",
      "◆ reserve now  ● reserve that year  ★ most late birds, cautioned stops aside",
      "Late: landed 10+ days after peak",
      "[ ] year before/after",
      "s move reserves to ★",
      "{chosen.title}: open to the fleets. Next year it blooms",
    ] {
      expect screen.contains(words)
    }

    _ = player.press("j")
  }
}

test "[ and ] go back and forward a year without wrapping, and New Year brings the latest" {
  var player = Player.on_globe(21)
  latest = player.press("6" + "n".repeat(19))
  expect player.press("]") == latest

  year_18 = player.press("[")
  expect year_18.contains("Report on year 18 ") and marked(year_18, "★") == [:ember, :indigo, :kelp]
  expect figures_at(year_18, :nether) == [2907, 466, 21, 37, 519]
  expect crossings_on(player.press("k"))
    == "Lost at sea, bound for: Halcyon Deep 518, Lantern Rock 1"
  year_3 = player.press("[".repeat(15))
  expect year_3.contains("Report on year 3 ") and figures_at(year_3, :ember)[..2] == [4014, 333]
  expect player.press("[".repeat(9)).contains("Report on year 0 ")
  expect player.press("]]]") == year_3
  expect player.press(each("n", "2n6")).contains("Report on year 20 ")
}

test "[ and ] do nothing on another page or under a card, and the report keeps its year" {
  var player = Player.on_globe(21)
  report = player.press("6nnn[")
  other = player.press(each("1", "2", "3", "4", "5", "?"))
  expect player.press(each("[", "]")) == other
  expect player.press(if player.app.card is none { "6" } else { "?" }) == report
}

test "the year of a verdict has its report, later years follow, and r leaves only year 0" {
  var player = Player.on_globe(21)
  first = player.press("6")
  _ = player.press("n".repeat(24) + "[[n\r")
  expect player.press("6").contains("Report on year 25 ")
  expect totals_on(player.press("")) == [3501, 3015, 2551, 79, 51]
  expect player.press("n").contains("Report on year 26 ")
  expect player.press("[vr6") == first and player.press("[") == first and player.press("]") == first
}

// All that the table says of its own year.
fn record_on(screen: Str) -> (List<List<Int>>, List<Int>, List<Stop>, List<Stop>) {
  figures = Stop.all.map(stop => figures_at(screen, stop))
  (figures, totals_on(screen), marked(screen, "★"), marked(screen, "●"))
}

test "however reserves are moved later, a finished year's report reads as it did at New Year" (
  seed: u32,
  moves: [Stop; 12],
) {
  set_time_limit(120s)
  var player = Player.on_globe(seed), records = List<Text>()
  records.push(player.press("6"))
  for stop in moves {
    player.app.stop = stop
    _ = player.press("p ")
    _ = player.wait(3)
    records.push(player.press("n"))
  }

  for first_seen in reverse records {
    expect record_on(player.press("")) == record_on(first_seen)
    _ = player.press("[")
  }
}

fn lines_for(lost_bound_for: [Size; stop_count], columns: Size, rows: Size) -> List<Text> {
  lines = fit_crossings(Entry { lost_bound_for }.crossings(), columns, rows)
  lines.map(runs => "{text_of(runs).trim()}")
}

test "crossings go worst first with ties in order, and those that don't fit are summed" {
  lost: [Size; stop_count] = [0, 7, 0, 1200, 0, 7, 0, 0, 2, 0, 0, 0, 7, 0]
  start = "Lost at sea, bound for: Drift Sound 1,200, Bramble Bank 7,"
  expect lines_for(lost, 78, 1) == ["{start} others 16"]
  expect lines_for(lost, 84, 1) == ["{start} Fathom Reef 7, others 9"]
  expect lines_for(lost, 78, 2).join(" ") == "{start} Fathom Reef 7, Mist Haven 7, Indigo Bight 2"
}

test "whatever was lost, the crossings fit their room, and their numbers add up to At sea" (
  sizes: [u16; stop_count],
  wider: u8,
) {
  lost: [Size; stop_count] = per_stop(stop => Size(sizes[Int(stop)]))
  (columns, rows) = (78 + Int(wider) / 2, each(1, 2))
  lines = lines_for(lost, columns, rows)
  expect lines.size <= rows and lines.all(line => line.size <= columns)
  expect numbers_in(lines.join(" ")).sum() == lost.sum()
}

test "on the screen, the totals are the census's, and each stop's crossings add up to its At sea" (
  seed: u32,
) {
  set_time_limit(120s)
  var player = Player.on_globe(seed)
  _ = player.press("n".repeat(25) + "\r6")
  censuses = copy player.app.world.ledger.years.last_items(6)
  for census in reverse censuses {
    expect totals_on(player.press(""))[3..] == [census.losses.starved, census.losses.exhausted]
    for stop in Stop.all {
      screen = player.press("")
      expect numbers_in(crossings_on(screen)).sum() == figures_at(screen, stop)[4]
      _ = player.press("j")
    }

    _ = player.press("[")
  }
}

test "s puts the reserves on the stars, where they're new and can be taken back" {
  var player = Player.on_globe(21)
  screen = player.press("6s")
  expect marked(screen, "◆") == [:ember, :fathom, :halcyon] and marked(screen, "●") == []
  expect screen.contains("Year 1   1 Jan   3,965 terns   ◆◆◆") and screen.contains("paused")
  expect marked(screen, "›") == [:aurora] and screen.ends_with("q quit")
  expect player.press("s") == screen
  expect player.press("jjjj").contains("Ember Shoal: a new reserve")
  expect marked(player.press("\r"), "◆") == [:fathom, :halcyon]
}

test "s leaves a starred reserve as it is, and Space still goes back after New Year's pause" {
  var player = Player.on_globe(2, [:drift, :halcyon, :kelp])
  _ = player.press("++ ")
  expect player.wait(70).contains("Year 2   1 Jan")
  expect marked(player.press("s"), "◆") == [:fathom, :halcyon, :kelp]
  expect player.press("j".repeat(Int(Stop.halcyon)))
    .contains("Halcyon Deep: a reserve, free to move")
  expect player.press("jjj").contains("Kelp Narrows: a reserve, free to move")
  expect player.press(" ").contains("[1 Globe]") and not player.sees("paused")
  expect player.wait(70).contains("Year 3   1 Jan   4,290 terns") and player.sees("paused")
}

test "s goes by the year that's showing" {
  var player = Player.on_globe(21)
  screen = player.press("n".repeat(19) + "6[s")
  expect screen.contains("Report on year 18 ") and marked(screen, "◆") == [:ember, :indigo, :kelp]
  expect marked(player.press("]s"), "◆") == [:fathom, :halcyon, :jade]
  expect player.press("n").contains("1,543 terns")
}

test "s and n in turn play a whole term" {
  var player = Player.on_globe(21)
  screen = player.press("6" + "sn".repeat(25))
  expect screen.contains("The chain is frayed")
  expect verdict_on(screen)[1..] == [
    "Terns when you began 3,965",
    "Terns on 1 Jan of year 26 1,588",
    "That day, with no reserves 217",
  ]
}

test "s works at once in a running game, which runs on" {
  var player = Player.on_globe(21)
  _ = player.press("6 ")
  expect player.wait(65).contains("Year 1   6 Mar")
  screen = player.press("s")
  expect marked(screen, "◆") == [:ember, :fathom, :halcyon] and screen.contains("Year 1   6 Mar")
  expect player.wait(1).contains("Year 1   7 Mar")
  report = player.press("n")
  expect report.contains("Report on year 1 ") and marked(report, "●") == [:ember, :fathom, :halcyon]
}

test "with only two stars, s leaves a reserve spare" {
  var player = Player.on_globe(25)
  expect marked(player.press("n".repeat(24) + "6"), "★") == [:drift, :fathom]
  expect marked(player.press("pjjjjjjpjjjjjjp"), "◆") == [:aurora, :glass, :mist]
  expect marked(player.press("s"), "◆") == [:drift, :fathom] and player.sees("◆◆◇")
}

// A player on page 6 of globe 37 as year 28 begins, with a new reserve at Glass Bay.
fn after_a_year_with_no_stars() -> Player {
  var player = Player.on_globe(37)
  expect player.press("n".repeat(25) + "\rn\r6nnjjjjjjp").contains("Year 28   1 Jan")
  player
}

test "in a year with no star, s changes nothing and says so" {
  var player = after_a_year_with_no_stars()
  before = player.press("")
  refused = player.press("s")
  expect refused.lines()[..23] == before.lines()[..23] and marked(refused, "◆") == [:glass]
  expect refused.lines()[23] == " Year 27 has no stars." and player.press("s") == refused
  expect marked(player.press("[s"), "◆") == [:indigo, :kelp, :mist] and not player.sees("no stars")
}

test "the refusal for a year with no star lasts until the next key or New Year" {
  var player = after_a_year_with_no_stars()
  _ = player.press("++ s")
  expect player.wait(59).contains("Year 27 has no stars.")
  expect (if each(true, false) { player.press("x") } else { player.wait(1) }).ends_with("q quit")
}

test "s does nothing on another page or under a card" {
  var player = Player.on_globe(21)
  screen = player.press(each("1", "2", "3", "4", "5", "6?", "n".repeat(25) + "\r6v"))
  expect player.press("s") == screen and screen.contains("◇◇◇") and screen.ends_with("q quit")
}

test "s leaves a reserve that has stood for a day, moves the others, and says which stayed" {
  (fixed, reserves, notice): (List<Stop>, List<Stop>, Str) = each(
    ([:glass], [:fathom, :glass, :halcyon], "The reserve at Glass Bay stays until New Year."),
    (
      [:mist, :glass],
      [:fathom, :glass, :mist],
      "Reserves at Glass Bay and Mist Haven stay until New Year.",
    ),
    (
      [:bramble, :indigo, :lantern],
      [:bramble, :indigo, :lantern],
      "Reserves at Bramble Bank, Indigo Bight and Lantern Rock stay until New Year.",
    ),
    ([:ember, :glass], [:ember, :fathom, :glass], "The reserve at Glass Bay stays until New Year."),
  )
  var player = Player.on_globe(21, fixed)
  _ = player.press("6 ")
  _ = player.wait(1)

  // If a reserve is spare, this puts it at Aurora Cape, where it's new and can still be lifted.
  screen = player.press("ps")
  expect marked(screen, "◆") == reserves and screen.lines()[23] == " {notice}"
  expect player.press("s") == screen

  freed = player.press("n[s")
  expect marked(freed, "◆") == [:ember, :fathom, :halcyon] and freed.ends_with("q quit")
}

test "s has nothing to refuse when the reserves that must stay are on stars" {
  var player = Player.on_globe(21, [:ember])
  _ = player.press("6 ")
  _ = player.wait(1)
  screen = player.press("jjjjs")
  expect marked(screen, "◆") == [:ember, :fathom, :halcyon] and screen.ends_with("q quit")
  expect screen.contains("Ember Shoal: a reserve until New Year")
}

// Does by hand what s should do, with Enter, which refuses whatever isn't allowed.
fn follow_stars_with_enter(edit player: Player) {
  screen = player.press("")
  (starred, protected) = (marked(screen, "★"), marked(screen, "◆"))
  if starred.is_empty() { return }

  to_lift = protected.filter(stop => not starred.has(stop))
  to_place = starred
    .filter(stop => not protected.has(stop))
    .sorted_by(stop => (-figures_at(screen, stop)[1], -figures_at(screen, stop)[0]))
  chosen = player.app.stop
  for stop in to_lift + to_place {
    player.app.stop = stop
    _ = player.press("\r")
  }

  player.app.stop = chosen
}

type Turn = follow_stars | toggle(Stop) | year_before | year_after | run_or_pause | skip

test "on any day, s leaves the game and its census as Enter would, and a second s changes nothing" (
  seed: u32,
  turns: [Turn; 16],
) {
  set_time_limit(120s)
  var with_s = Player.on_globe(seed), with_enter = Player.on_globe(seed)
  expect with_s.press("6nnn") == with_enter.press("6nnn")
  for turn in turns {
    if turn is :toggle(stop) {
      with_s.app.stop = stop
      with_enter.app.stop = stop
    }

    key = match turn {
      :follow_stars => "s"
      :toggle(_) => "p"
      :year_before => "["
      :year_after => "]"
      :run_or_pause => " "
      :skip => "n"
    }

    screen = with_s.press(key)
    if turn is :follow_stars {
      expect with_s.preview("s") == screen
      follow_stars_with_enter(edit with_enter)
    } else {
      _ = with_enter.press(key)
    }

    expect with_s.wait(1).lines()[..23] == with_enter.wait(1).lines()[..23]
    expect Stop.all.all(
      stop => with_s.app.world.reserves.standing(stop)
        == with_enter.app.world.reserves.standing(stop)
    )
  }

  _ = with_s.press("n")
  _ = with_enter.press("n")
  expect with_s.app.world.ledger.years == with_enter.app.world.ledger.years
}
