import ./calendar { year_days }
import ./route { sight }
import ./testing/player { Player }
import ./testing/screen { chosen_row, lines_below, single_spaced }
import ./testing/worlds { with_reserves }

// This keeps its own diary of where each flock has been, and reads the page as a player would.
test "a flock that's shown flying from memory is bound for a stop that it has been to or inherited" {
  var world = World(each(1, 2)), known = Set<(Int, Stop, Heading)>(), unseen_flights = 0
  for at, flock in world.flocks {
    for heading in Heading.all {
      for stop in Stop.all {
        if flock.remembered_catch(stop, heading) is not none { known.add((at, stop, heading)) }
      }
    }
  }

  for _ in 0..6 * year_days {
    world.live_day()
    for at, flock in world.flocks {
      match flock.activity {
        :resting(stay) => known.add((at, stay.stop, stay.heading))
        :flying(leg) => {
          to = leg.prospect.stop
          if world.atlas.distance(leg.from, to) <= sight {
            expect doing(flock).contains("{to.title}, in sight")
          } else {
            expect doing(flock).contains("{to.title}, from memory")
            expect known.has((at, to, leg.heading))
            unseen_flights += 1
          }
        }
      }
    }
  }

  expect unseen_flights > 0
}

test "the page gives the days that a flock really leaves its homes" {
  var world = World(1)
  var dates = List.filled(flock_count, List<Text>())
  for _ in 0..year_days {
    before = copy world
    world.live_day()
    for at, flock in world.flocks {
      if flock.activity is :flying(leg)
          and leg.from.is_home()
          and before.flocks[at].activity is :resting(_) {
        dates[at].push(calendar.day_text(before.date.day))
      }
    }
  }

  for at, left in dates {
    expect describe(world, at)[0][1].text
      .contains("the south on {left[0]}, and the north on {left[1]}.")
  }
}

// Lilac's row of the page, with single spaces, on each of these days of a year with no reserves.
fn lilac_rows(seed: u32, year: Size, first: Str, last: Str) -> List<Text> {
  var world = World(seed), rows = List<Text>()
  while world.date.year != year or calendar.day_text(world.date.day) != first { world.live_day() }
  loop {
    var frame = ink.blank(80, 18)
    draw(edit frame, world, 0)
    rows.push(single_spaced(frame.text().lines()[7]))
    if calendar.day_text(world.date.day) == last { return rows }
    world.live_day()
  }
}

test "a flock that loses fat while it waits isn't said to be putting it on" {
  rows = lilac_rows(79, 10, "3 May", "7 Jun")
  expect rows.all(row => row.starts_with("Lilac "))
  expect rows.filter_map(row => "{try row.cut_text(" at Bramble Bank, ").1}")
    == List<Text>.filled(1, "putting on fat")
      + List<Text>.filled(28, "trying in vain to put on fat")
      + List<Text>.filled(2, "too thin to fly on")
      + List<Text>.filled(1, "trying in vain to put on fat")
      + List<Text>.filled(2, "putting on fat")
  expect rows[31].contains(" 21 g at") and rows[32].contains(" 21 g at")
  expect rows.size == 35 and rows[34].contains(" 22 g ▲ Aurora Cape")
}

test "a full flock that waits isn't said to be putting on fat, and its reason isn't cut off" {
  rows = lilac_rows(143, 14, "6 Sep", "24 Sep")
  expect rows.filter_map(row => "{try row.cut_text(" at Halcyon Deep, ").1}")
    == List<Text>.filled(1, "putting on fat")
      + List<Text>.filled(1, "in no hurry")
      + List<Text>.filled(16, "full, but wary of a long flight")
      + List<Text>.filled(1, "in no hurry")
}

test "whatever the page says of a waiting flock's fat is true of its latest day" (
  seed: u32,
  protected: Stop,
) {
  set_time_limit(120s)
  var world = with_reserves(seed, [protected])
  for _ in 0..15 * year_days {
    had = world.flocks.map(flock => flock.fat)
    world.live_day()
    for at, flock in world.flocks {
      if flock.birds == 0 { continue }
      words = doing(flock)
      (is_full, has_gained) = (flock.fat == 6000, flock.fat > had[at])
      if words.ends_with("full, but wary of a long flight") { expect is_full }
      if words.ends_with("putting on fat") { expect has_gained and not is_full }
      if words.ends_with("trying in vain to put on fat") { expect not has_gained and not is_full }
    }
  }
}

test "the page of flocks says what each is doing, and the arrows choose a flock there" {
  var player = Player.on_globe(1)
  expect player.press("4").count("at Nether Ice, staying for the summer") == 12
  expect player.press("j").contains("Azure leaves the south on 26 Feb, and the north on 11 Aug")
  expect player.sees("▲ Aurora ") and player.sees(" Nether")
  expect player.press("\r").contains("Choose a stop") and player.sees("◇◇◇")
  _ = player.press("++ ")
  expect player.wait(10).contains(" g flight")
  expect player.press("1").contains("Aurora Cape: open to the fleets")
}

test "a line of memories has whole names if they fit, and otherwise four letters of each" {
  var player = Player.on_globe(21)
  expect lines_below(player.press("n".repeat(12) + "4"))[1]
    == "▲ Aurora Bramble Cold Ember Fathom Glass Halcyon Indigo Jade Kelp Lantern Mist"
  expect lines_below(player.press("j"))[1..] == [
    "▲ Auro Bram Cold Drif Embe Fath Glas Halc Indi Jade Kelp Lant Mist",
    "▼ Drift Fathom Halcyon Jade Lantern Nether",
  ]
}

test "a flock in flight shows where it's bound, and one that has died out can still be chosen" {
  var player = Player.on_globe(21)
  expect single_spaced(player.press("n".repeat(25) + "\r4").lines()[6])
    == "Copper 4 ■■···· 19 g ▼ Mist Haven, in sight, a 19 g flight"
  screen = player.press("k")
  expect chosen_row(screen) == "› Teal 0 died out"
  expect lines_below(screen) == ["Teal has died out."]
}
