import ./census { Losses }
import ./flock { fledging_day, upkeep }
import ./testing/worlds { after_years, live_days, with_reserves }

// Globe 1 as year 1 begins, but with flocks of these sizes.
fn with_flocks(sizes: [Size; flock_count], luck: u32) -> World {
  world = World(1)
  var rng = random.new(luck)
  flocks = sizes.map(birds => Flock(birds, 0, edit rng))
  var ledger = world.ledger
  ledger.record(sizes.sum(), Losses { aged: world.birds() })
  World { ..world, flocks, ledger, rng }
}

// A world with one tern left, which can't raise a chick. `luck` decides when it dies.
pub fn with_one_tern(luck: u32) -> World { with_flocks([1, 0, 0, 0, 0, 0, 0, 0, 0, 0, 0, 0], luck) }

test "on every globe, the terns thrive before the blooms have moved" (seed: u32) {
  world = World(seed)
  expect world.date == Date { year: 1, day: 0 }
  expect world.ledger.years[0].chicks > 0 and world.birds() >= world.ledger.founders
}

test "globes whose first year once lost a third of the terns begin well" {
  world = World(each(26829, 14598, 9986))
  expect world.birds() >= world.ledger.founders
}

test "over several globes, most terns are lost with no reserves, and spread ones save many" {
  set_time_limit(120s)
  var start = 0, open = 0, guarded = 0
  for seed in 1..=8 {
    start += World(u32(seed)).birds()
    open += after_years(25, u32(seed)).birds()
    guarded += after_years(25, u32(seed), [:drift, :halcyon, :lantern]).birds()
  }

  expect open < start / 2 and guarded > 2 * open
}

// One globe's fate turns on small things, so a retuning can break this and not the test above. It's
// the evidence that a term can be won, so if that happens, find a globe and reserves that still
// win.
test "with no reserves the chain comes apart, and three good ones hold it together" {
  set_time_limit(120s)
  start = World(2).birds()
  expect after_years(25, 2).birds() < start / 2
  expect after_years(25, 2, [:drift, :halcyon, :lantern]).birds() > start * 3 / 4
}

fn yearly_counts(seed: u32, protected: [Stop]) -> List<Size> {
  after_years(25, seed, protected).ledger.years.map(census => census.birds)
}

// Only a retuning that the owner asks for may change these.
test "the same globe with the same reserves gives the census that it always has" {
  set_time_limit(120s)
  expect yearly_counts(21, []) == [
    3965, 4188, 4549, 4840, 5051, 5337, 5677, 5731, 5902, 5977, 5658, 5391, 5602, 4700, 3723, 3760,
    3417, 3397, 2879, 1937, 1560, 690, 376, 393, 380, 217,
  ]
  expect yearly_counts(2, [:drift, :halcyon, :kelp]) == [
    3694, 3987, 4289, 4583, 4449, 4614, 4243, 4246, 4510, 4280, 4294, 4107, 4380, 2980, 2874, 2886,
    2925, 3169, 3304, 2745, 2804, 2927, 3050, 3200, 3369, 3309,
  ]
  expect yearly_counts(62, [:drift, :halcyon, :lantern]) == [
    3650, 3931, 4246, 4607, 4971, 5249, 5381, 5587, 5352, 5602, 5042, 4013, 4285, 4543, 4822, 5065,
    5276, 3886, 4222, 3059, 2757, 2114, 1886, 1118, 1203, 800,
  ]
}

test "a globe has the same weather whatever is protected" {
  open = after_years(3, 1)
  guarded = after_years(3, 1, [:fathom, :jade])
  expect open.birds() != guarded.birds()
  expect Stop.all.all(
    stop => open.wind.tailwind(stop, :north) == guarded.wind.tailwind(stop, :north)
  )
}

test "a reserve can be moved once New Year has come" {
  var world = with_reserves(1, [:jade])
  live_days(edit world, year_days - 1)
  expect world.toggle_reserve(:jade) fails :fixed_until_new_year
  world.live_day()
  expect world.toggle_reserve(:jade) succeeds
}

// Twelve flocks share the stops, and this watches them from outside.
test "however reserves are moved, each census is a true count, and fat comes only from food" (
  seed: u32,
  moves: [Stop; 6],
) {
  set_time_limit(120s)
  var world = World(seed), last_count = world.birds()
  for stop in moves {
    _ = world.toggle_reserve(stop) catch _ {}  // A refusal is one of the things to try.
    for _ in 0..year_days / 3 {
      before = copy world
      world.live_day()
      for place in Stop.all {
        expect fat_gained(before, world, place) <= food_eaten(before, world, place)
      }

      if before.date.day != fledging_day and world.date.day != 0 {
        expect world.ledger.chicks == before.ledger.chicks
      }

      if world.date.day != 0 { continue }

      census = world.ledger.years[world.date.year - 1]
      expect census.birds == world.birds()
      expect census.birds == last_count + census.chicks - census.losses.total()
      last_count = census.birds
    }
  }
}

test "when twelve flocks need more than a stop holds, they share what's there and burn fat for the rest" {
  var world = with_flocks([20_000; flock_count], 1)
  for _ in 0..10 {
    before = copy world
    world.live_day()
    var needed = 0, burned = 0
    for at, flock in before.flocks {
      needed += flock.birds * upkeep
      burned += flock.birds * (flock.fat - world.flocks[at].fat)
    }

    expect burned > 0 and food_eaten(before, world, :nether) + burned == needed
  }
}

fn food_eaten(before: World, after: World, stop: Stop) -> Int {
  var uneaten = copy before.shoals[Int(stop)]
  uneaten.pass_day(bloom_growth(before.atlas, stop, before.date), before.reserves.covers(stop))
  uneaten.stock - after.shoals[Int(stop)].stock
}

fn fat_gained(before: World, after: World, stop: Stop) -> Int {
  var gained = 0
  for at, flock in before.flocks {
    if flock.activity is :resting(stay) and stay.stop == stop {
      gained += max(after.flocks[at].fat - flock.fat, 0) * flock.birds
    }
  }

  gained
}
