// Worlds for tests to start from.
import ../atlas { Stop }
import ../calendar { year_days }
import ../world { World }

// Until well after the term, when flocks have died out.
pub type Years = u8 where it <= 30

// A globe as year 1 begins. A stop that's named twice has its reserve taken back.
pub fn with_reserves(seed: u32, protected: [Stop]) -> World {
  var world = World(seed)
  for stop in protected { world.toggle_reserve(stop) }
  world
}

pub fn live_days(edit world: World, days: Int) {
  for _ in 0..days { world.live_day() }
}

// A globe on the 1 January after year `years`, with the same reserves all along.
pub fn after_years(years: Int, seed: u32, protected: [Stop] = []) -> World {
  var world = with_reserves(seed, protected)
  live_days(edit world, years * year_days)
  world
}

// Globe 1 in the autumn of year 12, when some blooms have left their birds behind.
pub fn drifted_world() -> World {
  var world = after_years(11, 1)
  live_days(edit world, 260)
  world
}
