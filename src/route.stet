// How a flock chooses its next stop.
import ./atlas { Atlas, Distance, Heading, Stop, stop_count }
import ./food { Catch }
import ./wind { Tailwind }

// A bird's fat, in hundredths of a gram.
pub const max_fat = 6000
pub type Fat = Int where 0 <= it <= max_fat

// In tenths of a degree a day.
pub const airspeed = 42

// The fat that a day's flying burns.
pub const flight_burn = 380

// A flock likes to land with this much fat left.
pub const safe_margin = 1500

// A flock can see the stops within this distance, and how good the fishing is there.
pub const sight: Distance = 355

// How good the fishing has been at each stop on one heading, or none if the flock doesn't know it.
pub type Memory = [Catch?; stop_count]

// All that a flock has to go on, as it rests at a stop.
pub data Outlook {
  here: Stop,
  heading: Heading,
  fat: Fat,
  memory: Memory,
  // The wind where the flock is. It expects that to hold all the way.
  tailwind: Tailwind,
  // Today's fishing everywhere, of which the flock is told only what it can see.
  catches: [Catch; stop_count],
}

// A stop that a flock could fly to, the fishing that it expects there and the fat that it expects
// to burn on the way.
pub data Prospect { stop: Stop, is_seen: Bool, catch_rate: Catch, cost: Int }

pub fn flight_cost(distance: Distance, tailwind: Tailwind) -> Int {
  distance.ceil_div(airspeed + tailwind) * flight_burn
}

// Returns what the flock knows of a stop, or none if it neither sees nor remembers it.
pub fn Outlook.prospect(self, atlas: Atlas, stop: Stop) -> Prospect? {
  // It knows today's fishing only at a stop in sight.
  claim if result is some(known) and atlas.distance(@here, stop) > sight {
    @memory[Int(stop)] == known.catch_rate
  }

  distance = atlas.distance(@here, stop)
  is_seen = distance <= sight
  catch_rate = if is_seen { @catches[Int(stop)] } else { try @memory[Int(stop)] }
  Prospect { stop, is_seen, catch_rate, cost: flight_cost(distance, @tailwind) }
}

// Good fishing counts for most. Then a flock likes to get on, to go straight, and to land with
// something in hand.
fn Outlook.appeal(self, prospect: Prospect) -> Int {
  shortfall = max(safe_margin - (@fat - prospect.cost), 0)
  bands = @heading.bands_gained(@here, prospect.stop)
  8 * prospect.catch_rate + 2200 * bands - prospect.cost - 4 * shortfall
}

pub spec fn Outlook.knows(self, atlas: Atlas, stop: Stop) -> Bool {
  @memory[Int(stop)] is not none or atlas.distance(@here, stop) <= sight
}

// Whether the fat lasts for enough whole days of flying in today's wind.
pub spec fn Outlook.expects_to_reach(self, atlas: Atlas, stop: Stop) -> Bool {
  @fat / flight_burn * (airspeed + @tailwind) >= atlas.distance(@here, stop)
}

pub spec fn Outlook.may_choose(self, atlas: Atlas, stop: Stop) -> Bool {
  @knows(atlas, stop) and @expects_to_reach(atlas, stop) and @heading.bands_gained(@here, stop) > 0
}

// Returns the most appealing stop ahead that the flock knows and expects to reach.
pub fn Outlook.choose(self, atlas: Atlas) -> Prospect? {
  claim if result is some(chosen) { @may_choose(atlas, chosen.stop) }
  claim if result is some(chosen) { @prospect(atlas, chosen.stop) == chosen }
  claim if result is none {
    every stop in Stop.all { not @may_choose(atlas, stop) }
  }

  var best: Prospect? = none
  for stop in Stop.all {
    if @heading.bands_gained(@here, stop) <= 0 { continue }
    prospect = @prospect(atlas, stop) else continue
    if prospect.cost > @fat { continue }
    if best is some(rival) and @appeal(rival) >= @appeal(prospect) { continue }
    best = prospect
  }

  best
}
