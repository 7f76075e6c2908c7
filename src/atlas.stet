// The invented globe: where its feeding stops lie, and when their food blooms.
import random
import shading

// The stops lie in eight bands from north to south. The first and the last band hold the two summer
// homes, and each of the others has a stop off the western coast (-1) and the eastern coast (1).
pub table Stop | title: Str     | band: Int | coast: Int {
  aurora       | "Aurora Cape"  | 0         | 0
  bramble      | "Bramble Bank" | 1         | -1
  cold         | "Cold Skerry"  | 1         | 1
  drift        | "Drift Sound"  | 2         | -1
  ember        | "Ember Shoal"  | 2         | 1
  fathom       | "Fathom Reef"  | 3         | -1
  glass        | "Glass Bay"    | 3         | 1
  halcyon      | "Halcyon Deep" | 4         | -1
  indigo       | "Indigo Bight" | 4         | 1
  jade         | "Jade Shelf"   | 5         | -1
  kelp         | "Kelp Narrows" | 5         | 1
  lantern      | "Lantern Rock" | 6         | -1
  mist         | "Mist Haven"   | 6         | 1
  nether       | "Nether Ice"   | 7         | 0
}

pub fn Stop.short_title(self) -> Str { @title.cut(' ').0 }

pub fn Stop.is_home(self) -> Bool { @coast == 0 }

pub const stop_count = 14
const last_band = 7

// Makes an array with an item for each stop, from north to south.
pub fn per_stop<T: Copy>(make: fn(Stop) -> T) -> [T; stop_count] {
  var items = [make(Stop.all[0]); stop_count]
  for at in 1..stop_count { items[at] = make(Stop.all[at]) }
  items
}

// The two journeys of the year, with the home that each ends at and the day that it begins.
pub table Heading | goal: Stop | departure: Int | sign: Int {
  north           | :aurora    | 60             | 1
  south           | :nether    | 225            | -1
}

// How many bands a flock on this heading gains by flying from one stop to the other.
pub fn Heading.bands_gained(self, from: Stop, to: Stop) -> Int { (from.band - to.band) * @sign }

const days_per_band = 12
const days_to_midsummer = 45

// The day that the terns' inherited timetable brings them to a stop.
pub fn Heading.due_day(self, stop: Stop) -> Int {
  @departure + (last_band - @bands_gained(stop, @goal)) * days_per_band - 6
}

// Whether flocks on this heading land here. They don't at the home that they set out from.
pub fn Heading.calls_at(self, stop: Stop) -> Bool { @bands_gained(stop, @goal) < last_band }

// In degrees.
pub data Place { latitude: F64, longitude: F64 }

// In tenths of a degree of arc.
pub type Distance = Int where 0 <= it <= 1800

fn Place.distance_to(self, other: Place) -> Distance {
  here = @latitude.to_radians()
  there = other.latitude.to_radians()
  turn = (@longitude - other.longitude).to_radians()
  cosine = here.sin() * there.sin() + here.cos() * there.cos() * turn.cos()

  // Rounding can take the cosine of a tiny angle just past 1.
  arc = min(cosine, 1.0).acos().to_degrees()
  (arc * 10.0).round().to_int(0, 1800) else panic("an arc is at most half a circle")
}

// A stop's blooms come a little earlier every year, and much earlier during one warm spell. The
// rates are in tenths of a day a year.
pub data Warming { rate: Rate, spell_rate: Rate, spell_start: u8 }
pub type Rate = Int where 1 <= it <= 50

const spell_years = 10

// How much earlier than in year 0 the blooms peak, in tenths of a day.
pub fn Warming.advance(self, year: Size) -> Int {
  @rate * year + @spell_rate * (year - @spell_start).clamp(0, spell_years)
}

pub data Site { place: Place, warming: Warming }

pub type Atlas {
  pub readonly seed: u32,
  // How far the ocean swings to the east and the west, in degrees.
  meander: F64,
  sites: [Site; stop_count],
  distances: [[Distance; stop_count]; stop_count],
}

pub fn Atlas.new(seed: u32) -> Atlas {
  var rng = random.stream(seed, 0)
  meander = F64(rng.between(10, 20)) * if rng.chance(0.5) { 1.0 } else { -1.0 }
  sites = per_stop(stop => Site {
    place: invent_place(stop, meander, edit rng),
    warming: invent_warming(stop, edit rng),
  })

  distances =
    per_stop(from => per_stop(to => sites[Int(from)].place.distance_to(sites[Int(to)].place)))
  Atlas { seed, meander, sites, distances }
}

fn invent_place(stop: Stop, meander: F64, edit rng: random.Rng) -> Place {
  latitude = F64(70 - 20 * stop.band + rng.between(-2, 2))
  offshore = F64(stop.coast * rng.between(13, 17)) / latitude.to_radians().cos()
  Place { latitude, longitude: mid_ocean(meander, latitude) + offshore }
}

// No flock can go around a summer home, so the homes warm only gently.
fn invent_warming(stop: Stop, edit rng: random.Rng) -> Warming {
  Warming {
    rate: rng.between(1, 4),
    spell_rate: if stop.is_home() { rng.between(3, 8) } else { rng.between(3, 36) },
    spell_start: u8(max(rng.between(-6, 22), 0)),
  }
}

fn mid_ocean(meander: F64, latitude: F64) -> F64 { meander * (2.4 * latitude).to_radians().sin() }

pub fn Atlas.place(self, stop: Stop) -> Place { @sites[Int(stop)].place }

// Whether a place is on land. The continents keep clear of the flyways, and affect nothing.
pub fn Atlas.is_land(self, place: Place) -> Bool {
  across =
    (place.longitude - mid_ocean(@meander, place.latitude)) * place.latitude.to_radians().cos()
  at = shading.vec2(F32(across / 16.0 + F64(@seed % 997)), F32(place.latitude / 16.0))
  roughness = F64(shading.noise(at) + 0.5 * shading.noise(at.scale(2.3))) / 1.5
  across.abs() > 23.0
    and across.abs() < 110.0 * roughness + 8.0
    and across.abs() > 52.0 - 44.0 * roughness
}

pub fn Atlas.distance(self, from: Stop, to: Stop) -> Distance { @distances[Int(from)][Int(to)] }

// When the bloom that feeds this heading's flocks peaks, in tenths of a day from New Year. In year
// 0 that's the day they're due, or at a home the middle of their stay. After long enough it falls
// in the year before, and is negative.
pub fn Atlas.peak_tenths(self, stop: Stop, heading: Heading, year: Size) -> Int {
  first_peak = heading.due_day(stop) + if stop.is_home() { days_to_midsummer } else { 0 }
  first_peak * 10 - @sites[Int(stop)].warming.advance(year)
}

// The day nearest to that peak, which is the date that the charts show.
pub fn Atlas.peak_day(self, stop: Stop, heading: Heading, year: Size) -> Int {
  claim -5 <= @peak_tenths(stop, heading, year) - 10 * result < 5

  (@peak_tenths(stop, heading, year) + 5).floor_div(10)
}

pub proof fn blooms_peak_earlier_each_year(
  atlas: Atlas,
  stop: Stop,
  heading: Heading,
  year: Size,
  next: Size,
) {
  require next == year + 1
  claim atlas.peak_tenths(stop, heading, next) < atlas.peak_tenths(stop, heading, year)
}

// A peak can move by less than a day in a year, so its date may stay the same for a while.
pub proof fn peak_dates_only_get_earlier(
  atlas: Atlas,
  stop: Stop,
  heading: Heading,
  year: Size,
  later: Size,
) {
  require year < later
  claim atlas.peak_day(stop, heading, later) <= atlas.peak_day(stop, heading, year)
  claim if later >= year + 10 {
    atlas.peak_day(stop, heading, later) < atlas.peak_day(stop, heading, year)
  }
}
