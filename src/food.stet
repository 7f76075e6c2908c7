// The food at a stop: how it blooms, dwindles and is eaten.
import ./atlas { Atlas, Heading, Stop }
import ./calendar { Date, Day, tenths_after }

part food_proofs

// Food is measured by the fat that it makes, in hundredths of a gram.
pub type Food = Size

// The most that a bird can catch in a day.
pub const max_catch = 700
pub type Catch = Int where 0 <= it <= max_catch

// What the sea holds between blooms. A small flock just gets by on it.
const lean_stock = 1_000_000

// With this much food about, a bird makes half of its best catch.
const half_catch_stock = 2_400_000

// Each day, these percentages of a bloom's food swim off, and are taken by the fishing fleets.
const dispersal_percent = 3
const fishing_percent = 13

// Each day, a stop that's been eaten bare makes up this percentage of what it lacks.
const recovery_percent = 40

// A bloom lasts for `half_days` on each side of its peak, when it adds `peak_growth` in a day.
data Bloom { half_days: Int, peak_growth: Int }

const passing_bloom = Bloom { half_days: 22, peak_growth: 1_500_000 }
const summer_bloom = Bloom { half_days: 110, peak_growth: 1_800_000 }

fn Bloom.growth(self, tenths_from_peak: Int) -> Food {
  claim if self == passing_bloom or self == summer_bloom { result == curve(self, tenths_from_peak) }

  half = 10 * @half_days
  if tenths_from_peak.abs() >= half { return 0 }
  whole = half * half
  height = whole - tenths_from_peak * tenths_from_peak
  @peak_growth * height / whole * height / whole
}

// The food that a stop's blooms add on one day. It follows the exact peak and not the rounded date,
// or a bloom that moves by less than a day would often not move at all.
pub fn bloom_growth(atlas: Atlas, stop: Stop, date: Date) -> Food {
  claim never panics
  claim result == growth_for(atlas, stop, :north, date) + growth_for(atlas, stop, :south, date)

  bloom = if stop.is_home() { summer_bloom } else { passing_bloom }
  var growth = 0
  for heading in Heading.all {
    if not heading.calls_at(stop) { continue }
    growth += bloom.growth(tenths_after(atlas.peak_tenths(stop, heading, date.year), 10 * date.day))
  }

  growth
}

pub type Shoal { pub readonly stock: Food }

pub fn Shoal.new(stock: Food = lean_stock) -> Shoal { Shoal { stock } }

// What a stop holds a day later, apart from what blooms or is eaten.
fn left_overnight(stock: Food, is_protected: Bool) -> Food {
  if stock < lean_stock { return stock + (lean_stock - stock) * recovery_percent / 100 }
  percent = dispersal_percent + if is_protected { 0 } else { fishing_percent }
  stock - (stock - lean_stock) * percent / 100
}

pub proof fn protection_never_costs_food(stock: Food) {
  claim left_overnight(stock, true) >= left_overnight(stock, false)
}

// So food above the lean stock comes only from a bloom.
pub proof fn food_only_recovers_to_the_lean_stock(stock: Food, is_protected: Bool) {
  claim min(stock, lean_stock) <= left_overnight(stock, is_protected) <= max(stock, lean_stock)
}

pub spec fn Shoal.stock_by_morning(self, growth: Int, is_protected: Bool) -> Int {
  left_overnight(@stock, is_protected) + growth
}

pub fn Shoal.pass_day(edit self, growth: Food, is_protected: Bool) {
  claim @stock == (old self).stock_by_morning(growth, is_protected)

  @stock = left_overnight(@stock, is_protected) + growth
}

// What a bird could catch here today, if it had the stop to itself.
pub fn Shoal.catch_rate(self) -> Catch { max_catch * @stock / (@stock + half_catch_stock) }

// Feeds a flock for a day, and returns what each bird ate.
pub fn Shoal.feed(edit self, birds: Size, appetite: Size) -> Catch {
  require birds > 0
  claim result * birds <= old @stock
  claim @stock == old @stock - result * birds

  // A bird stops short of its appetite only if it can catch no more, or the food has run out.
  claim result <= appetite
  claim result == appetite or result == (old self).catch_rate() or @stock < birds

  ration = min(min(appetite, @catch_rate()), @stock / birds)
  @stock -= ration * birds
  ration
}
