// That the food follows the peaks in the atlas, and so comes earlier each year.
part of food

// The date that the charts give for a peak is the day on which most food grows at that stop.
pub proof fn food_peaks_on_its_date(
  atlas: Atlas,
  stop: Stop,
  heading: Heading,
  date: Date,
  peak: Date,
) {
  require heading.calls_at(stop), peak.year == date.year
  require peak.day == atlas.peak_day(stop, heading, date.year).floor_mod(360)
  claim bloom_growth(atlas, stop, date) <= bloom_growth(atlas, stop, peak)

  near = from_peak(atlas, stop, heading, peak)
  blooms_never_overlap(atlas, stop, date)
  prove near.abs() <= 5  // The date is within half a day of the exact peak.
  growth_falls_away(stop, near, from_peak(atlas, stop, :north, date))
  growth_falls_away(stop, near, from_peak(atlas, stop, :south, date))
}

// On each of the ten days before next year's peak, more food will grow than on that day this year.
// On each of the ten after this year's, less will.
pub proof fn food_comes_earlier_each_year(
  atlas: Atlas,
  stop: Stop,
  heading: Heading,
  this_year: Date,
  next_year: Date,
  days: Int,
) {
  require heading.calls_at(stop), 1 <= days <= 10
  require next_year.year == this_year.year + 1, next_year.day == this_year.day
  claim if next_year.day == (atlas.peak_day(stop, heading, next_year.year) - days).floor_mod(360) {
    bloom_growth(atlas, stop, next_year) > bloom_growth(atlas, stop, this_year)
  }

  claim if this_year.day == (atlas.peak_day(stop, heading, this_year.year) + days).floor_mod(360) {
    bloom_growth(atlas, stop, next_year) < bloom_growth(atlas, stop, this_year)
  }

  shift = atlas.peak_tenths(stop, heading, this_year.year)
    - atlas.peak_tenths(stop, heading, next_year.year)
  prove 1 <= shift <= 100  // The peak moves, but too little to wrap around the year.
  now = from_peak(atlas, stop, heading, this_year)
  next = from_peak(atlas, stop, heading, next_year)
  blooms_never_overlap(atlas, stop, this_year)
  blooms_never_overlap(atlas, stop, next_year)
  growth_falls_away(stop, now, next)
  growth_falls_away(stop, next, now)
  if next_year.day == (atlas.peak_day(stop, heading, next_year.year) - days).floor_mod(360) {
    prove -105 <= next <= -5
    prove now == next - shift  // This year the same day is further from the peak.
  }

  if this_year.day == (atlas.peak_day(stop, heading, this_year.year) + days).floor_mod(360) {
    prove 5 <= now <= 105
    prove next == now + shift
  }
}

// How long after a bloom's peak a date is, in tenths of a day.
spec fn from_peak(atlas: Atlas, stop: Stop, heading: Heading, date: Date) -> Int {
  (10 * date.day - atlas.peak_tenths(stop, heading, date.year) + 1800).floor_mod(3600) - 1800
}

spec fn growth_for(atlas: Atlas, stop: Stop, heading: Heading, date: Date) -> Int {
  if heading.calls_at(stop) { growth_at(stop, from_peak(atlas, stop, heading, date)) } else { 0 }
}

spec fn bloom_at(stop: Stop) -> Bloom {
  if stop.is_home() { summer_bloom } else { passing_bloom }
}

spec fn growth_at(stop: Stop, tenths: Int) -> Int { curve(bloom_at(stop), tenths) }

spec fn curve(bloom: Bloom, tenths: Int) -> Int {
  opaque
  whole = max(height_at(bloom, 0), 1)
  bloom.peak_growth * height_at(bloom, tenths) / whole * height_at(bloom, tenths) / whole
}

spec fn height_at(bloom: Bloom, tenths: Int) -> Int {
  max(100 * bloom.half_days * bloom.half_days - tenths * tenths, 0)
}

// The further from its peak, the less a bloom grows.
proof fn growth_falls_away(stop: Stop, near: Int, far: Int) {
  claim growth_at(stop, far) >= 0
  claim if near.abs() <= far.abs() { growth_at(stop, near) >= growth_at(stop, far) }
  claim if near.abs() < far.abs() and near.abs() <= 105 {
    growth_at(stop, near) > growth_at(stop, far)
  }

  if near.abs() > far.abs() { return }
  bloom = bloom_at(stop)
  (whole, high, low) = (height_at(bloom, 0), height_at(bloom, near), height_at(bloom, far))
  prove near * near <= far * far
  (more, less) = (bloom.peak_growth * high / whole, bloom.peak_growth * low / whole)
  prove less * low <= more * low <= more * high
  if near.abs() < far.abs() and near.abs() <= 105 {
    prove near * near < far * far and near * near <= 105 * 105

    // This close to the peak, the two products differ by `whole` or more, so rounding can't hide
    // it.
    prove low < high and more >= whole
  }
}

// At most one of a stop's two blooms adds food on any day.
proof fn blooms_never_overlap(atlas: Atlas, stop: Stop, date: Date) {
  claim if from_peak(atlas, stop, :north, date).abs() < 220 and Heading.north.calls_at(stop) {
    growth_for(atlas, stop, :south, date) == 0
  }

  claim if from_peak(atlas, stop, :south, date).abs() < 220 and Heading.south.calls_at(stop) {
    growth_for(atlas, stop, :north, date) == 0
  }

  claim growth_for(atlas, stop, :north, date) == 0 or growth_for(atlas, stop, :south, date) == 0
}
