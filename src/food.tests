test "a flock eats what it wants, what it can catch or what there is, whichever is least" {
  var rich = Shoal(half_catch_stock)
  expect rich.feed(100, 1000) == 350 and rich.stock == half_catch_stock - 35_000
  expect rich.feed(100, 20) == 20 and rich.stock == half_catch_stock - 37_000

  var crowded = Shoal(half_catch_stock)
  expect crowded.feed(1_000_000, 1000) == 2 and crowded.stock == 400_000
  expect crowded.feed(1_000_000, 1000) == 0 and crowded.stock == 400_000
}

// The catch at a stop that no bird visits, so many days after its spring bloom's peak in year 0.
fn catch_after_peak(days: Int, is_protected: Bool) -> Catch {
  atlas = Atlas(1)
  var shoal = Shoal()
  for day in 0..=atlas.peak_day(:jade, :north, 0) + days {
    shoal.pass_day(bloom_growth(atlas, :jade, Date { year: 0, day }), is_protected)
  }

  shoal.catch_rate()
}

test "protection makes a bloom linger for birds that are a month late" {
  expect catch_after_peak(0, false) > 500
  expect catch_after_peak(35, false) < 250 and catch_after_peak(35, true) > 500
}

test "protection can't bring back a bloom that's long over" {
  expect catch_after_peak(170, true) < 250
}

test "a stop that's eaten bare recovers" {
  var shoal = Shoal(0)
  for _ in 0..30 { shoal.pass_day(0, false) }
  expect lean_stock * 95 / 100 < shoal.stock <= lean_stock
}

test "a bloom grows fastest on its peak day, even once that has moved into the year before" {
  atlas = Atlas(1)
  year = each(0, 20, 400)
  peak = atlas.peak_day(:jade, :north, year).floor_mod(360)
  expect bloom_growth(atlas, :jade, Date { year, day: peak }) == passing_bloom.peak_growth
}

// The food once followed the rounded date, and so stood still in about half of the years.
test "the food comes earlier even in a year when its peak keeps its date" {
  atlas = Atlas(1)
  var kept_dates = 0
  for stop in Stop.all {
    heading: Heading = if stop is :nether { :south } else { :north }
    for year in 0..25 {
      peak = atlas.peak_day(stop, heading, year)
      if atlas.peak_day(stop, heading, year + 1) == peak { kept_dates += 1 }
      day = peak - 12
      expect bloom_growth(atlas, stop, Date { year: year + 1, day })
        > bloom_growth(atlas, stop, Date { year, day })
    }
  }

  expect kept_dates > 0
}
