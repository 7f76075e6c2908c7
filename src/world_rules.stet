// The terms that the world's claims use.
part of world

pub spec fn World.differs_only_in_reserves(self, other: World) -> Bool {
  identical(self, World { ..other, reserves: @reserves })
}

// What a stop will hold when the birds begin to feed on the day that's about to be lived.
spec fn World.morning_stock(self, stop: Stop) -> Int {
  @shoals[Int(stop)].stock_by_morning(bloom_growth(@atlas, stop, @date), @reserves.covers(stop))
}

spec fn World.is_morning_fishing(self, catches: [Catch; stop_count]) -> Bool {
  every stop: Stop {
    Size.of(@morning_stock(stop)) is some(stock) and catches[Int(stop)] == Shoal(stock).catch_rate()
  }
}

// Whether `taken` is just the food that the first `count` flocks used at a stop.
spec fn feeds(taken: Int, stop: Stop, before: [Flock], after: [Flock], count: Int) -> Bool {
  0 <= count <= min(before.size, after.size)
    and range_list(0, count).sum(at => least_eaten(before[at], after[at], stop))
      <= taken
      <= range_list(0, count).sum(at => food_used(before[at], after[at], stop))
}

proof fn feeds_one_more(
  stop: Stop,
  before: [Flock],
  was: [Flock],
  now: [Flock],
  at: Int,
  taken: Int,
  more: Int,
) {
  require 0 <= at < before.size, was.size == before.size, now.size == before.size
  require every earlier in 0..at { now[earlier] == was[earlier] }
  require feeds(taken, stop, before, was, at)
  require least_eaten(before[at], now[at], stop) <= more <= food_used(before[at], now[at], stop)
  claim feeds(taken + more, stop, before, now, at + 1)

  done = range_list(0, at)
  sum_same(
    done,
    i => least_eaten(before[i], was[i], stop),
    i => least_eaten(before[i], now[i], stop),
  )
  sum_same(done, i => food_used(before[i], was[i], stop), i => food_used(before[i], now[i], stop))
}
