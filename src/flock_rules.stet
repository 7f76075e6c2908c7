// The rules of a flock's day, as its claims and the world's state them. Each compares the flock
// before the day with the flock after it.
part of flock

pub spec fn Flock.rests_at(self, stop: Stop) -> Bool {
  @birds > 0 and @activity is :resting(stay) and stay.stop == stop
}

// All that a flock used in a day at a stop: its upkeep, its gain in fat and its chicks' meals.
pub spec fn food_used(before: Flock, after: Flock, stop: Stop) -> Int {
  if not before.rests_at(stop) { return 0 }
  before.birds * (upkeep + after.fat - before.fat + max(after.brood_food - before.brood_food, 0))
}

// The same, except that birds with no fat left may have gone without their upkeep.
pub spec fn least_eaten(before: Flock, after: Flock, stop: Stop) -> Int {
  is_starving = after.fat == 0 and after.brood_food <= before.brood_food
  if is_starving { 0 } else { food_used(before, after, stop) }
}

// Flying burns fat. Chicks are fed only at Aurora Cape in June and July, and their food counts for
// one brood only.
spec fn gains_only_by_feeding(before: Flock, after: Flock, day: Day) -> Bool {
  is_fed = if day == 210 {
    after.brood_food == 0
  } else if before.rests_at(:aurora) and 150 <= day < 210 {
    before.brood_food <= after.brood_food <= before.brood_food + chick_meal
  } else {
    after.brood_food == before.brood_food
  }

  is_fed and (before.activity is :resting(_) or after.fat == max(before.fat - flight_burn, 0))
}

// The most chicks that can fledge on a day. Each needs all 60 days' meals from five birds.
pub spec fn Flock.chicks_fed(self, day: Day) -> Int {
  if day == 210 { @birds * @brood_food / (5 * 60 * chick_meal) } else { 0 }
}
