// The rules of a flock's day, as its claims and the world's state them. Each compares the flock
// before the day with the flock after it.
part of flock

// The rules that the world claims of each of its flocks. One that has died out never changes.
pub spec fn keeps_rules(before: Flock, after: Flock, date: Date) -> Bool {
  opaque
  if before.birds == 0 { return after == before }
  remembers_only_visits(before, after, date) and gains_only_by_feeding(before, after, date.day)
}

pub spec fn Flock.rests_at(self, stop: Stop) -> Bool {
  @birds > 0 and @activity is :resting(stay) and stay.stop == stop
}

// A flock gains a memory only of the stop that it leaves, for the season that it landed in. It
// loses one only at New Year, after staying away for more than four years.
spec fn remembers_only_visits(before: Flock, after: Flock, date: Date) -> Bool {
  every heading: Heading {
    every stop: Stop {
      was = before.memories[Int(heading)][Int(stop)]
      now = after.memories[Int(heading)][Int(stop)]
      is_leaving = before.activity is :resting(stay)
        and stay.stop == stop
        and stay.heading == heading
        and after.activity is :flying(_)
      if is_leaving {
        now is some(visit) and visit.year == date.year
      } else if date.day == 0 and was is some(visit) and date.year - visit.year > 4 {
        now is none
      } else {
        now == was
      }
    }
  }
}

// All that a flock used in a day at a stop: its upkeep, its gain in fat and its chicks' meals.
pub spec fn food_used(before: Flock, after: Flock, stop: Stop) -> Int {
  if not before.rests_at(stop) { return 0 }
  before.birds * (upkeep + after.fat - before.fat + max(after.brood_food - before.brood_food, 0))
}

// The same, except that birds with no fat left may have gone without their upkeep.
pub spec fn least_eaten(before: Flock, after: Flock, stop: Stop) -> Int {
  is_starving = after.fat == 0 and after.brood_food <= before.brood_food
  if is_starving { 0 } else { food_used(before, after, stop) }
}

// Flying burns fat. Chicks are fed only at Aurora Cape in June and July, and their food counts for
// one brood only.
spec fn gains_only_by_feeding(before: Flock, after: Flock, day: Day) -> Bool {
  is_fed = if day == 210 {
    after.brood_food == 0
  } else if before.rests_at(:aurora) and 150 <= day < 210 {
    before.brood_food <= after.brood_food <= before.brood_food + chick_meal
  } else {
    after.brood_food == before.brood_food
  }

  is_fed and (before.activity is :resting(_) or after.fat == max(before.fat - flight_burn, 0))
}

// The most chicks that can fledge on a day. Each needs all 60 days' meals from five birds.
pub spec fn Flock.chicks_fed(self, day: Day) -> Int {
  if day == 210 { @birds * @brood_food / (5 * 60 * chick_meal) } else { 0 }
}
