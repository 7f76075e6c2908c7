// The rules of a flock's day, as its claims and the world's state them. Each compares the flock
// before the day with the flock after it.
part of flock

// The rules that the world claims of each of its flocks. One that has died out never changes.
pub spec fn keeps_rules(before: Flock, after: Flock, date: Date, atlas: Atlas, wind: Wind) -> Bool {
  opaque
  if before.birds == 0 { return after == before }
  travels_by_the_rules(before, after, date.day, atlas, wind)
    and remembers_only_visits(before, after, date)
    and gains_only_by_feeding(before, after, date.day)
}

pub spec fn Flock.rests_at(self, stop: Stop) -> Bool {
  @birds > 0 and @activity is :resting(stay) and stay.stop == stop
}

// Whether a stop lies ahead, the flock sees or remembers it, and its fat would last the distance in
// the wind where it is.
spec fn Flock.may_fly(
  self,
  from: Stop,
  to: Stop,
  heading: Heading,
  atlas: Atlas,
  wind: Wind,
) -> Bool {
  distance = atlas.distance(from, to)
  is_ahead = if heading is :north { to.band < from.band } else { to.band > from.band }
  knows = distance <= sight or @memories[Int(heading)][Int(to)] is not none
  is_ahead and knows and @fat / flight_burn * (airspeed + wind.tailwind(from, heading)) >= distance
}

spec fn Flock.would_finish(self, leg: Leg, atlas: Atlas, tailwind: Int) -> Bool {
  0
    < atlas.distance(leg.from, leg.prospect.stop) - leg.flown
    <= @fat / flight_burn * (airspeed + tailwind)
}

// A flock sets off only the way that its calendar says, for a stop that it may fly to, and lands
// there once it has flown the distance. It stays at a home, or for want of a stop in reach, only if
// it may fly to none.
spec fn travels_by_the_rules(
  before: Flock,
  after: Flock,
  day: Day,
  atlas: Atlas,
  wind: Wind,
) -> Bool {
  heading: Heading = if 60 <= day - before.lag < 225 { :north } else { :south }
  after.lag == before.lag and match (before.activity, after.activity) {
    (:resting(stay), :flying(leg)) => leg.from == stay.stop
      and leg.heading == heading
      and leg.flown == 0
      and after.may_fly(stay.stop, leg.prospect.stop, heading, atlas, wind)
      and leg.prospect.is_seen == (atlas.distance(stay.stop, leg.prospect.stop) <= sight)
    (:flying(leg), :flying(rest)) => rest == Leg { ..leg, flown: rest.flown }
      and leg.flown < rest.flown <= furthest_flown(leg, wind)
      and rest.flown < atlas.distance(leg.from, leg.prospect.stop)
    (:flying(leg), :resting(stay)) => stay.stop == leg.prospect.stop
      and stay.heading == leg.heading
      and furthest_flown(leg, wind) >= atlas.distance(leg.from, stay.stop)
    (:resting(earlier), :resting(stay)) => {
      is_stuck = every to in Stop.all { not after.may_fly(stay.stop, to, heading, atlas, wind) }
      may_linger = stay.stop is not (:aurora | :nether) and stay.reason is not :nothing_in_reach
      stay.stop == earlier.stop and stay.heading == earlier.heading and (may_linger or is_stuck)
    }
  }
}

// How far along a leg one more day could take a flock, in the better of the winds at its two ends.
spec fn furthest_flown(leg: Leg, wind: Wind) -> Int {
  leg.flown
    + airspeed
    + max(wind.tailwind(leg.from, leg.heading), wind.tailwind(leg.prospect.stop, leg.heading))
}

// A flock gains a memory only of the stop that it leaves, for the season that it landed in. It
// loses one only at New Year, after staying away for more than four years.
spec fn remembers_only_visits(before: Flock, after: Flock, date: Date) -> Bool {
  every heading: Heading {
    every stop: Stop {
      was = before.memories[Int(heading)][Int(stop)]
      now = after.memories[Int(heading)][Int(stop)]
      is_leaving = before.activity is :resting(stay)
        and stay.stop == stop
        and stay.heading == heading
        and after.activity is :flying(_)
      if is_leaving {
        now is some(visit) and visit.year == date.year
      } else if date.day == 0 and was is some(visit) and date.year - visit.year > 4 {
        now is none
      } else {
        now == was
      }
    }
  }
}

// All that a flock used in a day at a stop: its upkeep, its gain in fat and its chicks' meals.
pub spec fn food_used(before: Flock, after: Flock, stop: Stop) -> Int {
  if not before.rests_at(stop) { return 0 }
  before.birds * (upkeep + after.fat - before.fat + max(after.brood_food - before.brood_food, 0))
}

// The same, except that birds with no fat left may have gone without their upkeep.
pub spec fn least_eaten(before: Flock, after: Flock, stop: Stop) -> Int {
  is_starving = after.fat == 0 and after.brood_food <= before.brood_food
  if is_starving { 0 } else { food_used(before, after, stop) }
}

// Flying burns fat. Chicks are fed only at Aurora Cape in June and July, and their food counts for
// one brood only.
spec fn gains_only_by_feeding(before: Flock, after: Flock, day: Day) -> Bool {
  is_fed = if day == 210 {
    after.brood_food == 0
  } else if before.rests_at(:aurora) and 150 <= day < 210 {
    before.brood_food <= after.brood_food <= before.brood_food + chick_meal
  } else {
    after.brood_food == before.brood_food
  }

  is_fed and (before.activity is :resting(_) or after.fat == max(before.fat - flight_burn, 0))
}

// The most chicks that can fledge on a day. Each needs all 60 days' meals from five birds.
pub spec fn Flock.chicks_fed(self, day: Day) -> Int {
  if day == 210 { @birds * @brood_food / (5 * 60 * chick_meal) } else { 0 }
}
