// A day in the life of a flock: feeding, leaving, flying, breeding and dying.
import random
import ./atlas { Atlas, Distance, Heading, Stop, per_stop, stop_count }
import ./calendar { Date, Day, days_after }
import ./census { Losses }
import ./food { Catch, Shoal }
import ./route { Fat, Memory, Outlook, Prospect, airspeed, flight_burn, max_fat, sight }
import ./wind { Tailwind, Wind }

part flock_rules

// The fat that a day at a stop burns.
pub const upkeep = 150

// Below this much fat, birds begin to starve.
pub const hungry_fat = 1000

// Parents feed their chicks from the first of these days, and the chicks fledge on the second.
pub const hatching_day = 150
pub const fledging_day = 210

// Parents give up to `chick_meal` a day, but keep `parent_fat` for themselves.
const chick_meal = 220
const parent_fat = 3000

// The chicks that a hundred birds raise if no meal is missed.
const best_brood_percent = 20

// A flock forgets a stop when it has stayed away for more years than this.
const memory_years = 4

// A bird's chance of dying today, in 100,000.
type Risk = Int where 0 <= it <= certain
const certain = 100_000

// For a bird that's flying with no fat left.
const exhaustion_risk: Risk = 7000

// For a bird that's at a stop with no fat left. It falls evenly to nothing at `hungry_fat`.
const starvation_risk: Risk = 1500

// For every bird. Over a year, it takes about a tenth of them.
const old_age_risk: Risk = 28

// Why a flock hasn't left its stop.
pub type Reason =
  | just_landed
  | summering
  | full_but_wary
  | fattening
  | failing_to_fatten
  | ahead_of_calendar
  | awaiting_wind
  | nothing_in_reach

// `caught` adds up the catch rate over the `days` of the stay.
pub data Stay {
  stop: Stop,
  heading: Heading,
  reason: Reason = :just_landed,
  days: Size = 0,
  caught: Size = 0,
}

pub data Leg { from: Stop, heading: Heading, prospect: Prospect, flown: Size = 0 }
pub type Activity = resting(Stay) | flying(Leg)

data Recollection { catch_rate: Catch, year: Size }

// How many days after the common calendar a flock's own runs.
pub type Lag = Int where -6 <= it <= 6

pub type Flock {
  pub readonly birds: Size,
  // What each of its birds carries.
  pub readonly fat: Fat,
  pub readonly lag: Lag,
  pub readonly activity: Activity,
  // For each heading, since a stop can be good in one season and bare in the other.
  memories: [[Recollection?; stop_count]; 2],
  // What each bird has given its chicks this summer.
  brood_food: Size = 0,
}

// What a flock lives among on one day. `catches` is the fishing at each stop as the day begins.
pub data Surroundings {
  date: Date,
  atlas: read Atlas,
  wind: read Wind,
  catches: [Catch; stop_count],
}

pub data DayReport { chicks: Size, losses: Losses }

// A flock begins in the far south, and has learned some of the stops from its parents.
pub fn Flock.new(birds: Size, lag: Lag, edit rng: random.Rng) -> Flock {
  claim result.birds == birds and result.brood_food == 0

  memories = [inherited_memory(:north, edit rng), inherited_memory(:south, edit rng)]

  Flock {
    birds,
    fat: max_fat,
    lag,
    activity: :resting(Stay { stop: :nether, heading: :south, reason: :summering }),
    memories,
  }
}

fn inherited_memory(heading: Heading, edit rng: random.Rng) -> [Recollection?; stop_count] {
  per_stop(stop => {
    is_known = heading.calls_at(stop) and (stop.is_home() or rng.chance(0.5))
    if is_known { some(Recollection { catch_rate: 500, year: 0 }) } else { none }
  })
}

// The calendar alone says which way a flock wants to go, so one that's very late turns around
// wherever it is.
pub fn Flock.heading_on(self, day: Day) -> Heading {
  if Heading.north.departure <= day - @lag < Heading.south.departure { :north } else { :south }
}

pub fn Flock.remembered_catch(self, stop: Stop, heading: Heading) -> Catch? {
  @memories[Int(heading)][Int(stop)]?.catch_rate
}

// This is the only way that a flock changes, so its claims cover all that a flock does.
pub fn Flock.live_day(
  edit self,
  around: Surroundings,
  edit shoals: [Shoal; stop_count],
  edit rng: random.Rng,
) -> DayReport {
  require @birds > 0
  claim @birds == old @birds + result.chicks - result.losses.total()
  claim if result.losses.starved > 0 { @activity is :resting(_) and @fat < hungry_fat }
  claim if result.losses.exhausted > 0 { old @activity is :flying(_) and old @fat < flight_burn }

  claim travels_by_the_rules(old self, self, around.date.day, around.atlas, around.wind)
  claim remembers_only_visits(old self, self, around.date)

  // It sets off expecting today's fishing at a stop in sight, and otherwise what it remembers.
  claim if old @activity is :resting(_) and @activity is :flying(leg) {
    to = leg.prospect.stop
    if around.atlas.distance(leg.from, to) <= sight {
      leg.prospect.catch_rate == around.catches[Int(to)]
    } else {
      @remembered_catch(to, leg.heading) == leg.prospect.catch_rate
    }
  }

  // While the wind is no worse than one that its fat would last in, it loses no bird over the sea,
  // and its fat would still last.
  claim every expected: Tailwind {
    if old @activity is :flying(leg)
        and (old self).would_finish(leg, around.atlas, expected)
        and around.wind.tailwind(leg.from, leg.heading) >= expected
        and around.wind.tailwind(leg.prospect.stop, leg.heading) >= expected {
      result.losses.exhausted == 0
        and if @activity is :flying(rest) {
          @would_finish(rest, around.atlas, expected)
        } else {
          true
        }
    }
  }

  // What it's said to be waiting for agrees with what the day did to its fat.
  claim if @activity is :resting(stay) {
    match stay.reason {
      :full_but_wary => @fat == max_fat
      :fattening => old @fat < @fat < max_fat
      :failing_to_fatten => @fat <= old @fat and @fat < max_fat
      else => true
    }
  }

  // It never leaves a home before its day in the calendar.
  claim if @activity is :flying(_) and old @activity is :resting(stay) {
    (stay.stop != :nether or 60 <= around.date.day - @lag < 225)
      and (stay.stop != :aurora or not 60 <= around.date.day - @lag < 225)
  }

  // Each stop loses just the food that the flock used there, so only the one where it rests loses
  // any.
  claim every stop: Stop {
    least_eaten(old self, self, stop)
      <= (old shoals)[Int(stop)].stock - shoals[Int(stop)].stock
      <= food_used(old self, self, stop)
  }

  claim gains_only_by_feeding(old self, self, around.date.day)
  claim result.chicks <= (old self).chicks_fed(around.date.day)

  // It stops eating only when it's full, can catch no more or has emptied the stop.
  claim if old @activity is :resting(stay) and @fat < max_fat {
    (before, after) = ((old shoals)[Int(stay.stop)], shoals[Int(stay.stop)])
    before.stock - after.stock == before.catch_rate() * old @birds or after.stock < old @birds
  }

  if around.date.day == 0 { @forget_old_stops(around.date.year) }
  var exhausted = 0
  match @activity {
    :resting(stay) => {
      had = @fat
      fed = @forage(stay, around.date.day, edit shoals[Int(stay.stop)])
      @stay_or_leave(fed, around)
      @note_how_fattening_went(had)
    }
    :flying(leg) => {
      if @fat < flight_burn { exhausted = @lose(exhaustion_risk, edit rng) }
      @fly(leg, around)
    }
  }

  starved = @lose(@risk_from_hunger(), edit rng)
  aged = @lose(old_age_risk, edit rng)
  chicks = if around.date.day == fledging_day { @fledge() } else { 0 }
  DayReport { chicks, losses: Losses { aged, starved, exhausted } }
}

fn Flock.forget_old_stops(edit self, year: Size) {
  forget_old_visits(edit @memories[Int(Heading.north)], year)
  forget_old_visits(edit @memories[Int(Heading.south)], year)
}

fn forget_old_visits(edit memory: [Recollection?; stop_count], year: Size) {
  claim every at, was in old memory {
    memory[at] == if was is some(visit) and year - visit.year > memory_years { none } else { was }
  }

  for edit recollection in memory {
    if recollection is some(visit) and year - visit.year > memory_years { recollection = none }
  }
}

// Eats for a day, and returns the stay with that day added.
fn Flock.forage(edit self, stay: Stay, day: Day, edit shoal: Shoal) -> Stay {
  require @birds > 0

  is_nesting = stay.stop is :aurora and hatching_day <= day < fledging_day
  wanted_for_chicks = if is_nesting { chick_meal } else { 0 }
  catch_rate = shoal.catch_rate()
  ration = shoal.feed(@birds, max_fat - @fat + upkeep + wanted_for_chicks)
  in_hand = max(@fat + ration - upkeep, 0)
  given = (in_hand - parent_fat).clamp(0, wanted_for_chicks)
  @fat = in_hand - given
  @brood_food += given
  Stay { ..stay, days: stay.days + 1, caught: stay.caught + catch_rate }
}

fn Flock.outlook(self, here: Stop, around: Surroundings) -> Outlook {
  heading = @heading_on(around.date.day)
  var memory: Memory = [none; stop_count]
  for at, recollection in @memories[Int(heading)] { memory[at] = recollection?.catch_rate }
  Outlook {
    here,
    heading,
    fat: @fat,
    memory,
    tailwind: around.wind.tailwind(here, heading),
    catches: around.catches,
  }
}

fn Flock.stay_or_leave(edit self, stay: Stay, around: Surroundings) {
  outlook = @outlook(stay.stop, around)
  prospect = outlook.choose(around.atlas) else {
    reason: Reason = if stay.stop == outlook.heading.goal { :summering } else { :nothing_in_reach }
    @activity = :resting(Stay { ..stay, reason })
    return
  }

  days_since_due = days_after(outlook.heading.due_day(stay.stop), around.date.day - @lag)
  if reason_to_linger(outlook, prospect, days_since_due) is some(reason) {
    @activity = :resting(Stay { ..stay, reason })
    return
  }

  @remember(stay, around.date.year)
  @activity = :flying(Leg { from: stay.stop, heading: outlook.heading, prospect })
}

// Until how many days after it was due at a stop a flock will wait there for each thing. It waits
// longest for the fat to land with a safe margin, since setting off without that can kill it.
const days_for_margin = 30
const days_for_wind = 15
const days_to_fill_up = 12
const days_at_leisure = 5

// A flock that could safely leave stays to feed only where a day adds this much fat.
const worthwhile_gain = 100

// With this much fat, the last few grams aren't worth waiting for.
const nearly_full = max_fat - 500

// This takes about a quarter off a flock's speed, so it's worth waiting out.
const stiff_headwind = 10

// Why a flock that has somewhere to go would stay another day. The later it is, the less will keep
// it, and nothing keeps it at a home once the calendar says to go.
fn reason_to_linger(outlook: Outlook, prospect: Prospect, days_since_due: Int) -> Reason? {
  gain = outlook.catches[Int(outlook.here)] - upkeep
  if outlook.here.is_home() or gain <= 0 { return none }

  lacks_margin = outlook.fat < prospect.cost + route.safe_margin
  if lacks_margin and days_since_due < days_for_margin { return :fattening }

  if gain >= worthwhile_gain {
    if outlook.fat < nearly_full and days_since_due < days_to_fill_up { return :fattening }
    if days_since_due < days_at_leisure { return :ahead_of_calendar }
  }

  if outlook.tailwind <= -stiff_headwind and days_since_due < days_for_wind {
    return :awaiting_wind
  }

  none
}

// This only picks page 4's words, once a flock has chosen to stay and fatten. A flock judges a stop
// by what a bird could catch that morning, but other flocks may eat first, so it can wait and gain
// nothing. `had` is its fat before it fed.
fn Flock.note_how_fattening_went(edit self, had: Fat) {
  if edit @activity is :resting(stay) and stay.reason is :fattening {
    if @fat == max_fat {
      stay.reason = :full_but_wary
    } else if @fat <= had {
      stay.reason = :failing_to_fatten
    }
  }
}

// The latest visit counts for as much as all the earlier ones.
fn Flock.remember(edit self, stay: Stay, year: Size) {
  require stay.days > 0

  found = stay.caught / stay.days
  earlier = @remembered_catch(stay.stop, stay.heading) else found
  @memories[Int(stay.heading)][Int(stay.stop)] = Recollection {
    catch_rate: (earlier + found) / 2,
    year,
  }
}

// The flock meets the wind of the nearer stop, which may not be the one that it expected.
fn Flock.fly(edit self, leg: Leg, around: Surroundings) {
  to = leg.prospect.stop
  distance: Distance = around.atlas.distance(leg.from, to)
  nearer = if 2 * leg.flown < distance { leg.from } else { to }
  flown = leg.flown + airspeed + around.wind.tailwind(nearer, leg.heading)
  @fat = max(@fat - flight_burn, 0)
  @activity = if flown < distance {
    :flying(Leg { ..leg, flown })
  } else {
    :resting(Stay { stop: to, heading: leg.heading })
  }
}

fn Flock.risk_from_hunger(self) -> Risk {
  if @fat >= hungry_fat or @activity is :flying(_) { return 0 }
  starvation_risk * (hungry_fat - @fat) / hungry_fat
}

// Returns how many birds died. A fraction of a bird is rounded up or down by chance.
fn Flock.lose(edit self, risk: Risk, edit rng: random.Rng) -> Size {
  lost = (@birds * risk + rng.below(certain)) / certain
  @birds -= lost
  lost
}

// Adds this summer's chicks to the flock, and returns how many there are.
fn Flock.fledge(edit self) -> Size {
  full_brood_food = chick_meal * (fledging_day - hatching_day)
  chicks = @birds * best_brood_percent * @brood_food / (100 * full_brood_food)
  @birds += chicks
  @brood_food = 0
  chicks
}
