// The whole simulation, a day at a time.
import random
import ./atlas { Atlas, Heading, Stop, per_stop, stop_count }
import ./calendar { Date, year_days }
import ./census { Ledger }
import ./flock { Flock, Surroundings, food_used, keeps_rules, least_eaten }
import ./food { Catch, Shoal, bloom_growth }
import ./logbook { Logbook }
import ./reserves { Reserves }
import ./survey { Survey }
import ./wind { Wind }

part world_rules

pub const flock_count = 12

pub type World {
  pub readonly atlas: Atlas,
  // The day that's about to be lived.
  pub readonly date: Date,
  pub readonly wind: Wind,
  pub readonly shoals: [Shoal; stop_count],
  pub readonly reserves: Reserves,
  // A flock that dies out stays in the list, with no birds.
  pub readonly flocks: List<Flock>,
  pub readonly ledger: Ledger,
  pub readonly survey: Survey,
  pub readonly logbook: Logbook,
  rng: random.Rng,
}
  // The ledger accounts for every bird in the flocks, on every day.
  claim @flocks.sum(flock => flock.birds) == @ledger.balance()
  // Every finished year has its census.
  claim @ledger.years.size == @date.year
  // It has its report too, whose deaths add up to the census's losses to hunger and at sea.
  claim @logbook.reports.size == @date.year
  claim every year in 0..@date.year {
    @logbook.reports[year].accounts_for(@ledger.years[year].losses)
  }
  claim @logbook.this_year.accounts_for(@ledger.losses)
  // Nothing lifts or frees a fixed reserve before New Year.
  claim every method {
    every stop: Stop {
      if (old @reserves).standing(stop) == :fixed and @date.year == old @date.year {
        @reserves.standing(stop) == :fixed
      }
    }
  }
  // Only a day's passing changes anything but the reserves, so its claims cover all that happens.
  claim every method except [live_day] {
    identical(self, World { ..old self, reserves: @reserves })
  }

// Returns the world as year 1 begins. Year 0 has been lived with no reserves, so that the player
// has a year's records to go on. Now and then a run of headwinds ruins that year, and the player
// shouldn't inherit a disaster, so it's lived again with other flocks and other weather.
pub fn World.new(seed: u32) -> World {
  var attempt = 0
  loop {
    world = live_year_zero(seed, attempt)
    if world.birds() >= world.ledger.founders { return world }
    attempt += 1
  }
}

// The seed's stream 0 makes the atlas, and each attempt takes the next two.
fn live_year_zero(seed: u32, attempt: Size) -> World {
  var rng = random.stream(seed, 2 * attempt + 2)
  flocks =
    List.filled_by(flock_count, at => Flock(rng.between(240, 360), at - flock_count / 2, edit rng))
  var world = World {
    atlas: Atlas(seed),
    date: Date { year: 0, day: 0 },
    wind: Wind(random.stream(seed, 2 * attempt + 1)),
    shoals: [Shoal(); stop_count],
    reserves: Reserves(),
    ledger: Ledger(flocks.sum(flock => flock.birds)),
    survey: Survey(),
    logbook: Logbook(),
    flocks,
    rng,
  }

  for _ in 0..year_days { world.live_day() }
  world
}

pub fn World.birds(self) -> Size { @flocks.sum(flock => flock.birds) }

pub fn World.toggle_reserve(edit self, stop: Stop) {
  // It changes this stop's protection unless it's refused, and never another's.
  claim (@reserves.covers(stop) != (old @reserves).covers(stop)) == succeeds
  claim every other: Stop {
    if other != stop { @reserves.standing(other) == (old @reserves).standing(other) }
  }

  // It's refused only for a fixed reserve, or for want of a spare one.
  claim fails == match (old @reserves).standing(stop) {
    none => (old @reserves).spare() == 0
    some(standing) => standing == :fixed
  }

  @reserves.toggle(stop)
}

pub fn World.move_reserves(edit self, stops: [Stop]) {
  claim @reserves.is_moved_from(old @reserves, stops)
  claim if (old @reserves).is_settled_on(stops) { identical(self, old self) }

  @reserves.move_to(stops)
}

pub fn World.live_day(edit self) {
  claim @date.year * 360 + @date.day == old @date.year * 360 + old @date.day + 1
  claim identical(@atlas, old @atlas)
  claim @reserves.follows(old @reserves, @date.day == 0)
  claim @flocks.size == old @flocks.size
  claim every at, flock in @flocks {
    keeps_rules((old @flocks)[at], flock, old @date, @atlas, @wind)
  }

  // All the flocks at a stop live on the food that it held that morning, and it keeps the rest.
  claim every stop: Stop {
    taken = (old self).morning_stock(stop) - @shoals[Int(stop)].stock
    feeds(taken, stop, old @flocks, @flocks, @flocks.size)
  }

  // The flocks and the wardens are shown the fishing that each stop really has that morning.
  claim before Flock.live_day(_, shown, _, _) { (old self).is_morning_fishing(shown.catches) }
  claim before Survey.observe(_, _, _, _, shown) { (old self).is_morning_fishing(shown) }

  // The ledger gets just what each flock reports, so a chick and a loss can't cancel out.
  claim before Ledger.record(_, chicks, losses) {
    last Flock.live_day returned report and report.chicks == chicks and report.losses == losses
  }

  claim Ledger.record.calls.size == Flock.live_day.calls.size
  claim @ledger.founders == old @ledger.founders and (old @ledger.years).is_prefix_of(@ledger.years)
  claim (old @logbook.reports).is_prefix_of(@logbook.reports)

  // The charts never go back to an earlier journey.
  claim every stop: Stop {
    every heading: Heading {
      @survey.latest_year(stop, heading, @date)
        >= (old @survey).latest_year(stop, heading, old @date)
    }
  }

  @wind.pass_day()
  for stop in Stop.all {
    is_protected = @reserves.covers(stop)
    @shoals[Int(stop)].pass_day(bloom_growth(@atlas, stop, @date), is_protected)
    if is_protected { @logbook.record_reserve(stop) }
  }

  catches = per_stop(stop => @shoals[Int(stop)].catch_rate())
  around = Surroundings { date: @date, atlas: @atlas, wind: @wind, catches }
  spec morning = @shoals
  for at in 0..@flocks.size {
    invariant @flocks.size == old @flocks.size
    invariant every done in 0..at {
      keeps_rules((old @flocks)[done], @flocks[done], @date, @atlas, @wind)
    }

    invariant every later in at..@flocks.size { @flocks[later] == (old @flocks)[later] }
    invariant every stop: Stop {
      feeds(morning[Int(stop)].stock - @shoals[Int(stop)].stock, stop, old @flocks, @flocks, at)
    }

    spec flocks = @flocks
    spec shoals = @shoals
    if @flocks[at].birds > 0 {
      began = @flocks[at].activity
      report = @flocks[at].live_day(around, edit @shoals, edit @rng)
      @ledger.record(report.chicks, report.losses)
      @logbook.record_losses(began, @flocks[at].activity, report.losses)
    }

    prove every stop: Stop {
      feeds(morning[Int(stop)].stock - @shoals[Int(stop)].stock, stop, old @flocks, @flocks, at + 1)
    } by {
      (first, was, now) =
        (morning[Int(stop)].stock, shoals[Int(stop)].stock, @shoals[Int(stop)].stock)
      feeds_one_more(stop, old @flocks, flocks, @flocks, at, first - was, was - now)
    }
  }

  @survey.observe(@atlas, @date, @flocks, catches)
  @date = @date.next()
  @reserves.end_day(@date.day == 0)
  if @date.day == 0 {
    @ledger.close_year(@flocks.sum(flock => flock.birds))
    @logbook.close_year(@survey.landings)
  }
}
