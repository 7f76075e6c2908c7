const globe = Atlas(1)

fn flock_at(stop: Stop, heading: Heading, fat: Fat) -> Flock {
  Flock {
    birds: 1000,
    fat,
    lag: 0,
    activity: :resting(Stay { stop, heading }),
    memories: [[none; stop_count]; 2],
  }
}

// Lives these days in the prevailing wind, with this much food at every stop each morning, and
// returns the sum of their reports.
fn Flock.live(edit self, first: Day, last: Day, stock: Size, year: Size = 0) -> DayReport {
  var rng = random.new(1), total = DayReport { chicks: 0, losses: Losses {} }
  wind = Wind(random.new(1))
  for day in first..=last {
    var shoals = [Shoal(stock); stop_count]
    catches = [shoals[0].catch_rate(); stop_count]
    around = Surroundings { date: Date { year, day }, atlas: globe, wind, catches }
    report = @live_day(around, edit shoals, edit rng)
    total.chicks += report.chicks
    total.losses = total.losses.plus(report.losses)
  }

  total
}

const plenty = 10_000_000

test "a flock leaves home on its own day of the calendar, however good or poor the fishing" {
  lag = each(-6, 0, 6)
  stock = each(900_000, plenty)
  var flock = Flock { ..flock_at(:nether, :south, max_fat), lag }
  _ = flock.live(30, 59 + lag, stock)
  expect flock.activity is :resting(Stay { reason: :summering, .. })
  _ = flock.live(60 + lag, 60 + lag, stock)
  expect flock.activity is :flying(Leg { heading: :north, .. })
}

test "a well fed flock sees two summers, raises chicks and loses birds only to age" {
  var flock = flock_at(:nether, :south, max_fat)
  outward = flock.live(0, 149, plenty)
  expect flock.activity is :resting(Stay { stop: :aurora, .. })
  rest = flock.live(150, 359, plenty)
  expect flock.activity is :resting(Stay { stop: :nether, .. })
  expect 183 <= rest.chicks <= 193
  expect outward.losses.total() == outward.losses.aged and rest.losses.total() == rest.losses.aged
}

test "a flock that reaches the colony late raises fewer chicks" {
  var punctual = flock_at(:aurora, :north, max_fat), late = flock_at(:aurora, :north, max_fat)
  expect punctual.live(150, 210, plenty).chicks == punctual.birds * 20 / 120
  expect late.live(180, 210, plenty).chicks == late.birds * 10 / 110
}

test "a day's catch is shared exactly among upkeep, fat and the chicks" {
  fat = each(100, parent_fat - 100, parent_fat, max_fat)
  stock = each(100_000, 1_000_000, plenty)
  var flock = flock_at(:aurora, :north, fat), rng = random.new(1)
  var shoals = [Shoal(stock); stop_count]
  wind = Wind(random.new(1))
  around = Surroundings {
    date: Date { year: 0, day: 170 },
    atlas: globe,
    wind,
    catches: [0; stop_count],
  }

  _ = flock.live_day(around, edit shoals, edit rng)
  eaten = stock - shoals[Int(Stop.aurora)].stock
  expect flock.fat == max(fat + eaten / 1000 - upkeep - flock.brood_food, 0)
  expect eaten > 0 and shoals[1..].all(shoal => shoal.stock == stock)
}

test "a thin flock at a bare colony raises no chicks" {
  var flock = flock_at(:aurora, :north, parent_fat)
  expect flock.live(150, 210, 0).chicks == 0 and flock.birds > 0
}

test "a flock with too little fat to go on stays and starves" {
  var flock = flock_at(:jade, :north, 900)
  expect flock.live(80, 100, 0).losses.starved > 200
  expect flock.activity is :resting(Stay { stop: :jade, reason: :nothing_in_reach, .. })
}

test "birds at a stop begin to starve once they have under 10 g of fat" {
  fat = each(0, 999, 1000, 1001)
  var flock = Flock { ..flock_at(:nether, :south, fat + upkeep), birds: 100_000 }
  starved = flock.live(10, 10, 0).losses.starved
  expect flock.fat == fat and (starved > 0) == (fat < 1000)
}

test "about a tenth of the birds die of age in a year's worth of days" {
  var flock = Flock { ..flock_at(:nether, :south, max_fat), birds: 100_000 }
  for _ in 0..6 { _ = flock.live(0, 59, 100 * plenty) }
  expect 89_000 <= flock.birds <= 91_000
}

test "a flock that runs out of fat over the sea loses birds" {
  prospect = Prospect { stop: :jade, is_seen: false, catch_rate: 500, cost: 0 }
  var flock = Flock {
    ..flock_at(:nether, :north, 2 * flight_burn),
    activity: :flying(Leg { from: :nether, heading: :north, prospect }),
  }

  expect flock.live(60, 61, plenty).losses.exhausted == 0
  expect flock.live(62, 62, plenty).losses.exhausted == 70
}

test "a flock that's still on its way north turns south by the calendar" {
  var flock = flock_at(:glass, :north, max_fat)
  _ = flock.live(225, 225, 0)
  expect flock.activity is :flying(Leg { heading: :south, .. })
}

test "a flock remembers a stop for that season only, and forgets it after staying away" {
  var flock = flock_at(:jade, :north, max_fat)
  _ = flock.live(100, 100, 2_400_000)
  expect flock.remembered_catch(:jade, :north) == 350
    and flock.remembered_catch(:jade, :south) is none
  _ = flock.live(0, 0, plenty, year: 4)
  expect flock.remembered_catch(:jade, :north) == 350
  _ = flock.live(0, 0, plenty, year: 5)
  expect flock.remembered_catch(:jade, :north) is none
}

test "a flock remembers a stay's average fishing, and weighs it equally with all its earlier stays" {
  earlier = each(100, 700)
  var flock = flock_at(:nether, :south, max_fat)
  flock.memories[Int(Heading.south)][Int(Stop.nether)] = Recollection {
    catch_rate: earlier,
    year: 0,
  }

  _ = flock.live(59, 59, 2_400_000)  // The catch is 350.
  _ = flock.live(60, 60, 0)
  expect flock.remembered_catch(:nether, :south) == (earlier + 175) / 2
}

test "a flock remembers just the stops that it has left, on the headings that it landed on" {
  var flock = flock_at(:nether, :south, max_fat), left = Set<(Stop, Heading)>()
  for day in 0..360 {
    before = flock.activity
    _ = flock.live(day, day, plenty)
    if before is :resting(stay) and flock.activity is :flying(_) {
      left.add((stay.stop, stay.heading))
    }

    for stop in Stop.all {
      for heading in Heading.all {
        expect (flock.remembered_catch(stop, heading) is not none) == left.has((stop, heading))
      }
    }
  }

  expect left.size >= 4
}

test "a flock weighs each stop in sight by today's fishing, and any other by its own memory" (
  here: Stop,
  catches: [Catch; stop_count],
  remembered: [Catch?; stop_count],
) {
  var flock = flock_at(here, :north, max_fat)
  for at, catch_rate in remembered {
    flock.memories[Int(Heading.north)][at] =
      catch_rate.map(rate => Recollection { catch_rate: rate, year: 0 })
  }

  wind = Wind(random.new(1))
  around = Surroundings { date: Date { year: 0, day: 100 }, atlas: globe, wind, catches }
  for stop in Stop.all {
    is_in_sight = globe.distance(here, stop) <= sight
    expect flock.outlook(here, around).prospect(globe, stop)?.catch_rate
      == if is_in_sight { some(catches[Int(stop)]) } else { remembered[Int(stop)] }
  }
}

test "a new flock knows the way home, and about half of the other stops" {
  var rng = random.new(1)
  flocks = List.filled_by(200, _ => Flock(300, 0, edit rng))
  heading = each(Heading.all)
  for stop in Stop.all {
    knowing = flocks.count(flock => flock.remembered_catch(stop, heading) is not none)
    if stop.is_home() {
      expect knowing == if stop == heading.goal { 200 } else { 0 }
    } else {
      expect 70 <= knowing <= 130
    }
  }
}

test "fat, the wind and the date decide whether a flock lingers" {
  ready = Outlook {
    here: :jade,
    heading: :north,
    fat: max_fat,
    memory: [none; stop_count],
    tailwind: 0,
    catches: [500; stop_count],
  }

  next = Prospect { stop: :halcyon, is_seen: true, catch_rate: 500, cost: 1900 }
  expect reason_to_linger(ready, next, 6) is none
  expect reason_to_linger(ready, next, 0) == :ahead_of_calendar
  expect reason_to_linger(Outlook { ..ready, fat: 4000 }, next, 6) == :fattening
  expect reason_to_linger(Outlook { ..ready, fat: 4000 }, next, 20) is none
  expect reason_to_linger(Outlook { ..ready, fat: 2000 }, next, 20) == :fattening
  expect reason_to_linger(Outlook { ..ready, tailwind: -10 }, next, 6) == :awaiting_wind
  expect reason_to_linger(Outlook { ..ready, tailwind: -10 }, next, 20) is none
  expect reason_to_linger(Outlook { ..ready, fat: 2000, catches: [100; stop_count] }, next, 0)
    is none
}

test "a flock that waits for fat is full, gaining or trying in vain, and waits just the same" {
  (fat, has_gained, reason): (Fat, Bool, Reason) = each(
    (max_fat, true, :full_but_wary),
    (max_fat, false, :full_but_wary),
    (max_fat - 1, true, :fattening),
    (max_fat - 1, false, :failing_to_fatten),
  )
  outlook = Outlook {
    here: :jade,
    heading: :north,
    fat,
    memory: [none; stop_count],
    tailwind: 0,
    catches: [500; stop_count],
  }

  far = Prospect { stop: :drift, is_seen: false, catch_rate: 500, cost: 4940 }
  expect reason_to_linger(outlook, far, 29) == :fattening
  expect reason_to_linger(outlook, far, 30) is none

  stay = Stay { stop: :jade, heading: :north, reason: :fattening }
  var flock = Flock { ..flock_at(:jade, :north, fat), activity: :resting(stay) }
  flock.note_how_fattening_went(had: if has_gained { fat - 1 } else { fat })
  expect flock.activity == :resting(Stay { ..stay, reason })
}

// Northbound, no stop has a worse prevailing wind than Lantern Rock.
test "a flock never runs out of fat over the sea if the wind is no worse than it expected" (
  fat: Fat,
  remembered: Stop,
) {
  var flock = flock_at(:lantern, :north, fat)
  flock.memories[Int(Heading.north)][Int(remembered)] = Recollection { catch_rate: 700, year: 0 }
  expect flock.live(70, 70, 0).losses.exhausted == 0
  for day in 71..100 {
    if flock.activity is :flying(_) { expect flock.live(day, day, 0).losses.exhausted == 0 }
  }

  expect flock.activity is :resting(stay) and (fat < 2500 or stay.stop != :lantern)
}
