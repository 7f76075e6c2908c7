import ./atlas { per_stop }
import ./flock { Stay }
import ./food { bloom_growth }
import ./testing/worlds { after_years, with_reserves }
import ./world { World }

test "the survey agrees with a diary of every landing" {
  var world = after_years(11, each(1, 5)), diary = List<Landing>()
  for _ in 0..year_days {
    before = copy world
    world.live_day()
    for at, flock in world.flocks {
      if before.flocks[at].activity is :flying(leg)
          and flock.activity is :resting(_)
          and flock.birds > 0 {
        diary.push(Landing {
          date: before.date,
          stop: leg.prospect.stop,
          heading: leg.heading,
          birds: flock.birds,
          days_late: 0,
          flock: at,
          haul: Haul {},
        })
      }
    }
  }

  // The chart's tests check each haul, and the logbook's which landings were late.
  recorded =
    world.survey.landings.map(landing => Landing { ..landing, days_late: 0, haul: Haul {} })
  expect diary.size > 50 and recorded == diary
  for stop in Stop.all {
    landed = diary.filter(landing => landing.stop == stop and landing.heading is :north)
    passage = world.survey.passage(stop, :north, 12) else {
      expect landed.is_empty()
      continue
    }

    birds = landed.sum(landing => landing.birds)
    mean_day = F64(landed.sum(landing => landing.birds * landing.date.day)) / F64(birds)
    expect passage.birds == birds
    expect (F64(passage.days_late + world.atlas.peak_day(stop, :north, 12)) - mean_day).abs() <= 0.5
  }
}

// The fishing at a stop before any bird has fed, on the day that's about to be lived.
fn morning_catch(world: World, stop: Stop) -> Catch {
  var shoal = copy world.shoals[Int(stop)]
  shoal.pass_day(bloom_growth(world.atlas, stop, world.date), world.reserves.covers(stop))
  shoal.catch_rate()
}

test "the survey has each stop's fishing on each morning of the last twelve months" {
  var world = with_reserves(1, [:jade])
  var diary: [[Catch; year_days]; stop_count] = [[0; year_days]; stop_count]
  for _ in 0..year_days + 100 {
    for stop in Stop.all {
      diary[Int(stop)][world.date.day] = morning_catch(world, stop)
    }

    world.live_day()
  }

  expect world.survey.fishing == diary
}

test "a passage's fishing is the average over every day that each bird stayed" {
  var world = World(1), bird_days = Map<Stop, Int>(), caught = Map<Stop, Int>()
  for _ in 0..year_days {
    catches = Stop.all.map(stop => morning_catch(world, stop))
    world.live_day()
    for flock in world.flocks {
      :resting(Stay { stop, heading: :north, .. }) = flock.activity else continue
      bird_days.get_or_insert(stop, 0) += flock.birds
      caught.get_or_insert(stop, 0) += flock.birds * catches[Int(stop)]
    }
  }

  expect bird_days.size > 1
  for stop, days in bird_days {
    expect world.survey.passage(stop, :north, 1)?.catch_rate
      == caught.get(stop).map(total => total / days)
  }
}

// Few real stays run from one journey's dates into the next's, so this survey keeps another
// calendar.
test "a passage's fishing is that of its own landings, whatever dates their stays run over" (
  seed: u32,
) {
  set_time_limit(120s)
  var world = World(seed), survey = Survey(), date = Date { year: 0, day: each(0, 90, 180, 270) }
  var landings = Map<(Date, Size), Landing>()
  while date.year < 5 {
    catches = per_stop(stop => morning_catch(world, stop))
    world.live_day()
    survey.observe(world.atlas, date, world.flocks, catches)
    for landing in survey.landings { landings[(landing.date, landing.flock)] = landing }
    date = date.next()
  }

  for heading in Heading.all {
    start = 2 * year_days + if heading is :south { 180 } else { 0 }
    for stop in Stop.all {
      hauls = landings.values()
        .filter(landing => landing.stop == stop and landing.heading == heading)
        .filter(
          landing => 0 <= landing.date.year * year_days + landing.date.day - start < year_days
        )
        .map(landing => landing.haul)
      average = if hauls.is_empty() {
        none
      } else {
        some(hauls.sum(haul => haul.caught) / hauls.sum(haul => haul.bird_days))
      }

      expect survey.passage(stop, heading, 2)?.catch_rate == average
    }
  }
}

test "birds that land more than half a year after a bloom count as late, and not as early" {
  var world = World(1), survey = Survey()
  while not world.flocks.any(
    flock => flock.activity
      is :resting(Stay { stop: :halcyon, heading: :south, reason: :just_landed, .. })
  ) {
    world.live_day()
  }

  survey.observe(world.atlas, Date { year: 2, day: 120 }, world.flocks, [0; stop_count])
  expect survey.passage(:halcyon, :south, 1)?.days_late
    == 480 - world.atlas.peak_day(:halcyon, :south, 1)
}

expect journey_year(Date { year: 3, day: 20 }, :south, 0) == 2
expect journey_year(Date { year: 3, day: 300 }, :south, 0) == 3
expect journey_year(Date { year: 3, day: 70 }, :north, 0) == 3
expect journey_year(Date { year: 0, day: 20 }, :south, 0) is none
expect journey_year(Date { year: 3, day: 200 }, :south, 20) == 3
expect journey_year(Date { year: 3, day: 200 }, :south, 21) == 2
expect journey_year(Date { year: 3, day: 5 }, :north, 6) == 2
