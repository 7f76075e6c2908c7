import ./calendar { term_years, year_days }
import ./logbook { Entry }
import ./testing/worlds { live_days }
import ./world { World }

// Each row has a stop, and how many birds landed there and were late.
fn stars_for(rows: [(Stop, Size, Size)]) -> List<Stop> {
  var report = Report {}
  for (stop, landed, late) in rows { report.entries[Int(stop)] = Entry { landed, late } }
  choose(report)
}

test "the most late birds come first, then the most landed, and then the first in order" {
  expect stars_for([(:cold, 900, 1), (:drift, 5, 2), (:jade, 5, 4), (:mist, 5, 3)])
    == [:jade, :mist, :drift]
  expect stars_for([(:cold, 5, 2), (:drift, 6, 2), (:jade, 8, 2), (:mist, 7, 2)])
    == [:jade, :mist, :drift]
  expect stars_for([(:cold, 5, 0), (:drift, 5, 0), (:jade, 5, 0), (:mist, 5, 0)])
    == [:cold, :drift, :jade]
}

test "a stop with a caution or with no landings gets no star, even if that leaves fewer than three" {
  cautioned = each(Stop.aurora, :bramble, :lantern, :nether)
  expect stars_for([(cautioned, 900, 900), (:mist, 1, 0)]) == [:mist]
  expect stars_for([]) == []
}

// The terns that are left after a term in which the reserves go to the stars each New Year.
fn kept_by_stars(take world: World) -> Size {
  for year in 0..term_years {
    starred = choose(world.logbook.reports[year])
    for stop in Stop.all {
      if world.reserves.covers(stop) { world.toggle_reserve(stop) }
    }

    for stop in starred { world.toggle_reserve(stop) }
    live_days(edit world, year_days)
  }

  world.birds()
}

test "over several globes, following the stars keeps most of the terns" {
  set_time_limit(120s)
  worlds = List.filled_by(16, at => World(u32(at + 1)))
  expect worlds.sum(world => kept_by_stars(world)) > worlds.sum(world => world.birds()) / 2
}
