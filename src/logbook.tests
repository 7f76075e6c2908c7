import ./calendar { year_days }
import ./flock { hungry_fat }
import ./route { flight_burn }
import ./testing/diary { Diary, Visit }
import ./testing/worlds { after_years, live_days, with_reserves }
import ./world { World }

fn figures(entry: Entry) -> List<Int> {
  [entry.landed, entry.late, entry.hungry, entry.starved, entry.at_sea()]
}

test "birds that land in January count in that year, and are late for the peak of the year before" {
  report = after_years(19, 21).logbook.reports[19]
  expect figures(report.entry(:mist)) == [536, 536, 529, 0, 0]
}

test "birds that land ten days after the peak are late, and those nine days after it aren't" {
  world = after_years(3, 21)
  landings = world.survey.landings.filter(landing => landing.stop == :ember)
  expect landings.filter(landing => landing.days_late == 9).sum(landing => landing.birds) == 341
  expect figures(world.logbook.reports[3].entry(:ember))[..2] == [4014, 333]
}

fn is_late(visit: Visit, world: World) -> Bool {
  is_past_new_year = visit.heading is :south and visit.landed.day < 180
  (year, day) = if is_past_new_year {
    (visit.landed.year - 1, visit.landed.day + 360)
  } else {
    (visit.landed.year, visit.landed.day)
  }

  day - world.atlas.peak_day(visit.stop, visit.heading, year) >= 10
}

fn birds_in(visits: [Visit]) -> Int { visits.sum(visit => visit.days[0].0) }

test "each year's landed, late and hungry birds agree with a diary, and stay as they were at New Year" (
  seed: u32,
  protected: [Stop; 3],
) {
  set_time_limit(120s)
  var diary = Diary(seed, protected), reports = copy diary.world.logbook.reports
  for year in 1..=30 {
    diary.live(year_days)
    reports.push(diary.world.logbook.reports[year])
    for stop in Stop.all {
      visits = diary.visits.filter(visit => visit.stop == stop and visit.landed.year == year)
      entry = reports[year].entry(stop)
      expect entry.landed == birds_in(visits)
      expect entry.late == birds_in(visits.filter(visit => is_late(visit, diary.world)))
      expect entry.hungry == birds_in(visits.filter(visit => visit.fare() is not :good))
    }
  }

  expect diary.world.logbook.reports == reports
}

// Lives a year, and charges each stop and crossing with all the deaths in flocks that were short of
// fat there. Some of those are of old age, which can't be told apart from outside.
fn watch_deaths(edit world: World) -> Report {
  var most = Report {}
  for _ in 0..year_days {
    before = copy world.flocks
    chicks = world.ledger.chicks
    world.live_day()
    fledged = max(world.ledger.chicks - chicks, 0)
    for at, flock in world.flocks {
      deaths = before[at].birds + fledged - flock.birds
      if flock.activity is :resting(stay) and flock.fat < hungry_fat {
        most.entries[Int(stay.stop)].starved += deaths
      }

      if before[at].activity is :flying(leg) and before[at].fat < flight_burn {
        most.entries[Int(leg.from)].lost_bound_for[Int(leg.prospect.stop)] += deaths
      }
    }
  }

  most
}

test "each year's deaths add up to the census's, and are put only where and when birds died" (
  seed: u32,
  protected: [Stop; 3],
) {
  set_time_limit(120s)
  var world = with_reserves(seed, protected)
  for year in 1..=30 {
    most = watch_deaths(edit world)
    (report, losses) = (world.logbook.reports[year], world.ledger.years[year].losses)
    expect report.entries.sum(entry => entry.starved) == losses.starved
    expect report.entries.sum(entry => entry.at_sea()) == losses.exhausted
    for at, entry in report.entries {
      expect entry.starved <= most.entries[at].starved
      for to, lost in entry.lost_bound_for { expect lost <= most.entries[at].lost_bound_for[to] }
    }
  }
}

fn reserves_of(report: Report) -> List<Stop> {
  Stop.all.filter(stop => report.entry(stop).was_reserve)
}

test "a year's reserves are the stops that were protected on any day that was lived in it" {
  var world = with_reserves(1, [:cold, :cold, :drift, :ember])
  live_days(edit world, year_days - 1)
  world.toggle_reserve(:fathom)
  world.live_day()

  // One is lifted before a day of year 2 is lived, and one after a day.
  world.toggle_reserve(:drift)
  world.live_day()
  world.toggle_reserve(:ember)
  live_days(edit world, 2 * year_days - 1)
  expect world.logbook.reports.map(report => reserves_of(report))
    == [[], [:drift, :ember, :fathom], [:ember, :fathom], [:fathom]]
}
