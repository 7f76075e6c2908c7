// What the wardens write down at each stop, from which the charts are drawn.
import ./atlas { Atlas, Heading, Stop, stop_count }
import ./calendar { Date, year_days }
import ./fare { Fare }
import ./flock { Flock }
import ./food { Catch }

// The fishing that some birds met, summed over every day that each of them stayed.
pub type Haul { bird_days: Size = 0, caught: Size = 0 }

fn Haul.add_day(edit self, birds: Size, catch_rate: Catch) {
  @bird_days += birds
  @caught += birds * catch_rate
}

pub fn Haul.catch_rate(self) -> Catch { @caught / @bird_days }

pub data Landing {
  date: Date,
  stop: Stop,
  heading: Heading,
  birds: Size,
  // How long after the peak of its own journey's bloom it came.
  days_late: Int,
  // A position among the world's flocks.
  flock: Size,
  // This covers its stay so far.
  haul: Haul,
}

pub fn Landing.fare(self) -> Fare { Fare(@haul.catch_rate()) }

// Sums over the birds that called at one stop on one journey.
data Tally { birds: Size = 0, days_late: Int = 0, haul: Haul = Haul {} }

// One journey at one stop: how many birds landed, how long after the bloom's peak on average, and
// how good the fishing was while they stayed.
pub data Passage { birds: Size, days_late: Int, catch_rate: Catch }

pub fn Passage.fare(self) -> Fare { Fare(@catch_rate) }

pub type Survey {
  // The last twelve months' landings, and the fishing at each stop on each of those days.
  pub readonly landings: List<Landing> = [],
  pub readonly fishing: [[Catch; year_days]; stop_count] = [[0; year_days]; stop_count],
  // By year, heading and stop.
  tallies: List<[[Tally; stop_count]; 2]> = [],
}

pub fn Survey.new() -> Survey { Survey {} }

// Call this at the end of every day, from the first.
pub fn Survey.observe(
  edit self,
  atlas: Atlas,
  date: Date,
  flocks: [Flock],
  catches: [Catch; stop_count],
) {
  // Birds that have landed on a journey stay in its records.
  claim every stop: Stop {
    every heading: Heading {
      if (old self).has_landings(stop, heading, date.year) {
        @has_landings(stop, heading, date.year)
      }
    }
  }

  @tallies.grow_to(date.year + 1, [[Tally {}; stop_count]; 2])

  // The landings are in order of time, so those of a year ago today come first.
  while @landings.first()?.date.day == date.day { _ = @landings.remove(0) }

  for at, catch_rate in catches { @fishing[at][date.day] = catch_rate }

  for at, flock in flocks {
    :resting(stay) = flock.activity else continue
    if flock.birds == 0 { continue }

    // The first southern summer belongs to a journey from before the records.
    year = journey_year(date, stay.heading, stay.days) else continue
    edit tally = @tallies[year][Int(stay.heading)][Int(stay.stop)]
    if stay.reason is :just_landed {
      tally.birds += flock.birds
      day = (date.year - year) * year_days + date.day
      days_late = day - atlas.peak_day(stay.stop, stay.heading, year)
      tally.days_late += flock.birds * days_late
      @landings.push(Landing {
        date,
        stop: stay.stop,
        heading: stay.heading,
        birds: flock.birds,
        days_late,
        flock: at,
        haul: Haul {},
      })
    }

    catch_rate = catches[Int(stay.stop)]
    tally.haul.add_day(flock.birds, catch_rate)

    // A flock's latest landing began this stay, unless the stay has outlasted the twelve months.
    if edit @landings.last_where(landing => landing.flock == at) is some(landing) {
      landing.haul.add_day(flock.birds, catch_rate)
    }
  }
}

// A whole stay counts with the journey that it began in, however long the flock is stranded. The
// southern summer runs past New Year, and counts with the journey that led to it.
fn journey_year(today: Date, heading: Heading, days_stayed: Size) -> Size? {
  first_day = if heading is :south { year_days / 2 } else { 0 }
  Size.of(today.year + (today.day - days_stayed - first_day).floor_div(year_days))
}

fn Survey.has_landings(self, stop: Stop, heading: Heading, year: Size) -> Bool {
  year < @tallies.size and @tallies[year][Int(heading)][Int(stop)].birds > 0
}

// Returns none if no bird landed.
pub fn Survey.passage(self, stop: Stop, heading: Heading, year: Int) -> Passage? {
  tally = (try @tallies.get(year))[Int(heading)][Int(stop)]
  if tally.birds == 0 { return none }
  Passage {
    birds: tally.birds,
    days_late: (2 * tally.days_late + tally.birds).floor_div(2 * tally.birds),
    catch_rate: tally.haul.catch_rate(),
  }
}

// Birds are overdue at a stop this many days after their timetable would bring them. At Nether Ice
// that's past New Year, when the journey becomes the latest anyway, as last year's.
const overdue_days = 60

// The year of the latest journey. That's last year until this year's birds land, or are overdue.
// The pages get it from `latest_journey`, along with that year's peak and passage.
pub fn Survey.latest_year(self, stop: Stop, heading: Heading, today: Date) -> Int {
  is_overdue = today.day >= heading.due_day(stop) + overdue_days
  if @has_landings(stop, heading, today.year) or is_overdue { today.year } else { today.year - 1 }
}
