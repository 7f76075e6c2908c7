// What the wardens write down at each stop, from which the charts are drawn.
import ./atlas { Atlas, Heading, Stop, stop_count }
import ./calendar { Date, year_days }
import ./flock { Flock }
import ./food { Catch }

pub data Landing { date: Date, stop: Stop, heading: Heading, birds: Size }

// Sums over the birds that called at one stop on one journey.
data Tally { birds: Size = 0, days_late: Int = 0, bird_days: Size = 0, caught: Size = 0 }

// One journey at one stop: how many birds landed, how long after the bloom's peak on average, and
// how good the fishing was while they stayed.
pub data Passage { year: Size, birds: Size, days_late: Int, catch_rate: Catch }

pub type Survey {
  // The last twelve months' landings, and the fishing at each stop on each of those days.
  pub readonly landings: List<Landing> = [],
  pub readonly fishing: [[Catch; year_days]; stop_count] = [[0; year_days]; stop_count],
  // By year, heading and stop.
  tallies: List<[[Tally; stop_count]; 2]> = [],
}

pub fn Survey.new() -> Survey { Survey {} }

// Call this at the end of every day, from the first.
pub fn Survey.observe(
  edit self,
  atlas: Atlas,
  date: Date,
  flocks: [Flock],
  catches: [Catch; stop_count],
) {
  @tallies.grow_to(date.year + 1, [[Tally {}; stop_count]; 2])
  @landings.retain(landing => landing.date.day != date.day)
  for at, catch_rate in catches { @fishing[at][date.day] = catch_rate }

  for flock in flocks {
    :resting(stay) = flock.activity else continue
    if flock.birds == 0 { continue }

    // The first southern summer belongs to a journey from before the records.
    year = journey_year(date, stay.heading) else continue
    edit tally = @tallies[year][Int(stay.heading)][Int(stay.stop)]
    tally.bird_days += flock.birds
    tally.caught += flock.birds * catches[Int(stay.stop)]
    if stay.reason is :just_landed {
      tally.birds += flock.birds
      day = (date.year - year) * year_days + date.day
      tally.days_late += flock.birds * (day - atlas.peak_day(stay.stop, stay.heading, year))
      @landings.push(Landing { date, stop: stay.stop, heading: stay.heading, birds: flock.birds })
    }
  }
}

// The southern summer runs past New Year, and counts with the journey that led to it.
fn journey_year(date: Date, heading: Heading) -> Size? {
  if heading is :south and date.day < year_days / 2 { Size.of(date.year - 1) } else { date.year }
}

// Returns none if no bird landed.
pub fn Survey.passage(self, stop: Stop, heading: Heading, year: Int) -> Passage? {
  tally = (try @tallies.get(year))[Int(heading)][Int(stop)]
  if tally.birds == 0 { return none }
  Passage {
    year,
    birds: tally.birds,
    days_late: (2 * tally.days_late + tally.birds).floor_div(2 * tally.birds),
    catch_rate: tally.caught / tally.bird_days,
  }
}

// This year's passage, or last year's while the birds may still be on their way.
pub fn Survey.latest(self, stop: Stop, heading: Heading, today: Date) -> Passage? {
  if @passage(stop, heading, today.year) is some(passage) { return passage }
  may_still_come = today.day < heading.due_day(stop) + 60
  if may_still_come { @passage(stop, heading, today.year - 1) } else { none }
}
