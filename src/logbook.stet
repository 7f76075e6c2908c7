// What happened at each stop in each calendar year, from which the yearly report is drawn.
import ./atlas { Stop, stop_count }
import ./census { Losses }
import ./flock { Activity, is_good_fishing }
import ./survey { Landing }

// Birds are late if they land this many days after their journey's peak, or more.
pub const late_days = 10

// One stop's year, with both directions together.
pub data Entry {
  landed: Size = 0,
  late: Size = 0,
  hungry: Size = 0,
  starved: Size = 0,
  // The birds that were lost on crossings from here, by the stop that they were bound for.
  lost_bound_for: [Size; stop_count] = [0; stop_count],
  was_reserve: Bool = false,
}

pub fn Entry.at_sea(self) -> Int { @lost_bound_for.sum() }

pub data Crossing { to: Stop, lost: Size }

// The crossings from this stop that lost birds, worst first, with ties in the stops' order.
pub fn Entry.crossings(self) -> List<Crossing> {
  Stop.all
    .map(to => Crossing { to, lost: @lost_bound_for[Int(to)] })
    .filter(crossing => crossing.lost > 0)
    .sorted_by(crossing => (-crossing.lost, Int(crossing.to)))
}

pub data Report { entries: [Entry; stop_count] = [Entry {}; stop_count] }

pub fn Report.entry(self, stop: Stop) -> read Entry { @entries[Int(stop)] }

pub type Logbook {
  // The report of each finished year, from year 0.
  pub readonly reports: List<Report> = [],
  // It has no landings until the year ends, since a stay can turn hungry at any time.
  this_year: Report = Report {},
}

pub fn Logbook.new() -> Logbook { Logbook {} }

// Call this on each day that's lived with a reserve at the stop.
pub fn Logbook.record_reserve(edit self, stop: Stop) {
  @this_year.entries[Int(stop)].was_reserve = true
}

// Records a flock's losses on one day, given what it was doing as the day began and as it ended. On
// the day that it lands, it can lose birds both at sea and at the stop.
pub fn Logbook.record_losses(edit self, began: Activity, ended: Activity, losses: Losses) {
  if began is :flying(leg) {
    @this_year.entries[Int(leg.from)].lost_bound_for[Int(leg.prospect.stop)] += losses.exhausted
  }

  if ended is :resting(stay) { @this_year.entries[Int(stay.stop)].starved += losses.starved }
}

// `landings` are all of this year's, with their stays up to New Year.
pub fn Logbook.close_year(edit self, landings: [Landing]) {
  for landing in landings {
    edit entry = @this_year.entries[Int(landing.stop)]
    entry.landed += landing.birds
    if landing.days_late >= late_days { entry.late += landing.birds }
    if not is_good_fishing(landing.haul.catch_rate()) { entry.hungry += landing.birds }
  }

  @reports.push(replace(edit @this_year, Report {}))
}
