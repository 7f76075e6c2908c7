// What happened at each stop in each calendar year, from which the yearly report is drawn.
import ./atlas { Stop, stop_count }
import ./census { Losses }
import ./flock { Activity }
import ./survey { Landing }

// Birds are late if they land this many days after their journey's peak, or more.
pub const late_days = 10

// One stop's year, with both directions together.
pub data Entry {
  landed: Size = 0,
  late: Size = 0,
  hungry: Size = 0,
  starved: Size = 0,
  // The birds that were lost on crossings from here, by the stop that they were bound for.
  lost_bound_for: [Size; stop_count] = [0; stop_count],
  was_reserve: Bool = false,
}

pub fn Entry.at_sea(self) -> Int { @lost_bound_for.sum() }

pub data Crossing { to: Stop, lost: Size }

// The crossings from this stop that lost birds, worst first, with ties in the stops' order.
pub fn Entry.crossings(self) -> List<Crossing> {
  // They add up to the stop's figure, which is also what it adds to the year's losses at sea.
  claim result.sum(crossing => crossing.lost) == @at_sea() and @at_sea() == @lost_bound_for.sum()

  Stop.all
    .map(to => Crossing { to, lost: @lost_bound_for[Int(to)] })
    .filter(crossing => crossing.lost > 0)
    .sorted_by(crossing => (-crossing.lost, Int(crossing.to)))
}

pub data Report { entries: [Entry; stop_count] = [Entry {}; stop_count] }

pub fn Report.entry(self, stop: Stop) -> read Entry { @entries[Int(stop)] }

// Whether the deaths at all the stops add up to these losses, each to its own kind.
pub spec fn Report.accounts_for(self, losses: Losses) -> Bool {
  @starved() == losses.starved and @at_sea() == losses.exhausted
}

spec fn Report.starved(self) -> Int { @entries.sum(entry => entry.starved) }

spec fn Report.at_sea(self) -> Int { @entries.sum(entry => entry.lost_bound_for.sum()) }

pub type Logbook {
  // The report of each finished year, from year 0.
  pub readonly reports: List<Report> = [],
  // It has no landings until the year ends, since a stay can turn hungry at any time.
  pub readonly this_year: Report = Report {},
}
  // A finished year's report is never changed.
  claim every method { (old @reports).is_prefix_of(@reports) }

pub fn Logbook.new() -> Logbook {
  claim result.reports.is_empty() and result.this_year.accounts_for(Losses {})

  Logbook {}
}

// Call this on each day that's lived with a reserve at the stop.
pub fn Logbook.record_reserve(edit self, stop: Stop) {
  claim @reports == old @reports
  claim @this_year.starved() == (old @this_year).starved()
  claim @this_year.at_sea() == (old @this_year).at_sea()

  @this_year.entries[Int(stop)].was_reserve = true
}

// Records a flock's losses on one day, given what it was doing as the day began and as it ended. On
// the day that it lands, it can lose birds both at sea and at the stop.
pub fn Logbook.record_losses(edit self, began: Activity, ended: Activity, losses: Losses) {
  proved require losses.exhausted == 0 or began is :flying(_)
  proved require losses.starved == 0 or ended is :resting(_)
  claim @reports == old @reports
  claim @this_year.starved() == (old @this_year).starved() + losses.starved
  claim @this_year.at_sea() == (old @this_year).at_sea() + losses.exhausted

  if began is :flying(leg) {
    @this_year.entries[Int(leg.from)].lost_bound_for[Int(leg.prospect.stop)] += losses.exhausted
  }

  if ended is :resting(stay) { @this_year.entries[Int(stay.stop)].starved += losses.starved }
}

// `landings` are all of this year's, with their stays up to New Year.
pub fn Logbook.close_year(edit self, landings: [Landing]) {
  claim @reports.size == old @reports.size + 1
  claim @reports[old @reports.size].starved() == (old @this_year).starved()
  claim @reports[old @reports.size].at_sea() == (old @this_year).at_sea()
  claim @this_year.accounts_for(Losses {})

  for landing in landings {
    edit entry = @this_year.entries[Int(landing.stop)]
    entry.landed += landing.birds
    if landing.days_late >= late_days { entry.late += landing.birds }
    if landing.fare().is_hungry { entry.hungry += landing.birds }
  }

  @reports.push(replace(edit @this_year, Report {}))
}
