// The rule of thumb for where the reserves should go. README.md says how well it does.
import ./atlas { Stop }
import ./caution
import ./logbook { Report }
import ./reserves { max_reserves }

// The stops with the most late birds, then the most landed, then the first in order.
pub fn choose(report: Report) -> List<Stop> {
  // No star goes where a reserve tends to be wasted, or where no bird landed.
  claim every stop in result { may_be_starred(report, stop) }

  // There are three, on different stops, unless fewer stops may have one.
  claim result.size <= 3 and every at, stop in result { not result[..at].has(stop) }
  claim every stop: Stop {
    if may_be_starred(report, stop) and not result.has(stop) {
      result.size == 3 and every starred in result { outranks(report, starred, stop) }
    }
  }

  // The best comes first, so it's the first to get a reserve if there are too few.
  claim every later in 0..result.size {
    every earlier in 0..later { outranks(report, result[earlier], result[later]) }
  }

  var ranked = Stop.all.filter(stop => report.entry(stop).landed > 0 and not caution.applies(stop))
  ranked.sort_by(stop => (-report.entry(stop).late, -report.entry(stop).landed, Int(stop)))
  prove every at, stop in ranked { not ranked[..at].has(stop) }
  prove every later in 0..ranked.size {
    every earlier in 0..later { outranks(report, ranked[earlier], ranked[later]) }
  }

  ranked.truncate(max_reserves)
  ranked
}

spec fn may_be_starred(report: Report, stop: Stop) -> Bool {
  stop is not (:aurora | :bramble | :lantern | :nether) and report.entries[Int(stop)].landed > 0
}

spec fn outranks(report: Report, stop: Stop, other: Stop) -> Bool {
  (ours, theirs) = (report.entries[Int(stop)], report.entries[Int(other)])
  if ours.late != theirs.late { return ours.late > theirs.late }
  if ours.landed != theirs.landed { return ours.landed > theirs.landed }
  Int(stop) < Int(other)
}
