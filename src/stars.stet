// The rule of thumb for where the reserves should go. README.md says how well it does.
import ./atlas { Stop }
import ./caution
import ./logbook { Report }
import ./reserves { max_reserves }

// The stops with the most late birds, then the most landed, then the first in order.
pub fn choose(report: Report) -> List<Stop> {
  var ranked = Stop.all.filter(stop => report.entry(stop).landed > 0 and not caution.applies(stop))
  ranked.sort_by(stop => (-report.entry(stop).late, -report.entry(stop).landed, Int(stop)))
  ranked.truncate(max_reserves)
  ranked
}
