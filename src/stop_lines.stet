// The lines on the chosen stop. Pages 1 to 3 show them all, and page 6 the one on its protection.
import extra/tui { Run }
import ./atlas { Heading, Stop }
import ./calendar { day_text }
import ./ink
import ./journey { Journey, latest_journey }
import ./world { World }

// Up to three lines on one stop: its protection, and its latest journey each way.
pub fn describe(world: World, stop: Stop) -> List<List<Run>> {
  var lines: List<List<Run>> = [describe_protection(world, stop)]
  for heading in Heading.all {
    if heading.calls_at(stop) { lines.push(describe_journey(world, stop, heading)) }
  }

  lines
}

pub fn describe_protection(world: World, stop: Stop) -> List<Run> {
  protection = match world.reserves.standing(stop) {
    none => "open to the fleets"
    some(:new) => "a new reserve"
    some(:fixed) => "a reserve until New Year"
    some(:movable) => "a reserve, free to move"
  }

  year = world.date.year
  shift =
    world.atlas.peak_tenths(stop, :north, year) - world.atlas.peak_tenths(stop, :north, year + 1)
  [
    ink.run(stop.title, if world.reserves.covers(stop) { ink.gold } else { ink.white }),
    ink.run(
      ": {protection}. Next year it blooms {shift / 10}.{shift % 10} days earlier.",
      ink.gray,
    ),
  ]
}

fn describe_journey(world: World, stop: Stop, heading: Heading) -> List<Run> {
  Journey { year, peak_day, passage, .. } = latest_journey(world, stop, heading)
  opening = ink.run("{ink.arrow(heading)} Peak {day_text(peak_day)}. ", ink.gray)
  came = passage
    else return [opening, ink.run("No {heading.name}bound birds came in year {year}.", ink.gray)]

  fare = came.fare()
  gap = came.days_late.abs().with_noun("day", "days")
  side = if came.days_late < 0 { "before" } else { "after" }
  [
    opening,
    ink.run("{came.birds.with_commas()} landed {gap} {side} it in year {year}: ", ink.gray),
    ink.run("{fare.name} fishing.", ink.fare_color(fare)),
  ]
}
