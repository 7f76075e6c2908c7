// The latest journey through a stop, which the chart's figures and the lines on a stop both go by.
import ./atlas { Heading, Stop }
import ./survey { Passage }
import ./world { World }

// One year's journey on one heading, as it passed one stop.
pub data Journey {
  year: Int,
  // The day that the birds were due there, and the day that their bloom peaked.
  due_day: Int,
  peak_day: Int,
  // This is none if no bird landed.
  passage: Passage?,
}

pub fn latest_journey(world: World, stop: Stop, heading: Heading) -> Journey {
  year = world.survey.latest_year(stop, heading, world.date)
  Journey {
    year,
    due_day: heading.due_day(stop),
    peak_day: world.atlas.peak_day(stop, heading, year),
    passage: world.survey.passage(stop, heading, year),
  }
}

// Nothing calls this. It's here for its claim, that the date shown for a peak never moves later
// from one day to the next. It can't be a `proof fn`, since it has to live the day.
pub fn peak_never_moves_later(edit world: World, stop: Stop, heading: Heading) -> Bool {
  claim result

  shown = latest_journey(world, stop, heading).peak_day
  world.live_day()
  latest_journey(world, stop, heading).peak_day <= shown
}
