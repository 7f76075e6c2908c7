import ./testing/screen { text_of }
import ./testing/worlds { after_years, drifted_world }

pub fn journey_line(world: World, stop: Stop, heading: Heading) -> Text {
  text_of(describe_journey(world, stop, heading))
}

test "a stop's description says whether the birds landed before its peak or after it" {
  world = drifted_world()
  var sides = Set<Text>()
  for stop in Stop.all {
    passage = latest_journey(world, stop, :north).passage else continue
    if passage.days_late.abs() < 2 { continue }
    side = if passage.days_late > 0 { "after" } else { "before" }
    sides.add(side)
    gap = "landed {passage.days_late.abs()} days {side} it in year 12"
    expect journey_line(world, stop, :north).contains(gap)
  }

  expect sides.size == 2
}

test "the shift that's promised for next year is how far each of the stop's blooms then moves" {
  world = after_years(each(0, 12), 1)
  year = world.date.year
  for stop in Stop.all {
    for heading in Heading.all {
      tenths = world.atlas.peak_tenths(stop, heading, year)
        - world.atlas.peak_tenths(stop, heading, year + 1)
      days = (F64(tenths) / 10.0).to_fixed(1)
      expect text_of(describe(world, stop)[0]).ends_with("it blooms {days} days earlier.")
    }
  }
}
