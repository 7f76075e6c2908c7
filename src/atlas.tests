expect Stop.all.size == stop_count
expect Heading.north.bands_gained(:nether, :jade) == 2
expect Heading.south.bands_gained(:nether, :jade) == -2
expect Heading.north.calls_at(:aurora) and not Heading.north.calls_at(:nether)
expect Heading.north.due_day(:lantern) == 66 and Heading.south.due_day(:nether) == 303

test "distances are arcs of the globe" {
  equator = Place { latitude: 0.0, longitude: 0.0 }
  expect equator.distance_to(Place { latitude: 90.0, longitude: 40.0 }) == 900
  expect equator.distance_to(Place { latitude: 0.0, longitude: -25.0 }) == 250
}

test "a bloom moves fastest during its warm spell" {
  warming = Warming { rate: 5, spell_rate: 20, spell_start: 4 }
  expect [0, 4, 5, 14, 15].map(year => warming.advance(year)) == [0, 20, 45, 270, 275]
}

test "on every globe, blooms move 0.1 to 0.4 days a year, and up to 3.6 more for ten years" (
  seed: u32,
) {
  atlas = Atlas(seed)
  for stop in Stop.all {
    shifts = List.filled_by(
      50,
      year => atlas.peak_tenths(stop, :north, year) - atlas.peak_tenths(stop, :north, year + 1),
    )
    usual = shifts[49]
    spell = shifts.filter(shift => shift != usual)
    most_added = if stop is :aurora | :nether { 8 } else { 36 }
    expect 1 <= usual <= 4
    expect spell.size == 10 and spell.all(shift => usual < shift <= usual + most_added)
  }
}

test "every globe's stops lie apart, in bands from north to south" (seed: u32) {
  atlas = Atlas(seed)
  for from in Stop.all {
    for to in Stop.all {
      expect atlas.distance(from, to) == atlas.distance(to, from)
      expect if from == to { atlas.distance(from, to) == 0 } else { atlas.distance(from, to) > 150 }
      if from.band < to.band { expect atlas.place(from).latitude > atlas.place(to).latitude }
    }
  }
}

test "a seed always makes the same globe, and another seed a different one" {
  expect Atlas(7) == Atlas(7) and Atlas(7).distances != Atlas(8).distances
}

test "every stop is at sea" (seed: u32) {
  atlas = Atlas(seed)
  expect Stop.all.all(stop => not atlas.is_land(atlas.place(stop)))
}
