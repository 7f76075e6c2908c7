const globe = Atlas(1)

// A fat flock in the far south on a calm day, which remembers nothing.
fn setting_out() -> Outlook {
  Outlook {
    here: :nether,
    heading: :north,
    fat: max_fat,
    memory: [none; stop_count],
    tailwind: 0,
    catches: [200; stop_count],
  }
}

test "of the stops in sight, a flock takes the one with better fishing" {
  var outlook = setting_out()
  rich = each(Stop.lantern, Stop.mist)
  outlook.catches[Int(rich)] = 600
  expect outlook.choose(globe)?.stop == rich
}

test "a stop out of sight is chosen by memory, and not by what's there today" {
  var outlook = setting_out()
  outlook.catches[Int(Stop.jade)] = 700
  expect outlook.choose(globe)?.stop != :jade

  outlook.catches[Int(Stop.jade)] = 0
  outlook.memory[Int(Stop.jade)] = 600
  expect outlook.choose(globe)?.stop == :jade
}

test "the fishing at stops out of sight never changes a flock's choice" (
  outlook: Outlook,
  others: [Catch; stop_count],
) {
  fat = each(outlook.fat, max_fat)
  var changed = Outlook { ..outlook, fat }
  for stop in Stop.all {
    if globe.distance(outlook.here, stop) > sight { changed.catches[Int(stop)] = others[Int(stop)] }
  }

  expect changed.choose(globe) == Outlook { ..outlook, fat }.choose(globe)
}

test "on every globe, a flock sees the next stop along its coast, and none beyond that band" (
  seed: u32,
) {
  atlas = Atlas(seed)
  for from in Stop.all {
    for to in Stop.all {
      bands = (from.band - to.band).abs()
      if bands == 1 and from.coast == to.coast { expect atlas.distance(from, to) <= sight }
      if bands > 1 { expect atlas.distance(from, to) > sight }
    }
  }
}

test "a headwind or a lack of fat puts a good stop out of reach" {
  var outlook = setting_out()
  outlook.memory[Int(Stop.jade)] = 700
  expect Outlook { ..outlook, tailwind: -18 }.choose(globe)?.stop is some(:lantern | :mist)
  expect Outlook { ..outlook, fat: 3000 }.choose(globe)?.stop is some(:lantern | :mist)
  expect Outlook { ..outlook, fat: 1000 }.choose(globe) is none
}

test "a flock doesn't turn back, or go on from its goal" {
  expect Outlook { ..setting_out(), heading: :south, memory: [700; stop_count] }.choose(globe)
    is none
}

test "on every globe, a fat flock with no memory finds a way on, unless a full gale meets a long hop" (
  seed: u32,
) {
  atlas = Atlas(seed)
  for heading in Heading.all {
    for here in Stop.all {
      strong = Outlook { ..setting_out(), here, heading, tailwind: -19 }
      expect (strong.choose(atlas) is none) == (here == heading.goal)

      // A full load lasts 15 days, and against a gale each day gains 2.2 degrees.
      has_short_hop =
        Stop.all.any(to => heading.bands_gained(here, to) > 0 and atlas.distance(here, to) <= 330)
      expect (Outlook { ..strong, tailwind: -20 }.choose(atlas) is not none) == has_short_hop
    }
  }
}

test "a fat flock waits for a gale to ease before the long hop between Glass and Indigo" {
  (seed, here, heading) =
    each((1424, Stop.glass, Heading.south), (3626431928, Stop.indigo, Heading.north))
  atlas = Atlas(u32(seed))
  outlook = Outlook { ..setting_out(), here, heading, tailwind: -20 }
  expect outlook.choose(atlas) is none
  expect Outlook { ..outlook, tailwind: -19 }.choose(atlas)?.stop is some(:glass | :indigo)
}

expect flight_cost(84, 0) == 760 and flight_cost(85, 0) == 1140 and flight_cost(85, 1) == 760
