import ./calendar { year_days }
import ./route { sight }

// This keeps its own diary of where each flock has been, and reads the page as a player would.
test "a flock that's shown flying from memory is bound for a stop that it has been to or inherited" {
  var world = World(each(1, 2)), known = Set<(Int, Stop, Heading)>(), unseen_flights = 0
  for at, flock in world.flocks {
    for heading in Heading.all {
      for stop in Stop.all {
        if flock.remembered_catch(stop, heading) is not none { known.add((at, stop, heading)) }
      }
    }
  }

  for _ in 0..6 * year_days {
    world.live_day()
    for at, flock in world.flocks {
      match flock.activity {
        :resting(stay) => known.add((at, stay.stop, stay.heading))
        :flying(leg) => {
          to = leg.prospect.stop
          if world.atlas.distance(leg.from, to) <= sight {
            expect doing(flock).contains("{to.title}, in sight")
          } else {
            expect doing(flock).contains("{to.title}, from memory")
            expect known.has((at, to, leg.heading))
            unseen_flights += 1
          }
        }
      }
    }
  }

  expect unseen_flights > 0
}

test "the page gives the days that a flock really leaves its homes" {
  var world = World(1)
  var dates = List.filled(flock_count, List<Text>())
  for _ in 0..year_days {
    before = copy world
    world.live_day()
    for at, flock in world.flocks {
      if flock.activity is :flying(leg)
          and leg.from.is_home()
          and before.flocks[at].activity is :resting(_) {
        dates[at].push(calendar.day_text(before.date.day))
      }
    }
  }

  for at, left in dates {
    expect describe(world, at)[0][1].text
      .contains("the south on {left[0]}, and the north on {left[1]}.")
  }
}
