// A model of the survey, which finds each visit by watching the flocks from outside.
import ../atlas { Heading, Stop }
import ../calendar { Date, year_days }
import ../fare { Fare }
import ../food { Catch }
import ../world { World }
import ./worlds { Years, with_reserves }

// One flock's stay at a stop. `days` has its birds and the fishing on each day that it ended there.
pub data Visit { landed: Date, stop: Stop, heading: Heading, days: List<(Int, Catch)> = [] }

pub fn Visit.fare(self) -> Fare {
  caught = @days.sum(((birds, catch_rate)) => birds * catch_rate)
  match caught / @days.sum(((birds, _)) => birds) {
    0..=269 => :poor
    270..=399 => :thin
    else => :good
  }
}

// A world, and every visit since year 1 began, found by watching its flocks.
pub type Diary {
  pub world: World,
  pub visits: List<Visit> = [],
  latest_visits: Map<Int, Int> = Map(),
}

pub fn Diary.new(seed: u32, protected: [Stop]) -> Diary {
  Diary { world: with_reserves(seed, protected) }
}

// A diary that has been kept for a year, so that it knows all that's on the chart, and then for
// `years` more.
pub fn full_diary(seed: u32, protected: [Stop], years: Years) -> Diary {
  var diary = Diary(seed, protected)
  diary.live((1 + Int(years)) * year_days)
  diary
}

pub fn Diary.live(edit self, days: Int) {
  for _ in 0..days {
    date = @world.date
    were_flying = @world.flocks.map(flock => flock.activity is :flying(_))
    @world.live_day()
    for at, flock in @world.flocks {
      :resting(stay) = flock.activity else continue
      if flock.birds == 0 { continue }
      if were_flying[at] {
        @latest_visits[at] = @visits.size
        @visits.push(Visit { landed: date, stop: stay.stop, heading: stay.heading })
      }

      visit = @latest_visits.get(at) else continue
      @visits[visit].days.push((flock.birds, @world.survey.fishing[Int(stay.stop)][date.day]))
    }
  }
}
