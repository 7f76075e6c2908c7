// Games that are about to reach a day on which they stop by themselves.
import ../app { App }
import ../atlas { Stop }
import ../calendar { Date, term_years, year_days }
import ../world { World, with_one_tern }

// Returns a world whose last tern dies within the term, and the first day without it.
pub fn doomed_world() -> (World, Date) {
  for luck in 0..100 {
    start = with_one_tern(u32(luck))
    var world = copy start
    while world.birds() > 0 and world.date.year <= term_years { world.live_day() }
    if world.date.year <= term_years { return (start, world.date) }
  }

  panic("a lone tern always outlives the term")
}

// What the days can bring with no key being pressed.
pub type Milestone = new_year | end_of_term | last_death

// Returns a game that's running, three days before the milestone. Aurora Cape is chosen, and it and
// two other stops are protected until New Year.
pub fn Milestone.approach(self) -> App {
  (start, due) = match self {
    :new_year => (World(1), Date { year: 2, day: 0 })
    :end_of_term => (World(1), Date { year: term_years + 1, day: 0 })
    :last_death => doomed_world()
  }

  var world = start
  while (due.year - world.date.year) * year_days + due.day - world.date.day > 4 { world.live_day() }
  var app = App { world, unprotected: world, card: none, page: :chart, is_running: true }
  for stop in [Stop.aurora, :drift, :jade] { app.world.toggle_reserve(stop) }
  app.beat()
  app
}
