// The state of the interface, and what the player can do to it. It knows nothing of the screen.
import ./atlas { Stop }
import ./world { World }

// At each pace, so many days pass on each beat of a timer.
pub table Pace | beat: Duration | days: Int {
  slow         | 200ms          | 1
  steady       | 80ms           | 1
  fast         | 50ms           | 2
  racing       | 50ms           | 6
}

// What the lines below a page describe. The arrows choose among stops or flocks.
pub type Subject = stop | flock | year

pub table Page | title: Str | subject: Subject {
  globe        | "Globe"    | :stop
  chart        | "Chart"    | :stop
  trend        | "Trend"    | :stop
  flocks       | "Flocks"   | :flock
  census       | "Census"   | :year
}

pub data App {
  world: World,
  // The same globe under the same weather, where nothing is ever protected.
  unprotected: World,
  page: Page = :globe,
  stop: Stop = :aurora,
  flock: Size = 0,
  pace: Pace = :steady,
  is_running: Bool = false,
  // Why the last key did nothing, or empty.
  notice: Text = "",
}

pub fn App.new(seed: u32) -> App {
  world = World(seed)
  App { world, unprotected: world }
}

pub fn App.change_pace(edit self, steps: Int) {
  if Pace.all.get(Int(@pace) + steps) is some(pace) { @pace = pace }
}

pub fn App.turn_page(edit self, steps: Int) {
  @page = Page.all[(Int(@page) + steps).floor_mod(Page.all.size)]
}

pub fn App.move_selection(edit self, steps: Int) {
  match @page.subject {
    :stop => @stop = Stop.all[(Int(@stop) + steps).floor_mod(Stop.all.size)]
    :flock => @flock = (@flock + steps).floor_mod(@world.flocks.size)
    :year => {}
  }
}

pub fn App.toggle_reserve(edit self) {
  if @page.subject is not :stop {
    @notice = "Choose a stop on page 1, 2 or 3 to protect it."
    return
  }

  @world.toggle_reserve(@stop) catch refusal {
    @notice = match refusal {
      :none_left => "All three reserves are in use. Lift one first."
      :fixed_until_new_year => "The reserve at {@stop.title} stays until New Year."
    }
  }
}

fn App.live_day(edit self) {
  @world.live_day()
  @unprotected.live_day()
}

pub fn App.beat(edit self) {
  for _ in 0..@pace.days { @live_day() }
}

pub fn App.skip_to_new_year(edit self) {
  @is_running = false
  loop {
    @live_day()
    if @world.date.day == 0 { return }
  }
}
