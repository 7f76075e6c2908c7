// The state of the interface, and what the player can do to it. It knows nothing of the screen.
import ./atlas { Stop }
import ./calendar { Date, term_years }
import ./stars
import ./world { World }

// At each pace, so many days pass on each beat of a timer.
pub table Pace | beat: Duration | days: Int {
  slow         | 200ms          | 1
  steady       | 80ms           | 1
  fast         | 50ms           | 2
  racing       | 50ms           | 6
}

// What ↑ and ↓ choose on a page.
pub type Choice = stop | flock | nothing

pub table Page | title: Str | choice: Choice {
  globe        | "Globe"    | :stop
  chart        | "Chart"    | :stop
  trend        | "Trend"    | :stop
  flocks       | "Flocks"   | :flock
  census       | "Census"   | :nothing
  report       | "Report"   | :stop
}

// The counts of terns on the day that a verdict was given.
pub data Verdict { date: Date, at_start: Size, birds: Size, unprotected_birds: Size }

pub fn Verdict.new(world: World, unprotected: World) -> Verdict {
  Verdict {
    date: world.date,
    at_start: world.ledger.years[0].birds,
    birds: world.birds(),
    unprotected_birds: unprotected.birds(),
  }
}

// A card covers the page, and no days pass while it's up.
pub type Card = help | verdict(Verdict)

pub data App {
  world: World,
  // The same globe under the same weather, where nothing is ever protected.
  unprotected: World,
  card: Card? = :help,
  latest_verdict: Verdict? = none,
  page: Page = :globe,
  // The page that New Year turned away from, until the game runs on or the page is turned again.
  interrupted_page: Page? = none,
  stop: Stop = :aurora,
  flock: Size = 0,
  // How many years before the latest finished one the report is on.
  years_back: Size = 0,
  pace: Pace = :steady,
  is_running: Bool = false,
  // What the last key couldn't do, or empty. It lasts until the next key, New Year or the verdict.
  notice: Text = "",
}

pub fn App.new(seed: u32) -> App {
  world = World(seed)
  App { world, unprotected: world }
}

pub fn App.change_pace(edit self, steps: Int) {
  if Pace.all.get(Int(@pace) + steps) is some(pace) { @pace = pace }
}

pub fn App.turn_to(edit self, page: Page) {
  if page != @page { @interrupted_page = none }
  @page = page
}

pub fn App.turn_page(edit self, steps: Int) {
  @turn_to(Page.all[(Int(@page) + steps).floor_mod(Page.all.size)])
}

pub fn App.move_selection(edit self, steps: Int) {
  match @page.choice {
    :stop => @stop = Stop.all[(Int(@stop) + steps).floor_mod(Stop.all.size)]
    :flock => @flock = (@flock + steps).floor_mod(@world.flocks.size)
    :nothing => {}
  }
}

pub fn App.report_year(self) -> Size { @world.date.year - 1 - @years_back }

pub fn App.change_report_year(edit self, steps: Int) {
  if @page is :report and 0 <= @report_year() + steps < @world.date.year { @years_back -= steps }
}

pub fn App.toggle_reserve(edit self) {
  if @page.choice is not :stop {
    @notice = "Choose a stop on page 1, 2, 3 or 6 to protect it."
    return
  }

  @world.toggle_reserve(@stop) catch refusal {
    @notice = match refusal {
      :none_left => "All three reserves are in use. Lift one first."
      :fixed_until_new_year => fixed_notice([@stop])
    }
  }
}

// Moves the reserves to the stars of the report that's showing.
pub fn App.follow_stars(edit self) {
  // Nothing changes but the reserves and the notice, and on another page not even those.
  claim identical(self, App { ..old self, world: @world, notice: @notice })
  claim @world.differs_only_in_reserves(old @world)
  claim if @page is not :report { identical(self, old self) }

  // A move leaves the reserves settled, so a second one has nothing to do.
  claim if @page is :report {
    shown = stars.choose((old @world).logbook.reports[@world.date.year - 1 - @years_back])
    (shown.is_empty() or @world.reserves.is_moved_from((old @world).reserves, shown))
      and if shown.is_empty() or (old @world).reserves.is_settled_on(shown) {
        identical(@world, old @world)
      }
  }

  if @page is not :report { return }

  starred = stars.choose(@world.logbook.reports[@report_year()])
  if starred.is_empty() {
    @notice = "Year {@report_year()} has no stars."
    return
  }

  @world.move_reserves(starred)
  stayed = Stop.all.filter(stop => @world.reserves.covers(stop) and not starred.has(stop))
  if not stayed.is_empty() { @notice = fixed_notice(stayed) }
}

fn fixed_notice(stops: [Stop]) -> Text {
  require not stops.is_empty()

  last = stops[stops.size - 1].title
  if stops.size == 1 { return "The reserve at {last} stays until New Year." }

  // With "The" in front, three long names would overrun 80 columns.
  others = stops[..stops.size - 1].map(stop => stop.title)
  "Reserves at {others.join(", ")} and {last} stay until New Year."
}

pub fn App.show_verdict(edit self) {
  if @latest_verdict is some(verdict) { @card = :verdict(verdict) }
}

// Brings up the verdict when the term ends, or sooner if the last tern dies.
fn App.live_day(edit self) {
  had_terns = @world.birds() > 0
  @world.live_day()
  @unprotected.live_day()
  if @world.date.day == 0 {
    @notice.clear()
    @years_back = 0
  }

  ends_term = @world.date == Date { year: term_years + 1, day: 0 }
  if had_terns and (ends_term or @world.birds() == 0) {
    @latest_verdict = Verdict(@world, @unprotected)
    @show_verdict()
    @turn_to(:census)
    @is_running = false
    @notice.clear()
  }
}

pub fn App.is_playing(self) -> Bool { @is_running and @card is none }

pub fn App.run_or_pause(edit self) {
  @is_running = not @is_running
  if @interrupted_page.take() is some(page) { @page = page }
}

// Pauses on the report at New Year, unless a verdict has stopped the game.
pub fn App.beat(edit self) {
  for _ in 0..@pace.days {
    if not @is_playing() { return }
    @live_day()
    if @is_playing() and @world.date.day == 0 {
      @is_running = false
      @interrupted_page = @page
      @page = :report
    }
  }
}

pub fn App.skip_to_new_year(edit self) {
  @is_running = false
  year = @world.date.year
  while @world.date.year == year and @card is none { @live_day() }
}

pub fn App.play_again(edit self) { self = App { ..App(@world.atlas.seed), card: none } }
