// The state of the interface, and what the player can do to it. It knows nothing of the screen.
import ./calendar { Date }

// At each pace, so many days pass on each beat of a timer.
pub table Pace | beat: Duration | days: Int {
  slow         | 200ms          | 1
  steady       | 80ms           | 1
  fast         | 50ms           | 2
  racing       | 50ms           | 6
}

pub data App {
  date: Date = Date { year: 1, day: 0 },
  pace: Pace = :steady,
  is_running: Bool = false,
}

pub fn App.change_pace(edit self, steps: Int) {
  if Pace.all.get(Int(@pace) + steps) is some(pace) { @pace = pace }
}

pub fn App.beat(edit self) {
  for _ in 0..@pace.days { @date = @date.next() }
}
