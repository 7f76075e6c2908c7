// Types into the built program, PROGRAM, on a terminal of its own, and checks what it draws.
import exec
import net
import settings
import tasks
import extra/tui

// Plays the program's output on `screen`, which is a terminal emulator, until its text is right.
fn wait_until(terminal: net.Conn, edit screen: tui.Pane, goal: Str, is_right: fn(Str) -> Bool) {
  while not is_right(screen.frame(0).text()) {
    output = tasks.limit_waits(10s, () => terminal.next()) catch _ { none }
    _ = screen.push(output else panic("it didn't show {goal}, but {screen.frame(0).text()}"))
  }
}

fn wait_for(terminal: net.Conn, edit screen: tui.Pane, text: Str) {
  wait_until(terminal, edit screen, text, shown => shown.contains(text))
}

// The count in the header, as in "Year 3   1 Jan   3,512 terns".
fn terns(shown: Str) -> Int? {
  header = try shown.lines().first()
  (try header.cut_text(" terns").0.words().last()).replace(",", "").to_int()
}

// Returns the count of the census that the top row of page 5 shows, if it's for this year, and
// equals `last` plus that row's chicks minus its losses.
fn balanced_census(shown: Str, year: Int, last: Int?) -> Int? {
  row = (try shown.lines().get(3)).words().list().last_items(7).filter_map(word => word.to_int())
  is_balanced = row.size == 7
    and row[0] == year
    and (last is none or last == row[1])
    and row[1..6].sum() == row[6]
  if is_balanced { row[6] } else { none }
}

// Skips to the end of this year on page 5, and returns its census. The verdict has to come up at
// the end of the term and when the last tern dies, and a skip would stick at any other.
fn play_year(terminal: net.Conn, edit screen: tui.Pane, year: Int, last: Int?) -> Int {
  terminal.add("n".bytes)
  new_year = "Year {year + 1}   1 Jan"
  if last != 0 {
    wait_until(terminal, edit screen, "the end of year {year}, or of the terns", shown => {
      has_ended = shown.contains(new_year) and terns(shown) is some(count) and count > 0
      has_ended or shown.contains("The last tern has gone") and terns(shown) == 0
    })

    has_died_out = terns(screen.frame(0).text()) == 0
    if has_died_out or year == 25 {
      wait_for(terminal, edit screen, "Terns when you began")
      has_days_left = not screen.frame(0).text().contains(new_year)
      terminal.add((if has_days_left { "\rn" } else { "\r" }).bytes)
    }
  }

  wait_until(terminal, edit screen, "a true census of year {year}", shown => {
    shown.contains(new_year)
      and not shown.contains("Terns when you began")
      and balanced_census(shown, year, last) is some(count)
      and terns(shown) == count
  })

  terns(screen.frame(0).text()) else panic("the header was just read")
}

fn main() {
  program = settings.program("PROGRAM") else panic("PROGRAM isn't set")
  options = exec.Start {
    input: :terminal,
    output: :terminal,
    rows: 24,
    columns: 80,
    input_permit: exec.any_input(),
  }

  :started(child) = exec.start("{program} 2", options) else panic("it didn't start")
  terminal = Exec.stream(child, :input) else panic("it has no terminal")
  var screen = tui.Pane.new(80, 24, 0)
  wait_for(terminal, edit screen, "You are warden")
  wait_for(terminal, edit screen, "globe no. 2")
  terminal.add("\rp ".bytes)
  wait_for(terminal, edit screen, "a reserve until New Year")

  // Play the whole term and long after it, and look at another page each year.
  var count: Int? = none
  for year in 1..200 {
    page = 1 + year % 4
    terminal.add("{page}".bytes)
    wait_for(terminal, edit screen, "[{page} ")
    terminal.add("5".bytes)
    count = play_year(terminal, edit screen, year, count)
  }

  // Run into one more New Year, and then read back through every report, following its stars.
  terminal.add("2++ ".bytes)
  wait_for(terminal, edit screen, "Report on year 200 ")
  wait_for(terminal, edit screen, "Year 201   1 Jan")
  for year in reverse 0..200 {
    terminal.add("[".bytes)
    wait_for(terminal, edit screen, "Report on year {year} ")
    terminal.add("s".bytes)
    wait_until(terminal, edit screen, "reserves on year {year}'s stars", shown => {
      rows = shown.lines()[3..17]
      if rows.any(row => row.contains("★")) {
        rows.all(row => row.contains("◆") == row.contains("★"))
      } else {
        shown.contains("Year {year} has no stars.")
      }
    })
  }

  terminal.add(" ".bytes)
  wait_for(terminal, edit screen, "[2 Chart]")
  terminal.add("q".bytes)

  // Read to the end, since it can't end while the terminal's buffer is full.
  while tasks.limit_waits(10s, () => terminal.next()) is not none {}
  if not exec.wait_for_end(child) is :exited(0) { panic("it didn't end cleanly") }
}
