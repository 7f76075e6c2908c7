// What the screen shows, and what each key does.
import colors { ColorSupport }
import extra/term_ui as ui
import extra/tui { Frame, Run }
import ./app { App, Card, Page }
import ./calendar { day_text }
import ./cards
import ./chart
import ./globe
import ./ink
import ./register
import ./report
import ./reserves { max_reserves }
import ./roster
import ./stop_lines
import ./trend

const min_columns = 80
const min_rows = 24

// From the top, the screen has the header and the row of pages, the page, any lines that describe
// it, and the keys.
const header_rows = 2
const description_rows = 3
const key_rows = 1

// This runs again after every key or timer, so the state changes only inside a handler.
pub fn show(edit app: App, palette: ColorSupport) {
  if is_typed('q') { ui.quit() }

  // While the player can't see the game, it takes no other key, and no days pass.
  ui.with_size((columns, rows) => {
    has_room = columns >= min_columns and rows >= min_rows
    if has_room { play(edit app) }
    ui.canvas((edit frame) => {
      if has_room { draw(edit frame, app) } else { ask_for_room(edit frame) }
      if palette is :ansi16 { ink.adapt_to_16_colors(edit frame) }
    })
  })
}

fn play(edit app: App) {
  ui.intercept_keys(_ => {
    app.notice.clear()
    false
  })

  if app.card is some(card) { handle_card_keys(edit app, card) } else { handle_keys(edit app) }
  if app.is_playing() and ui.every("days", app.pace.beat) { app.beat() }
}

fn is_typed(char: Char) -> Bool { ui.is_pressed(:char(char)) }

fn handle_card_keys(edit app: App, card: Card) {
  if ui.is_pressed(:enter) or ui.is_pressed(:escape) or is_typed('?') { app.card = none }

  // The verdict comes up by itself, so a Space that was meant to pause mustn't close it.
  match card {
    :help => if is_typed(' ') { app.card = none }
    :verdict(_) => if is_typed('r') { app.play_again() }
  }
}

fn handle_keys(edit app: App) {
  if ui.is_pressed(:up) or is_typed('k') { app.move_selection(-1) }
  if ui.is_pressed(:down) or is_typed('j') { app.move_selection(1) }
  if ui.is_pressed(:left) { app.turn_page(-1) }
  if ui.is_pressed(:right) or ui.is_pressed(:tab) { app.turn_page(1) }
  for at, page in Page.all {
    if is_typed(Char(u8('1' + at))) { app.turn_to(page) }
  }

  if is_typed('[') { app.change_report_year(-1) }
  if is_typed(']') { app.change_report_year(1) }
  if ui.is_pressed(:enter) or is_typed('p') { app.toggle_reserve() }
  if is_typed('s') { app.follow_stars() }
  if is_typed(' ') { app.run_or_pause() }
  if is_typed('+') or is_typed('=') { app.change_pace(1) }
  if is_typed('-') { app.change_pace(-1) }
  if is_typed('n') { app.skip_to_new_year() }
  if is_typed('v') { app.show_verdict() }
  if is_typed('?') { app.card = :help }
}

fn ask_for_room(edit frame: Frame) {
  for row in 0..frame.rows { ink.fill_row(edit frame, row, ink.night) }
  frame.put(0, 0, "The game needs {min_columns} by {min_rows}.", ink.style(ink.white))
  frame.put(0, 1, "Enlarge the window, or press q.", ink.style(ink.gray))
}

fn draw(edit frame: Frame, app: App) {
  for row in 0..frame.rows { ink.fill_row(edit frame, row, ink.night) }
  draw_header(edit frame, app)
  draw_tabs(edit frame, app)

  lines = description(app)
  var page = ink.blank(frame.columns, frame.rows - header_rows - lines.size - key_rows)
  draw_page(edit page, app)
  frame.put_frame(0, header_rows, page)
  for at, runs in lines { frame.put_row(1, header_rows + page.rows + at, runs) }

  draw_keys(edit frame, app)
  match app.card {
    some(:help) => cards.draw(edit frame, cards.help())
    some(:verdict(verdict)) => cards.draw(edit frame, cards.verdict(verdict))
    none => {}
  }
}

fn draw_page(edit page: Frame, app: App) {
  match app.page {
    :globe => draw_globe_and_chart(edit page, app)
    :chart => chart.draw(edit page, app.world, app.stop)
    :trend => trend.draw(edit page, app.world, app.stop)
    :flocks => roster.draw(edit page, app.world, app.flock)
    :census => register.draw(edit page, app.world.ledger, app.unprotected.ledger)
    :report => report.draw(edit page, app.world, app.report_year(), app.stop)
  }
}

// The lines below the page, which gets all the rows that they leave.
fn description(app: App) -> List<List<Run>> {
  world = app.world
  match app.page {
    :globe | :chart | :trend => padded(stop_lines.describe(world, app.stop))
    :flocks => padded(roster.describe(world, app.flock))
    :census => padded(register.describe(world.ledger, world.birds(), app.unprotected.birds()))
    :report => []
  }
}

// Adds blank lines, so that a page keeps its height whatever is chosen on it.
fn padded(take lines: List<List<Run>>) -> List<List<Run>> {
  lines.grow_to(description_rows, [])
  lines
}

// A cell is about twice as tall as it's wide.
fn draw_globe_and_chart(edit page: Frame, app: App) {
  globe_rows = min(page.rows, (page.columns - chart.min_columns) / 2)
  var left = ink.blank(2 * globe_rows, globe_rows)
  globe.draw(edit left, app.world, app.stop)
  page.put_frame(0, (page.rows - globe_rows) / 2, left)

  var right = ink.blank(page.columns - left.columns, page.rows)
  chart.draw(edit right, app.world, app.stop)
  page.put_frame(left.columns, 0, right)
}

fn draw_tabs(edit frame: Frame, app: App) {
  var tabs = Page.all.map(page => {
    number = Int(page) + 1
    if page == app.page {
      ink.run("[{number} {page.title}]", ink.white)
    } else {
      ink.run(" {number} {page.title} ", ink.gray)
    }
  })

  // The row of keys has no room for this one at 80 columns.
  if app.latest_verdict is not none and app.card is none {
    tabs += [ink.run(" v", ink.gold), ink.run(" verdict", ink.gray)]
  }

  frame.put_row(0, 1, tabs)

  // With a space on each side, the shortest label just fits at 80 columns if it has ten digits.
  room = frame.columns - tabs.sum(tab => tab.text.size) - 2
  number = "{app.world.atlas.seed}"
  prefix = ["globe no. ", "globe "].first_where(words => words.size + number.size <= room) else "#"
  label = prefix + number
  frame.put(frame.columns - label.size - 1, 1, label, ink.style(ink.slate))
}

fn draw_header(edit frame: Frame, app: App) {
  world = app.world
  spare = world.reserves.spare()
  ink.fill_row(edit frame, 0, ink.band)
  frame.put_row(1, 0, [
    ink.run("Two Summers a Year   ", ink.green, ink.band),
    ink.run(
      "Year {world.date.year}  {day_text(world.date.day).pad_start(6)}   ",
      ink.white,
      ink.band,
    ),
    ink.run("{world.birds().with_commas()} terns   ", ink.white, ink.band),
    ink.run("◆".repeat(max_reserves - spare) + "◇".repeat(spare), ink.gold, ink.band),
  ])
  pace = if app.is_playing() { app.pace.name } else { "paused" }
  frame.put(
    frame.columns - pace.size - 1,
    0,
    pace,
    ink.style(if app.is_playing() { ink.gray } else { ink.gold }, ink.band),
  )
}

fn draw_keys(edit frame: Frame, app: App) {
  row = frame.rows - key_rows
  ink.fill_row(edit frame, row, ink.band)
  if not app.notice.is_empty() {
    return frame.put(1, row, app.notice, ink.style(ink.orange, ink.band))
  }

  frame.put_row(1, row, ink.key_hints(key_hints(app)))
}

fn key_hints(app: App) -> List<(Str, Str)> {
  if app.card is some(:help) { return [("Enter", "play"), ("q", "quit")] }
  if app.card is some(:verdict(_)) {
    return [("Enter", "carry on"), ("r", "try this globe again"), ("q", "quit")]
  }

  choosing: List<(Str, Str)> = match app.page.choice {
    :stop => [
      ("↑↓", "stop"),
      ("Enter", if app.world.reserves.covers(app.stop) { "lift" } else { "protect" }),
    ]
    :flock => [("↑↓", "flock")]
    :nothing => []
  }

  choosing + [
    ("Space", if app.is_running { "pause" } else { "run" }),
    ("←→", "page"),
    ("n", "New Year"),
    ("?", "help"),
    ("q", "quit"),
  ]
}
