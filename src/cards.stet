// The cards that cover the page: how to play, and how the term went.
import extra/tui { Color, Frame, Run }
import ./app { Verdict }
import ./calendar { day_text, term_years }
import ./ink

const card_columns = 74

fn heading(text: Str, color: Color) -> List<Run> { [ink.run(text, color, ink.band)] }

fn prose(text: Str) -> List<Run> { [ink.run(text, ink.white, ink.band)] }

pub fn help() -> List<List<Run>> {
  [
    heading("You are warden of the terns for {term_years} years.", ink.green),
    [],
    prose("They fly from one summer to the other, and fatten at stops on the way."),
    prose("They leave by the calendar, but their food blooms earlier each year."),
    prose("You have three reserves. A reserve keeps the fishing fleets out, so a"),
    prose("bloom lingers for birds that come late. It stays until New Year, and"),
    prose("then you may move it. Try the stops with a star (★) on page 6."),
    [],
    prose("On the globe a letter is a stop, green is a bloom and ↑↓ is a wind."),
    prose("Flocks fly as ▲▼ and rest as v, and turn red as their fat runs out."),
    prose("On the chart, +12 means birds landed 12 days after the peak, and -12"),
    prose("before it. ~12 means none came, but they were due 12 days after it."),
    [],
    ink.key_hints([
      ("↑↓", "choose a stop"),
      ("Enter", "protect it, or lift its reserve"),
      ("?", "this card"),
    ]),
    ink.key_hints([
      ("←→ 1-6", "turn the page"),
      ("s", "on page 6, move the reserves to the stars"),
    ]),
    ink.key_hints([
      ("Space", "run or pause"),
      ("+ -", "change the pace"),
      ("n", "skip to New Year"),
      ("q", "quit"),
    ]),
  ]
}

table Fate | color: Color | words: Str {
  gone     | ink.red      | "The last tern has gone."
  apart    | ink.red      | "The chain has come apart. A few terns still make the journey."
  frayed   | ink.orange   | "The chain is frayed, but it still reaches from pole to pole."
  held     | ink.green    | "The chain has held."
  thriving | ink.green    | "The chain has held, and the terns are thriving."
}

// Compares the terns that are left with those at the start of the term.
fn judge(birds: Size, at_start: Size) -> Fate {
  require at_start > 0
  claim (result is :gone) == (birds == 0)
  claim (result is :frayed | :held | :thriving) == (5 * birds >= 2 * at_start)
  claim (result is :held | :thriving) == (4 * birds >= 3 * at_start)
  claim (result is :thriving) == (birds >= at_start)

  if birds == 0 { return :gone }

  // Each mark is a whole percentage, so dropping the fraction never takes a share across one.
  match 100 * birds / at_start {
    0..=39 => :apart
    40..=74 => :frayed
    75..=99 => :held
    else => :thriving
  }
}

pub fn verdict(given: Verdict) -> List<List<Run>> {
  fate = judge(given.birds, given.at_start)
  [
    heading(fate.words, fate.color),
    [],
    count("Terns when you began", given.at_start),
    count("Terns on {day_text(given.date.day)} of year {given.date.year}", given.birds),
    count("That day, with no reserves", given.unprotected_birds),
  ]
}

fn count(label: Str, birds: Size) -> List<Run> {
  prose(label.pad_end(28) + birds.with_commas().pad_start(7))
}

// Draws a card in the middle of the frame, with nothing beside it.
pub fn draw(edit frame: Frame, lines: [List<Run>]) {
  left = (frame.columns - card_columns - 2) / 2
  top = (frame.rows - lines.size - 4) / 2
  for row in 0..lines.size + 4 { ink.fill_row(edit frame, top + row, ink.night) }

  border = ink.style(ink.gray, ink.band)
  frame.put(left, top, "╭{"─".repeat(card_columns)}╮", border)
  for row in 1..=lines.size + 2 {
    frame.put(left, top + row, "│{" ".repeat(card_columns)}│", border)
  }

  frame.put(left, top + lines.size + 3, "╰{"─".repeat(card_columns)}╯", border)
  for at, runs in lines { frame.put_row(left + 3, top + 2 + at, runs) }
}
