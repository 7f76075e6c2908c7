// Reads the screen as a player would.
import extra/tui { Run }

// The rows above and below pages 1 to 5.
pub const header_rows = 2
pub const footer_rows = 4

pub fn text_of(runs: [Run]) -> Text { runs.map(run => run.text).join("") }

pub fn single_spaced(text: Str) -> Text { text.words().list().join(" ") }

// The lines between one of pages 1 to 5 and the keys that aren't blank, with single spaces.
pub fn lines_below(screen: Str) -> List<Text> {
  rows = screen.lines().last_items(footer_rows)[..footer_rows - 1].map(row => single_spaced(row))
  rows.filter(row => not row.is_empty())
}

// The row that's marked as chosen, with single spaces.
pub fn chosen_row(screen: Str) -> Text {
  single_spaced(screen.lines().first_where(row => row.contains("›")) else panic("none is chosen"))
}

// The lines inside the card on a screen, if there is one.
pub fn card_on(screen: Str) -> List<Text> {
  screen.lines().filter_map(line => "{(try line.split_text("│").get(1)).trim()}")
}

// The verdict's lines that aren't blank, with single spaces.
pub fn verdict_on(screen: Str) -> List<Text> {
  card_on(screen).filter(line => not line.is_empty()).map(line => single_spaced(line))
}
