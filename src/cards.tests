// The help, and how either card lies over the page. The verdict's own tests are in verdict.tests.
import ./app { App, Page }
import ./testing/milestone { Milestone }
import ./testing/player { Extra, Player }
import ./testing/screen { card_on }

// The rows of a screen from the top of its card to the bottom, without the spaces at their ends.
fn card_rows(screen: Str) -> List<Text> {
  rows = screen.lines().map(line => "{line.trim()}")
  top = rows.find_where(row => row.contains("╭")) else panic("there's no card")
  bottom = rows.find_where(row => row.contains("╰")) else panic("the card is cut off")
  copy rows[top..=bottom]
}

fn is_all_card(row: Str) -> Bool {
  chars = row.char_list()
  (chars[0], chars[chars.size - 1]) is ('╭', '╮') | ('│', '│') | ('╰', '╯')
}

test "the game opens on the help, and no days pass behind it" {
  var player = Player(App(1))
  expect player.press("np").contains("You are warden") and player.sees("Year 1   1 Jan")
  expect not player.press("\r").contains("You are warden") and player.sees("◇◇◇")
  _ = player.press(" ?")
  expect player.wait(5).contains("You are warden") and player.sees(" 1 Jan")
  _ = player.press("?")
  expect player.wait(5).contains(" 6 Jan")
}

test "Space closes the help, and doesn't start the game" {
  var player = Player.on_globe(1)
  expect player.press("?").contains("You are warden")
  expect not player.press(" ").contains("You are warden") and player.sees("paused")
}

test "Esc closes either card, and leaves the game paused" {
  var player = Player(App(21))
  expect player.sees("You are warden")
  first = player.press("\x1b")
  expect card_on(first) == [] and first.contains("[1 Globe]")
  expect first.contains("Year 1   1 Jan") and first.contains("paused")

  expect player.press("n".repeat(25)).contains("Terns when you began")
  last = player.press("\x1b")
  expect card_on(last) == [] and last.contains("[5 Census]") and last.contains("paused")
  expect last.lines()[1].contains("v verdict")
}

test "the legend and the help say what a plus, a minus and a ~ mean" {
  var player = Player.on_globe(1)
  expect player.press(each("1jj", "2jj")).contains("+ days late  - days early  ~ no birds came")
  help = card_on(player.press("?")).join(" ")
  expect help.contains("+12 means birds landed 12 days after the peak, and -12 before it.")
  expect help.contains("~12 means none came, but they were due 12 days after it.")
}

test "the help sends the warden to the report's stars, and not to the hollow arrows" {
  var player = Player.on_globe(1)
  help = card_on(player.press("?")).join(" ")
  expect help.contains("Try the stops with a star (★) on page 6.") and not help.contains("△")
  expect help.contains("←→ 1-6 turn the page")
}

test "at 80 by 24, the help names each of its keys in full" {
  var player = Player.on_globe(1)
  expect card_on(player.press("?")).filter(line => not line.is_empty()).last_items(3) == [
    "↑↓ choose a stop  Enter protect it, or lift its reserve  ? this card",
    "←→ 1-6 turn the page  s on page 6, move the reserves to the stars",
    "Space run or pause  + - change the pace  n skip to New Year  q quit",
  ]
}

test "at 80 by 24, no digits or bits of globe show beside a card" {
  var player = Player.on_globe(21)
  rows = card_rows(player.press(each("?", "n".repeat(25))))
  expect rows.filter(row => not is_all_card(row)) == []
}

test "over any page at any size, a card has its rows to itself, and leaves the header and the keys" (
  wider: Extra,
  taller: Extra,
) {
  set_time_limit(120s)
  var player = Player(Milestone.end_of_term.approach())
  _ = player.wait(5)
  player.session.resize((80 + 2 * Int(wider) + each(0, 1), 24 + Int(taller)))
  for page in Page.all {
    for key in ["?", "v"] {
      screen = player.press("\r{Int(page) + 1}{key}")
      expect card_rows(screen).filter(row => not is_all_card(row)) == []
      expect screen.contains("Year 26   1 Jan") and screen.contains("{page.title}]")
      expect screen.lines()[23 + Int(taller)].contains("q quit")
    }
  }
}

test "every line of the help fits on its card" {
  expect help().all(runs => runs.sum(run => run.text.char_count()) <= card_columns - 2)
}
