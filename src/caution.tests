import ./app { App, Page }
import ./testing/player { Extra, Player }
import ./testing/screen { footer_rows, header_rows }
import ./trend

const cautions: [(Stop, Str)] = [
  (:aurora, "A reserve at a summer home seldom helps."),
  (:bramble, "A reserve here can draw southbound flocks into a headwind."),
  (:lantern, "A reserve here can draw northbound flocks into a headwind."),
  (:nether, "A reserve at a summer home seldom helps."),
]

// The caution on a screen, with its lines joined, and the column and row where it begins.
fn caution_on(screen: Str) -> (Text, Int, Int)? {
  rows = screen.lines()
  top = try rows.find_where(row => row.contains("A reserve "))
  left = rows[top].cut_text("A reserve ").0.char_count()
  end = rows.find_where(row => row.contains("Next year it blooms")) else panic("no stop is chosen")
  parts = rows[top..end].map(row => columns_from(row, left))
  (parts.filter(part => not part.is_empty()).join(" "), left, top)
}

fn columns_from(row: Str, left: Int) -> Text {
  row.pad_end(left).char_list()[left..].map(char => "{char}").join("")
}

test "on pages 1 to 3 and 6, four stops show a whole caution, protected or not, and no other stop does" {
  var player = Player.on_globe(each(1, 21))
  _ = player.press(each("1", "2", "3", "6"))
  for stop in Stop.all {
    expected = cautions.first_where(((cautioned, _)) => cautioned == stop)?.1
    for standing in ["a new reserve", "open to the fleets"] {
      screen = player.press("\r")
      expect caution_on(screen)?.0 == expected.map(text => "{text}")
      expect screen.contains("{stop.title}: {standing}. Next year it blooms")
      if player.app.page is not :report {
        expect screen.count(" Peak ") == if stop.is_home() { 1 } else { 2 }
      }

      expect screen.lines()[23].ends_with("? help  q quit")
    }

    expect caution_on(player.preview("4")) is none and caution_on(player.preview("5")) is none
    _ = player.press("j")
  }
}

test "one key still protects a stop that has a caution" {
  var player = Player.on_globe(1)
  expect player.press("j\r").contains("Bramble Bank: a new reserve") and player.sees("◆◇◇")
  expect player.sees("A reserve here can draw southbound")
}

test "at any size, a caution is whole, and takes the place of nothing but the chart's legend" (
  wider: Extra,
  taller: Extra,
) {
  set_time_limit(120s)
  (columns, rows) = (80 + Int(wider), 24 + Int(taller) / 2)
  var player = Player(App { ..App(1), card: none }, (columns, rows))
  for page in [Page.globe, :chart, :trend] {
    player.app.page = page

    // Cold Skerry has no caution, and on pages 1 and 2 only a mark tells it from another stop.
    player.app.stop = :cold
    var plain = player.press("").replace("›", " ")
    for (stop, text) in cautions {
      player.app.stop = stop
      screen = player.press("").replace("›", " ")
      (shown, left, top) = caution_on(screen) else panic("there's no caution")
      expect shown == text
      if page is :trend {
        page_rows = rows - header_rows - footer_rows
        panels = trend.without_caution(player.app.world, stop, columns, page_rows)
        plain = "\n".repeat(header_rows) + panels + "\n"
      }

      for row in header_rows..rows - footer_rows {
        (before, after) = (plain.lines()[row], screen.lines()[row])
        if row < top {
          expect after == before
        } else {
          covered = columns_from(before, left)
          expect after.starts_with(before.trim_suffix(covered))
          expect covered.is_empty() or covered.starts_with("▂▅▂ food") or covered.starts_with("+")
        }
      }
    }
  }
}

test "at any height the chart is centered, and its caution is by its legend" {
  var player = Player.on_globe(1)
  _ = player.press(each("1j", "2j"))
  columns = each(80, 160)
  for rows in 24..=60 {
    player.session.resize((columns, rows))
    screen = player.press("")
    lines = screen.lines()
    top = (lines.find_where(line => line.contains(" Aurora ")) else panic("it has no stops")) - 1
    bottom = (lines.find_where(line => line.contains("today ╵")) else panic("it has no today")) + 3
    (above, below) = (top - header_rows, rows - footer_rows - bottom)
    expect below - above is 0 | 1 or (above, below) == (0, 2)
    if rows == 46 { expect (above, below) == (4, 4) }

    caution_rows = if screen.contains(cautions[1].1) { 1 } else { 2 }
    expect caution_on(screen)?.2 == bottom - max(caution_rows - below, 0)
    expect screen.contains("~ no birds came") == (below >= caution_rows)
  }
}
