// The verdict: when it comes, what it says, and how v brings it back.
import extra/tui { Color }
import ./app { App, Page, Verdict }
import ./atlas { Stop }
import ./calendar { Date, day_text }
import ./cards
import ./ink
import ./testing/milestone { Milestone, doomed_world }
import ./testing/player { Player, key_for }
import ./testing/screen { card_on, text_of, verdict_on }
import ./world { World, with_one_tern }

// The terns at the start, those that are left, and those that would be with no reserves.
fn counts_in(verdict: [Text]) -> List<Text> {
  verdict.last_items(3).map(line => "{line.cut_last(' ').1 else ""}")
}

// The color of the first words on the screen that include this text.
fn Player.color_of(edit self, text: Str) -> Color? {
  @frame().runs().flat_map(row => row).first_where(run => run.text.contains(text))?.style.color
}

// The color and words of the verdict, if so many terns are left of a hundred.
fn judgment(birds: Size) -> (Color, Text) {
  date = Date { year: 26, day: 0 }
  judged = cards.verdict(Verdict { date, at_start: 100, birds, unprotected_birds: 0 })[0][0]
  (judged.style.color, judged.text)
}

// When it comes.

test "the term ends on its last day even at the fastest pace, and can be carried on or tried again" {
  var player = Player.on_globe(1)
  _ = player.press("n".repeat(24) + " ")
  _ = player.wait(1)
  _ = player.press("++")
  expect player.wait(70).contains("Year 26   1 Jan") and player.sees("The chain has come apart")

  if each(true, false) {
    expect player.press("\rn").contains("Year 27") and not player.sees("The chain")
  } else {
    expect player.press("r").contains("Year 1   1 Jan") and player.sees("globe no. 1")
  }
}

test "a verdict comes up over the census in place of the report, and the next New Year pauses" {
  var player = Player.on_globe(21)
  _ = player.press("n".repeat(24) + "++ ")
  screen = player.wait(70)
  expect screen.contains("[5 Census]") and screen.contains("Year 26   1 Jan")
  expect counts_in(verdict_on(screen)) == ["3,965", "217", "217"]
  expect player.press("\r ").contains("[5 Census]")
  expect player.wait(70).contains("Year 27   1 Jan") and player.sees("Report on year 26 ")
}

test "the game stops on the day that the last tern dies, and every page can still be read" {
  (world, ending) = doomed_world()
  var player = Player(App { world, unprotected: world, card: none })
  expect player.press("n".repeat(25)).contains("The last tern has gone") and player.sees(" 0 terns")
  expect player.app.world.date == ending
  expect player.press("\r4").count("died out") == 13
  for page in Page.all {
    expect player.press("{Int(page) + 1}n").contains("{page.title}]")
  }
}

test "Space leaves the verdict up, and the game paused" {
  var player = Player.on_globe(21)
  verdict = player.press("n".repeat(25))
  expect verdict.contains("The chain has come apart") and verdict.contains("paused")
  expect player.press(" ") == verdict and player.wait(5) == verdict
  expect player.press("\r").contains("paused") and not player.sees("The chain")
}

// What it says.

test judgment {
  0   => (ink.red, "The last tern has gone.")
  39  => (ink.red, "The chain has come apart. A few terns still make the journey.")
  40  => (ink.orange, "The chain is frayed, but it still reaches from pole to pole.")
  74  => (ink.orange, "The chain is frayed, but it still reaches from pole to pole.")
  75  => (ink.green, "The chain has held.")
  99  => (ink.green, "The chain has held.")
  100 => (ink.green, "The chain has held, and the terns are thriving.")
}

test "whatever is left of the terns, the verdict's color agrees with its words" {
  for birds in 0..=5000 {
    date = Date { year: 26, day: 0 }
    judged = cards.verdict(Verdict { date, at_start: 3965, birds, unprotected_birds: 217 })[0][0]
    expect judged.style.color
      == if judged.text.contains("has held") {
        ink.green
      } else if judged.text.contains("is frayed") {
        ink.orange
      } else {
        ink.red
      }
  }
}

test "while one tern lives the verdict doesn't say that the last has gone, and it gives each count" {
  bare = World(1)
  lines = cards.verdict(Verdict(with_one_tern(0), bare)).map(runs => text_of(runs))
  expect lines[0].contains("A few terns still make the journey")
  expect counts_in(lines) == [bare.birds().with_commas(), "1", bare.birds().with_commas()]
}

test "the verdict is green where the chain has held, orange where it's frayed, and red for worse" {
  (seed, protected, words, color, counts): (u32, List<Stop>, Str, Color, List<Text>) = each(
    (21, [], "has come apart", ink.red, ["3,965", "217", "217"]),
    (2, [:drift, :halcyon, :kelp], "has held", ink.green, ["3,694", "3,309", "1,282"]),
    (1, [:drift, :halcyon, :kelp], "is frayed", ink.orange, ["3,834", "2,168", "917"]),
    (62, [:drift, :halcyon, :lantern], "has come apart", ink.red, ["3,650", "800", "1,194"]),
  )
  var player = Player.on_globe(seed, protected)
  lines = verdict_on(player.press("n".repeat(25)))
  expect counts_in(lines) == counts
  expect player.color_of("The chain {words}") == color
}

test "the verdict doesn't round up a share that falls just short, or round down the last tern" {
  set_time_limit(120s)
  frayed = "The chain is frayed, but it still reaches from pole to pole."
  apart = "The chain has come apart. A few terns still make the journey."
  (seed, keys, counts, words, color): (u32, Str, List<Text>, Str, Color) = each(
    (54, "sn", ["3,872", "3,848"], "The chain has held.", ink.green),
    (96, "sn", ["4,074", "3,050"], frayed, ink.orange),
    (21, "sn", ["3,965", "1,588"], frayed, ink.orange),
    (39, "n", ["3,845", "1,526"], apart, ink.red),
    (8, "n", ["3,919", "1"], apart, ink.red),
  )
  var player = Player.on_globe(seed)
  lines = verdict_on(player.press("6" + keys.repeat(25)))
  expect counts_in(lines)[..2] == counts
  expect lines[0] == words and player.color_of(words) == color
}

// Bringing it back, and trying again.

test "after a term in which the terns thrive, r starts the globe afresh, but with no help" {
  var player = Player.on_globe(19)
  lines = verdict_on(player.press("++6jjj" + "sn".repeat(25)))
  words = "The chain has held, and the terns are thriving."
  expect lines[0] == words and player.color_of(words) == ink.green
  expect counts_in(lines) == ["3,788", "4,315", "370"]

  screen = player.press("r")
  expect screen.contains("Year 1   1 Jan   3,788 terns   ◇◇◇") and screen.contains("paused")
  expect screen.contains("[1 Globe]") and screen.contains("Aurora Cape: open to the fleets")
  expect card_on(screen) == [] and player.press(" ").contains("steady")
}

test "v brings the verdict back on any page, with the figures of its own day, and r works on it" {
  var player = Player.on_globe(21)
  expect player.press("n".repeat(25) + "\rn").contains("Year 27   1 Jan   191 terns")
  for page in Page.all {
    expect player.press("{Int(page) + 1}").contains("v verdict")
    expect verdict_on(player.press("v")) == [
      "The chain has come apart. A few terns still make the journey.",
      "Terns when you began 3,965",
      "Terns on 1 Jan of year 26 217",
      "That day, with no reserves 217",
    ]
    expect player.press("\r").contains("{page.title}]")
  }

  restarted = player.press("vr")
  expect restarted.contains("Year 1   1 Jan   3,965 terns") and not restarted.contains("verdict")
  expect player.press("v") == restarted
}

test "before any verdict, v does nothing and isn't named" {
  var player = Player.on_globe(1)
  before = player.press(each("", "n".repeat(24)))
  expect player.press("v") == before and not before.contains("verdict")
}

test "no days pass under a verdict that's brought back, and the game goes on after it" {
  var player = Player.on_globe(4294967295)
  _ = player.press("n".repeat(25) + "\r ")
  expect player.wait(5).contains("6 Jan") and player.sees("v verdict #4294967295")
  _ = player.press("v ")
  expect player.wait(5).contains("Year 26   6 Jan") and player.sees("paused")
  _ = player.press("\r")
  expect player.wait(5).contains("Year 26  11 Jan")
}

test "when the last tern dies after the term, v brings back that verdict and not the first" {
  set_time_limit(120s)
  var player = Player.on_globe(21)
  _ = player.press("n".repeat(25) + "\r" + "n".repeat(100))
  date = player.app.world.date
  given = verdict_on(player.press(""))
  expect given[0] == "The last tern has gone." and date.year > 26
  expect given[2] == "Terns on {day_text(date.day)} of year {date.year} 0"
  expect verdict_on(player.press("\rnnv")) == given
}

test "whatever is pressed after a verdict, short of r, it can be had again just as it was given" (
  choices: [u8; 8],
) {
  set_time_limit(120s)
  app = each(Milestone.end_of_term, :last_death).approach()
  var player = Player(app)
  var given = card_on(player.wait(5))
  expect given.any(line => line.starts_with("Terns when you began"))

  for key in choices.map(choice => key_for(choice)).filter(key => key != "r") {
    had_terns = player.app.world.birds() > 0
    _ = player.press(key)
    screen = player.wait(2)
    if had_terns and player.app.world.birds() == 0 { given = card_on(screen) }

    recall = if screen.contains("You are warden") { "\rv" } else { "v" }
    expect card_on(player.preview(recall)) == given
  }

  _ = player.press(if player.sees("You are warden") { "\rv" } else { "v" })
  expect player.press("r").contains("Year 1   1 Jan")
}
