import ./calendar { Date }
import ./testing/screen { text_of }
import ./world { World, with_one_tern }

test "while one tern lives the verdict doesn't say that the last has gone, and it gives each count" {
  bare = World(1)
  lines = verdict(Verdict(with_one_tern(0), bare)).map(runs => text_of(runs))
  expect lines[0].contains("A few terns still make the journey")
  counts = lines[2..].map(line => "{line.cut_last(' ').1 else ""}")
  expect counts == [bare.birds().with_commas(), "1", bare.birds().with_commas()]
}

test "whatever is left of the terns, the verdict's color agrees with its words" {
  for birds in 0..=5000 {
    date = Date { year: 26, day: 0 }
    judged = verdict(Verdict { date, at_start: 3965, birds, unprotected_birds: 217 })[0][0]
    expect judged.style.color
      == if judged.text.contains("has held") {
        ink.green
      } else if judged.text.contains("is frayed") {
        ink.orange
      } else {
        ink.red
      }
  }
}

// The color and words of the verdict, if so many terns are left of a hundred.
fn judgment(birds: Size) -> (Color, Text) {
  date = Date { year: 26, day: 0 }
  judged = verdict(Verdict { date, at_start: 100, birds, unprotected_birds: 0 })[0][0]
  (judged.style.color, judged.text)
}

test judgment {
  0   => (ink.red, "The last tern has gone.")
  39  => (ink.red, "The chain has come apart. A few terns still make the journey.")
  40  => (ink.orange, "The chain is frayed, but it still reaches from pole to pole.")
  74  => (ink.orange, "The chain is frayed, but it still reaches from pole to pole.")
  75  => (ink.green, "The chain has held.")
  99  => (ink.green, "The chain has held.")
  100 => (ink.green, "The chain has held, and the terns are thriving.")
}
