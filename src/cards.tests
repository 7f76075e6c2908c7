import ./calendar { Date }
import ./world { World, with_one_tern }

test "while one tern lives the verdict doesn't say that the last has gone, and it gives each count" {
  bare = World(1)
  lines = verdict(Verdict(with_one_tern(0), bare)).map(runs => runs.map(run => run.text).join(""))
  expect lines[0].contains("A few terns still make the journey")
  counts = lines[2..].map(line => "{line.cut_last(' ').1 else ""}")
  expect counts == [bare.birds().with_commas(), "1", bare.birds().with_commas()]
}

test "whatever is left of the terns, the verdict's color agrees with its words" {
  for birds in 0..=5000 {
    date = Date { year: 26, day: 0 }
    judged = verdict(Verdict { date, at_start: 3965, birds, unprotected_birds: 217 })[0][0]
    expect judged.style.color
      == if judged.text.contains("has held") {
        ink.green
      } else if judged.text.contains("is frayed") {
        ink.orange
      } else {
        ink.red
      }
  }
}
