// The wind over each stop. It has its own random numbers, so a globe has the same weather whatever
// the birds and the player do.
import random
import ./atlas { Heading, Stop, per_stop, stop_count }

const gale = 20

// In tenths of a degree a day. A tailwind is positive, and a headwind negative.
pub type Tailwind = Int where -gale <= it <= gale

pub type Wind { northward: [Tailwind; stop_count], rng: random.Rng }

pub fn Wind.new(rng: random.Rng) -> Wind { Wind { northward: per_stop(prevailing), rng } }

// Each half of the ocean has a gyre, which blows toward the pole along the western coast, and back
// along the eastern one. So the easiest way from pole to pole is an S.
fn prevailing(stop: Stop) -> Tailwind {
  poleward = if stop.band < 4 { 6 } else { -6 }
  -stop.coast * poleward
}

// The wind gusts at random, and drifts back to its prevailing strength over a few days.
pub fn Wind.pass_day(edit self) {
  for stop in Stop.all {
    usual = prevailing(stop)
    gusted = usual + (@northward[Int(stop)] - usual) * 4 / 5 + @rng.between(-7, 7)
    @northward[Int(stop)] = gusted.clamp(-gale, gale)
  }
}

pub fn Wind.tailwind(self, stop: Stop, heading: Heading) -> Tailwind {
  @northward[Int(stop)] * heading.sign
}

test "the wind varies around its prevailing strength, and one heading's tailwind is the other's headwind" {
  var wind = Wind(random.stream(3, 1)), blown = List<Int>()
  for _ in 0..1000 {
    wind.pass_day()
    blown.push(wind.tailwind(:drift, :north))
    expect wind.tailwind(:drift, :south) == -wind.tailwind(:drift, :north)
  }

  expect 5000 < blown.sum() < 7000
  expect blown.any(speed => speed < -5) and blown.any(speed => speed > 15)
}
