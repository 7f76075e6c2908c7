// Which stops are protected.
import ./atlas { Stop }

pub const max_reserves = 3

// A reserve is `new` on the day that it's placed, when it can still be taken back. Then it's
// `fixed` until New Year, and `movable` from then on.
pub type Standing = new | fixed | movable

data Reserve { stop: Stop, standing: Standing }

pub type Refusal = none_left | fixed_until_new_year

pub type Reserves { placed: List<Reserve> = [] }
  claim @placed.size <= max_reserves

pub fn Reserves.new() -> Reserves { Reserves {} }

pub fn Reserves.spare(self) -> Int { max_reserves - @placed.size }

pub fn Reserves.covers(self, stop: Stop) -> Bool { @placed.any(reserve => reserve.stop == stop) }

pub fn Reserves.standing(self, stop: Stop) -> Standing? {
  @placed.first_where(reserve => reserve.stop == stop)?.standing
}

// Protects a stop, or lifts its protection if it has some.
pub fn Reserves.toggle(edit self, stop: Stop) {
  claim if fails { identical(self, old self) }
  claim if not (old self).covers(stop) { succeeds == ((old self).spare() > 0) }
  claim if succeeds and not (old self).covers(stop) { @covers(stop) }
  claim every other: Stop {
    if other != stop { @covers(other) == (old self).covers(other) }
  }

  if @standing(stop) is some(standing) {
    if standing is :fixed { fail Refusal.fixed_until_new_year }
    @placed.retain(reserve => reserve.stop != stop)
  } else {
    if @spare() == 0 { fail Refusal.none_left }
    @placed.push(Reserve { stop, standing: :new })
  }
}

pub fn Reserves.end_day(edit self, ends_year: Bool) {
  for edit reserve in @placed {
    if ends_year {
      reserve.standing = :movable
    } else if reserve.standing is :new {
      reserve.standing = :fixed
    }
  }
}

pub proof fn few_stops_are_protected(reserves: Reserves, a: Stop, b: Stop, c: Stop, d: Stop) {
  require a != b and a != c and a != d and b != c and b != d and c != d
  claim not (reserves.covers(a)
    and reserves.covers(b)
    and reserves.covers(c)
    and reserves.covers(d))
}
