// Which stops are protected.
import ./atlas { Stop }

pub const max_reserves = 3

// A reserve is `new` on the day that it's placed, when it can still be taken back. Then it's
// `fixed` until New Year, and `movable` from then on.
pub type Standing = new | fixed | movable

data Reserve { stop: Stop, standing: Standing }

pub type Refusal = none_left | fixed_until_new_year

pub type Reserves { placed: List<Reserve> = [] }
  claim @placed.size <= max_reserves
  // No stop ties up two reserves.
  claim every stop: Stop { @placed.count(reserve => reserve.stop == stop) <= 1 }

pub fn Reserves.new() -> Reserves {
  claim result.spare() == 3
  claim every stop: Stop { not result.covers(stop) }

  Reserves {}
}

pub fn Reserves.spare(self) -> Int { max_reserves - @placed.size }

pub fn Reserves.covers(self, stop: Stop) -> Bool { @placed.any(reserve => reserve.stop == stop) }

pub fn Reserves.standing(self, stop: Stop) -> Standing? {
  claim (result is not none) == @covers(stop)

  @placed.first_where(reserve => reserve.stop == stop)?.standing
}

// Protects a stop, or lifts its protection if it has some.
pub fn Reserves.toggle(edit self, stop: Stop) {
  claim if fails { identical(self, old self) }
  claim if not (old self).covers(stop) { succeeds == ((old self).spare() > 0) }
  claim if (old self).covers(stop) { fails == ((old self).standing(stop) == :fixed) }
  claim if succeeds and not (old self).covers(stop) {
    @covers(stop) and @standing(stop) == :new and @spare() == (old self).spare() - 1
  }

  claim if succeeds and (old self).covers(stop) {
    not @covers(stop) and @spare() == (old self).spare() + 1
  }

  claim every other: Stop {
    if other != stop {
      @covers(other) == (old self).covers(other) and @standing(other) == (old self).standing(other)
    }
  }

  if @standing(stop) is some(standing) {
    if standing is :fixed { fail Refusal.fixed_until_new_year }
    @placed.retain(reserve => reserve.stop != stop)
  } else {
    if @spare() == 0 { fail Refusal.none_left }
    @placed.push(Reserve { stop, standing: :new })
  }
}

// Lifts the reserves that are elsewhere, unless they're fixed, and then protects these stops in
// order, for as long as there's one to spare.
pub fn Reserves.move_to(edit self, stops: [Stop]) {
  @placed.retain(reserve => reserve.standing is :fixed or stops.has(reserve.stop))
  for stop in stops {
    if @spare() > 0 and not @covers(stop) { @placed.push(Reserve { stop, standing: :new }) }
  }
}

// A night places and lifts no reserve. It fixes those that are new, and New Year's frees them all.
pub spec fn Reserves.follows(self, yesterday: Reserves, is_new_year: Bool) -> Bool {
  @spare() == yesterday.spare() and every stop: Stop {
    match yesterday.standing(stop) {
      none => @standing(stop) is none
      some(:movable) => @standing(stop) == :movable
      some(:new | :fixed) => @standing(stop) == if is_new_year { Standing.movable } else { :fixed }
    }
  }
}

pub fn Reserves.end_day(edit self, ends_year: Bool) {
  claim @follows(old self, ends_year)

  for edit reserve in @placed {
    if ends_year {
      reserve.standing = :movable
    } else if reserve.standing is :new {
      reserve.standing = :fixed
    }
  }
}

pub proof fn few_stops_are_protected(reserves: Reserves, a: Stop, b: Stop, c: Stop, d: Stop) {
  require a != b and a != c and a != d and b != c and b != d and c != d
  claim not (reserves.covers(a)
    and reserves.covers(b)
    and reserves.covers(c)
    and reserves.covers(d))
}
