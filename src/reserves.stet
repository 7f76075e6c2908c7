// Which stops are protected.
import ./atlas { Stop }

pub const max_reserves = 3

// A reserve is `new` on the day that it's placed, when it can still be taken back. Then it's
// `fixed` until New Year, and `movable` from then on.
pub type Standing = new | fixed | movable

data Reserve { stop: Stop, standing: Standing }

pub type Refusal = none_left | fixed_until_new_year

pub type Reserves { placed: List<Reserve> = [] }
  claim @placed.size <= max_reserves
  // No stop ties up two reserves.
  claim every stop: Stop { @placed.count(reserve => reserve.stop == stop) <= 1 }

pub fn Reserves.new() -> Reserves {
  claim result.spare() == 3
  claim every stop: Stop { not result.covers(stop) }

  Reserves {}
}

pub fn Reserves.spare(self) -> Int { max_reserves - @placed.size }

pub fn Reserves.covers(self, stop: Stop) -> Bool { @placed.any(reserve => reserve.stop == stop) }

pub fn Reserves.standing(self, stop: Stop) -> Standing? {
  claim (result is not none) == @covers(stop)

  @placed.first_where(reserve => reserve.stop == stop)?.standing
}

// Protects a stop, or lifts its protection if it has some.
pub fn Reserves.toggle(edit self, stop: Stop) {
  claim if fails { identical(self, old self) }
  claim if not (old self).covers(stop) { succeeds == ((old self).spare() > 0) }
  claim if (old self).covers(stop) { fails == ((old self).standing(stop) == :fixed) }
  claim if succeeds and not (old self).covers(stop) {
    @covers(stop) and @standing(stop) == :new and @spare() == (old self).spare() - 1
  }

  claim if succeeds and (old self).covers(stop) {
    not @covers(stop) and @spare() == (old self).spare() + 1
  }

  claim every other: Stop {
    if other != stop {
      @covers(other) == (old self).covers(other) and @standing(other) == (old self).standing(other)
    }
  }

  if @standing(stop) is some(standing) {
    if standing is :fixed { fail Refusal.fixed_until_new_year }
    @placed.retain(reserve => reserve.stop != stop)
  } else {
    if @spare() == 0 { fail Refusal.none_left }
    @placed.push(Reserve { stop, standing: :new })
  }
}

// Whether a move to these stops would lift the reserve at `stop`.
spec fn Reserves.is_astray(self, stop: Stop, stops: [Stop]) -> Bool {
  @standing(stop) is some(:new | :movable) and not stops.has(stop)
}

// Whether a move to these stops has nothing left to lift or to place.
pub spec fn Reserves.is_settled_on(self, stops: [Stop]) -> Bool {
  has_placed_all = @spare() == 0 or every stop in stops { @covers(stop) }
  has_placed_all and every stop: Stop { not @is_astray(stop, stops) }
}

// A reserve that was fixed, or at one of the stops, is as it was, and the rest are lifted. One
// that's been placed is new, and no stop is passed over for one that comes after it.
pub spec fn Reserves.is_moved_from(self, before: Reserves, stops: [Stop]) -> Bool {
  @is_settled_on(stops) and every stop: Stop {
    match before.standing(stop) {
      some(standing) if standing is :fixed or stops.has(stop) => @standing(stop) == standing
      some(_) => @standing(stop) is none
      none => @standing(stop) is none or (@standing(stop) == :new and @is_due(stop, stops))
    }
  }
}

// Only a fixed reserve can keep a move from protecting exactly the stops that it's given.
pub proof fn a_free_move_is_exact(before: Reserves, after: Reserves, stops: [Stop]) {
  require after.is_moved_from(before, stops), stops.size <= 3
  require every stop: Stop { before.standing(stop) != :fixed or stops.has(stop) }
  claim every stop: Stop { after.covers(stop) == stops.has(stop) }

  prove every stop: Stop {
    if after.covers(stop) { stops.has(stop) }
  }

  if after.spare() == 0 {
    (a, b, c) = (after.placed[0].stop, after.placed[1].stop, after.placed[2].stop)
    prove a != b and a != c and b != c
    prove after.covers(a) and after.covers(b) and after.covers(c)
  }
}

// Whether this is one of the stops, and all of those before it are protected.
spec fn Reserves.is_due(self, stop: Stop, stops: [Stop]) -> Bool {
  stops.has(stop) and every at, earlier in stops { @covers(earlier) or stops[..at].has(stop) }
}

// Lifts the reserves that are elsewhere, unless they're fixed, and then protects these stops in
// order, for as long as there's one to spare.
pub fn Reserves.move_to(edit self, stops: [Stop]) {
  claim @is_moved_from(old self, stops)
  claim if (old self).is_settled_on(stops) { identical(self, old self) }

  @lift_all_but(stops)
  spec kept = self
  for at, stop in stops {
    invariant every other: Stop {
      @standing(other) == kept.standing(other)
        or (kept.standing(other) is none
          and @standing(other) == :new
          and stops[..at].has(other)
          and @is_due(other, stops))
    }

    invariant @spare() == 0 or every done in 0..at { @covers(stops[done]) }
    invariant if (old self).is_settled_on(stops) { identical(self, old self) }

    @place_if_spare(stop)
  }
}

fn Reserves.lift_all_but(edit self, stops: [Stop]) {
  claim every stop: Stop {
    if (old self).is_astray(stop, stops) {
      @standing(stop) is none
    } else {
      @standing(stop) == (old self).standing(stop)
    }
  }

  claim if (old self).is_settled_on(stops) { identical(self, old self) }

  prove every reserve in @placed { @standing(reserve.stop) == reserve.standing }
  @placed.retain(reserve => reserve.standing is :fixed or stops.has(reserve.stop))
}

fn Reserves.place_if_spare(edit self, stop: Stop) {
  claim if (old self).spare() == 0 or (old self).covers(stop) {
    identical(self, old self)
  } else {
    @standing(stop) == :new
  }

  claim every other: Stop {
    if other != stop { @standing(other) == (old self).standing(other) }
  }

  if @spare() > 0 and not @covers(stop) { @placed.push(Reserve { stop, standing: :new }) }
}

// A night places and lifts no reserve. It fixes those that are new, and New Year's frees them all.
pub spec fn Reserves.follows(self, yesterday: Reserves, is_new_year: Bool) -> Bool {
  @spare() == yesterday.spare() and every stop: Stop {
    match yesterday.standing(stop) {
      none => @standing(stop) is none
      some(:movable) => @standing(stop) == :movable
      some(:new | :fixed) => @standing(stop) == if is_new_year { Standing.movable } else { :fixed }
    }
  }
}

pub fn Reserves.end_day(edit self, ends_year: Bool) {
  claim @follows(old self, ends_year)

  for edit reserve in @placed {
    if ends_year {
      reserve.standing = :movable
    } else if reserve.standing is :new {
      reserve.standing = :fixed
    }
  }
}

pub proof fn few_stops_are_protected(reserves: Reserves, a: Stop, b: Stop, c: Stop, d: Stop) {
  require a != b and a != c and a != d and b != c and b != d and c != d
  claim not (reserves.covers(a)
    and reserves.covers(b)
    and reserves.covers(c)
    and reserves.covers(d))
}
