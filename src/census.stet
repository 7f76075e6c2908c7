// The yearly count of the terns.

// Birds lost to old age and mishap, to hunger at a stop, and to running out of fat over the sea.
pub data Losses { aged: Size = 0, starved: Size = 0, exhausted: Size = 0 }

pub fn Losses.total(self) -> Int { @aged + @starved + @exhausted }

pub fn Losses.plus(self, more: Losses) -> Losses {
  Losses {
    aged: @aged + more.aged,
    starved: @starved + more.starved,
    exhausted: @exhausted + more.exhausted,
  }
}

// A finished year. `birds` is the count at its end.
pub data Census { birds: Size, chicks: Size, losses: Losses }

pub type Ledger {
  // How many birds there were as year 0 began.
  pub readonly founders: Size,
  // The census of each finished year, from year 0.
  pub readonly years: List<Census> = [],
  // This year so far.
  pub readonly chicks: Size = 0,
  pub readonly losses: Losses = Losses {},
}
  claim every year, census in @years {
    census.birds
      == (if year == 0 { @founders } else { @years[year - 1].birds })
        + census.chicks
        - census.losses.aged
        - census.losses.starved
        - census.losses.exhausted
  }
  // A census that has been taken is never changed.
  claim every method {
    @founders == old @founders and (old @years).is_prefix_of(@years)
  }

pub fn Ledger.new(founders: Size) -> Ledger { Ledger { founders } }

pub fn Ledger.last_count(self) -> Size { @years.last()?.birds else @founders }

// How many birds there should be today.
pub spec fn Ledger.balance(self) -> Int {
  @last_count() + @chicks - @losses.aged - @losses.starved - @losses.exhausted
}

pub fn Ledger.record(edit self, chicks: Size, losses: Losses) {
  claim @balance() == (old self).balance() + chicks - losses.total()
  claim @years == old @years
  claim @chicks == old @chicks + chicks
  claim @losses.aged == old @losses.aged + losses.aged
    and @losses.starved == old @losses.starved + losses.starved
    and @losses.exhausted == old @losses.exhausted + losses.exhausted

  @chicks += chicks
  @losses = @losses.plus(losses)
}

// `counted` comes from counting the flocks, and not from this ledger.
pub fn Ledger.close_year(edit self, counted: Size) {
  proved require counted == @balance()
  claim @years == old @years + [Census { birds: counted, chicks: old @chicks, losses: old @losses }]
  claim @balance() == counted and @chicks == 0 and @losses.total() == 0

  @years.push(Census { birds: counted, chicks: @chicks, losses: @losses })
  @chicks = 0
  @losses = Losses {}
}

test "a census has its own year's chicks and losses" {
  var ledger = Ledger(100)
  ledger.record(20, Losses { aged: 3, starved: 2 })
  ledger.record(0, Losses { aged: 1, exhausted: 4 })
  ledger.close_year(110)
  ledger.record(0, Losses { starved: 10 })
  ledger.close_year(100)
  expect ledger.years == [
    Census { birds: 110, chicks: 20, losses: Losses { aged: 4, starved: 2, exhausted: 4 } },
    Census { birds: 100, chicks: 0, losses: Losses { starved: 10 } },
  ]
}
