// The rule that grades fishing, for the charts, the flocks' memories and the report.
import ./flock { upkeep }
import ./food { Catch }

// How well birds do on some fishing, from best to worst.
pub table Fare | is_hungry: Bool {
  good         | false
  thin         | true
  poor         | true
}

// The fat that a day's fishing has to leave a bird, after its upkeep, to earn each grade.
const good_gain = 250
const thin_gain = 120

pub fn Fare.new(catch_rate: Catch) -> Fare {
  gain = catch_rate - upkeep
  if gain >= good_gain { :good } else if gain >= thin_gain { :thin } else { :poor }
}

expect Fare(600) == :good and Fare(300) == :thin and Fare(200) == :poor
expect Fare(400) == :good and Fare(399) == :thin and Fare(270) == :thin and Fare(269) == :poor
