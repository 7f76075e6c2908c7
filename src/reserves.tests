test "a fourth reserve is refused until one is lifted" {
  var reserves = Reserves()
  for stop in [Stop.cold, :glass, :jade] { reserves.toggle(stop) }
  expect reserves.toggle(:mist) fails :none_left
  reserves.toggle(:glass)
  reserves.toggle(:mist)
  expect Stop.all.filter(stop => reserves.covers(stop)) == [:cold, :jade, :mist]
}

test "once a day has passed, a reserve stays until New Year" {
  var reserves = Reserves()
  reserves.toggle(:cold)
  reserves.end_day(false)
  expect reserves.toggle(:cold) fails :fixed_until_new_year
  reserves.end_day(true)
  reserves.end_day(false)
  expect reserves.standing(:cold) == :movable
  reserves.toggle(:cold)
  expect not reserves.covers(:cold) and reserves.spare() == 3
}

test "a move leaves a fixed reserve, and gives the others to the first of the stops" {
  var reserves = Reserves()
  reserves.toggle(:cold)
  reserves.end_day(true)
  reserves.toggle(:glass)
  reserves.end_day(false)
  reserves.toggle(:jade)
  reserves.move_to([:mist, :drift, :ember])
  expect Stop.all.filter(stop => reserves.covers(stop)) == [:drift, :glass, :mist]
  expect reserves.standing(:glass) == :fixed and reserves.standing(:mist) == :new
}
