// The globe's calendar, which has twelve months of thirty days.

pub const month_days = 30
pub const year_days = 360
const year_tenths = 10 * year_days

// The player is warden from year 1 to this year.
pub const term_years = 25

pub const months: [Str; 12] = [
  "Jan", "Feb", "Mar", "Apr", "May", "Jun", "Jul", "Aug", "Sep", "Oct", "Nov", "Dec",
]

// A day of the year. New Year's Day is 0.
pub type Day = Int where 0 <= it < year_days

pub data Date { year: Size, day: Day }

pub fn Date.next(self) -> Date {
  if @day + 1 < year_days {
    Date { year: @year, day: @day + 1 }
  } else {
    Date { year: @year + 1, day: 0 }
  }
}

// Names a day, as in "6 Mar". A day before or after this year gets its name in its own year.
pub fn day_text(day: Int) -> Text {
  in_year = day.floor_mod(year_days)
  "{in_year % month_days + 1} {months[in_year / month_days]}"
}

// How long after `start` a day comes, going the short way around the year. It's negative if the
// day comes first.
pub fn days_after(start: Int, day: Int) -> Int {
  claim -year_days / 2 <= result < year_days / 2
  claim (start + result - day).floor_mod(year_days) == 0

  (day - start + year_days / 2).floor_mod(year_days) - year_days / 2
}

// The same, for two times that are in tenths of a day.
pub fn tenths_after(start: Int, time: Int) -> Int {
  claim -year_tenths / 2 <= result < year_tenths / 2
  claim (start + result - time).floor_mod(year_tenths) == 0

  (time - start + year_tenths / 2).floor_mod(year_tenths) - year_tenths / 2
}

expect Date { year: 3, day: 358 }.next() == Date { year: 3, day: 359 }
expect Date { year: 3, day: 359 }.next() == Date { year: 4, day: 0 }
expect day_text(0) == "1 Jan" and day_text(65) == "6 Mar" and day_text(-1) == "30 Dec"
expect days_after(350, 5) == 15 and days_after(5, 350) == -15
expect tenths_after(3503, 50) == 147 and tenths_after(-12, 3570) == -18
