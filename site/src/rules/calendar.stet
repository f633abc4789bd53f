// The two calendars. Everything else in the program counts in Days, which belong to neither.
import time

// A count of days from 1 January 1970.
pub type Day = time.DayNumber

pub type Calendar = ethiopian | gregorian

// This is 1 Meskerem of the year 1.
const ethiopian_epoch = -716_367

// The Ethiopian years in which a Day can fall.
pub type EthiopianYear = Int where -8 <= it <= 9992
pub type EthiopianMonth = Int where 1 <= it <= 13

pub data EthiopianDate { year: EthiopianYear, month: EthiopianMonth, day: Int }
  where 1 <= day <= days_in_month(year, month)

// Pagume, the thirteenth month, has a sixth day in every fourth year, with no exception for
// centuries.
pub fn days_in_month(year: EthiopianYear, month: EthiopianMonth) -> Int {
  if month < 13 { 30 } else if year.floor_mod(4) == 3 { 6 } else { 5 }
}

// Returns none if there's no such date.
pub fn EthiopianDate.of(year: Int, month: Int, day: Int) -> EthiopianDate? {
  valid_year = try EthiopianYear.of(year)
  valid_month = try EthiopianMonth.of(month)
  if not 1 <= day <= days_in_month(valid_year, valid_month) { return none }
  EthiopianDate { year: valid_year, month: valid_month, day }
}

fn new_year(year: EthiopianYear) -> Int { ethiopian_epoch + 365 * (year - 1) + year.floor_div(4) }

// Returns none only outside the Gregorian years 0 to 9999.
pub fn EthiopianDate.to_day(self) -> Day? {
  claim if 1 <= @year <= 9991 { result is not none }

  Day.of(new_year(@year) + 30 * (@month - 1) + @day - 1)
}

pub fn ethiopian(day: Day) -> EthiopianDate {
  claim result.to_day() == day

  // Four years have 1,461 days.
  year = (4 * (day - ethiopian_epoch) + 1463).floor_div(1461)
  days_gone = day - new_year(year)
  EthiopianDate { year, month: days_gone / 30 + 1, day: days_gone % 30 + 1 }
}

pub fn gregorian(day: Day) -> time.Date { time.Date.from_day_number(day) }

// The year, the month and the day of the month that this calendar gives a day.
pub spec fn Calendar.figures(self, day: Day) -> (Int, Int, Int) {
  match self {
    :ethiopian => (ethiopian(day).year, ethiopian(day).month, ethiopian(day).day)
    :gregorian => (gregorian(day).year, gregorian(day).month, gregorian(day).day)
  }
}

// Returns none if this calendar has no such date.
pub fn Calendar.day_of(self, year: Int, month: Int, day: Int) -> Day? {
  claim every found: Day { (result == found) == (@figures(found) == (year, month, day)) }

  match self {
    :ethiopian => (try EthiopianDate.of(year, month, day)).to_day()
    :gregorian => (try time.Date.of(year, month, day)).day_number()
  }
}

pub fn Calendar.year_of(self, day: Day) -> Int {
  claim result == @figures(day).0

  match self {
    :ethiopian => ethiopian(day).year
    :gregorian => gregorian(day).year
  }
}

pub proof fn gregorian_date_comes_back(date: time.Date) {
  claim ethiopian(date.day_number()).to_day() is some(day) and gregorian(day) == date
}

pub proof fn ethiopian_date_comes_back(date: EthiopianDate) {
  claim if date.to_day() is some(day) { ethiopian(gregorian(day).day_number()) == date }
}

// A calendar with its days in the wrong order could still convert there and back.
pub proof fn no_date_is_skipped_or_repeated(today: Day, tomorrow: Day) {
  require tomorrow == today + 1

  spec now = ethiopian(today)
  spec next = ethiopian(tomorrow)
  claim if now.day < days_in_month(now.year, now.month) {
    next.year == now.year and next.month == now.month and next.day == now.day + 1
  } else if now.month < 13 {
    next.year == now.year and next.month == now.month + 1 and next.day == 1
  } else {
    next.year == now.year + 1 and next.month == 1 and next.day == 1
  }
}

pub type Weekday = monday | tuesday | wednesday | thursday | friday | saturday | sunday

// Day 0 was a Thursday.
pub fn days_since_monday(day: Day) -> Int { (day + 3).floor_mod(7) }

pub fn weekday(day: Day) -> Weekday { Weekday.all[days_since_monday(day)] }

pub fn monday_of(day: Day) -> Day { day - days_since_monday(day) }

// Numbers the weeks, which run from Monday to Sunday.
pub fn week_of(day: Day) -> Int {
  claim 7 * result - 3 == day - days_since_monday(day)

  (day + 3).floor_div(7)
}
