// All that a request's dates could mean.
import ./calendar { Calendar, Day, Weekday, weekday }
import ./decision { Reading }
import ./repeats { DayRange }

// A date with no year may be this far in the past. Any earlier, and it means next year's.
const days_of_grace = 90

// A month's name or "E.C." gives it a `calendar`. If it has `weekdays`, it has to be on one of
// them.
pub data WrittenDate {
  day: Int,
  month: Int,
  year: Int? = none,
  calendar: Calendar? = none,
  weekdays: List<Weekday> = [],
}

fn WrittenDate.day_in(self, usual: Calendar, near: Day) -> Day? {
  system = @calendar else usual
  if @year is some(year) { return system.day_of(year, @month, @day) }

  earliest = try Day.of(near - days_of_grace)
  year = system.year_of(earliest)
  [year, year + 1]
    .filter_map(it => system.day_of(it, @month, @day))
    .first_where(day => earliest <= day <= earliest + 365)
}

fn WrittenDate.allows(self, day: Day) -> Bool {
  @weekdays.is_empty() or @weekdays.has(weekday(day))
}

// `restated` is the first date again, as in "Tir 3 (11 January)", and `last_restated` is the last.
// Only a repeat can lack a `first`.
pub data WrittenDates {
  first: WrittenDate? = none,
  restated: WrittenDate? = none,
  last: WrittenDate? = none,
  last_restated: WrittenDate? = none,
}

pub type DateFault = no_such_date | wrong_weekday(Day) | two_dates | backwards

pub type DateReading = Reading<Calendar, DayRange>

// One date that names its calendar speaks for the other.
fn WrittenDates.calendars(self) -> List<Calendar> {
  // "Every Monday" is the same in both.
  if @first is none and @last is none { return [:gregorian] }
  named = @first?.calendar else @last?.calendar else return [:ethiopian, :gregorian]
  [named]
}

fn checked_day(date: WrittenDate?, system: Calendar, near: Day) -> Day {
  written = date else return near
  day = written.day_in(system, near) else fail DateFault.no_such_date
  if not written.allows(day) { fail DateFault.wrong_weekday(day) }
  day
}

fn check_restated(date: WrittenDate?, day: Day) {
  again = date else return
  if not Calendar.all.any(it => again.day_in(it, day) == day) { fail DateFault.two_dates }
  if not again.allows(day) { fail DateFault.wrong_weekday(day) }
}

fn WrittenDates.range_in(self, system: Calendar, pasted_on: Day) -> DayRange {
  first = checked_day(@first, system, pasted_on)
  check_restated(@restated, first)
  last = checked_day(@last, system, first)
  check_restated(@last_restated, last)
  if last < first { fail DateFault.backwards }
  DayRange { first, last }
}

// A day that's further off than this probably has a slip in its year.
pub fn is_plausible(day: Day, pasted_on: Day) -> Bool {
  pasted_on - 365 <= day <= pasted_on + 2 * 365
}

// Gives a reading for each calendar in which the dates make sense, and fails if there's none.
pub fn WrittenDates.readings(self, pasted_on: Day) -> List<DateReading> {
  var found = List<DateReading>(), fault = DateFault.no_such_date
  for system in @likely_calendars(pasted_on) {
    range = @range_in(system, pasted_on) catch problem {
      if fault == :no_such_date { fault = problem }
      continue
    }

    found.push(Reading { system, meaning: range, fits: true })
  }

  if found.is_empty() { fail fault }
  found
}

// The calendars' years are seven or eight apart, so a written year is recent in one at most.
pub fn WrittenDates.likely_calendars(self, pasted_on: Day) -> List<Calendar> {
  year = @first?.year else @last?.year else return @calendars()
  likely = @calendars().filter(system => (year - system.year_of(pasted_on)).abs() <= 2)
  if likely.is_empty() { @calendars() } else { likely }
}
