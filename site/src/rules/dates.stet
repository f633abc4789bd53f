// All that a request's dates could mean.
import ./calendar { Calendar, Day, Weekday, weekday }
import ./decision { Reading }
import ./repeats { DayRange }

// A date with no year may be this far in the past. Any earlier, and it means next year's.
const days_of_grace = 90

// A month's name or "E.C." gives it a `calendar`. If it has `weekdays`, it has to be on one of
// them.
pub data WrittenDate {
  day: Int,
  month: Int,
  year: Int? = none,
  calendar: Calendar? = none,
  weekdays: List<Weekday> = [],
}

spec fn WrittenDate.has_figures_of(self, day: Day, usual: Calendar) -> Bool {
  (year, month, day_of_month) = (@calendar else usual).figures(day)
  (@year is none or @year == year) and @month == month and @day == day_of_month
}

// With no year, it's the first day that has its figures, from 90 days before `near`.
spec fn WrittenDate.falls_on(self, day: Day, usual: Calendar, near: Day) -> Bool {
  if not @has_figures_of(day, usual) { return false }
  if @year is not none { return true }
  earliest = Day.of(near - 90) else return false
  earliest <= day <= earliest + 365 and every other: Day {
    if earliest <= other < day { not @has_figures_of(other, usual) }
  }
}

spec fn WrittenDate.can_mean(self, day: Day, usual: Calendar, near: Day) -> Bool {
  @falls_on(day, usual, near) and (@weekdays.is_empty() or @weekdays.has(weekday(day)))
}

fn WrittenDate.day_in(self, usual: Calendar, near: Day) -> Day? {
  claim if result is some(day) { @falls_on(day, usual, near) }
  claim every day: Day {
    if @falls_on(day, usual, near) { result == day }
  }

  system = @calendar else usual
  if @year is some(year) { return system.day_of(year, @month, @day) }

  earliest = try Day.of(near - days_of_grace)
  year = system.year_of(earliest)
  [year, year + 1]
    .filter_map(it => system.day_of(it, @month, @day))
    .first_where(day => earliest <= day <= earliest + 365)
}

fn WrittenDate.allows(self, day: Day) -> Bool {
  @weekdays.is_empty() or @weekdays.has(weekday(day))
}

// `restated` is the first date again, as in "Tir 3 (11 January)", and `last_restated` is the last.
// Only a repeat can lack a `first`.
pub data WrittenDates {
  first: WrittenDate? = none,
  restated: WrittenDate? = none,
  last: WrittenDate? = none,
  last_restated: WrittenDate? = none,
}

pub type DateFault = no_such_date | wrong_weekday(Day) | two_dates | backwards

pub type DateReading = Reading<Calendar, DayRange>

// With no first date, a repeat starts when it's pasted. With no last date, the range is one day.
spec fn WrittenDates.describe(self, range: DayRange, system: Calendar, pasted_on: Day) -> Bool {
  (first, last) = (range.first, range.last)
  starts = if @first is some(date) {
    date.can_mean(first, system, pasted_on)
  } else {
    first == pasted_on
  }

  ends = if @last is some(date) { date.can_mean(last, system, first) } else { last == first }
  starts
    and ends
    and first <= last
    and restates(@restated, first)
    and restates(@last_restated, last)
}

spec fn restates(date: WrittenDate?, day: Day) -> Bool {
  again = date else return true
  again.can_mean(day, :ethiopian, day) or again.can_mean(day, :gregorian, day)
}

pub spec fn WrittenDates.can_mean(self, range: DayRange, system: Calendar, pasted_on: Day) -> Bool {
  (@first?.calendar else @last?.calendar else system) == system
    and @describe(range, system, pasted_on)
}

// The first year that's written is within two of the present one, in this calendar.
spec fn WrittenDates.has_recent_year(self, system: Calendar, pasted_on: Day) -> Bool {
  (@first?.year else @last?.year) is some(year) and -2 <= year - system.figures(pasted_on).0 <= 2
}

// A calendar is only passed over for one in which the year is recent.
pub spec fn WrittenDates.may_be_in(self, system: Calendar, pasted_on: Day) -> Bool {
  if @first is none and @last is none { return system == :gregorian }
  @has_recent_year(system, pasted_on)
    or every other: Calendar { not @has_recent_year(other, pasted_on) }
}

// One date that names its calendar speaks for the other.
fn WrittenDates.calendars(self) -> List<Calendar> {
  // "Every Monday" is the same in both.
  if @first is none and @last is none { return [:gregorian] }
  named = @first?.calendar else @last?.calendar else return [:ethiopian, :gregorian]
  [named]
}

fn checked_day(date: WrittenDate?, system: Calendar, near: Day) -> Day {
  written = date else return near
  day = written.day_in(system, near) else fail DateFault.no_such_date
  if not written.allows(day) { fail DateFault.wrong_weekday(day) }
  day
}

fn check_restated(date: WrittenDate?, day: Day) {
  again = date else return
  if not Calendar.all.any(it => again.day_in(it, day) == day) { fail DateFault.two_dates }
  if not again.allows(day) { fail DateFault.wrong_weekday(day) }
}

fn WrittenDates.range_in(self, system: Calendar, pasted_on: Day) -> DayRange {
  claim if succeeds { @describe(result, system, pasted_on) }
  claim every range: DayRange {
    if @describe(range, system, pasted_on) { succeeds and result == range }
  }

  first = checked_day(@first, system, pasted_on)
  check_restated(@restated, first)
  last = checked_day(@last, system, first)
  check_restated(@last_restated, last)
  if last < first { fail DateFault.backwards }
  DayRange { first, last }
}

pub fn WrittenDates.gives_a_year(self) -> Bool {
  (@first?.year else @restated?.year else @last?.year else @last_restated?.year) is not none
}

// Gives a reading for each calendar in which the dates make sense, and fails if there's none.
pub fn WrittenDates.readings(self, pasted_on: Day) -> List<DateReading> {
  claim if succeeds {
    every it in result { it.fits and @can_mean(it.meaning, it.system, pasted_on) }
  }

  claim every it: DateReading {
    if it.fits
        and @can_mean(it.meaning, it.system, pasted_on)
        and @may_be_in(it.system, pasted_on) {
      succeeds and result.has(it)
    }
  }

  claim if succeeds {
    result.size == 1 or (result is [one, other] and one.system != other.system)
  }

  var found = List<DateReading>(), fault = DateFault.no_such_date
  for system in @likely_calendars(pasted_on) {
    range = @range_in(system, pasted_on) catch problem {
      if fault == :no_such_date { fault = problem }
      continue
    }

    found.push(Reading { system, meaning: range, fits: true })
  }

  if found.is_empty() { fail fault }
  found
}

// The calendars' years are seven or eight apart, so a written year is recent in one at most.
pub fn WrittenDates.likely_calendars(self, pasted_on: Day) -> List<Calendar> {
  year = @first?.year else @last?.year else return @calendars()
  likely = @calendars().filter(system => {
    present = system.year_of(pasted_on)
    present - 2 <= year <= present + 2
  })

  if likely.is_empty() { @calendars() } else { likely }
}
