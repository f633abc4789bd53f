// The third stage, which expands a request's repeat into its days.
import ./calendar { Day, Weekday, weekday }
import ./problems { Problem }
import ./repeats { DayRange, Interval, Length, is_due, weekly }

pub const longest_repeat_in_days = 366

// With no `weekdays`, it's on the first date's. With no `length`, it runs to the last date.
pub data Repeat { interval: Interval, weekdays: List<Weekday>, length: Length? }

pub fn Repeat.weekdays_from(self, start: Day) -> List<Weekday> {
  if @weekdays.is_empty() { [weekday(start)] } else { @weekdays }
}

pub spec fn Repeat.falls_on(self, day: Day, start: Day) -> Bool {
  if @weekdays.is_empty() {
    start <= day and (day - start) % 7 == 0 and (day - start) / 7 % @interval == 0
  } else {
    is_due(day, start, @weekdays, @interval)
  }
}

// These are all the days of a repeat, in order, from its start to its end and no further.
pub spec fn are_its_days(days: [Day], repeat: Repeat?, range: DayRange, term_end: Day) -> Bool {
  rule = repeat else return days == [range.first]
  latest = days.last() else return false
  end: Int = match rule.length {
    none => range.last
    some(:weeks(count)) => range.first + 7 * count - 1
    some(:times(_)) => latest
    some(:rest_of_term) => term_end
  }

  end < range.first + 366
    and (if rule.length is some(:times(count)) { days.size == count })
    and (every j in 0..days.size {
      every i in 0..j { days[i] < days[j] }
    })
    and every day: Day {
      days.has(day) == (rule.falls_on(day, range.first) and day <= end)
    }
}

pub fn expand(repeat: Repeat?, range: DayRange, term_end: Day) -> List<Day> {
  claim if succeeds { are_its_days(result, repeat, range, term_end) }

  // A repeat is only refused if it has no days or lasts over 366, or in the calendar's last year.
  claim if fails and Day.of(range.first + 365) is not none {
    every days: List<Day> { not are_its_days(days, repeat, range, term_end) }
  }

  rule = repeat else return [range.first]
  weekdays = rule.weekdays_from(range.first)
  length_in_days = match rule.length {
    none => range.last - range.first + 1
    some(:weeks(count)) => 7 * count
    some(:times(_)) => longest_repeat_in_days
    some(:rest_of_term) if term_end < range.first => fail Problem.after_term
    some(:rest_of_term) => term_end - range.first + 1
  }

  if length_in_days > longest_repeat_in_days { fail Problem.too_long }
  last = Day.of(range.first + length_in_days - 1) else fail Problem.too_long
  var days = weekly(DayRange { first: range.first, last }, weekdays, rule.interval)
  if rule.length is some(:times(count)) {
    prove every others: List<Day> {
      if are_its_days(others, repeat, range, term_end) { others.size <= days.size }
    } by {
      pigeonhole(others, day => day, days)
    }

    if days.size < count { fail Problem.too_long }
    days.truncate(count)
  }

  if days.is_empty() { fail Problem.no_days }
  days
}

// A repeat that's refused has no days, so it goes by the weekdays that it names.
pub fn weekdays_in(range: DayRange, repeat: Repeat?, term_end: Day) -> List<Weekday> {
  rule = repeat else return [weekday(range.first)]
  days = expand(repeat, range, term_end) catch _ { return rule.weekdays_from(range.first) }
  Weekday.all.filter(it => days.any(day => weekday(day) == it))
}
