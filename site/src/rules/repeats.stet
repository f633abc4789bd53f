// Expands a weekly repeat into its days.
import json { Json }
import ./calendar { Day, Weekday, week_of, weekday }

// Both ends are included.
pub data DayRange { first: Day, last: Day }
pub DayRange is Json

// A request's numbers have four digits at most.
pub type Count = Int where 1 <= it <= 9999

// 1 is every week, and 2 is every other week.
pub type Interval = Count

pub type Length = weeks(Count) | times(Count) | rest_of_term

// Weeks are counted from that of the first wanted day on or after `start`.
pub spec fn is_due(day: Day, start: Day, weekdays: [Weekday], interval: Interval) -> Bool {
  opaque

  start <= day and weekdays.has(weekday(day)) and any first: Day {
    is_first_wanted(first, start, weekdays) and (week_of(day) - week_of(first)) % interval == 0
  }
}

spec fn is_first_wanted(first: Day, start: Day, weekdays: [Weekday]) -> Bool {
  start <= first and weekdays.has(weekday(first)) and every earlier: Day {
    if start <= earlier < first { not weekdays.has(weekday(earlier)) }
  }
}

pub fn meets_on(day: Day, start: Day, weekdays: [Weekday], interval: Interval) -> Bool {
  claim result == is_due(day, start, weekdays, interval)

  if day < start or not weekdays.has(weekday(day)) { return false }
  var first = start
  while not weekdays.has(weekday(first)) {
    invariant start <= first <= day and every earlier: Day {
      if start <= earlier < first { not weekdays.has(weekday(earlier)) }
    }

    first += 1
  }

  (week_of(day) - week_of(first)) % interval == 0
}

pub fn weekly(range: DayRange, weekdays: [Weekday], interval: Interval) -> List<Day> {
  claim every day: Day {
    result.has(day) == (day <= range.last and is_due(day, range.first, weekdays, interval))
  }

  // No day is booked twice, so a request can't clash with itself.
  claim every at in 1..result.size { result[at - 1] < result[at] }

  var days = List<Day>()
  for day in range.first..=range.last {
    if meets_on(day, range.first, weekdays, interval) { days.push(day) }
  }

  days
}
