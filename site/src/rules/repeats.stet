// Expands a weekly repeat into its days.
import json { Json }
import ./calendar { Day, Weekday, weekday }

// Both ends are included.
pub data DayRange { first: Day, last: Day }
pub DayRange is Json

// A request's numbers have four digits at most.
pub type Count = Int where 1 <= it <= 9999

// 1 is every week, and 2 is every other week.
pub type Interval = Count

pub type Length = weeks(Count) | times(Count) | rest_of_term

pub fn weekly(range: DayRange, weekdays: [Weekday], interval: Interval) -> List<Day> {
  claim every day: Day {
    result.has(day)
      == (range.first <= day <= range.last
        and weekdays.has(weekday(day))
        and (day - range.first) / 7 % interval == 0)
  }

  // No day is booked twice, so a request can't clash with itself.
  claim every at in 1..result.size { result[at - 1] < result[at] }

  var days = List<Day>()
  for day in range.first..=range.last {
    week = (day - range.first) / 7
    if week % interval == 0 and weekdays.has(weekday(day)) { days.push(day) }
  }

  days
}
