import ./calendar { gregorian }
import ./helpers { day_at }

fn dates(first: Str, last: Str, weekdays: [Weekday], interval: Interval = 1) -> Text {
  range = DayRange { first: day_at(first), last: day_at(last) }
  weekly(range, weekdays, interval).map(day => "{gregorian(day)}").join(" ")
}

test "a repeat runs through Pagume, and includes its last day" {
  expect dates("2027-09-04", "2027-09-18", [:saturday]) == "2027-09-04 2027-09-11 2027-09-18"
  expect dates("2027-09-04", "2027-09-17", [:saturday]) == "2027-09-04 2027-09-11"
}

test "every other week begins with the first day that's wanted" {
  expect dates("2027-01-08", "2027-01-31", [:wednesday, :monday], interval: 2)
    == "2027-01-11 2027-01-13 2027-01-25 2027-01-27"
}

expect dates("2027-01-18", "2027-01-11", [:monday]) == ""
