import ./calendar { gregorian }
import ./helpers { day_at, day_of_pasting }

const tir_3 = WrittenDate { day: 3, month: 5, calendar: :ethiopian }

fn meanings(first: WrittenDate) -> List<Text> {
  WrittenDates { first }.readings(day_of_pasting).map(it => "{gregorian(it.meaning.first)}")
}

test "figures with no year can be in either calendar" {
  expect meanings(WrittenDate { day: 3, month: 5 }) == ["2027-01-11", "2027-05-03"]
}

test "a year, a thirteenth month or a thirty-first day shows which calendar it is" {
  expect meanings(WrittenDate { day: 3, month: 5, year: 2019 }) == ["2027-01-11"]
  expect meanings(WrittenDate { day: 3, month: 5, year: 2027 }) == ["2027-05-03"]
  expect meanings(WrittenDate { day: 6, month: 13 }) == ["2027-09-11"]
  expect meanings(WrittenDate { day: 31, month: 1 }) == ["2027-01-31"]
}

test "a weekday rules out the readings that miss it" {
  expect meanings(WrittenDate { day: 3, month: 6, weekdays: [:wednesday] }) == ["2027-02-10"]
  expect meanings(WrittenDate { ..tir_3, weekdays: [:friday] }) fails DateFault.wrong_weekday(_)
}

test "a date with no year is at most ninety days ago" {
  expect meanings(WrittenDate { day: 10, month: 10, calendar: :gregorian }) == ["2026-10-10"]
  expect meanings(WrittenDate { day: 9, month: 10, calendar: :gregorian }) == ["2027-10-09"]
  expect meanings(WrittenDate {
    day: 29,
    month: 2,
    calendar: :gregorian,
  }) fails DateFault.no_such_date
}

test "a leap day with no year is found up to a year after the earliest day" {
  pagume_6 = WrittenDates { first: WrittenDate { day: 6, month: 13 } }
  expect pagume_6.readings(day_at("2026-12-10")).map(it => it.meaning.first)
    == [day_at("2027-09-11")]
  expect pagume_6.readings(day_at("2026-12-09")) fails DateFault.no_such_date
}

test "a year that's recent in neither calendar leaves both" {
  expect meanings(WrittenDate { day: 3, month: 5, year: 2021 }) == ["2029-01-11"]
  expect meanings(WrittenDate { day: 3, month: 5, year: 2022 }) == ["2030-01-11", "2022-05-03"]
  expect meanings(WrittenDate { day: 3, month: 5, year: 2025 }) == ["2025-05-03"]
}

test "a date that's given twice has to agree with itself" {
  agreeing = WrittenDates { first: tir_3, restated: WrittenDate { day: 11, month: 1 } }
  differing = WrittenDates { first: tir_3, restated: WrittenDate { day: 12, month: 1 } }
  expect agreeing.readings(day_of_pasting).size == 1
  expect differing.readings(day_of_pasting) fails DateFault.two_dates
}

test "the last date takes the first one's calendar, and can't come before it" {
  forwards = WrittenDates { first: tir_3, last: WrittenDate { day: 1, month: 6 } }
  backwards = WrittenDates { first: tir_3, last: WrittenDate { day: 2, month: 5 } }
  expect forwards.readings(day_of_pasting).map(it => it.meaning.last) == [day_at("2027-02-08")]
  expect backwards.readings(day_of_pasting) fails DateFault.backwards
}
