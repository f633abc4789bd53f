import ./helpers { day_at }

fn converted(iso_date: Str) -> (Int, Int, Int) {
  date = ethiopian(day_at(iso_date))
  (date.year, date.month, date.day)
}

test "dates that everyone in Ethiopia knows" {
  expect converted("1896-03-01") == (1888, 6, 23)  // The battle of Adwa
  expect converted("1991-05-28") == (1983, 9, 20)  // Ginbot 20
  expect converted("2007-09-12") == (2000, 1, 1)   // The millennium
  expect converted("2027-01-07") == (2019, 4, 29)  // Genna
}

test "Pagume has a sixth day in the year before a Gregorian leap day" {
  expect converted("2026-09-10") == (2018, 13, 5)
  expect converted("2026-09-11") == (2019, 1, 1)
  expect converted("2027-09-11") == (2019, 13, 6)
  expect converted("2027-09-12") == (2020, 1, 1)
  expect converted("2028-02-29") == (2020, 6, 21)
}

test "the calendars drift a day apart in 2100, which has no leap day" {
  expect converted("2096-09-11") == (2089, 1, 1)
  expect converted("2100-09-12") == (2093, 1, 1)
}

test "dates that don't exist are refused" {
  expect Calendar.ethiopian.day_of(2018, 13, 6) is none
  expect Calendar.ethiopian.day_of(2019, 13, 7) is none
  expect Calendar.ethiopian.day_of(2019, 5, each(0, 31)) is none
  expect Calendar.ethiopian.day_of(2019, each(0, 14), 1) is none
  expect Calendar.gregorian.day_of(2027, 2, 29) is none
  expect Calendar.gregorian.day_of(2027, 13, 1) is none
}

test "weekdays agree with the standard library's" (day: Day) {
  expect Int(weekday(day)) + 1 == gregorian(day).weekday()
}

expect monday_of(day_at("2027-01-10")) == day_at("2027-01-04")
expect monday_of(day_at("2027-01-11")) == day_at("2027-01-11")
