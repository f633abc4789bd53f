import ../rules/helpers { day_at, span }

test "a day is written in both calendars" {
  expect full_date(day_at("2027-01-11")) == Phrase("Mon 11 Jan 2027", "ሰኞ ጥር 3፣ 2019")
  expect ethiopian_date(day_at("2027-09-11")) == Phrase("Pagume 6, 2019", "ጳጉሜ 6፣ 2019")
}

test "each wording of a day in both calendars at once" {
  day = day_at("2027-01-11")
  expect date_in_both(day) == "Tir 3, 2019 (11 January 2027)"
  expect short_date_in_both(day) == "Tir 3, 2019 (11 Jan 2027)"
  expect day_in_both(day) == Phrase("Monday Tir 3 (11 January)", "ሰኞ ጥር 3 (11 ጃንዋሪ)")
  expect short_day_in_both(day) == "Tir 3 (Mon 11 Jan 2027)"
}

test "hours are written in both counts" {
  expect international_hours(span(8, 10)) == "08:00–10:00"
  expect local_hours(span(8, 10)) == Phrase("2:00–4:00 morning", "ጠዋት 2:00–4:00")
  expect local_hours(span(5, 6)).amharic == "ሌሊት 11:00–12:00"
  expect local_hours(span(12, 13)).amharic == "ከሰዓት 6:00–7:00"
  expect local_hours(Span { from: 18 * 60 + 5, to: 24 * 60 }).amharic == "ማታ 12:05–6:00"
}
