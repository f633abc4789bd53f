import ./helpers { span }

test "Saturday and Sunday each follow the weekdays, have their own hours, or are closed" {
  usual = Opening { weekdays: span(8, 18) }
  expect Weekday.all.all(day => usual.on(day) == span(8, 18))

  short = Opening { ..usual, saturday: :own(span(8, 12)), sunday: :closed }
  expect short.on(:friday) == span(8, 18) and short.on(:monday) == span(8, 18)
  expect short.on(:saturday) == span(8, 12) and short.on(:sunday) is none
  expect short.is_open(:saturday, span(8, 12)) and not short.is_open(:saturday, span(11, 13))
  expect not short.is_open(:sunday, span(8, 12))
  expect Opening { ..short, sunday: :as_weekdays }.on(:sunday) == span(8, 18)
}

test "the widest hours take in every day's" {
  usual = Opening { weekdays: span(8, 18) }
  expect Opening { ..usual, saturday: :own(span(9, 12)), sunday: :closed }.widest() == span(8, 18)
  expect Opening { ..usual, saturday: :own(span(9, 20)), sunday: :own(span(6, 7)) }.widest()
    == span(6, 20)
}
