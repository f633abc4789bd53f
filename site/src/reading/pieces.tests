import ./tokens { tokenize }

// Returns the piece only if it takes up the whole text.
fn piece(text: Str) -> Piece? {
  kinds = tokenize(text).map(it => it.kind)
  first = try first_piece(kinds)
  if first.rest.is_empty() { first.piece } else { none }
}

const two_to_four = WrittenHours { from: WrittenTime { hour: 2 }, to: WrittenTime { hour: 4 } }

test "the ways to write an Ethiopian date" {
  text = each(
    "Tir 3, 2019",
    "3rd of Tir 2019 E.C.",
    "ጥር 3 ቀን 2019 ዓ.ም.",
    "ጥር 3/19",
    "ጥር ፫ ፳፻፲፱",
    "3/5/2019 EC",
  )
  expect piece(text) == :date(WrittenDate { day: 3, month: 5, year: 2019, calendar: :ethiopian })
}

test "the ways to write a Gregorian date" {
  text = each("11 January 2027", "Jan. 11th, 2027", "11-Jan-27", "2027-01-11 GC", "11.1.27 G.C.")
  expect piece(text) == :date(WrittenDate { day: 11, month: 1, year: 2027, calendar: :gregorian })
}

test "a last date keeps its weekday" {
  expect piece("until Friday, 26/3")
    == :until(WrittenDate { day: 26, month: 3, weekdays: [:friday] })
}

test "the ways to write hours" {
  text = each("2-4", "2:00 to 4:00", "two o'clock until four", "2 ሰዓት እስከ 4 ሰዓት", "2 for 2 hours")
  expect piece(text) == :hours(two_to_four)
  expect piece("2 in the morning to 4") == :hours(WrittenHours { ..two_to_four, parts: [:morning] })
  expect piece(each("2:00", "2-25", "2 for 12 hours")) is none
}

test "the ways to write a repeat" {
  expect piece(each("weekly", "every week", "በየሳምንቱ", "ሳምንታዊ")) == :repeat(1)
  expect piece(each("fortnightly", "every other week", "every 2 weeks")) == :repeat(2)
  expect piece(each("for six weeks", "6 weeks", "ለ6 ሳምንት")) == :length(:weeks(6))
  expect piece(each("x6", "6 times")) == :length(:times(6))
  expect piece("Sat to Mon") == :weekdays([:saturday, :sunday, :monday])
  expect piece("Tue-Thu") == :weekdays([:tuesday, :wednesday, :thursday])
  expect piece(each("every 0 weeks", "for 0 weeks", "x0")) is none
}

expect piece(each("local time", "Ethiopian time", "LT")) == :counting(:local)
