// Dates and hours, written out in English and in Amharic.
import ../rules/calendar { Calendar, Day, EthiopianMonth, Weekday, ethiopian, gregorian }
import ../rules/hours { Counting, Minute, Span }

pub data Phrase { english: Text, amharic: Text }

pub fn Phrase.new(english: Str, amharic: Str) -> Phrase { Phrase { english, amharic } }

pub const ethiopian_months: List<Phrase> = [
  Phrase("Meskerem", "መስከረም"), Phrase("Tikimt", "ጥቅምት"), Phrase("Hidar", "ኅዳር"),
  Phrase("Tahsas", "ታኅሣሥ"), Phrase("Tir", "ጥር"), Phrase("Yekatit", "የካቲት"),
  Phrase("Megabit", "መጋቢት"), Phrase("Miyazya", "ሚያዝያ"), Phrase("Ginbot", "ግንቦት"),
  Phrase("Sene", "ሰኔ"), Phrase("Hamle", "ሐምሌ"), Phrase("Nehase", "ነሐሴ"), Phrase("Pagume", "ጳጉሜ"),
]

pub const gregorian_months: List<Phrase> = [
  Phrase("January", "ጃንዋሪ"), Phrase("February", "ፌብሩዋሪ"), Phrase("March", "ማርች"),
  Phrase("April", "ኤፕሪል"), Phrase("May", "ሜይ"), Phrase("June", "ጁን"), Phrase("July", "ጁላይ"),
  Phrase("August", "ኦገስት"), Phrase("September", "ሴፕቴምበር"), Phrase("October", "ኦክቶበር"),
  Phrase("November", "ኖቬምበር"), Phrase("December", "ዲሴምበር"),
]

pub table weekday(day: Weekday) -> Phrase {
  :monday    => Phrase("Monday", "ሰኞ")
  :tuesday   => Phrase("Tuesday", "ማክሰኞ")
  :wednesday => Phrase("Wednesday", "ረቡዕ")
  :thursday  => Phrase("Thursday", "ሐሙስ")
  :friday    => Phrase("Friday", "ዓርብ")
  :saturday  => Phrase("Saturday", "ቅዳሜ")
  :sunday    => Phrase("Sunday", "እሑድ")
}

pub table calendar_name(system: Calendar) -> Str {
  :ethiopian => "Ethiopian"
  :gregorian => "Gregorian"
}

pub table counting_name(counting: Counting) -> Str {
  :local         => "Local"
  :international => "International"
}

pub fn weekday_of(day: Day) -> Phrase { weekday(calendar.weekday(day)) }

pub fn ethiopian_month(month: EthiopianMonth) -> Phrase { ethiopian_months[month - 1] }

// Tir 3
pub fn ethiopian_day(day: Day) -> Phrase {
  date = ethiopian(day)
  month = ethiopian_month(date.month)
  Phrase("{month.english} {date.day}", "{month.amharic} {date.day}")
}

// Tir 3, 2019
pub fn ethiopian_date(day: Day) -> Phrase {
  (short, year) = (ethiopian_day(day), ethiopian(day).year)
  Phrase("{short.english}, {year}", "{short.amharic}፣ {year}")
}

// 11 Jan
pub fn gregorian_day(day: Day) -> Text {
  date = gregorian(day)
  "{date.day} {gregorian_months[date.month - 1].english.first_chars(3)}"
}

// 11 Jan 2027
pub fn gregorian_date(day: Day) -> Text { "{gregorian_day(day)} {gregorian(day).year}" }

// Each language gets the calendar that its readers use: Mon 11 Jan 2027, and ሰኞ ጥር 3፣ 2019.
pub fn full_date(day: Day) -> Phrase {
  name = weekday_of(day)
  Phrase(
    "{name.english.first_chars(3)} {gregorian_date(day)}",
    "{name.amharic} {ethiopian_date(day).amharic}",
  )
}

// Tir 3, 2019 (11 January 2027)
pub fn date_in_both(day: Day) -> Text {
  date = gregorian(day)
  month = gregorian_months[date.month - 1].english
  "{ethiopian_date(day).english} ({date.day} {month} {date.year})"
}

// Tir 3, 2019 (11 Jan 2027)
pub fn short_date_in_both(day: Day) -> Text {
  "{ethiopian_date(day).english} ({gregorian_date(day)})"
}

// Tuesday Tir 4 (12 January), and ማክሰኞ ጥር 4 (12 ጃንዋሪ).
pub fn day_in_both(day: Day) -> Phrase {
  (name, local, date) = (weekday_of(day), ethiopian_day(day), gregorian(day))
  month = gregorian_months[date.month - 1]
  Phrase(
    "{name.english} {local.english} ({date.day} {month.english})",
    "{name.amharic} {local.amharic} ({date.day} {month.amharic})",
  )
}

// Tir 3 (Mon 11 Jan 2027)
pub fn short_day_in_both(day: Day) -> Text {
  "{ethiopian_day(day).english} ({full_date(day).english})"
}

// 08:00
pub fn international_time(minute: Minute) -> Text {
  "{(minute / 60).zero_pad(2)}:{(minute % 60).zero_pad(2)}"
}

// 2:00
pub fn local_time(minute: Minute) -> Text {
  "{Counting.local.hour_at(minute)}:{(minute % 60).zero_pad(2)}"
}

pub fn part_of_day(minute: Minute) -> Phrase {
  match minute / 60 {
    6..=11 => Phrase("morning", "ጠዋት")
    12..=17 => Phrase("afternoon", "ከሰዓት")
    18..=23 => Phrase("evening", "ማታ")
    else => Phrase("night", "ሌሊት")
  }
}

// 08:00–10:00
pub fn international_hours(span: Span) -> Text {
  "{international_time(span.from)}–{international_time(span.to)}"
}

// 2:00–4:00
pub fn local_times(span: Span) -> Text { "{local_time(span.from)}–{local_time(span.to)}" }

// 08:00–10:00 (2:00–4:00 local)
pub fn in_both_counts(span: Span) -> Text {
  "{international_hours(span)} ({local_times(span)} local)"
}

// 2:00–4:00 morning. The part of the day is the one in which it starts.
pub fn local_hours(span: Span) -> Phrase {
  (part, times) = (part_of_day(span.from), local_times(span))
  Phrase("{times} {part.english}", "{part.amharic} {times}")
}
