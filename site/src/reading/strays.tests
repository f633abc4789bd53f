// Words and numbers that the page can't follow make a request unclear, and never change its
// sessions.
import ../helpers as books { booked, closed_on_monday, four_mondays, problem }
import ../rules/helpers { span }
import ./chunks { chunks }
import ./parse { labels }

test "a day that's ruled out isn't booked" {
  expect problem("Law: Mondays 14-16, no Fridays") == :stray("no")
  expect problem("Law: Mondays 14-16, apart from Tir 10") == :stray("apart from")
  expect problem("ሕግ፦ ዘወትር ሰኞ ከጥር 17 በፊት፣ 14:00-16:00") == :stray("በፊት")
}

test "a repeat with an exception is unclear, whichever days it rules out" {
  repeat = each("Mondays", "every Mon-Fri", "weekly on Monday")
  lead = each(
    "no",
    "not on",
    "never on",
    "no class on",
    "without",
    "except",
    "other than",
    "apart from",
    "aside from",
    "but not",
  )
  days = each("Tir 10", "Monday Tir 10", "Friday", "Fridays", "Tuesdays and Fridays", "Wed-Fri")
  gap = each(", ", " ")
  expect problem("Law: {repeat} 14-16{gap}{lead} {days}") is some(:stray(_))
}

test "a repeat with an exception is unclear in Amharic, where the word comes after the day" {
  (day, word) = (each("ከጥር 17", "ከጥር 17 ቀን", "ከዓርብ"), each("በስተቀር", "ውጪ", "ውጭ", "በፊት"))
  expect problem("ሕግ፦ ዘወትር ሰኞ {day} {word}፣ 14:00-16:00") is some(:stray(_))
}

test "a class isn't cut to two sessions by a 2 that counts something else" {
  expect problem("Law: every Mon and Wed, 14-16, 2 times weekly") == :stray("2 times")
  expect problem("Law: Year 2 classes, Mondays, 14-16") == :stray("Year 2 classes")
}

test "a number of times in each week is never taken for the number in all" {
  count = each(1..=7)
  often = each(
    "N times weekly",
    "Nx weekly",
    "xN weekly",
    "N sessions each week",
    "N classes every week",
    "weekly N times",
    "every week N sessions",
    "በየሳምንቱ N ጊዜ",
    "N ጊዜ በየሳምንቱ",
  ).replace("N", "{count}")
  expect problem("Law: {each("Tir 3", "every Mon and Wed")}, 14-16, {often}") is some(:stray(_))
}

test "a title gives a class no year and no interval" {
  expect problem("Law: Tir 10, 2018 batch, 14-16") == :stray("Tir 10, 2018 batch")
  expect booked("Law: Alternate dispute resolution, Mondays, 14-16") == four_mondays
}

test "a title may make a request unclear, but never changes its sessions" {
  title = each(
    "Year 2 classes",
    "Section 3 sessions",
    "Windows 11 classes",
    "2018 batch",
    "2020 entry",
    "Alternate dispute resolution",
    "Alternate exam",
    "Year 2",
    "40 students",
    "Week 3 lab",
  )
  var parts: List<Text> = each("Tir 10|14-16", "Mondays|14-16", "weekly|from 18 January|14-16")
    .split('|')
    .list()
    .map(it => Text(it))
  untitled = booked("Law: {parts.join(", ")}")
  parts.insert(each(0..=parts.size), title)
  line = "Law: {parts.join(", ")}"
  expect problem(line) is some(:stray(_)) or booked(line) == untitled
}

test "words about how often or when aren't printed as the title and ignored" {
  expect booked("Law: Tir 3, 14-16, once per week") == four_mondays
  expect problem("Law: Tir 3, 14-16, for the entire semester") == :not_said_to_repeat
  expect problem("Law: Tir 3, 7-9, in the late evening") == :stray("in the late evening")
  expect problem("Law: Tir 3, two to four thirty in the morning") == :stray("thirty")
  expect problem("ሕግ፦ ጥር 3፣ 14-16፣ በየሳምንቱ፣ ለስድስት ሳምንት") == :stray("ስድስት ሳምንት")
}

const qualifying: List<Text> = [
  "a", "all", "this", "the whole", "the entire", "the full", "the rest of the", "per", "once a",
  "once per", "the late", "the early",
]

test "a word about time is read or doubted, and never left in the title, however it's qualified" {
  period = each("week", "fortnight", "semester", "term", "day", "morning", "evening", "night")
  words = "{each("", "for ", "in ")}{qualifying[each(0..qualifying.size)]} {period}"
  line = "Law: Moot, {each("Tir 3", "Mondays")}, 14-16{each(", ", " ")}{words}"
  expect labels(chunks(line)).all(it => not it.contains(period)) or problem(line) is some(:stray(_))
}

test "a repeat or a time that the page can't follow makes a request unclear" {
  words = each(
    "everyday",
    "weekdays",
    "on weekends",
    "recurring",
    "for 3 consecutive Mondays",
    "once a term",
    "fifteen",
    "forty five",
    "ከግማሽ",
    "ከሰላሳ",
    "በየወሩ",
    "ለ2 ወር",
    "ለ3 ወራት",
  )
  expect problem("Law: Tir 3, 2 to 4{each(", ", " ")}{words}") is some(:stray(_))
  expect problem("Law: Tir 3, 2 to 4, evenings only") == :stray("evenings only")
  expect problem("Law: Tir 3, 2 to 4 evenings only") == closed_on_monday([span(20, 22)])
}

test "a number of weeks in Amharic words makes a request unclear" {
  numbers = "አንድ ሁለት ሶስት ሦስት አራት አምስት ስድስት ሰባት ስምንት ዘጠኝ አስር አሥር አስራ".words().list()
  words = "{each("ለ", "በየ")}{numbers[each(0..numbers.size)]} ሳምንት"
  expect problem("ሕግ፦ ዘወትር ሰኞ፣ 14-16፣ {words}") is some(:stray(_))
}

test "a word about time is harmless in a title that has other words" {
  title = each("Everyday English", "Late registration", "Review of this semester", "ክፍል ሁለት", "A")
  expect labels(chunks("Law: {title}, Tir 3, 14-16")) == ["Law", title]
  expect booked("Law: {title}, Tir 3, 14-16") == "11 Jan 14:00–16:00"
}
