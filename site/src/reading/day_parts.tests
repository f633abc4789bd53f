import ../helpers as books { book_of, booked, booked_in, closed_on_monday, problem }
import ../language/names
import ../plan { Plan }
import ../rules/context { Context, Conventions }
import ../rules/decision { still_open }
import ../rules/helpers { DialHour, FewHours, plain_context, span, verdict }
import ../rules/hours { Span }
import ../rules/opening { Opening }
import ../rules/stages { run_stages }
import ./chunks { chunks }
import ./parse { parse }

test "8 to 10 in the daytime is a question, since both readings are by day" {
  expect booked("ሕግ፦ ጥር 3/2019፣ ከቀኑ 8-10") == "Is it 14:00–16:00 or 08:00–10:00?"
}

test "hours that suit their earliest part of the day, or have one meaning, need no question" {
  expect booked("Law: Megabit 1, 8-10 in the afternoon") == "10 Mar 14:00–16:00"
  expect booked("Law: Megabit 2, 11:00-13:00 in the afternoon") == "11 Mar 11:00–13:00"
  expect booked("Law: Megabit 3, 4 in the morning to 8 in the afternoon") == "12 Mar 10:00–14:00"
  expect booked("Law: Megabit 4, 8 in the afternoon to 11 in the evening") == "13 Mar 14:00–17:00"
  expect booked("Law: Megabit 5, 10-12 in the evening") == "14 Mar 16:00–18:00"
}

test "an evening or a night class isn't booked at lunchtime because the room is open then" {
  expect booked("Law: weekly on Monday, 7-9") == "11 Jan, 18 Jan, 25 Jan, 1 Feb 13:00–15:00"
  expect problem(each("Law: weekly on Monday evenings, 7-9", "ሕግ፦ ጥር 3 ምሽት 7-9"))
    == closed_on_monday([span(19, 21)])
  expect problem(
    each("Law: weekly on Monday nights, 7-9", "Law: Tir 3, 7-9 at night", "ሕግ፦ ጥር 3 ከሌሊቱ 7-9")
  ) == closed_on_monday([span(1, 3), span(19, 21)])
  expect problem("Law: Tir 3, 7-9 tonight") == :stray("tonight")
}

test "a class that's before noon isn't booked in the afternoon" {
  expect booked(each("ሕግ፦ ጥር 3፣ ከሰዓት በፊት 2:00-4:00", "ሕግ፦ ጥር 3፣ 2:00-4:00 ከሰዓት በፊት"))
    == "11 Jan 08:00–10:00"
}

const always_open = Context { ..plain_context, opening: Opening { weekdays: span(0, 24) } }

fn possible_hours(line: Str) -> List<Span> {
  match run_stages(parse(chunks(line)), always_open).hours {
    :settled(reading, _) => [reading.meaning]
    :ask(options, _) => options.map(it => it.meaning).sorted_by(it => it.from)
    :nothing_fits => []
  }
}

test possible_hours {
  "Law: Tir 3, 2-4"                               => [span(2, 4), span(8, 10), span(14, 16), span(20, 22)]
  "Law: Tir 3, 2-4 in the morning"                => [span(2, 4), span(8, 10)]
  "Law: Tir 3, 2-4 in the daytime"                => [span(8, 10), span(14, 16)]
  "Law: Tir 3, 2-4 in the afternoon"              => [span(14, 16)]
  "Law: Tir 3, 2-4 in the evening"                => [span(20, 22)]
  "Law: Tir 3, 4-6 in the evening"                => [span(16, 18), span(22, 24)]
  "Law: Tir 3, 2-4 at night"                      => [span(2, 4), span(20, 22)]
  "Law: Tir 3, 6-8 at night"                      => [span(0, 2), span(18, 20)]
  "Law: Tir 3, 10-12 at night"                    => [span(4, 6), span(22, 24)]
  "Law: Tir 3, 10 in the afternoon to 2 at night" => [span(16, 20)]
  "ሕግ፦ ጥር 3፣ ከምሽቱ 2 እስከ ሌሊቱ 5"                    => [span(20, 23)]
}

test "each wording for before or after noon leaves just the hours in that half of the day" {
  (words, earliest, latest) = each(
    ("ከሰዓት በፊት", 0, 12),
    ("ከሰአት  በፊት", 0, 12),
    ("ከቀትር በፊት", 0, 12),
    ("in the forenoon", 0, 12),
    ("ከሰዓት", 12, 18),
    ("ከሰዓት በኋላ", 12, 18),
    ("ከቀትር በኋላ", 12, 18),
  )
  from = each(1..12)
  hours = "{from}:00-{from + 1}:00"
  placed = each("{words} {hours}", "{hours} {words}", "{words}፣ {hours}", "{hours} ({words})")
  expect possible_hours("ሕግ፦ ጥር 3፣ {placed}")
    == possible_hours("ሕግ፦ ጥር 3፣ {hours}").filter(it => it.is_within(span(earliest, latest)))
}

test "the part of the day that the page prints never rules out the hours beside it" {
  from = each(0..47) * 30
  hours = Span { from, to: from + 60 }
  printed = names.local_hours(hours)
  expect possible_hours("Law: Tir 3, {each(printed.english, printed.amharic)}").has(hours)
}

test "an evening that begins a department's name isn't read as a part of the hours" {
  expect parse(chunks("Evening Program. Tir 3. 8-10am.")) == parse(chunks("Law: Tir 3, 8-10am"))
  expect booked("Evening Program. Tir 3. 8-10am.") == "Is it 08:00–10:00?"
}

// Each comes with its morning or afternoon, if it names one.
const titles_with_a_part: List<(Text, Span?)> = [
  ("Morning class", span(0, 12)),
  ("Lab for morning students", span(0, 12)),
  ("Coffee mornings", span(0, 12)),
  ("ጠዋት ተማሪዎች", span(0, 12)),
  ("የጠዋት ፈረቃ", span(0, 12)),
  ("ከሰዓት በፊት ተማሪዎች", span(0, 12)),
  ("Afternoon-shift lab", span(12, 18)),
  ("Year 2 afternoon group", span(12, 18)),
  ("\"Afternoon tea\"", span(12, 18)),
  ("የከሰዓት ተማሪዎች", span(12, 18)),
  ("ከሰዓት በኋላ ተማሪዎች", span(12, 18)),
  ("Daytime students", none),
  ("Evening class", none),
  ("Evening/extension lab", none),
  ("Lab in the evening program", none),
  ("Movie night", none),
  ("ማታ ተማሪዎች", none),
]

test "a part of the day in a title stays there, and at most has the hours confirmed" (
  conventions: Conventions,
  from: DialHour,
  length: FewHours,
  is_beyond_noon: Bool,
) {
  (title, part) = titles_with_a_part[each(0..titles_with_a_part.size)]
  layout = each(
    "TITLE, Saturdays, HOURS",
    "TITLE Saturdays HOURS",
    "TITLE on Saturdays from HOURS",
    "Saturdays TITLE, HOURS",
    "Saturdays, HOURS TITLE",
    "Saturdays, HOURS (TITLE)",
    "Saturdays HOURS for TITLE",
    "Saturdays, HOURS, TITLE",
  )
  hours = if is_beyond_noon {
    "{13 + from % 11}-24"
  } else {
    "{from}-{(from + length - 1) % 12 + 1}"
  }

  is_evening = title.lower_ascii().contains("evening") or title is "Movie night" | "ማታ ተማሪዎች"
  plain = if is_evening { "\"Evening\"" } else { "Lab" }
  var book = book_of(
    "Law: {layout.replace("TITLE", title).replace("HOURS", hours)}\nLaw: {plain}, Saturdays, {hours}"
  )
  book.conventions["law"] = conventions
  book.room.weekday_hours = span(6, 24)
  plan = Plan(book)
  expect plan.entries[1].title == title

  (:read(_, found), :read(_, untitled)) =
    (plan.entries[1].outcome, plan.entries[2].outcome) else panic("some reading always fits")
  if untitled.hours is :settled(reading, :convention | :only_fit)
      and part is some(named)
      and not named.overlaps(reading.meaning) {
    book.conventions.clear()
    :read(_, unset) = Plan(book).entries[2].outcome else panic("the same readings fit")
    expect found.hours is :ask(_, _) and still_open(found.hours) == still_open(unset.hours)
  } else {
    expect verdict(found.hours) == verdict(untitled.hours)
  }
}

test "a part of the day that plainly goes with the hours is read, even with a title beside it" {
  (request, title) = each(
    ("Lab Saturdays 10-12 in the evening", "Lab"),
    ("Saturdays 10-12 in the evening please", "please"),
    ("Saturdays 10-12 at evening with Dr Abebe", "with Dr Abebe"),
    ("Saturdays 10-12 evening for Lab", "Lab"),
    ("Saturdays 10-12 (evening) Lab", "Lab"),
    ("Saturdays 10-12 evening. Lab", "Lab"),
    ("Saturdays 10-12 evenings please", "please"),
    ("Saturdays Lab evening from 10-12", "Lab"),
    ("Lab in the evening on Saturdays 10-12", "Lab"),
    ("Lab on Saturdays evening 10-12", "Lab"),
    ("ዘወትር ቅዳሜ ላብ ማታ 10-12", "ላብ"),
    ("ዘወትር ቅዳሜ 10-12 ከምሽቱ ላብ", "ላብ"),
    ("ዘወትር ቅዳሜ 16-18 ከሰዓት በኋላ ላብ", "ላብ"),
  )
  var book = book_of("Law: {request}")
  book.conventions["law"] = Conventions { counting: each(none, some(:local)) }
  expect Plan(book).entries[1].title == title
  expect booked_in(book) == "9 Jan, 16 Jan, 23 Jan, 30 Jan, 6 Feb 16:00–18:00"
}
