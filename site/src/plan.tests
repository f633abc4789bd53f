import ./examples { example_book }
import ./helpers as books { book_of, booked, booked_in, problem, weekend_book }
import ./language/explain
import ./language/names
import ./rules/calendar { Calendar }
import ./rules/decision { Reason, still_open }
import ./rules/helpers { day_at, day_of_pasting, pick, span }
import ./rules/hours { Span }
import ./rules/hours_stage { HoursDecision, HoursReading }

fn days_booked(book: Book) -> List<Text> {
  Plan(book).timetable.sessions.map(it => names.gregorian_date(it.day))
}

test "a convention applies to its own department, however that's capitalized" {
  var book = book_of("Physics: Tir 3, 2-4\nPHYSICS: Tir 4, 2-4\nLaw: Tir 5, 2-4\nDear colleague,")
  book.conventions["physics"] = Conventions { counting: :local }
  plan = Plan(book)
  expect plan.entries.values().map(it => it.status()) == [:booked, :booked, :to_choose, :unclear]
  expect plan.timetable.sessions.map(it => it.span) == [span(8, 10), span(8, 10)]
  expect plan.departments(book).map(it => "{it.name} {it.to_choose}") == ["Law 1", "Physics 0"]
}

test "requests in different systems clash, until one session is canceled" {
  var book = book_of("Physics: Tir 3, 2-4 local, weekly x3\nLaw: 18 Jan, 9-11am")
  expect Plan(book).timetable.clashes.map(it => it.later.day) == [day_at("2027-01-18")]

  book.requests[0].canceled_days.push(day_at("2027-01-18"))
  expect Plan(book).timetable.clashes == []
  expect Plan(book).timetable.sessions.map(it => it.request) == [1, 2, 1]
}

test "each request has its own conventions, answers, canceled days and day of pasting" {
  var book =
    book_of("Law: A, 3/5, 2-4, weekly x2\nLaw: B, 3/5, 2-4, weekly x2\nArt: 3/5, 2-4\nIT: 3/5, 2-4")
  book.paste("Law: C, 3/5, 2-4", day_at("2027-12-01"))
  book.conventions["law"] = Conventions { calendar: :ethiopian, counting: :local }
  book.conventions["art"] = Conventions { calendar: :gregorian, counting: :international }
  book.change_request(1, it => it.answers.hours = span(14, 16))
  book.change_request(2, it => it.canceled_days.push(day_at("2027-01-11")))
  expect Plan(book).timetable.sessions == [
    Session { request: 1, day: day_at("2027-01-11"), span: span(14, 16) },
    Session { request: 2, day: day_at("2027-01-18"), span: span(8, 10) },
    Session { request: 1, day: day_at("2027-01-18"), span: span(14, 16) },
    Session { request: 3, day: day_at("2027-05-03"), span: span(14, 16) },
    Session { request: 5, day: day_at("2028-01-12"), span: span(8, 10) },
  ]
}

fn with_monday_moved_to_tuesday(text: Str) -> Book {
  var book = book_of(text)
  move = Move {
    asked: Slot { day: day_at("2027-01-11"), span: span(14, 16) },
    to: Slot { day: day_at("2027-01-12"), span: span(8, 10) },
  }

  book.requests[0].moves = book.requests[0].moves.after([move]) else panic("it's the only one")
  book
}

test "a request is booked with a move that applies, and without one that doesn't" {
  (text, opens, days) = each(
    ("IT: 11 January, 14-16", 8, "12 Jan 2027"),
    ("IT: 11 January, 14-16", 9, "11 Jan 2027"),
    ("IT: 11 January, 14-15", 8, "11 Jan 2027"),
    ("IT: 13 January, 14-16", 8, "13 Jan 2027"),
    ("IT: 11 January, 2-4", 8, ""),
    ("IT: every Mon and Tue, 14-16, 2 times", 8, "11 Jan 2027, 12 Jan 2027"),
    ("IT: Mondays, 14-16, 2 times", 8, "12 Jan 2027, 18 Jan 2027"),
  )
  var book = with_monday_moved_to_tuesday(text)
  book.room.weekday_hours = span(opens, 18)
  expect days_booked(book).join(", ") == days
}

test "a moved session is canceled by the day that was asked for" {
  var book = with_monday_moved_to_tuesday("IT: 11 January, 14-16")
  _ = book.cancel(1, [day_at("2027-01-12")])
  expect days_booked(book) == ["12 Jan 2027"]
  _ = book.cancel(1, [day_at("2027-01-11")])
  expect days_booked(book) == []
  expect Plan(book).entries[1].canceled_sessions().map(it => it.day) == [day_at("2027-01-12")]
}

// Some of these words, or their last letters, would be about the schedule if they stood alone.
const name_starts: List<Text> = ["Dept", "2nd. Year", "M.L.T", "C.B.E", "ትም"]
const name_parts: List<Text> = ["of Law", "of Physics", "Sci", "No. 2", "& Tech", "ክፍል"]
const name_gaps: List<Text> = [" ", ". ", ".", " . ", ".. ", "። "]

// Each of the parts that follow the start has a gap before it.
data Name { start: u8, parts: List<(u8, u8)>, ends_in_a_stop: Bool } where parts.size <= 3

fn Name.written(self) -> Text {
  parts = @parts.map(((gap, part)) => pick(name_gaps, gap) + pick(name_parts, part))
  pick(name_starts, @start) + parts.join("") + (if @ends_in_a_stop { "." } else { "" })
}

fn Name.plain(self) -> Text {
  parts = @parts.map(it => " {pick(name_parts, it.1)}")
  (pick(name_starts, @start) + parts.join("")).replace(".", "").lower_ascii()
}

test "a name is read whole, and its convention reaches all of its spellings and no other name" (
  ours: Name,
  others: List<Name>,
) {
  layout = each(
    "NAME: Optics, Tir 3, 2-4",
    "NAME, Optics, Tir 3, 2-4",
    "NAME - Optics - Tir 3 - 2-4",
    "NAME on Tir 3 from 2 to 4 for Optics",
    "Tir 3\t2-4\tNAME\tOptics",
  )
  spellings: List<Text> = [ours.written(), ours.plain()] + others.map(it => it.written())
  var book = book_of("")
  for id, name in spellings {
    text = layout.replace("NAME", name)
    book.requests.push(Request { id, text, pasted_on: day_of_pasting })
  }

  before = Plan(book)
  expect before.entries.values().map(it => it.department) == spellings
  expect before.entries.values().all(it => it.title == "Optics")

  row = before.departments(book).first_where(it => it.name == ours.written()) else panic("no row")
  book.conventions[row.key] = Conventions { counting: :local }
  outcomes = Plan(book).entries.values().map(it => it.status())
  expect outcomes[..2] == [:booked, :booked]
  for at, other in others {
    expect outcomes[at + 2] == if other.plain() == ours.plain() { :booked } else { :to_choose }
  }
}

test "a fortnightly class has both its days in the same week" {
  expect days_booked(book_of("Law: Lab, every other Mon and Wed from 12 January, 14:00-16:00"))
    == ["13 Jan 2027", "25 Jan 2027", "27 Jan 2027"]
  expect days_booked(book_of("Law: Lab, Every other Monday from 12 January, 14:00-16:00"))
    == ["18 Jan 2027", "1 Feb 2027"]
}

// What's settled and how, or what's offered, whatever the question says.
type Verdict = settled(HoursReading, Reason) | ask(List<HoursReading>)

fn verdict(decision: HoursDecision) -> Verdict? {
  match decision {
    :settled(reading, reason) => :settled(reading, reason)
    :ask(options, _) => :ask(options)
    :nothing_fits => none
  }
}

fn hours_decided(line: Str) -> Verdict? {
  :read(_, decided) = Plan(book_of(line)).entries.values()[0].outcome else return none
  verdict(decided.hours)
}

type DialHour = Int where 1 <= it <= 12
type FewHours = Int where 1 <= it <= 4

test "a name that says evening or night holds up just what opening hours would start before 16:00" (
  from: DialHour,
  length: FewHours,
) {
  (name, says_evening) = each(
    ("Law: Evening class", true),
    ("Law: Lab, for NIGHT students", true),
    ("Ext. Evening: Lab", true),
    ("Law: \"Evening\"", true),
    ("Law: Lab (evening/extension)", true),
    ("ሕግ፦ የማታ ተማሪዎች", true),
    ("ሕግ፦ ማታ ተማሪዎች", true),
    ("ሕግ፦ ላብ ለማታ ተማሪዎች", true),
    ("የምሽት ክፍል፦ ሥልጠና", true),
    ("ሕግ፦ ምሽት ተማሪዎች", true),
    ("Nursing: Nightingale", false),
    ("Law: Overnight loans", false),
    ("ሕግ፦ ማታለል", false),
  )
  hours = "{from}-{(from + length - 1) % 12 + 1}{each("", " local time")}"
  expected: Verdict? = match hours_decided("Law: Lab, Tir 3, {hours}") {
    some(:settled(reading, :only_fit)) if says_evening and reading.meaning.from < 16 * 60 =>
      some(:ask([reading]))
    unnamed => unnamed
  }

  expect hours_decided("{name}, Tir 3, {hours}") == expected
}

// These are all the days that a date with no year can be taken for.
type DaysFromPasting = Int where -90 <= it <= 274

test "a far first date waits, and so does one that has passed if its year is guessed, whatever the convention" (
  drawn: DaysFromPasting,
  convention: Calendar?,
) {
  offset = each(drawn, -15, -14, -1, 0, 180, 181)
  day: Day = day_of_pasting + offset
  (bare, with_year) = each(
    (names.ethiopian_day(day).english, names.ethiopian_date(day).english),
    (names.gregorian_day(day), names.gregorian_date(day)),
    (
      names.ethiopian_day(day).english,
      "{names.ethiopian_day(day).english} ({names.gregorian_date(day)})",
    ),
  )
  first: Day = day_of_pasting + max(offset - 100, -90)
  (wording, waits) = each(
    ("DATE", offset < 0 or offset > 180),
    ("weekly from DATE, 3 times", offset + 14 < 0 or offset > 180),
    ("weekly from DATE, for 3 weeks", offset + 14 < 0 or offset > 180),
    ("weekly from {names.gregorian_day(first)} until DATE", offset < 0),
  )
  var book =
    book_of([bare, with_year].map(it => "Law: {wording.replace("DATE", it)}, 14-16").join("\n"))
  book.conventions["law"] = Conventions { calendar: convention }
  plan = Plan(book)
  is_far = offset > 180 and not wording.contains("until")
  expect plan.entries.values().map(it => it.status())
    == [if waits { :to_choose } else { :booked }, if is_far { :to_choose } else { :booked }]
  expect plan.timetable.sessions.any(it => it.request == 1) == not waits
}

test "it's the last session of a repeat that has to have passed, on whichever weekday" {
  (wording, status) = each(
    ("every Mon and Thu from 21 December, for 3 weeks", Status.to_choose),
    ("every Mon and Fri from 21 December, for 3 weeks", Status.booked),
    ("every Mon and Fri from 21 December, 5 times", Status.to_choose),
    ("every other Monday from 14 December, 3 times", Status.booked),
    ("Mondays from 12 October", Status.booked),
  )
  expect Plan(book_of("Law: {wording}, 14-16")).entries.values().map(it => it.status()) == [status]
}

test "the examples raise the same questions on every day of a leap year" {
  today: Day = day_at("2027-01-04") + each(0..371)
  expect Plan(example_book(today)).unsettled().map(it => (it.department, it.status()))
    == [("Physics", :to_choose), ("Geography", :unclear)]
}

fn booked_or_advice(book: Book) -> Text {
  booked_in(book) catch found { explain.advice(found) }
}

const on_saturdays = "On Saturdays the room is open 08:00–12:00 (2:00–6:00 local)."

test "hours are read against every day that's asked for" {
  (request, expected) = each(
    ("Saturdays, 2-4", "9 Jan, 16 Jan, 23 Jan, 30 Jan, 6 Feb 08:00–10:00"),
    ("Tir 8, 4-6", "16 Jan 10:00–12:00"),
    ("every Wed and Sat, 2-4, 2 times", "Is it 08:00–10:00?"),
    (
      "every Wed and Sat from 11 January until 15 January, 2-4",
      "Is it 08:00–10:00 or 14:00–16:00?",
    ),
    ("every Wed and Sat, 2-4 local time, 2 times", "9 Jan, 13 Jan 08:00–10:00"),
    ("Wednesdays, 2-4", "Is it 08:00–10:00 or 14:00–16:00?"),
    ("9 January, 4-6 pm", "Is it 10:00–12:00?"),
    ("every Wed and Sat from 11 January until 15 January, 14-16", "13 Jan 14:00–16:00"),
    ("9 January, 14:00-16:00", "It could only mean 14:00–16:00. {on_saturdays}"),
    ("every Wed and Sat, 14:00-16:00", "It could only mean 14:00–16:00. {on_saturdays}"),
    ("10 January, 14:00-16:00", "The room is closed on Sundays."),
    ("every Sat and Sun, 2-4", "The room is closed on Sundays."),
    (
      "every Sat and Sun, 14-16",
      "It could only mean 14:00–16:00. {on_saturdays} The room is closed on Sundays.",
    ),
    (
      "every Mon, Wed and Fri, 18-20",
      "It could only mean 18:00–20:00. On Mondays, Wednesdays and Fridays the room is open 08:00–18:00 (2:00–12:00 local).",
    ),
  )
  expect booked_or_advice(weekend_book("Law: Lab, {request}")) == expected
}

test "a request is unclear if each of its days takes only a reading that another can't" {
  var book = weekend_book("Law: Lab, every Sat and Sun, 2-4 local time")
  book.room.sunday = :own(span(18, 22))
  expect booked_or_advice(book)
    == "It could only mean 08:00–10:00 or 20:00–22:00. {on_saturdays} On Sundays the room is open 18:00–22:00 (12:00–4:00 local)."
}

test "opening hours never choose a date, and hours are read again once it's chosen" {
  var book = weekend_book("Law: Lab, 5/6, 2-4")
  expect booked_or_advice(book)
    == "Is it 12 Feb 2027 or 5 Jun 2027? Is it 08:00–10:00 or 14:00–16:00?"
  book.conventions["law"] = Conventions { calendar: :gregorian }
  expect booked_or_advice(book) == "5 Jun 08:00–10:00"

  book = weekend_book("Law: Lab, 7/6, 14-16")
  expect booked_or_advice(book) == "Is it 14 Feb 2027 or 7 Jun 2027?"
  book.conventions["law"] = Conventions { calendar: :ethiopian }
  expect booked_or_advice(book) == "The room is closed on Sundays."

  expect booked_or_advice(weekend_book("Law: Lab, 6/6, 14-16"))
    == "It could only mean 14:00–16:00. {on_saturdays} The room is closed on Sundays."
}

test "a repeat that's refused goes by the weekdays that it names" {
  expect booked_or_advice(weekend_book("Law: Saturdays from 3/5, 2-4"))
    == "Is it 11 Jan 2027 or 3 May 2027?"

  var book = weekend_book("Law: Saturdays from 20 February, 18:00-20:00")
  book.room.saturday = :own(span(8, 20))
  expect Plan(book).entries[1].outcome == :unclear(:after_term)
}

test "neither an answer nor a convention is overruled on a short day" {
  var book = weekend_book("Law: Lab, 9 January, 2-4")
  if each(true, false) {
    book.requests[0].answers.hours = span(14, 16)
  } else {
    book.conventions["law"] = Conventions { counting: :international }
  }

  expect booked_or_advice(book) == "Is it 08:00–10:00?"
}

test "a canceled day still has to be open" {
  var book = weekend_book("Law: every Sun and Mon, 14-16, 2 times")
  _ = book.cancel(1, [day_at("2027-01-10")])
  expect booked_or_advice(book) == "The room is closed on Sundays."
}

// Each names a calendar when it follows a date.
const calendar_names: List<(Calendar, Text)> = [
  (:gregorian, "Gregorian calendar"),
  (:gregorian, "international calendar"),
  (:gregorian, "in the Intl. Calendar"),
  (:gregorian, "international Gregorian calendar"),
  (:gregorian, "ferenji calendar"),
  (:gregorian, "(calendar: international)"),
  (:gregorian, "G.C."),
  (:gregorian, "በፈረንጅ አቆጣጠር"),
  (:gregorian, "በፈረንጅ ቀን አቆጣጠር"),
  (:gregorian, "እ.ኤ.አ."),
  (:ethiopian, "Ethiopian calendar"),
  (:ethiopian, "local calendar"),
  (:ethiopian, "local-calendar"),
  (:ethiopian, "in the local (Ethiopian) calendar"),
  (:ethiopian, "Habesha calendar"),
  (:ethiopian, "E.C."),
  (:ethiopian, "በሀበሻ አቆጣጠር"),
  (:ethiopian, "በኢትዮጵያ አቆጣጠር"),
  (:ethiopian, "ዓ.ም."),
]

// What becomes of a request of Law's.
fn outcome_under(conventions: Conventions, request: Str) -> Outcome {
  var book = book_of("Law: Lab, {request}")
  book.conventions["law"] = conventions
  Plan(book).entries[1].outcome
}

test "a calendar's name settles the date, and the hours are read as if it weren't there" (
  conventions: Conventions,
  from: DialHour,
  layout: u8,
  way: u8,
) {
  (calendar, name) = calendar_names[each(0..calendar_names.size)]
  layouts: List<Text> = [
    "DATE NAME, HOURS", "DATE (NAME), HOURS", "DATE, NAME, HOURS", "DATE NAME HOURS",
    "NAME DATE, HOURS", "HOURS, DATE NAME", "DATE NAME time: HOURS", "DATE NAME ሰዓት HOURS",
    "DATE (NAME), OTHER, HOURS",
  ]
  (named, other, day) = match calendar {
    :ethiopian => ("Yekatit 3", "10 February", day_at("2027-02-10"))
    :gregorian => ("3 June", "Ginbot 26", day_at("2027-06-03"))
  }

  hours = "{from}-{from % 12 + 1}{pick(["", " pm", " local time", " international"], way)}"
  request = pick(layouts, layout)
    .replace(
      "DATE",
      if pick(layouts, layout).contains("OTHER") { named } else { each("3/6", named) },
    )
    .replace("OTHER", other)
    .replace("NAME", name)
    .replace("HOURS", hours)
  match (outcome_under(conventions, request), outcome_under(conventions, "{named}, {hours}")) {
    (:read(_, found), :read(_, unnamed)) =>
      expect found.days == [day] and found.hours == unnamed.hours
    (found, unnamed) => expect found == unnamed
  }
}

test "the same words still name the count where they go with the hours" {
  hours = each(
    "2-4 international",
    "2-4 international (Ethiopian calendar)",
    "(Ethiopian calendar) international time 2-4",
    "2-4 G.C. time",
    "2-4 (international calendar and time)",
    "በፈረንጅ አቆጣጠር፣ 2-4",
    "2-4 በፈረንጅ አቆጣጠር",
    "በፈረንጅ አቆጣጠር 2-4",
    "በፈረንጅ ሰዓት አቆጣጠር፣ 2-4",
  )
  request = each("Tir 3, {hours}", "{hours}, Tir 3")
  expect booked("Law: Lab, {request}") == "11 Jan 14:00–16:00"
  expect booked("Law: Lab, Tir 3 {each("European time", "በፈረንጅ ሰዓት")} 2-4") == "11 Jan 14:00–16:00"
}

// Each comes with its morning or afternoon, if it names one.
const titles_with_a_part: List<(Text, Span?)> = [
  ("Morning class", span(0, 12)),
  ("Lab for morning students", span(0, 12)),
  ("Coffee mornings", span(0, 12)),
  ("ጠዋት ተማሪዎች", span(0, 12)),
  ("የጠዋት ፈረቃ", span(0, 12)),
  ("ከሰዓት በፊት ተማሪዎች", span(0, 12)),
  ("Afternoon-shift lab", span(12, 18)),
  ("Year 2 afternoon group", span(12, 18)),
  ("\"Afternoon tea\"", span(12, 18)),
  ("የከሰዓት ተማሪዎች", span(12, 18)),
  ("ከሰዓት በኋላ ተማሪዎች", span(12, 18)),
  ("Daytime students", none),
  ("Evening class", none),
  ("Evening/extension lab", none),
  ("Lab in the evening program", none),
  ("Movie night", none),
  ("ማታ ተማሪዎች", none),
]

test "a part of the day in a title stays there, and at most has the hours confirmed" (
  conventions: Conventions,
  from: DialHour,
  length: FewHours,
  is_beyond_noon: Bool,
) {
  (title, part) = titles_with_a_part[each(0..titles_with_a_part.size)]
  layout = each(
    "TITLE, Saturdays, HOURS",
    "TITLE Saturdays HOURS",
    "TITLE on Saturdays from HOURS",
    "Saturdays TITLE, HOURS",
    "Saturdays, HOURS TITLE",
    "Saturdays, HOURS (TITLE)",
    "Saturdays HOURS for TITLE",
    "Saturdays, HOURS, TITLE",
  )
  hours = if is_beyond_noon {
    "{13 + from % 11}-24"
  } else {
    "{from}-{(from + length - 1) % 12 + 1}"
  }

  is_evening = title.lower_ascii().contains("evening") or title is "Movie night" | "ማታ ተማሪዎች"
  plain = if is_evening { "\"Evening\"" } else { "Lab" }
  var book = book_of(
    "Law: {layout.replace("TITLE", title).replace("HOURS", hours)}\nLaw: {plain}, Saturdays, {hours}"
  )
  book.conventions["law"] = conventions
  book.room.weekday_hours = span(6, 24)
  plan = Plan(book)
  expect plan.entries[1].title == title

  (:read(_, found), :read(_, untitled)) =
    (plan.entries[1].outcome, plan.entries[2].outcome) else panic("some reading always fits")
  if untitled.hours is :settled(reading, :convention | :only_fit)
      and part is some(named)
      and not named.overlaps(reading.meaning) {
    book.conventions.clear()
    :read(_, unset) = Plan(book).entries[2].outcome else panic("the same readings fit")
    expect found.hours is :ask(_, _) and still_open(found.hours) == still_open(unset.hours)
  } else {
    expect verdict(found.hours) == verdict(untitled.hours)
  }
}

test "a part of the day that plainly goes with the hours is read, even with a title beside it" {
  (request, title) = each(
    ("Lab Saturdays 10-12 in the evening", "Lab"),
    ("Saturdays 10-12 in the evening please", "please"),
    ("Saturdays 10-12 at evening with Dr Abebe", "with Dr Abebe"),
    ("Saturdays 10-12 evening for Lab", "Lab"),
    ("Saturdays 10-12 (evening) Lab", "Lab"),
    ("Saturdays 10-12 evening. Lab", "Lab"),
    ("Saturdays 10-12 evenings please", "please"),
    ("Saturdays Lab evening from 10-12", "Lab"),
    ("Lab in the evening on Saturdays 10-12", "Lab"),
    ("Lab on Saturdays evening 10-12", "Lab"),
    ("ዘወትር ቅዳሜ ላብ ማታ 10-12", "ላብ"),
    ("ዘወትር ቅዳሜ 10-12 ከምሽቱ ላብ", "ላብ"),
    ("ዘወትር ቅዳሜ 16-18 ከሰዓት በኋላ ላብ", "ላብ"),
  )
  var book = book_of("Law: {request}")
  book.conventions["law"] = Conventions { counting: each(none, some(:local)) }
  expect Plan(book).entries[1].title == title
  expect booked_in(book) == "9 Jan, 16 Jan, 23 Jan, 30 Jan, 6 Feb 16:00–18:00"
}

test "a start that the page doesn't know, or one with no weekday, is booked once" {
  expect booked("Law: Lab, Monday, start date 11 January, 14:00-16:00") == "11 Jan 14:00–16:00"
  expect booked("Law: Lab, afternoons from 12 January, 14:00-16:00") == "12 Jan 14:00–16:00"
}

test "afternoons repeat all the weekdays of a list, unless the list follows a date" {
  expect booked("Law: Lab, Mon, Wed afternoons from 11 January, 14:00-16:00")
    == "11 Jan, 13 Jan, 18 Jan, 20 Jan, 25 Jan, 27 Jan, 1 Feb, 3 Feb 14:00–16:00"
  expect problem("Law: Lab, from 11 January, Mon, Wed afternoons, 14:00-16:00")
    == :not_said_to_repeat
  expect explain.summary(:not_said_to_repeat).english
    == "It covers several days, but doesn't say how often"
}

test "a weekday that's effective from a date has to say whether it repeats" {
  expect problem("Law: Lab, effective Monday 11 January, 14:00-16:00") == :only_a_start
  expect explain.summary(:only_a_start).english
    == "It gives a start, but doesn't say whether it repeats"
}
