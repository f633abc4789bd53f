import ../helpers as books { booked, four_mondays, problem, three_mondays }
import ../language/names
import ../rules/calendar { Day }
import ../rules/context { Context }
import ../rules/helpers { day_at, day_of_pasting, pick, plain_context, span }
import ../rules/hours { Span }
import ../rules/opening { DayHours, Opening }
import ../rules/repeats { DayRange }
import ../rules/stages { run_stages }
import ./chunks { chunks }

fn closed_on_monday(readings: [Span]) -> Problem {
  :closed(readings, [DayHours { day: :monday, hours: span(8, 18) }])
}

test "one session, in many wordings" {
  line = each(
    "Physics: Tir 3, two o'clock in the morning to four",
    "Physics: Monday morning, 11 January 2027, 2-4",
    "Physics: Tir 3 (11 Jan), 2:00-4:00 local time",
    "Physics: Lab 2 on Tir 3, between 2 and 4, using local time",
    "Physics: 3/5/2019, 8-10am",
    "Extension Program. Tir 3. 8-10am.",
    "Physics. Monday morning, 11 January, 2-4",
    "Physics. In the morning, Tir 3, 2-4",
    "ፊዚክስ። ጠዋት። ጥር 3። 2-4።",
    "2027-01-11\t08:00-10:00 international\tPhysics",
    "ፊዚክስ፦ ሰኞ ጥር 3 ቀን 2019 ዓ.ም. ከጠዋቱ 2፡00 እስከ 4፡00",
    "ፊዚክስ፦ እ.ኤ.አ. 11/1፣ ከ2 እስከ 4 በኢትዮጵያ ሰዓት አቆጣጠር",
  )
  expect booked(line) == "11 Jan 08:00–10:00"
}

test "an evening that begins a department's name isn't read as a part of the hours" {
  expect parse(chunks("Evening Program. Tir 3. 8-10am.")) == parse(chunks("Law: Tir 3, 8-10am"))
  expect booked("Evening Program. Tir 3. 8-10am.") == "Is it 08:00–10:00?"
}

test "Mondays to the end of term, in many wordings" {
  line = each(
    "Law: Mondays 14:00-16:00",
    "Law: every Monday until the end of term, 2-4 pm",
    "Law: from Tir 3, 14:00-16:00, once a week",
    "Law: Mondays all term, 14-16",
  )
  expect booked(line) == four_mondays
}

test "three Mondays, in many wordings" {
  line = each(
    "Law: Tir 3, 8-10 in the afternoon, weekly for 3 weeks",
    "Law: every Monday from Saturday 9 Jan until Friday 29 Jan, 14-16",
    "Law: Mondays 14-16, starts Tir 3, ends Tir 17",
    "Law: Tir 3, 14-16, weekly, 3 sessions",
    "Law: from Tir 1 to Tir 21 (every Monday), 14-16",
    "Law: weekly from Tir 1 to Tir 21 (Monday 14-16)",
    "Law: Tir 3 - Tir 17, weekly, 14:00 for two hours",
    "ሕግ፦ ዘወትር ሰኞ ከጥር 3 ጀምሮ እስከ ጥር 20፣ ከሰዓት በኋላ 8:00-10:00",
    "ሕግ፦ ጥር 3/2019፣ ከሰዓት 8-10፣ በየሳምንቱ ለ3 ሳምንታት",
  )
  expect booked(line) == three_mondays
}

test "a date's weekday or its other calendar describes it, and changes no session" {
  first = each("", "from Tir 1 (Saturday)", "from Tir 1 (Sat 9 Jan)", "from Saturday Tir 1 (9/1)")
  last = each(
    "Tir 21 (Friday)",
    "Tir 21 (29 Jan)",
    "Tir 21 (Fri, 29 Jan)",
    "Tir 21 (29 Jan, Friday)",
    "29 January / Tir 21",
    "ጥር 21 (ዓርብ እ.ኤ.አ. 29/1)",
  )
  expect booked("Law: Mondays {first} until {last}, 14-16") == three_mondays
}

test "a date has to agree with what describes it" {
  expect problem("Law: Mondays until Tir 21 (28 Jan), 14-16") == :date(:two_dates)
  dates =
    each("until Tir 21 (Thursday)", "from Tir 21 (Thu 29 Jan)", "from Tir 21 (from Thu 29 Jan)")
  expect problem("Law: Mondays {dates}, 14-16") == :date(:wrong_weekday(day_at("2027-01-29")))
}

test "weekdays or a start that only follow a date don't describe it" {
  line = each(
    "Law: weekly from Tir 10 (Mon and Wed) until Tir 17, 14-16",
    "Law: weekly from Tir 10 until Tir 17 on Mon and Wed, 14-16",
    "Law: from Tir 10 (18 Jan), every Mon and Wed until Tir 17, 14-16",
    "Law: every Mon and Wed until Tir 17, Tir 10, 14-16",
    "Law: every Mon and Wed until Tir 17 from 18 Jan, 14-16",
  )
  expect booked(line) == "18 Jan, 20 Jan, 25 Jan 14:00–16:00"
}

test "a Monday class isn't also booked on the weekday that it starts or ends on" {
  expect booked("Law: Mondays until Tir 21, Friday, 14-16") == three_mondays
  expect problem("Law: Mondays, 14-16, starting Saturday") == :stray("Saturday")
}

test "a weekly class doesn't become fortnightly along with another weekday" {
  expect problem("Law: Mondays and every other Friday, 14-16") == :two_repeats
}

test "a run of weekdays has those between its ends, and a list with dashes doesn't" {
  expect booked("Law: Mondays to Wednesdays, 14-16, for 1 week")
    == "11 Jan, 12 Jan, 13 Jan 14:00–16:00"
  expect booked("Law: every Mon-Wed-Fri from Tir 3, 14-16, for 1 week")
    == "11 Jan, 13 Jan, 15 Jan 14:00–16:00"
}

test "a day that's ruled out isn't booked" {
  expect problem("Law: Mondays 14-16, no Fridays") == :stray("no")
  expect problem("Law: Mondays 14-16, apart from Tir 10") == :stray("apart from")
  expect problem("ሕግ፦ ዘወትር ሰኞ ከጥር 17 በፊት፣ 14:00-16:00") == :stray("በፊት")
}

test "a class isn't cut to two sessions by a 2 that counts something else" {
  expect problem("Law: every Mon and Wed, 14-16, 2 times weekly") == :stray("2 times")
  expect problem("Law: Year 2 classes, Mondays, 14-16") == :stray("Year 2 classes")
}

test "a title gives a class no year and no interval" {
  expect problem("Law: Tir 10, 2018 batch, 14-16") == :stray("Tir 10, 2018 batch")
  expect booked("Law: Alternate dispute resolution, Mondays, 14-16") == four_mondays
}

test "words about how often or when aren't printed as the title and ignored" {
  expect booked("Law: Tir 3, 14-16, once per week") == four_mondays
  expect problem("Law: Tir 3, 14-16, for the entire semester") == :not_said_to_repeat
  expect problem("Law: Tir 3, 7-9, in the late evening") == :stray("in the late evening")
  expect problem("Law: Tir 3, two to four thirty in the morning") == :stray("thirty")
  expect problem("ሕግ፦ ጥር 3፣ 14-16፣ በየሳምንቱ፣ ለስድስት ሳምንት") == :stray("ስድስት ሳምንት")
}

test "a weekly class doesn't end on its first day because that's given in both calendars" {
  expect booked("Law - Moot - Tir 3 - 11 Jan - weekly - 14-16") == four_mondays
}

test "bare hours and bare figures are questions" {
  expect booked("Law: Tir 3, 2:00-4:00") == "Is it 08:00–10:00 or 14:00–16:00?"
  expect booked("Law: 11 Jan, 08:00-10:00") == "Is it 14:00–16:00 or 08:00–10:00?"
  expect booked("Law: 3/5, 14-16") == "Is it 11 Jan 2027 or 3 May 2027?"
}

test "8 to 10 in the daytime is a question too, since both readings are by day" {
  expect booked("ሕግ፦ ጥር 3/2019፣ ከቀኑ 8-10") == "Is it 14:00–16:00 or 08:00–10:00?"
}

test "hours that suit their earliest part of the day, or have one meaning, need no question" {
  expect booked("Law: Megabit 1, 8-10 in the afternoon") == "10 Mar 14:00–16:00"
  expect booked("Law: Megabit 2, 11:00-13:00 in the afternoon") == "11 Mar 11:00–13:00"
  expect booked("Law: Megabit 3, 4 in the morning to 8 in the afternoon") == "12 Mar 10:00–14:00"
  expect booked("Law: Megabit 4, 8 in the afternoon to 11 in the evening") == "13 Mar 14:00–17:00"
  expect booked("Law: Megabit 5, 10-12 in the evening") == "14 Mar 16:00–18:00"
}

test "an evening or a night class isn't booked at lunchtime because the room is open then" {
  expect booked("Law: weekly on Monday, 7-9") == "11 Jan, 18 Jan, 25 Jan, 1 Feb 13:00–15:00"
  expect problem(each("Law: weekly on Monday evenings, 7-9", "ሕግ፦ ጥር 3 ምሽት 7-9"))
    == closed_on_monday([span(19, 21)])
  expect problem(
    each("Law: weekly on Monday nights, 7-9", "Law: Tir 3, 7-9 at night", "ሕግ፦ ጥር 3 ከሌሊቱ 7-9")
  ) == closed_on_monday([span(1, 3), span(19, 21)])
  expect problem("Law: Tir 3, 7-9 tonight") == :stray("tonight")
}

test "a class that's before noon isn't booked in the afternoon" {
  expect booked(each("ሕግ፦ ጥር 3፣ ከሰዓት በፊት 2:00-4:00", "ሕግ፦ ጥር 3፣ 2:00-4:00 ከሰዓት በፊት"))
    == "11 Jan 08:00–10:00"
}

const always_open = Context { ..plain_context, opening: Opening { weekdays: span(0, 24) } }

fn possible_hours(line: Str) -> List<Span> {
  match run_stages(parse(chunks(line)), always_open).hours {
    :settled(reading, _) => [reading.meaning]
    :ask(options, _) => options.map(it => it.meaning).sorted_by(it => it.from)
    :nothing_fits => []
  }
}

test possible_hours {
  "Law: Tir 3, 2-4"                               => [span(2, 4), span(8, 10), span(14, 16), span(20, 22)]
  "Law: Tir 3, 2-4 in the morning"                => [span(2, 4), span(8, 10)]
  "Law: Tir 3, 2-4 in the daytime"                => [span(8, 10), span(14, 16)]
  "Law: Tir 3, 2-4 in the afternoon"              => [span(14, 16)]
  "Law: Tir 3, 2-4 in the evening"                => [span(20, 22)]
  "Law: Tir 3, 4-6 in the evening"                => [span(16, 18), span(22, 24)]
  "Law: Tir 3, 2-4 at night"                      => [span(2, 4), span(20, 22)]
  "Law: Tir 3, 6-8 at night"                      => [span(0, 2), span(18, 20)]
  "Law: Tir 3, 10-12 at night"                    => [span(4, 6), span(22, 24)]
  "Law: Tir 3, 10 in the afternoon to 2 at night" => [span(16, 20)]
  "ሕግ፦ ጥር 3፣ ከምሽቱ 2 እስከ ሌሊቱ 5"                    => [span(20, 23)]
}

test "each wording for before or after noon leaves just the hours in that half of the day" {
  (words, earliest, latest) = each(
    ("ከሰዓት በፊት", 0, 12),
    ("ከሰአት  በፊት", 0, 12),
    ("ከቀትር በፊት", 0, 12),
    ("in the forenoon", 0, 12),
    ("ከሰዓት", 12, 18),
    ("ከሰዓት በኋላ", 12, 18),
    ("ከቀትር በኋላ", 12, 18),
  )
  from = each(1..12)
  hours = "{from}:00-{from + 1}:00"
  placed = each("{words} {hours}", "{hours} {words}", "{words}፣ {hours}", "{hours} ({words})")
  expect possible_hours("ሕግ፦ ጥር 3፣ {placed}")
    == possible_hours("ሕግ፦ ጥር 3፣ {hours}").filter(it => it.is_within(span(earliest, latest)))
}

test "the part of the day that the page prints never rules out the hours beside it" {
  from = each(0..47) * 30
  hours = Span { from, to: from + 60 }
  printed = names.local_hours(hours)
  expect possible_hours("Law: Tir 3, {each(printed.english, printed.amharic)}").has(hours)
}

test "each kind of unclear request" {
  expect problem("Law: Tir 3, 2:00") == :stray("2:00")
  expect problem("Tir 3, 2-4") == :no_department
  expect problem(each("Law: Monday 2-4", "Law: weekly 2-4", "Dear colleague,")) == :no_date
  expect problem("Law: Tir 3") == :no_hours
  expect problem("Law: Tir 3, 2-4 and 8-10") == :two_hours
  expect problem("Law: Mondays 2-4 for 3 weeks until Tir 30") == :two_repeats
  expect problem("Law: January 3, 2019 E.C., 2-4") == :mixed_calendars
  expect problem(each("Law: Tir 3 to Tir 7, 2-4", "Law: Mon and Wed, Tir 3, 2-4"))
    == :not_said_to_repeat
  expect problem(each("Law: Pagume 6 2018, 2-4", "Law: Tir 31, 2-4")) == :date(:no_such_date)
  expect problem("Law: Friday Tir 3, 2-4, weekly") == :date(:wrong_weekday(day_at("2027-01-11")))
  expect problem("Law: Tir 3 and Tir 5, 2-4") == :date(:two_dates)
  expect problem("Law: Tir 3, 16:00-14:00") == :senseless_hours
  expect problem("Law: Tir 3, 17:00-19:00") == closed_on_monday([span(17, 19)])
  expect problem("Law: Fridays from Tir 3 until Tir 5, 2-4") == :no_days
}

test "a request that says two different things isn't booked by the first" {
  expect problem("Law: Tir 3, 2-4 local time, international time") == :two_hours
  repeat = each(
    "Mondays for 2 weeks, 3 times",
    "Mondays, weekly, every other week",
    "Mondays until Tir 10, until Tir 17",
  )
  expect problem("Law: {repeat}, 14-16") == :two_repeats
}

test "every other week, in many wordings" {
  repeat = each("every other Monday", "Mondays, alternate weeks", "Tir 3, fortnightly")
  expect booked("Law: {repeat}, 14-16") == "11 Jan, 25 Jan 14:00–16:00"
}

test "a count that's named settles the hours" {
  expect booked("Law: Tir 3, 2-4 {each("European time", "international", "EAT")}")
    == "11 Jan 14:00–16:00"
  expect booked("Law: Tir 3, 2-4 {each("Ethiopian time", "local", "LT")}") == "11 Jan 08:00–10:00"
}

test "an era that stands apart reaches a last date, or one that's restated" {
  expect booked("Law: Mondays until 10/5, 14-16, E.C.") == "11 Jan, 18 Jan 14:00–16:00"
  expect booked("Law: Tir 3 (G.C. 11/1), 14-16") == "11 Jan 14:00–16:00"
  expect problem("Law: Tir 3 (G.C. 3/5), 14-16") == :date(:two_dates)
}

type Offset = Int where 0 <= it <= 700
type Start = Int where 8 * 60 <= it <= 17 * 60

test "what the page prints, in either language, reads back as the same session" (
  offset: Offset,
  from: Start,
) {
  day: Day = day_of_pasting + offset
  hours = Span { from, to: from + 60 }
  line = each(
    "Law: {names.full_date(day).amharic}፣ {names.local_hours(hours).amharic}",
    "Law: {names.ethiopian_date(day).english}, {names.local_hours(hours).english}",
    "Law: {names.full_date(day).english}, {names.international_hours(hours)} international",
  )
  var answered = plain_context
  if offset > 180 {
    expect run_stages(parse(chunks(line)), plain_context).dates is :ask([only], _)
      and only.meaning.first == day
    answered.answers.dates = DayRange { first: day, last: day }
  }

  expect run_stages(parse(chunks(line)), answered).sessions(1).map(it => (it.day, it.span))
    == [(day, hours)]
}

const weekly_wordings: List<Text> = ["weekly", "every week", "once a week", "Once  A Week"]
const term_leads: List<Text> = ["until the end of", "for the whole", "all", "Throughout the"]
const terms: List<Text> = ["semester", "term", "TERM"]
const gaps: List<Text> = [", ", " ", ". ", " - ", "\t"]

// These share words with the wordings above.
const titles: List<Text> = [
  "Design", "End of semester exam", "Orientation week", "Group A", "Once upon a time",
  "A week in Addis", "Talk for the whole class", "Fall term review", "All terminals", "Art for all",
]

test "a repeat is read in any wording and place, and takes no word from the title" (
  often: u8,
  lead: u8,
  term: u8,
  gap: u8,
  title: u8,
  places: (u8, u8),
) {
  (says_how_often, says_how_long) = each((true, false), (false, true), (true, true))
  var parts: List<Text> = ["Tir 3", "14:00-16:00"]
  if says_how_often {
    parts.insert(places.0 % (parts.size + 1), pick(weekly_wordings, often))
  }

  if says_how_long {
    parts.insert(places.1 % (parts.size + 1), "{pick(term_leads, lead)} {pick(terms, term)}")
  }

  line = "Art: {pick(titles, title)}, {parts.join(pick(gaps, gap))}"
  expect labels(chunks(line)) == ["Art", pick(titles, title)]
  if says_how_often {
    expect booked(line) == four_mondays
  } else {
    expect problem(line) == :not_said_to_repeat
  }
}

const scraps = "Law: , - Tir Pagume Dec 0 2 4 6 31 9999 24:00 3/5 31/12/9999 1/1/100 am EC local Mondays Friday every other weeks x from for until term hours ከ ፻ “ ” ( ) and Mon alternate weekly this"

test "no jumble of words causes a panic" (picks: List<u8>) {
  words = scraps.words().list()
  jumble = picks.map(it => words[it % words.size]).join(" ")
  _ = problem(each(jumble, "Law: Mondays 14-16 {jumble}"))
}

// Writes a date with its weekday, in one of the usual ways.
fn with_weekday(day: Day, way: u8) -> Text {
  ways: List<Text> = [
    "DATE", "DAY DATE", "DAY, DATE", "DATE DAY", "DATE, DAY", "DATE - DAY", "DATE (DAY)",
  ]
  pick(ways, way)
    .replace("DATE", names.ethiopian_day(day).english)
    .replace("DAY", names.weekday_of(day).english)
}

type DayOfFortnight = Int where 0 <= it < 14

test "a repeat has the weekdays that it asks for, whichever its first and last dates are on" (
  wanted: Weekday,
  start: DayOfFortnight,
  extra: DayOfFortnight,
  ways: (u8, u8),
) {
  first: Day = day_of_pasting + start
  last: Day = first + 7 + extra
  repeat = each("DAYs", "every DAY", "weekly on DAY").replace("DAY", names.weekday(wanted).english)
  (from, until) = ("from {with_weekday(first, ways.0)}", "until {with_weekday(last, ways.1)}")
  line = each(
    "Law: {repeat} {from} {until}, 14-16",
    "Law: {from}, {until}, {repeat}, 14-16",
    "Law: {from}, {repeat} 14-16, {until}",
  )
  expect run_stages(parse(chunks(line)), plain_context).days
    == List
      .filled_by(last - first + 1, at => first + at)
      .filter(day => names.weekday_of(day) == names.weekday(wanted))
}

test "a weekday that's named apart from a repeat's own days is never added to them" {
  repeat = each("Mondays", "every Monday", "every other Monday", "Monday weekly")
  aside = each(
    "starting Saturday",
    "from Saturday",
    "beginning on Sat",
    "from Tir 3, Saturday",
    "until Tir 21, Saturday",
    "for 3 weeks, Saturday",
    "and Tir 1 (Saturday)",
    "and every 3 weeks on Saturday",
  )
  expect problem("Law: {repeat} {aside}, 14-16") is not none
}

test "a weekday that's joined on with \"and\" is never dropped as a date's description" {
  line = each(
    "from Tir 3, Monday and Wednesdays",
    "from Tir 3, Monday & every Wednesday",
    "every Monday until Tir 21 and Friday",
    "ከጥር 3 ጀምሮ ሰኞና ዘወትር ረቡዕ",
  )
  expect problem("Law: {line}, 14-16") == :scattered_weekdays
}

test "a repeat's days can be listed in many ways" {
  days = each(
    "Mondays and Wednesdays 14-16",
    "Mondays, Wednesdays, 14-16",
    "every Mon/Wed, 14-16",
    "every Monday and every Wednesday, 14-16",
    "Mondays 14-16 and Wednesdays 14-16",
    "weekly, Monday 14-16, Wednesday 14-16",
    "Monday Tir 3, 14-16, every Mon and Wed",
    "Monday Tir 3, weekly, 14-16, Mon and Wed",
  )
  expect booked("Law: {days}, for 2 weeks") == "11 Jan, 13 Jan, 18 Jan, 20 Jan 14:00–16:00"
}

fn days_booked(days: Str) -> List<Weekday> {
  line = "Law: weekly on {days}, from Tir 3, 14-16, for 1 week"
  run_stages(parse(chunks(line)), plain_context).days
    .map(day => Weekday.all[day - day_at("2027-01-11")])
}

test "a run of weekdays is booked from end to end, in the singular or the plural" {
  (first, last) = (each(0..7), each(0..7))
  (ending, link) = (each("", "s"), each("-", " - ", " to ", " through "))
  ends = [first, last].map(at => "{names.weekday(Weekday.all[at]).english}{ending}")
  expect days_booked(ends.join(link))
    == Weekday.all.filter(day => (Int(day) - first + 7) % 7 <= (last - first + 7) % 7)
}

test "a list of three or more weekdays has just those, whatever joins them" {
  chosen = each(0..128)
  wanted = Weekday.all.filter(day => (chosen >> Int(day)) % 2 == 1)
  if wanted.size < 3 { return }
  (ending, link) = (each("", "s"), each("-", " - ", ", ", "/", " and "))
  expect days_booked(wanted.map(day => "{names.weekday(day).english}{ending}").join(link)) == wanted
}

test "a repeat with an exception is unclear, whichever days it rules out" {
  repeat = each("Mondays", "every Mon-Fri", "weekly on Monday")
  lead = each(
    "no",
    "not on",
    "never on",
    "no class on",
    "without",
    "except",
    "other than",
    "apart from",
    "aside from",
    "but not",
  )
  days = each("Tir 10", "Monday Tir 10", "Friday", "Fridays", "Tuesdays and Fridays", "Wed-Fri")
  gap = each(", ", " ")
  expect problem("Law: {repeat} 14-16{gap}{lead} {days}") is some(:stray(_))
}

test "so is one in Amharic, where the word comes after the day" {
  (day, word) = (each("ከጥር 17", "ከጥር 17 ቀን", "ከዓርብ"), each("በስተቀር", "ውጪ", "ውጭ", "በፊት"))
  expect problem("ሕግ፦ ዘወትር ሰኞ {day} {word}፣ 14:00-16:00") is some(:stray(_))
}

test "a title may make a request unclear, but never changes its sessions" {
  title = each(
    "Year 2 classes",
    "Section 3 sessions",
    "Windows 11 classes",
    "2018 batch",
    "2020 entry",
    "Alternate dispute resolution",
    "Alternate exam",
    "Year 2",
    "40 students",
    "Week 3 lab",
  )
  var parts: List<Text> = each("Tir 10|14-16", "Mondays|14-16", "weekly|from 18 January|14-16")
    .split('|')
    .list()
    .map(it => Text(it))
  untitled = booked("Law: {parts.join(", ")}")
  parts.insert(each(0..=parts.size), title)
  line = "Law: {parts.join(", ")}"
  expect problem(line) is some(:stray(_)) or booked(line) == untitled
}

test "a number of times in each week is never taken for the number in all" {
  count = each(1..=7)
  often = each(
    "N times weekly",
    "Nx weekly",
    "xN weekly",
    "N sessions each week",
    "N classes every week",
    "weekly N times",
    "every week N sessions",
    "በየሳምንቱ N ጊዜ",
    "N ጊዜ በየሳምንቱ",
  ).replace("N", "{count}")
  expect problem("Law: {each("Tir 3", "every Mon and Wed")}, 14-16, {often}") is some(:stray(_))
}

test "a number of times in all is read where it can't be the number in each week" {
  total = each("weekly, 2 times", "weekly for 2 sessions", "2 classes, weekly", "weekly x2")
  expect booked("Law: Tir 3, 14-16, {total}") == "11 Jan, 18 Jan 14:00–16:00"
  expect booked("Law: Tir 3, 14-16, weekly 8 times") == booked("Law: Tir 3, 14-16, weekly x8")
}

const qualifying: List<Text> = [
  "a", "all", "this", "the whole", "the entire", "the full", "the rest of the", "per", "once a",
  "once per", "the late", "the early",
]

test "a word about time is read or doubted, and never left in the title, however it's qualified" {
  period = each("week", "fortnight", "semester", "term", "day", "morning", "evening", "night")
  words = "{each("", "for ", "in ")}{qualifying[each(0..qualifying.size)]} {period}"
  line = "Law: Moot, {each("Tir 3", "Mondays")}, 14-16{each(", ", " ")}{words}"
  expect labels(chunks(line)).all(it => not it.contains(period)) or problem(line) is some(:stray(_))
}

test "a repeat that lasts the term ends with it, however that's put" {
  lead = each("this", "for this", "for the entire", "the full", "for the rest of the")
  expect booked("Law: Mondays 14-16{each(", ", " ")}{lead} {each("semester", "term")}")
    == four_mondays
}

test "a repeat or a time that the page can't follow makes a request unclear" {
  words = each(
    "everyday",
    "weekdays",
    "on weekends",
    "recurring",
    "for 3 consecutive Mondays",
    "once a term",
    "fifteen",
    "forty five",
    "ከግማሽ",
    "ከሰላሳ",
    "በየወሩ",
    "ለ2 ወር",
    "ለ3 ወራት",
  )
  expect problem("Law: Tir 3, 2 to 4{each(", ", " ")}{words}") is some(:stray(_))
  expect problem("Law: Tir 3, 2 to 4, evenings only") == :stray("evenings only")
  expect problem("Law: Tir 3, 2 to 4 evenings only") == closed_on_monday([span(20, 22)])
}

test "so does a number of weeks in Amharic words" {
  numbers = "አንድ ሁለት ሶስት ሦስት አራት አምስት ስድስት ሰባት ስምንት ዘጠኝ አስር አሥር አስራ".words().list()
  words = "{each("ለ", "በየ")}{numbers[each(0..numbers.size)]} ሳምንት"
  expect problem("ሕግ፦ ዘወትር ሰኞ፣ 14-16፣ {words}") is some(:stray(_))
}

test "such words are harmless in a title that has others" {
  title = each("Everyday English", "Late registration", "Review of this semester", "ክፍል ሁለት", "A")
  expect labels(chunks("Law: {title}, Tir 3, 14-16")) == ["Law", title]
  expect booked("Law: {title}, Tir 3, 14-16") == "11 Jan 14:00–16:00"
}

test "giving the first date in the other calendar too changes no session" (offset: DayOfFortnight) {
  day: Day = day_of_pasting + offset
  (ethiopian, gregorian) = (names.ethiopian_day(day).english, names.gregorian_day(day))
  (first, again) = each((ethiopian, gregorian), (gregorian, ethiopian))
  both = "{first}{each(" - ", "-", " – ", " / ", ", ", " ", "\t")}{again}"
  line = each("Law: DATE, 14-16", "Law: DATE, weekly, 14-16", "Law: Mondays from DATE, 14-16")
  expect booked(line.replace("DATE", both)) == booked(line.replace("DATE", first))
}

test "a weekday with afternoons, or one that's doubled in Amharic, isn't booked just once" {
  line = each(
    "Law: Lab, Monday afternoons from 11 January, 14:00-16:00",
    "ሕግ፦ ላብ፣ ሰኞ ሰኞ ከጥር 3 ጀምሮ፣ 14:00-16:00",
  )
  expect booked(line) == four_mondays
  expect booked("Law: Lab, Monday mornings from 11 January, 9-11")
    == "11 Jan, 18 Jan, 25 Jan, 1 Feb 09:00–11:00"
}

test "nor is any other weekday with a date that it starts from" {
  expect problem("Law: Lab, Monday 14:00-16:00 starting Tir 3") == :only_a_start
  expect problem("Law: Lab, starts: Monday Tir 3, 14:00-16:00") == :only_a_start
  expect booked("Law: Lab, Monday afternoon, 11 January, 14:00-16:00") == "11 Jan 14:00–16:00"
}

const starts: List<Text> = [
  "from DATE", "starting DATE", "beginning on DATE", "starts: DATE", "DATE onwards",
  "commencing DATE", "ከ DATE ጀምሮ", "DATE ቀን ጀምሮ",
]

// None of these says that it repeats.
const single_weekdays: List<Text> = [
  "DAY START",
  "on DAY afternoon, START",
  "START, DAY",
  "START (DAY)",
  "DAY 14-16 START",
]

test "a weekday with a start and no end gets all its weeks, or is unclear" (
  offset: DayOfFortnight,
  wording: u8,
) {
  first: Day = day_of_pasting + offset
  name = names.weekday_of(first)
  (day, date) = (each(name.english, name.amharic), names.ethiopian_day(first).english)
  start = starts[each(0..starts.size)]
  days = each(
    pick(single_weekdays, wording)
      .replace("DAY", day)
      .replace("START", start.replace("DATE", date)),
    start.replace("DATE", "{day} {date}"),
  )
  line = "Law: Lab, {days}, 14-16"
  expect problem(line) is not none or booked(line) == booked("Law: weekly from {date}, 14-16")
}

test "afternoons and a doubled Amharic weekday are read just as a plural weekday is" (
  one: Weekday,
  other: Weekday,
  start: DayOfFortnight,
) {
  (wording, plural) = each(
    ("ONE afternoons", "ONEs"),
    ("Moot on ONE afternoons", "ONEs"),
    ("ONE afternoons please", "ONEs"),
    ("ONE, in the afternoons", "ONEs"),
    ("ONE 14-16 afternoons", "ONEs"),
    ("afternoons on ONE", "ONEs"),
    ("ONE and OTHER afternoons", "ONEs and OTHERs"),
    ("ONE afternoons and OTHER afternoons", "ONEs and OTHERs"),
    ("ONE afternoons and OTHERs", "ONEs and OTHERs"),
    ("ONE-OTHER afternoons", "ONEs-OTHERs"),
    ("every other ONE afternoons", "every other ONE"),
    ("አንድ አንድ", "ONEs"),
    ("ሥልጠና አንድ አንድ", "ONEs"),
    ("አንድ አንድና ሌላ ሌላ", "ONEs and OTHERs"),
  )
  first = names.day_in_both(day_of_pasting + start).english.cut(' ').1 else panic("no date")
  layout = each(
    "DAYS, 14-16",
    "DAYS from {first}, 14-16",
    "from {first}, DAYS, 14-16",
    "from Tir 1 (Saturday), DAYS, 14-16",
    "DAYS until Tir 21, Friday, 14-16",
    "DAYS, 14-16, for 2 weeks",
  )
  lines = [wording, plural].map(
    days => "Law: {layout.replace("DAYS", days)}"
      .replace("ONE", names.weekday(one).english)
      .replace("OTHER", names.weekday(other).english)
      .replace("አንድ", names.weekday(one).amharic)
      .replace("ሌላ", names.weekday(other).amharic)
  )
  expect booked(lines[0]) == booked(lines[1])
}

test "each part of the day repeats its weekday in the plural, and not in the singular" {
  part = each("morning", "afternoon", "evening", "night")
  expect parse(chunks("Law: Monday {part}s, 11 January, 2-4")).repeat
    == Repeat { interval: 1, weekdays: [:monday], length: :rest_of_term }
  expect parse(chunks("Law: Monday {part}, 11 January, 2-4")).repeat is none
}

test "a single session isn't repeated by its title, or by a weekday that's only restated" {
  request = each(
    "Movie nights, Monday 11 January, 14-16",
    "Quiz afternoons on Monday 11 January 14-16",
    "11 January, Monday, Evenings with poets, 14-16",
    "ሰኞ ጥር 3 (Monday 11 January), 14-16",
    "ሰኞ Monday 11 January, 14-16",
    "Effective writing, Monday 11 January from 14 to 16",
  )
  expect booked("Law: {request}") == "11 Jan 14:00–16:00"
}

test "afternoons never add a weekday that may only describe a date, or that's ruled out" {
  expect problem("Law: until Tir 21, Friday, Monday afternoons, 14-16") is not none
  expect problem("Law: Monday afternoons, 14-16, no class on Fridays") == :stray("no class")
  expect booked("Law: Mondays until Tir 21, Friday, 14-16, afternoons") == three_mondays
}

test "a start is noticed in the heading, and across an era that runs into the month" {
  line = each(
    "Law as of: Monday 11 January, 14-16",
    "Law: Monday, 14-16, since G.C. January 11",
    "Law: Monday, 14-16, since G.C.January 11",
  )
  expect problem(line) == :only_a_start
}
