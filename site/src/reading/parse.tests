import ../helpers as books { booked, closed_on_monday, four_mondays, problem, three_mondays }
import ../language/names
import ../rules/calendar { Day }
import ../rules/helpers { DayOfFortnight, day_at, day_of_pasting, pick, plain_context, span }
import ../rules/hours { Span }
import ../rules/repeats { DayRange }
import ../rules/stages { run_stages }
import ./chunks { chunks }

test "one session, in many wordings" {
  line = each(
    "Physics: Tir 3, two o'clock in the morning to four",
    "Physics: Monday morning, 11 January 2027, 2-4",
    "Physics: Tir 3 (11 Jan), 2:00-4:00 local time",
    "Physics: Lab 2 on Tir 3, between 2 and 4, using local time",
    "Physics: 3/5/2019, 8-10am",
    "Extension Program. Tir 3. 8-10am.",
    "Physics. Monday morning, 11 January, 2-4",
    "Physics. In the morning, Tir 3, 2-4",
    "ፊዚክስ። ጠዋት። ጥር 3። 2-4።",
    "2027-01-11\t08:00-10:00 international\tPhysics",
    "ፊዚክስ፦ ሰኞ ጥር 3 ቀን 2019 ዓ.ም. ከጠዋቱ 2፡00 እስከ 4፡00",
    "ፊዚክስ፦ እ.ኤ.አ. 11/1፣ ከ2 እስከ 4 በኢትዮጵያ ሰዓት አቆጣጠር",
  )
  expect booked(line) == "11 Jan 08:00–10:00"
}

test "Mondays to the end of term, in many wordings" {
  line = each(
    "Law: Mondays 14:00-16:00",
    "Law: every Monday until the end of term, 2-4 pm",
    "Law: from Tir 3, 14:00-16:00, once a week",
    "Law: Mondays all term, 14-16",
  )
  expect booked(line) == four_mondays
}

test "three Mondays, in many wordings" {
  line = each(
    "Law: Tir 3, 8-10 in the afternoon, weekly for 3 weeks",
    "Law: every Monday from Saturday 9 Jan until Friday 29 Jan, 14-16",
    "Law: Mondays 14-16, starts Tir 3, ends Tir 17",
    "Law: Tir 3, 14-16, weekly, 3 sessions",
    "Law: from Tir 1 to Tir 21 (every Monday), 14-16",
    "Law: weekly from Tir 1 to Tir 21 (Monday 14-16)",
    "Law: Tir 3 - Tir 17, weekly, 14:00 for two hours",
    "ሕግ፦ ዘወትር ሰኞ ከጥር 3 ጀምሮ እስከ ጥር 20፣ ከሰዓት በኋላ 8:00-10:00",
    "ሕግ፦ ጥር 3/2019፣ ከሰዓት 8-10፣ በየሳምንቱ ለ3 ሳምንታት",
  )
  expect booked(line) == three_mondays
}

test "a weekly class doesn't end on its first day because that's given in both calendars" {
  expect booked("Law - Moot - Tir 3 - 11 Jan - weekly - 14-16") == four_mondays
}

test "bare hours and bare figures are questions" {
  expect booked("Law: Tir 3, 2:00-4:00") == "Is it 08:00–10:00 or 14:00–16:00?"
  expect booked("Law: 11 Jan, 08:00-10:00") == "Is it 14:00–16:00 or 08:00–10:00?"
  expect booked("Law: 3/5, 14-16") == "Is it 11 Jan 2027 or 3 May 2027?"
}

test "each kind of unclear request" {
  expect problem("Law: Tir 3, 2:00") == :stray("2:00")
  expect problem("Tir 3, 2-4") == :no_department
  expect problem(each("Law: Monday 2-4", "Law: weekly 2-4", "Dear colleague,")) == :no_date
  expect problem("Law: Tir 3") == :no_hours
  expect problem("Law: Tir 3, 2-4 and 8-10") == :two_hours
  expect problem("Law: Mondays 2-4 for 3 weeks until Tir 30") == :two_repeats
  expect problem("Law: January 3, 2019 E.C., 2-4") == :mixed_calendars
  expect problem(each("Law: Tir 3 to Tir 7, 2-4", "Law: Mon and Wed, Tir 3, 2-4"))
    == :not_said_to_repeat
  expect problem(each("Law: Pagume 6 2018, 2-4", "Law: Tir 31, 2-4")) == :date(:no_such_date)
  expect problem("Law: Friday Tir 3, 2-4, weekly") == :date(:wrong_weekday(day_at("2027-01-11")))
  expect problem("Law: Tir 3 and Tir 5, 2-4") == :date(:two_dates)
  expect problem("Law: Tir 3, 16:00-14:00") == :senseless_hours
  expect problem("Law: Tir 3, 17:00-19:00") == closed_on_monday([span(17, 19)])
  expect problem("Law: Fridays from Tir 3 until Tir 5, 2-4") == :no_days
}

test "a request that says two different things isn't booked by the first" {
  expect problem("Law: Tir 3, 2-4 local time, international time") == :two_hours
  repeat = each(
    "Mondays for 2 weeks, 3 times",
    "Mondays, weekly, every other week",
    "Mondays until Tir 10, until Tir 17",
  )
  expect problem("Law: {repeat}, 14-16") == :two_repeats
}

test "every other week, in many wordings" {
  repeat = each("every other Monday", "Mondays, alternate weeks", "Tir 3, fortnightly")
  expect booked("Law: {repeat}, 14-16") == "11 Jan, 25 Jan 14:00–16:00"
}

test "a fortnightly class has both its days in the same week" {
  expect booked("Law: Lab, every other Mon and Wed from 12 January, 14:00-16:00")
    == "13 Jan, 25 Jan, 27 Jan 14:00–16:00"
  expect booked("Law: Lab, Every other Monday from 12 January, 14:00-16:00")
    == "18 Jan, 1 Feb 14:00–16:00"
}

test "an era that stands apart reaches a last date, or one that's restated" {
  expect booked("Law: Mondays until 10/5, 14-16, E.C.") == "11 Jan, 18 Jan 14:00–16:00"
  expect booked("Law: Tir 3 (G.C. 11/1), 14-16") == "11 Jan 14:00–16:00"
  expect problem("Law: Tir 3 (G.C. 3/5), 14-16") == :date(:two_dates)
}

type Offset = Int where 0 <= it <= 700
type Start = Int where 8 * 60 <= it <= 17 * 60

test "what the page prints, in either language, reads back as the same session" (
  offset: Offset,
  from: Start,
) {
  day: Day = day_of_pasting + offset
  hours = Span { from, to: from + 60 }
  line = each(
    "Law: {names.full_date(day).amharic}፣ {names.local_hours(hours).amharic}",
    "Law: {names.ethiopian_date(day).english}, {names.local_hours(hours).english}",
    "Law: {names.full_date(day).english}, {names.international_hours(hours)} international",
  )
  var answered = plain_context
  if offset > 180 {
    expect run_stages(parse(chunks(line)), plain_context).dates is :ask([only], _)
      and only.meaning.first == day
    answered.answers.dates = DayRange { first: day, last: day }
  }

  expect run_stages(parse(chunks(line)), answered).sessions(1).map(it => (it.day, it.span))
    == [(day, hours)]
}

const weekly_wordings: List<Text> = ["weekly", "every week", "once a week", "Once  A Week"]
const term_leads: List<Text> = ["until the end of", "for the whole", "all", "Throughout the"]
const terms: List<Text> = ["semester", "term", "TERM"]
const gaps: List<Text> = [", ", " ", ". ", " - ", "\t"]

// These share words with the wordings above.
const titles: List<Text> = [
  "Design", "End of semester exam", "Orientation week", "Group A", "Once upon a time",
  "A week in Addis", "Talk for the whole class", "Fall term review", "All terminals", "Art for all",
]

test "a repeat is read in any wording and place, and takes no word from the title" (
  often: u8,
  lead: u8,
  term: u8,
  gap: u8,
  title: u8,
  places: (u8, u8),
) {
  (says_how_often, says_how_long) = each((true, false), (false, true), (true, true))
  var parts: List<Text> = ["Tir 3", "14:00-16:00"]
  if says_how_often {
    parts.insert(places.0 % (parts.size + 1), pick(weekly_wordings, often))
  }

  if says_how_long {
    parts.insert(places.1 % (parts.size + 1), "{pick(term_leads, lead)} {pick(terms, term)}")
  }

  line = "Art: {pick(titles, title)}, {parts.join(pick(gaps, gap))}"
  expect labels(chunks(line)) == ["Art", pick(titles, title)]
  if says_how_often {
    expect booked(line) == four_mondays
  } else {
    expect problem(line) == :not_said_to_repeat
  }
}

const scraps = "Law: , - Tir Pagume Dec 0 2 4 6 31 9999 24:00 3/5 31/12/9999 1/1/100 am EC local Mondays Friday every other weeks x from for until term hours ከ ፻ “ ” ( ) and Mon alternate weekly this"

test "no jumble of words causes a panic" (picks: List<u8>) {
  words = scraps.words().list()
  jumble = picks.map(it => words[it % words.size]).join(" ")
  _ = problem(each(jumble, "Law: Mondays 14-16 {jumble}"))
}

test "a number of times in all is read where it can't be the number in each week" {
  total = each("weekly, 2 times", "weekly for 2 sessions", "2 classes, weekly", "weekly x2")
  expect booked("Law: Tir 3, 14-16, {total}") == "11 Jan, 18 Jan 14:00–16:00"
  expect booked("Law: Tir 3, 14-16, weekly 8 times") == booked("Law: Tir 3, 14-16, weekly x8")
}

test "a repeat that lasts the term ends with it, however that's put" {
  lead = each("this", "for this", "for the entire", "the full", "for the rest of the")
  expect booked("Law: Mondays 14-16{each(", ", " ")}{lead} {each("semester", "term")}")
    == four_mondays
}

test "giving the first date in the other calendar too changes no session" (offset: DayOfFortnight) {
  day: Day = day_of_pasting + offset
  (ethiopian, gregorian) = (names.ethiopian_day(day).english, names.gregorian_day(day))
  (first, again) = each((ethiopian, gregorian), (gregorian, ethiopian))
  both = "{first}{each(" - ", "-", " – ", " / ", ", ", " ", "\t")}{again}"
  line = each("Law: DATE, 14-16", "Law: DATE, weekly, 14-16", "Law: Mondays from DATE, 14-16")
  expect booked(line.replace("DATE", both)) == booked(line.replace("DATE", first))
}
