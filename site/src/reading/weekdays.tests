import ../helpers as books { booked, problem, three_mondays }
import ../language/names
import ../rules/calendar { Day }
import ../rules/helpers { DayOfFortnight, day_at, day_of_pasting, pick, plain_context }
import ../rules/stages { run_stages }
import ./chunks { chunks }
import ./parse { parse }

test "a date's weekday or its other calendar describes it, and changes no session" {
  first = each("", "from Tir 1 (Saturday)", "from Tir 1 (Sat 9 Jan)", "from Saturday Tir 1 (9/1)")
  last = each(
    "Tir 21 (Friday)",
    "Tir 21 (29 Jan)",
    "Tir 21 (Fri, 29 Jan)",
    "Tir 21 (29 Jan, Friday)",
    "29 January / Tir 21",
    "ጥር 21 (ዓርብ እ.ኤ.አ. 29/1)",
  )
  expect booked("Law: Mondays {first} until {last}, 14-16") == three_mondays
}

test "a date has to agree with what describes it" {
  expect problem("Law: Mondays until Tir 21 (28 Jan), 14-16") == :date(:two_dates)
  dates =
    each("until Tir 21 (Thursday)", "from Tir 21 (Thu 29 Jan)", "from Tir 21 (from Thu 29 Jan)")
  expect problem("Law: Mondays {dates}, 14-16") == :date(:wrong_weekday(day_at("2027-01-29")))
}

test "a repeat's weekdays or its start don't describe a date just by following it" {
  line = each(
    "Law: weekly from Tir 10 (Mon and Wed) until Tir 17, 14-16",
    "Law: weekly from Tir 10 until Tir 17 on Mon and Wed, 14-16",
    "Law: from Tir 10 (18 Jan), every Mon and Wed until Tir 17, 14-16",
    "Law: every Mon and Wed until Tir 17, Tir 10, 14-16",
    "Law: every Mon and Wed until Tir 17 from 18 Jan, 14-16",
  )
  expect booked(line) == "18 Jan, 20 Jan, 25 Jan 14:00–16:00"
}

test "a Monday class isn't also booked on the weekday that it starts or ends on" {
  expect booked("Law: Mondays until Tir 21, Friday, 14-16") == three_mondays
  expect problem("Law: Mondays, 14-16, starting Saturday") == :stray("Saturday")
}

// Writes a date with its weekday, in one of the usual ways.
fn with_weekday(day: Day, way: u8) -> Text {
  ways: List<Text> = [
    "DATE", "DAY DATE", "DAY, DATE", "DATE DAY", "DATE, DAY", "DATE - DAY", "DATE (DAY)",
  ]
  pick(ways, way)
    .replace("DATE", names.ethiopian_day(day).english)
    .replace("DAY", names.weekday_of(day).english)
}

test "a repeat has the weekdays that it asks for, whichever its first and last dates are on" (
  wanted: Weekday,
  start: DayOfFortnight,
  extra: DayOfFortnight,
  ways: (u8, u8),
) {
  first: Day = day_of_pasting + start
  last: Day = first + 7 + extra
  repeat = each("DAYs", "every DAY", "weekly on DAY").replace("DAY", names.weekday(wanted).english)
  (from, until) = ("from {with_weekday(first, ways.0)}", "until {with_weekday(last, ways.1)}")
  line = each(
    "Law: {repeat} {from} {until}, 14-16",
    "Law: {from}, {until}, {repeat}, 14-16",
    "Law: {from}, {repeat} 14-16, {until}",
  )
  expect run_stages(parse(chunks(line)), plain_context).days
    == List
      .filled_by(last - first + 1, at => first + at)
      .filter(day => names.weekday_of(day) == names.weekday(wanted))
}

test "a weekday that's named apart from a repeat's own days is never added to them" {
  repeat = each("Mondays", "every Monday", "every other Monday", "Monday weekly")
  aside = each(
    "starting Saturday",
    "from Saturday",
    "beginning on Sat",
    "from Tir 3, Saturday",
    "until Tir 21, Saturday",
    "for 3 weeks, Saturday",
    "and Tir 1 (Saturday)",
    "and every 3 weeks on Saturday",
  )
  expect problem("Law: {repeat} {aside}, 14-16") is not none
}

test "a weekday that's joined on with \"and\" is never dropped as a date's description" {
  line = each(
    "from Tir 3, Monday and Wednesdays",
    "from Tir 3, Monday & every Wednesday",
    "every Monday until Tir 21 and Friday",
    "ከጥር 3 ጀምሮ ሰኞና ዘወትር ረቡዕ",
  )
  expect problem("Law: {line}, 14-16") == :scattered_weekdays
}

test "a weekly class doesn't become fortnightly along with another weekday" {
  expect problem("Law: Mondays and every other Friday, 14-16") == :two_repeats
}

test "a repeat's days can be listed in many ways" {
  days = each(
    "Mondays and Wednesdays 14-16",
    "Mondays, Wednesdays, 14-16",
    "every Mon/Wed, 14-16",
    "every Monday and every Wednesday, 14-16",
    "Mondays 14-16 and Wednesdays 14-16",
    "weekly, Monday 14-16, Wednesday 14-16",
    "Monday Tir 3, 14-16, every Mon and Wed",
    "Monday Tir 3, weekly, 14-16, Mon and Wed",
  )
  expect booked("Law: {days}, for 2 weeks") == "11 Jan, 13 Jan, 18 Jan, 20 Jan 14:00–16:00"
}

test "a run of weekdays has those between its ends, and a list with dashes doesn't" {
  expect booked("Law: Mondays to Wednesdays, 14-16, for 1 week")
    == "11 Jan, 12 Jan, 13 Jan 14:00–16:00"
  expect booked("Law: every Mon-Wed-Fri from Tir 3, 14-16, for 1 week")
    == "11 Jan, 13 Jan, 15 Jan 14:00–16:00"
}

fn days_booked(days: Str) -> List<Weekday> {
  line = "Law: weekly on {days}, from Tir 3, 14-16, for 1 week"
  run_stages(parse(chunks(line)), plain_context).days
    .map(day => Weekday.all[day - day_at("2027-01-11")])
}

test "a run of weekdays is booked from end to end, in the singular or the plural" {
  (first, last) = (each(0..7), each(0..7))
  (ending, link) = (each("", "s"), each("-", " - ", " to ", " through "))
  ends = [first, last].map(at => "{names.weekday(Weekday.all[at]).english}{ending}")
  expect days_booked(ends.join(link))
    == Weekday.all.filter(day => (Int(day) - first + 7) % 7 <= (last - first + 7) % 7)
}

test "a list of three or more weekdays has just those, whatever joins them" {
  chosen = each(0..128)
  wanted = Weekday.all.filter(day => (chosen >> Int(day)) % 2 == 1)
  if wanted.size < 3 { return }
  (ending, link) = (each("", "s"), each("-", " - ", ", ", "/", " and "))
  expect days_booked(wanted.map(day => "{names.weekday(day).english}{ending}").join(link)) == wanted
}
