import ../helpers as books { booked, problem }
import ../language/explain
import ../language/names
import ../rules/calendar { Day }
import ../rules/helpers { DayOfFortnight, day_of_pasting, pick }

test "a weekday with a date that it starts from is unclear, unless it says that it repeats" {
  expect problem("Law: Lab, Monday 14:00-16:00 starting Tir 3") == :only_a_start
  expect problem("Law: Lab, starts: Monday Tir 3, 14:00-16:00") == :only_a_start
  expect booked("Law: Lab, Monday afternoon, 11 January, 14:00-16:00") == "11 Jan 14:00–16:00"
}

test "a weekday that's effective from a date has to say whether it repeats" {
  expect problem("Law: Lab, effective Monday 11 January, 14:00-16:00") == :only_a_start
  expect explain.summary(:only_a_start).english
    == "It gives a start, but doesn't say whether it repeats"
}

test "a start is noticed in the heading, and across an era that runs into the month" {
  line = each(
    "Law as of: Monday 11 January, 14-16",
    "Law: Monday, 14-16, since G.C. January 11",
    "Law: Monday, 14-16, since G.C.January 11",
  )
  expect problem(line) == :only_a_start
}

const starts: List<Text> = [
  "from DATE", "starting DATE", "beginning on DATE", "starts: DATE", "DATE onwards",
  "commencing DATE", "ከ DATE ጀምሮ", "DATE ቀን ጀምሮ",
]

// None of these says that it repeats.
const single_weekdays: List<Text> = [
  "DAY START",
  "on DAY afternoon, START",
  "START, DAY",
  "START (DAY)",
  "DAY 14-16 START",
]

test "a weekday with a start and no end gets all its weeks, or is unclear" (
  offset: DayOfFortnight,
  wording: u8,
) {
  first: Day = day_of_pasting + offset
  name = names.weekday_of(first)
  (day, date) = (each(name.english, name.amharic), names.ethiopian_day(first).english)
  start = starts[each(0..starts.size)]
  days = each(
    pick(single_weekdays, wording)
      .replace("DAY", day)
      .replace("START", start.replace("DATE", date)),
    start.replace("DATE", "{day} {date}"),
  )
  line = "Law: Lab, {days}, 14-16"
  expect problem(line) is not none or booked(line) == booked("Law: weekly from {date}, 14-16")
}

test "a start that the page doesn't know, or one with no weekday, is booked once" {
  expect booked("Law: Lab, Monday, start date 11 January, 14:00-16:00") == "11 Jan 14:00–16:00"
  expect booked("Law: Lab, afternoons from 12 January, 14:00-16:00") == "12 Jan 14:00–16:00"
}
