import ../helpers as books { booked, four_mondays, problem, three_mondays }
import ../language/explain
import ../language/names
import ../rules/calendar { Weekday }
import ../rules/helpers { DayOfFortnight, day_of_pasting }
import ../rules/repeat_stage { Repeat }
import ./chunks { chunks }
import ./parse { parse }

test "a weekday with afternoons, or one that's doubled in Amharic, isn't booked just once" {
  line = each(
    "Law: Lab, Monday afternoons from 11 January, 14:00-16:00",
    "ሕግ፦ ላብ፣ ሰኞ ሰኞ ከጥር 3 ጀምሮ፣ 14:00-16:00",
  )
  expect booked(line) == four_mondays
  expect booked("Law: Lab, Monday mornings from 11 January, 9-11")
    == "11 Jan, 18 Jan, 25 Jan, 1 Feb 09:00–11:00"
}

test "afternoons and a doubled Amharic weekday are read just as a plural weekday is" (
  one: Weekday,
  other: Weekday,
  start: DayOfFortnight,
) {
  (wording, plural) = each(
    ("ONE afternoons", "ONEs"),
    ("Moot on ONE afternoons", "ONEs"),
    ("ONE afternoons please", "ONEs"),
    ("ONE, in the afternoons", "ONEs"),
    ("ONE 14-16 afternoons", "ONEs"),
    ("afternoons on ONE", "ONEs"),
    ("ONE and OTHER afternoons", "ONEs and OTHERs"),
    ("ONE afternoons and OTHER afternoons", "ONEs and OTHERs"),
    ("ONE afternoons and OTHERs", "ONEs and OTHERs"),
    ("ONE-OTHER afternoons", "ONEs-OTHERs"),
    ("every other ONE afternoons", "every other ONE"),
    ("አንድ አንድ", "ONEs"),
    ("ሥልጠና አንድ አንድ", "ONEs"),
    ("አንድ አንድና ሌላ ሌላ", "ONEs and OTHERs"),
  )
  first = names.day_in_both(day_of_pasting + start).english.cut(' ').1 else panic("no date")
  layout = each(
    "DAYS, 14-16",
    "DAYS from {first}, 14-16",
    "from {first}, DAYS, 14-16",
    "from Tir 1 (Saturday), DAYS, 14-16",
    "DAYS until Tir 21, Friday, 14-16",
    "DAYS, 14-16, for 2 weeks",
  )
  lines = [wording, plural].map(
    days => "Law: {layout.replace("DAYS", days)}"
      .replace("ONE", names.weekday(one).english)
      .replace("OTHER", names.weekday(other).english)
      .replace("አንድ", names.weekday(one).amharic)
      .replace("ሌላ", names.weekday(other).amharic)
  )
  expect booked(lines[0]) == booked(lines[1])
}

test "each part of the day repeats its weekday in the plural, and not in the singular" {
  part = each("morning", "afternoon", "evening", "night")
  expect parse(chunks("Law: Monday {part}s, 11 January, 2-4")).repeat
    == Repeat { interval: 1, weekdays: [:monday], length: :rest_of_term }
  expect parse(chunks("Law: Monday {part}, 11 January, 2-4")).repeat is none
}

test "afternoons repeat all the weekdays of a list, unless the list follows a date" {
  expect booked("Law: Lab, Mon, Wed afternoons from 11 January, 14:00-16:00")
    == "11 Jan, 13 Jan, 18 Jan, 20 Jan, 25 Jan, 27 Jan, 1 Feb, 3 Feb 14:00–16:00"
  expect problem("Law: Lab, from 11 January, Mon, Wed afternoons, 14:00-16:00")
    == :not_said_to_repeat
  expect explain.summary(:not_said_to_repeat).english
    == "It covers several days, but doesn't say how often"
}

test "a single session isn't repeated by its title, or by a weekday that's only restated" {
  request = each(
    "Movie nights, Monday 11 January, 14-16",
    "Quiz afternoons on Monday 11 January 14-16",
    "11 January, Monday, Evenings with poets, 14-16",
    "ሰኞ ጥር 3 (Monday 11 January), 14-16",
    "ሰኞ Monday 11 January, 14-16",
    "Effective writing, Monday 11 January from 14 to 16",
  )
  expect booked("Law: {request}") == "11 Jan 14:00–16:00"
}

test "afternoons never add a weekday that may only describe a date, or that's ruled out" {
  expect problem("Law: until Tir 21, Friday, Monday afternoons, 14-16") is not none
  expect problem("Law: Monday afternoons, 14-16, no class on Fridays") == :stray("no class")
  expect booked("Law: Mondays until Tir 21, Friday, 14-16, afternoons") == three_mondays
}
