import ../helpers as books { book_of, booked }
import ../plan { Outcome, Plan }
import ../rules/context { Conventions }
import ../rules/helpers { DialHour, day_at, pick }

test "a count that's named settles the hours" {
  expect booked("Law: Tir 3, 2-4 {each("European time", "international", "EAT")}")
    == "11 Jan 14:00–16:00"
  expect booked("Law: Tir 3, 2-4 {each("Ethiopian time", "local", "LT")}") == "11 Jan 08:00–10:00"
}

// Each names a calendar when it follows a date.
const calendar_names: List<(Calendar, Text)> = [
  (:gregorian, "Gregorian calendar"),
  (:gregorian, "international calendar"),
  (:gregorian, "in the Intl. Calendar"),
  (:gregorian, "international Gregorian calendar"),
  (:gregorian, "ferenji calendar"),
  (:gregorian, "(calendar: international)"),
  (:gregorian, "G.C."),
  (:gregorian, "በፈረንጅ አቆጣጠር"),
  (:gregorian, "በፈረንጅ ቀን አቆጣጠር"),
  (:gregorian, "እ.ኤ.አ."),
  (:ethiopian, "Ethiopian calendar"),
  (:ethiopian, "local calendar"),
  (:ethiopian, "local-calendar"),
  (:ethiopian, "in the local (Ethiopian) calendar"),
  (:ethiopian, "Habesha calendar"),
  (:ethiopian, "E.C."),
  (:ethiopian, "በሀበሻ አቆጣጠር"),
  (:ethiopian, "በኢትዮጵያ አቆጣጠር"),
  (:ethiopian, "ዓ.ም."),
]

// What becomes of a request of Law's.
fn outcome_under(conventions: Conventions, request: Str) -> Outcome {
  var book = book_of("Law: Lab, {request}")
  book.conventions["law"] = conventions
  Plan(book).entries[1].outcome
}

test "a calendar's name settles the date, and the hours are read as if it weren't there" (
  conventions: Conventions,
  from: DialHour,
  layout: u8,
  way: u8,
) {
  (calendar, name) = calendar_names[each(0..calendar_names.size)]
  layouts: List<Text> = [
    "DATE NAME, HOURS", "DATE (NAME), HOURS", "DATE, NAME, HOURS", "DATE NAME HOURS",
    "NAME DATE, HOURS", "HOURS, DATE NAME", "DATE NAME time: HOURS", "DATE NAME ሰዓት HOURS",
    "DATE (NAME), OTHER, HOURS",
  ]
  (named, other, day) = match calendar {
    :ethiopian => ("Yekatit 3", "10 February", day_at("2027-02-10"))
    :gregorian => ("3 June", "Ginbot 26", day_at("2027-06-03"))
  }

  hours = "{from}-{from % 12 + 1}{pick(["", " pm", " local time", " international"], way)}"
  request = pick(layouts, layout)
    .replace(
      "DATE",
      if pick(layouts, layout).contains("OTHER") { named } else { each("3/6", named) },
    )
    .replace("OTHER", other)
    .replace("NAME", name)
    .replace("HOURS", hours)
  match (outcome_under(conventions, request), outcome_under(conventions, "{named}, {hours}")) {
    (:read(_, found), :read(_, unnamed)) =>
      expect found.days == [day] and found.hours == unnamed.hours
    (found, unnamed) => expect found == unnamed
  }
}

test "words that could name a calendar name the count where they go with the hours" {
  hours = each(
    "2-4 international",
    "2-4 international (Ethiopian calendar)",
    "(Ethiopian calendar) international time 2-4",
    "2-4 G.C. time",
    "2-4 (international calendar and time)",
    "በፈረንጅ አቆጣጠር፣ 2-4",
    "2-4 በፈረንጅ አቆጣጠር",
    "በፈረንጅ አቆጣጠር 2-4",
    "በፈረንጅ ሰዓት አቆጣጠር፣ 2-4",
  )
  request = each("Tir 3, {hours}", "{hours}, Tir 3")
  expect booked("Law: Lab, {request}") == "11 Jan 14:00–16:00"
  expect booked("Law: Lab, Tir 3 {each("European time", "በፈረንጅ ሰዓት")} 2-4") == "11 Jan 14:00–16:00"
}
