// How a request's days and the opening hours on each bear on its hours.
import ../book { Book }
import ../helpers as books { booked_in, weekend_book }
import ../language/explain
import ../plan { Plan }
import ./context { Conventions }
import ./helpers { day_at, span }

fn booked_or_advice(book: Book) -> Text {
  booked_in(book) catch found { explain.advice(found) }
}

const on_saturdays = "On Saturdays the room is open 08:00–12:00 (2:00–6:00 local)."

test "hours are read against every day that's asked for" {
  (request, expected) = each(
    ("Saturdays, 2-4", "9 Jan, 16 Jan, 23 Jan, 30 Jan, 6 Feb 08:00–10:00"),
    ("Tir 8, 4-6", "16 Jan 10:00–12:00"),
    ("every Wed and Sat, 2-4, 2 times", "Is it 08:00–10:00?"),
    (
      "every Wed and Sat from 11 January until 15 January, 2-4",
      "Is it 08:00–10:00 or 14:00–16:00?",
    ),
    ("every Wed and Sat, 2-4 local time, 2 times", "9 Jan, 13 Jan 08:00–10:00"),
    ("Wednesdays, 2-4", "Is it 08:00–10:00 or 14:00–16:00?"),
    ("9 January, 4-6 pm", "Is it 10:00–12:00?"),
    ("every Wed and Sat from 11 January until 15 January, 14-16", "13 Jan 14:00–16:00"),
    ("9 January, 14:00-16:00", "It could only mean 14:00–16:00. {on_saturdays}"),
    ("every Wed and Sat, 14:00-16:00", "It could only mean 14:00–16:00. {on_saturdays}"),
    ("10 January, 14:00-16:00", "The room is closed on Sundays."),
    ("every Sat and Sun, 2-4", "The room is closed on Sundays."),
    (
      "every Sat and Sun, 14-16",
      "It could only mean 14:00–16:00. {on_saturdays} The room is closed on Sundays.",
    ),
    (
      "every Mon, Wed and Fri, 18-20",
      "It could only mean 18:00–20:00. On Mondays, Wednesdays and Fridays the room is open 08:00–18:00 (2:00–12:00 local).",
    ),
  )
  expect booked_or_advice(weekend_book("Law: Lab, {request}")) == expected
}

test "a request is unclear if each of its days takes only a reading that another can't" {
  var book = weekend_book("Law: Lab, every Sat and Sun, 2-4 local time")
  book.room.sunday = :own(span(18, 22))
  expect booked_or_advice(book)
    == "It could only mean 08:00–10:00 or 20:00–22:00. {on_saturdays} On Sundays the room is open 18:00–22:00 (12:00–4:00 local)."
}

test "opening hours never choose a date, and hours are read again once it's chosen" {
  var book = weekend_book("Law: Lab, 5/6, 2-4")
  expect booked_or_advice(book)
    == "Is it 12 Feb 2027 or 5 Jun 2027? Is it 08:00–10:00 or 14:00–16:00?"
  book.conventions["law"] = Conventions { calendar: :gregorian }
  expect booked_or_advice(book) == "5 Jun 08:00–10:00"

  book = weekend_book("Law: Lab, 7/6, 14-16")
  expect booked_or_advice(book) == "Is it 14 Feb 2027 or 7 Jun 2027?"
  book.conventions["law"] = Conventions { calendar: :ethiopian }
  expect booked_or_advice(book) == "The room is closed on Sundays."

  expect booked_or_advice(weekend_book("Law: Lab, 6/6, 14-16"))
    == "It could only mean 14:00–16:00. {on_saturdays} The room is closed on Sundays."
}

test "a repeat that's refused goes by the weekdays that it names" {
  expect booked_or_advice(weekend_book("Law: Saturdays from 3/5, 2-4"))
    == "Is it 11 Jan 2027 or 3 May 2027?"

  var book = weekend_book("Law: Saturdays from 20 February, 18:00-20:00")
  book.room.saturday = :own(span(8, 20))
  expect Plan(book).entries[1].outcome == :unclear(:after_term)
}

test "neither an answer nor a convention is overruled on a short day" {
  var book = weekend_book("Law: Lab, 9 January, 2-4")
  if each(true, false) {
    book.requests[0].answers.hours = span(14, 16)
  } else {
    book.conventions["law"] = Conventions { counting: :international }
  }

  expect booked_or_advice(book) == "Is it 08:00–10:00?"
}

test "a canceled day still has to be open" {
  var book = weekend_book("Law: every Sun and Mon, 14-16, 2 times")
  _ = book.cancel(1, [day_at("2027-01-10")])
  expect booked_or_advice(book) == "The room is closed on Sundays."
}
