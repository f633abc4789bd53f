import ./book { Book, Request }
import ./language/explain
import ./language/names
import ./plan { Plan }
import ./rules/clashes { Session }
import ./rules/helpers { day_at, day_of_pasting, end_of_term, span }
import ./rules/hours { Span }
import ./rules/opening { DayHours }
import ./rules/problems { Problem }

// These are #1, #2 and #3. Physics clashes with Law every Monday, and with Art once.
pub const three_clashing_requests = """
  Law: Lab, Mondays, 14:00-16:00
  Physics: Optics, Mondays, 15:00-17:00
  Art: Exam, 25 January, 16:30-18:00
  """

pub fn book_of(text: Str) -> Book {
  var book = Book(day_of_pasting)
  book.room.term_end = end_of_term
  book.paste(text, day_of_pasting)
  book
}

// The room closes at noon on Saturdays, and doesn't open on Sundays.
pub fn weekend_book(text: Str) -> Book {
  var book = book_of(text)
  (book.room.saturday, book.room.sunday) = (:own(span(8, 12)), :closed)
  book
}

pub fn session_on(book: Book, request: Int, iso_date: Str) -> Session {
  sessions = Plan(book).timetable.sessions
  sessions.first_where(it => it.request == request and it.day == day_at(iso_date))
    else panic("it has no session that day")
}

// The sessions of a book's one request, as "11 Jan, 18 Jan 14:00–16:00", or else the door's
// question about it. Fails with its Problem if it's unclear.
pub fn booked_in(book: Book) -> Text {
  plan = Plan(book)
  match plan.entries[1].outcome {
    :unclear(found) => fail found
    :read(_, decided) if not decided.are_settled() => explain.open_question(decided).english
    :read(_, _) => {
      sessions = plan.timetable.sessions
      days = sessions.map(it => names.gregorian_day(it.day)).join(", ")
      "{days} {names.international_hours(sessions[0].span)}"
    }
  }
}

// The line isn't pasted, so it may be blank or begin with a list's marker.
pub fn booked(line: Str) -> Text {
  var book = book_of("")
  book.requests.push(Request { id: 1, text: line, pasted_on: day_of_pasting })
  booked_in(book)
}

pub fn problem(line: Str) -> Problem? {
  _ = booked(line) catch found { return found }
  none
}

pub fn closed_on_monday(readings: [Span]) -> Problem {
  :closed(readings, [DayHours { day: :monday, hours: span(8, 18) }])
}

// The first is a class from 11 January that ends by itself, and the second runs to the end of term.
pub const three_mondays = "11 Jan, 18 Jan, 25 Jan 14:00–16:00"
pub const four_mondays = "11 Jan, 18 Jan, 25 Jan, 1 Feb 14:00–16:00"
