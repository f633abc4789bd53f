import ./book { Book }
import ./plan { Plan }
import ./rules/clashes { Session }
import ./rules/helpers { day_at, span }

// It's pasted on Friday 8 January 2027, and the term ends on Sunday 7 February.
pub fn book_of(text: Str) -> Book {
  today = day_at("2027-01-08")
  var book = Book(today)
  book.room.term_end = day_at("2027-02-07")
  book.paste(text, today)
  book
}

// The room closes at noon on Saturdays, and doesn't open on Sundays.
pub fn weekend_book(text: Str) -> Book {
  var book = book_of(text)
  (book.room.saturday, book.room.sunday) = (:own(span(8, 12)), :closed)
  book
}

pub fn session_on(book: Book, request: Int, iso_date: Str) -> Session {
  sessions = Plan(book).timetable.sessions
  sessions.first_where(it => it.request == request and it.day == day_at(iso_date))
    else panic("it has no session that day")
}
