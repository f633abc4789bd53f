import ./helpers as books { book_of, session_on, three_clashing_requests, weekend_book }
import ./language/names
import ./rules/helpers { day_at, day_of_pasting, span }

const today = day_of_pasting

fn offered(book: Book, picked: Picked) -> List<Slot> { free_slots(Plan(book), picked, today) }

fn starts_on(iso_date: Str, slots: [Slot]) -> Text {
  that_day = slots.filter(it => it.day == day_at(iso_date))
  that_day.map(it => names.international_time(it.span.from)).join(" ")
}

fn suggested(book: Book, picked: Picked) -> Text {
  slot = nearest(offered(book, picked), picked.first.slot()) else return "none"
  "{names.gregorian_day(slot.day)} {names.international_hours(slot.span)}"
}

fn alone(book: Book, request: Int, iso_date: Str) -> Picked {
  Picked { first: session_on(book, request, iso_date), with_later: false }
}

test "a slot for the whole term has to be free in every week" {
  book = book_of(three_clashing_requests)
  first = alone(book, 2, "2027-01-11")
  expect suggested(book, first) == "11 Jan 16:00–18:00"

  all = Picked { ..first, with_later: true }
  expect starts_on("2027-01-11", offered(book, all))
    == "08:00 08:30 09:00 09:30 10:00 10:30 11:00 11:30 12:00"
  expect suggested(book, all) == "11 Jan 12:00–14:00"
}

test "a waiting request holds each of its readings until it's answered" {
  var book = book_of("{three_clashing_requests}\nHistory: Seminar, 18 January, 4-6")
  picked = alone(book, 2, "2027-01-18")
  expect starts_on("2027-01-18", offered(book, picked)) == "08:00 12:00"
  expect suggested(book, picked) == "18 Jan 12:00–14:00"

  book.change_request(4, it => it.answers.hours = span(10, 12))
  expect starts_on("2027-01-18", offered(book, picked)) == "08:00 12:00 16:00"
  expect suggested(book, picked) == "18 Jan 16:00–18:00"
}

test "a request that waits for its date holds each week of both calendars' readings" {
  book = book_of("Law: 3/5, 8:00-17:00, weekly x2\nArt: 19 January, 14-15\nIT: 11 May, 14-15")
  expect Plan(book).unsettled().size == 1
  expect starts_on("2027-01-18", offered(book, alone(book, 2, "2027-01-19"))) == "17:00"
  expect starts_on("2027-05-10", offered(book, alone(book, 3, "2027-05-11"))) == "17:00"
}

test "another day of its own request isn't offered, even if it's canceled" {
  var book = book_of("IT: Intro, every Mon and Wed, 14:00-16:00")
  if each(false, true) { _ = book.cancel(1, [day_at("2027-01-13")]) }
  picked = alone(book, 1, "2027-01-11")
  expect starts_on("2027-01-13", offered(book, picked)) == ""
  expect starts_on("2027-01-11", offered(book, picked)).contains("13:30 14:30")
  expect suggested(book, picked) == "11 Jan 13:30–15:30"
}

test "nothing is offered in the past, in another week, or for a session that has passed" {
  full_days = [8, 9, 10].map(day => "Art: {day} January, 08:00-18:00").join("\n")
  book = book_of("{full_days}\nLaw: Mondays from 4 January, 14-16")
  expect offered(book, alone(book, 1, "2027-01-08")) == []
  expect offered(book_of("Law: 4 January 2027, 14-16"), Picked {
    first: Session { request: 1, day: day_at("2027-01-04"), span: span(14, 16) },
    with_later: true,
  }) == []
}

test "a slot may pass the end of term, and starts on a half hour even if the session didn't" {
  var book = book_of("Law: Mondays from 1 February, 08:10-17:25")
  book.room.term_end = day_at("2027-02-01")
  slots = offered(book, alone(book, 1, "2027-02-01"))
  expect starts_on("2027-02-07", slots) == "08:00 08:30" and slots.size == 14
  expect slots.all(it => it.span.length() == 555)
}

test "the calendar's last week has slots only on the days that there are" {
  var book = book_of("")
  book.paste("Law: 30 December 9999, 08:00-18:00", day_at("9999-12-01"))
  expect offered(book, alone(book, 1, "9999-12-30")).map(it => names.gregorian_day(it.day))
    == ["27 Dec", "28 Dec", "29 Dec", "31 Dec"]
}

test "the nearest is the fewest days away, then the closest start, then the earlier" {
  now = Slot { day: 10, span: span(12, 13) }
  (nearer, further) =
    each(((10, 8), (11, 12)), ((11, 12), (9, 11)), ((9, 13), (11, 11)), ((10, 11), (10, 13)))
  slots = [further, nearer].map(((day, hour)) => Slot { day, span: span(hour, hour + 1) })
  expect nearest(slots, now) == slots[1] and nearest(slots.reversed(), now) == slots[1]
}

test "free slots follow each day's own hours" {
  var book = weekend_book("Physics: Optics, 8 January, 14:00-16:00")
  slots = offered(book, alone(book, 1, "2027-01-08"))
  expect slots.count(it => it.day == today) == 16 and slots.size == 21
  expect starts_on("2027-01-09", slots) == "08:00 08:30 09:00 09:30 10:00"

  book.room.sunday = :own(span(18, 21))
  expect starts_on("2027-01-10", offered(book, alone(book, 1, "2027-01-08"))) == "18:00 18:30 19:00"
}

test "a waiting request doesn't hold a date and hours that the room can't take together" {
  // 6/6 is Saturday 13 February or Sunday 6 June.
  var book = weekend_book("Law: 6/6, 11:00-13:00\nArt: 12 February, 14-16\nIT: 4 June, 14-16")
  book.room.sunday = :own(span(10, 15))
  expect starts_on("2027-02-13", offered(book, alone(book, 2, "2027-02-12"))).ends_with("10:00")
  expect starts_on("2027-06-06", offered(book, alone(book, 3, "2027-06-04"))) == "13:00"
}
