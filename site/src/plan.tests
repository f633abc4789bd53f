import ./helpers as books { book_of }
import ./language/names
import ./rules/helpers { day_at, day_of_pasting, pick, span }

fn days_booked(book: Book) -> List<Text> {
  Plan(book).timetable.sessions.map(it => names.gregorian_date(it.day))
}

test "a convention applies to its own department, however that's capitalized" {
  var book = book_of("Physics: Tir 3, 2-4\nPHYSICS: Tir 4, 2-4\nLaw: Tir 5, 2-4\nDear colleague,")
  book.conventions["physics"] = Conventions { counting: :local }
  plan = Plan(book)
  expect plan.entries.values().map(it => it.status()) == [:booked, :booked, :to_choose, :unclear]
  expect plan.timetable.sessions.map(it => it.span) == [span(8, 10), span(8, 10)]
  expect plan.departments(book).map(it => "{it.name} {it.to_choose}") == ["Law 1", "Physics 0"]
}

test "requests in different systems clash, until one session is canceled" {
  var book = book_of("Physics: Tir 3, 2-4 local, weekly x3\nLaw: 18 Jan, 9-11am")
  expect Plan(book).timetable.clashes.map(it => it.later.day) == [day_at("2027-01-18")]

  book.requests[0].canceled_days.push(day_at("2027-01-18"))
  expect Plan(book).timetable.clashes == []
  expect Plan(book).timetable.sessions.map(it => it.request) == [1, 2, 1]
}

test "each request has its own conventions, answers, canceled days and day of pasting" {
  var book =
    book_of("Law: A, 3/5, 2-4, weekly x2\nLaw: B, 3/5, 2-4, weekly x2\nArt: 3/5, 2-4\nIT: 3/5, 2-4")
  book.paste("Law: C, 3/5, 2-4", day_at("2027-12-01"))
  book.conventions["law"] = Conventions { calendar: :ethiopian, counting: :local }
  book.conventions["art"] = Conventions { calendar: :gregorian, counting: :international }
  book.change_request(1, it => it.answers.hours = span(14, 16))
  book.change_request(2, it => it.canceled_days.push(day_at("2027-01-11")))
  expect Plan(book).timetable.sessions == [
    Session { request: 1, day: day_at("2027-01-11"), span: span(14, 16) },
    Session { request: 2, day: day_at("2027-01-18"), span: span(8, 10) },
    Session { request: 1, day: day_at("2027-01-18"), span: span(14, 16) },
    Session { request: 3, day: day_at("2027-05-03"), span: span(14, 16) },
    Session { request: 5, day: day_at("2028-01-12"), span: span(8, 10) },
  ]
}

fn with_monday_moved_to_tuesday(text: Str) -> Book {
  var book = book_of(text)
  move = Move {
    asked: Slot { day: day_at("2027-01-11"), span: span(14, 16) },
    to: Slot { day: day_at("2027-01-12"), span: span(8, 10) },
  }

  book.requests[0].moves = book.requests[0].moves.after([move]) else panic("it's the only one")
  book
}

test "a request is booked with a move that applies, and without one that doesn't" {
  (text, opens, days) = each(
    ("IT: 11 January, 14-16", 8, "12 Jan 2027"),
    ("IT: 11 January, 14-16", 9, "11 Jan 2027"),
    ("IT: 11 January, 14-15", 8, "11 Jan 2027"),
    ("IT: 13 January, 14-16", 8, "13 Jan 2027"),
    ("IT: 11 January, 2-4", 8, ""),
    ("IT: every Mon and Tue, 14-16, 2 times", 8, "11 Jan 2027, 12 Jan 2027"),
    ("IT: Mondays, 14-16, 2 times", 8, "12 Jan 2027, 18 Jan 2027"),
  )
  var book = with_monday_moved_to_tuesday(text)
  book.room.weekday_hours = span(opens, 18)
  expect days_booked(book).join(", ") == days
}

test "a moved session is canceled by the day that was asked for" {
  var book = with_monday_moved_to_tuesday("IT: 11 January, 14-16")
  _ = book.cancel(1, [day_at("2027-01-12")])
  expect days_booked(book) == ["12 Jan 2027"]
  _ = book.cancel(1, [day_at("2027-01-11")])
  expect days_booked(book) == []
  expect Plan(book).entries[1].canceled_sessions().map(it => it.day) == [day_at("2027-01-12")]
}

// Some of these words, or their last letters, would be about the schedule if they stood alone.
const name_starts: List<Text> = ["Dept", "2nd. Year", "M.L.T", "C.B.E", "ትም"]
const name_parts: List<Text> = ["of Law", "of Physics", "Sci", "No. 2", "& Tech", "ክፍል"]
const name_gaps: List<Text> = [" ", ". ", ".", " . ", ".. ", "። "]

// Each of the parts that follow the start has a gap before it.
data Name { start: u8, parts: List<(u8, u8)>, ends_in_a_stop: Bool } where parts.size <= 3

fn Name.written(self) -> Text {
  parts = @parts.map(((gap, part)) => pick(name_gaps, gap) + pick(name_parts, part))
  pick(name_starts, @start) + parts.join("") + (if @ends_in_a_stop { "." } else { "" })
}

fn Name.plain(self) -> Text {
  parts = @parts.map(it => " {pick(name_parts, it.1)}")
  (pick(name_starts, @start) + parts.join("")).replace(".", "").lower_ascii()
}

test "a name is read whole, and its convention reaches all of its spellings and no other name" (
  ours: Name,
  others: List<Name>,
) {
  layout = each(
    "NAME: Optics, Tir 3, 2-4",
    "NAME, Optics, Tir 3, 2-4",
    "NAME - Optics - Tir 3 - 2-4",
    "NAME on Tir 3 from 2 to 4 for Optics",
    "Tir 3\t2-4\tNAME\tOptics",
  )
  spellings: List<Text> = [ours.written(), ours.plain()] + others.map(it => it.written())
  var book = book_of("")
  for id, name in spellings {
    text = layout.replace("NAME", name)
    book.requests.push(Request { id, text, pasted_on: day_of_pasting })
  }

  before = Plan(book)
  expect before.entries.values().map(it => it.department) == spellings
  expect before.entries.values().all(it => it.title == "Optics")

  row = before.departments(book).first_where(it => it.name == ours.written()) else panic("no row")
  book.conventions[row.key] = Conventions { counting: :local }
  outcomes = Plan(book).entries.values().map(it => it.status())
  expect outcomes[..2] == [:booked, :booked]
  for at, other in others {
    expect outcomes[at + 2] == if other.plain() == ours.plain() { :booked } else { :to_choose }
  }
}
