import ./rules/helpers { day_at, span }

fn book_of(text: Str) -> Book {
  today = day_at("2027-01-08")
  var book = Book(today)
  book.paste(text, today)
  book
}

test "a convention applies to its own department, however that's capitalized" {
  var book = book_of("Physics: Tir 3, 2-4\nPHYSICS: Tir 4, 2-4\nLaw: Tir 5, 2-4\nDear colleague,")
  book.conventions["physics"] = Conventions { counting: :local }
  plan = Plan(book)
  expect plan.entries.values().map(it => it.status()) == [:booked, :booked, :to_choose, :unclear]
  expect plan.timetable.sessions.map(it => it.span) == [span(8, 10), span(8, 10)]
  expect plan.departments(book).map(it => "{it.name} {it.to_choose}") == ["Law 1", "Physics 0"]
}

test "requests in different systems clash, until one session is canceled" {
  var book = book_of("Physics: Tir 3, 2-4 local, weekly x3\nLaw: 18 Jan, 9-11am")
  expect Plan(book).timetable.clashes.map(it => it.later.day) == [day_at("2027-01-18")]

  book.requests[0].canceled_days.push(day_at("2027-01-18"))
  expect Plan(book).timetable.clashes == []
  expect Plan(book).timetable.sessions.map(it => it.request) == [1, 2, 1]
}
