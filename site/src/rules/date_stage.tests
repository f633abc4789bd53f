import ../helpers as books { book_of }
import ../language/names
import ../plan { Plan, Status }
import ./context { Answers, Conventions }
import ./dates { WrittenDate }
import ./helpers { day_at, day_of_pasting, plain_context }

test "a distant date, or figures that only fit the other calendar, have to be confirmed" {
  ethiopian = Context { ..plain_context, conventions: Conventions { calendar: :ethiopian } }
  distant = WrittenDates {
    first: WrittenDate { day: 3, month: 5, year: 2027, calendar: :ethiopian },
  }

  thirty_first = WrittenDates { first: WrittenDate { day: 31, month: 1 } }
  with_year = WrittenDates { first: WrittenDate { day: 31, month: 1, year: 2027 } }
  expect read_dates(distant, none, plain_context) is :ask([_], _)
  expect read_dates(thirty_first, none, plain_context) is :settled(_, _)
  expect read_dates(thirty_first, none, ethiopian) is :ask([_], _)
  expect read_dates(with_year, none, ethiopian) is :settled(_, _)
}

test "only the page's own pick of a date is doubted, and never the attendant's" {
  far = WrittenDates { first: WrittenDate { day: 11, month: 1, year: 2026, calendar: :gregorian } }
  day = day_at("2026-01-11")
  reading = DateReading {
    system: :gregorian,
    meaning: DayRange { first: day, last: day },
    fits: true,
  }

  expect read_dates(far, none, plain_context) == :ask([reading], :far_year(day))
  expect read_dates(far, none, Context {
    ..plain_context,
    answers: Answers { dates: reading.meaning },
  }) == :settled(reading, :answer)
}

// These are all the days that a date with no year can be taken for.
type DaysFromPasting = Int where -90 <= it <= 274

test "a far first date waits, and so does one that has passed if its year is guessed, whatever the convention" (
  drawn: DaysFromPasting,
  convention: Calendar?,
) {
  offset = each(drawn, -15, -14, -1, 0, 180, 181)
  day: Day = day_of_pasting + offset
  (bare, with_year) = each(
    (names.ethiopian_day(day).english, names.ethiopian_date(day).english),
    (names.gregorian_day(day), names.gregorian_date(day)),
    (
      names.ethiopian_day(day).english,
      "{names.ethiopian_day(day).english} ({names.gregorian_date(day)})",
    ),
  )
  first: Day = day_of_pasting + max(offset - 100, -90)
  (wording, waits) = each(
    ("DATE", offset < 0 or offset > 180),
    ("weekly from DATE, 3 times", offset + 14 < 0 or offset > 180),
    ("weekly from DATE, for 3 weeks", offset + 14 < 0 or offset > 180),
    ("weekly from {names.gregorian_day(first)} until DATE", offset < 0),
  )
  var book =
    book_of([bare, with_year].map(it => "Law: {wording.replace("DATE", it)}, 14-16").join("\n"))
  book.conventions["law"] = Conventions { calendar: convention }
  plan = Plan(book)
  is_far = offset > 180 and not wording.contains("until")
  expect plan.entries.values().map(it => it.status())
    == [if waits { :to_choose } else { :booked }, if is_far { :to_choose } else { :booked }]
  expect plan.timetable.sessions.any(it => it.request == 1) == not waits
}

test "a repeat's guessed year is doubted only if its last session has passed, on whichever weekday" {
  (wording, status) = each(
    ("every Mon and Thu from 21 December, for 3 weeks", Status.to_choose),
    ("every Mon and Fri from 21 December, for 3 weeks", Status.booked),
    ("every Mon and Fri from 21 December, 5 times", Status.to_choose),
    ("every other Monday from 14 December, 3 times", Status.booked),
    ("Mondays from 12 October", Status.booked),
  )
  expect Plan(book_of("Law: {wording}, 14-16")).entries.values().map(it => it.status()) == [status]
}
