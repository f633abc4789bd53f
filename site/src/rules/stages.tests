import ./calendar { Weekday, gregorian, monday_of }
import ./context { Answers, Conventions }
import ./dates { WrittenDate }
import ./helpers { day_at, day_of_pasting, end_of_term, plain_context, span }
import ./hours { DayPart }

const two_to_four = WrittenHours { from: WrittenTime { hour: 2 }, to: WrittenTime { hour: 4 } }
const tir_3 = WrittenDates { first: WrittenDate { day: 3, month: 5, calendar: :ethiopian } }
const once = Wanted { dates: tir_3, hours: two_to_four }

fn booked_hours(wanted: Wanted, context: Context) -> List<Span> {
  run_stages(wanted, context).sessions(1).map(it => it.span)
}

fn days_of_month(repeat: Repeat, context: Context = plain_context) -> List<Int> {
  run_stages(Wanted { ..once, repeat }, context).days.map(day => Int(gregorian(day).day))
}

test "two to four is booked only once something says which it is" {
  expect booked_hours(once, plain_context) == []
  expect booked_hours(once, Context {
    ..plain_context,
    conventions: Conventions { counting: :local },
  }) == [span(8, 10)]

  expect booked_hours(once, Context { ..plain_context, answers: Answers { hours: span(14, 16) } })
    == [span(14, 16)]
}

test "a session may begin as the room opens, and end as it closes" {
  expect booked_hours(once, Context { ..plain_context, opening: Opening { weekdays: span(8, 16) } })
    == []
  expect booked_hours(once, Context { ..plain_context, opening: Opening { weekdays: span(8, 15) } })
    == [span(8, 10)]
  expect booked_hours(once, Context { ..plain_context, opening: Opening { weekdays: span(9, 16) } })
    == [span(14, 16)]
  expect booked_hours(once, Context {
    ..plain_context,
    opening: Opening { weekdays: span(9, 15) },
  }) fails Problem.closed(_, _)
}

test "2 am is offered as 08:00, but not assumed to be" {
  var wanted = once
  wanted.hours.from.half = :am
  expect run_stages(wanted, plain_context).hours is :ask([only], _) and only.meaning == span(8, 10)
}

test "hours that start before their part of the day need an answer, or for an evening a convention" {
  (from, to, part, early) =
    each((2, 7, DayPart.afternoon, span(8, 13)), (9, 11, DayPart.evening, span(15, 17)))
  hours = WrittenHours {
    from: WrittenTime { hour: from },
    to: WrittenTime { hour: to },
    parts: [part],
  }

  wanted = Wanted { ..once, hours }
  expect run_stages(wanted, plain_context).hours is :ask([only], _) and only.meaning == early
  by_convention: List<Span> = if part == :evening { [early] } else { [] }
  expect booked_hours(wanted, Context {
    ..plain_context,
    conventions: Conventions { counting: :local },
  }) == by_convention

  expect booked_hours(wanted, Context { ..plain_context, answers: Answers { hours: early } })
    == [early]
}

test "a distant date, or figures that only fit the other calendar, have to be confirmed" {
  ethiopian = Context { ..plain_context, conventions: Conventions { calendar: :ethiopian } }
  distant = WrittenDates {
    first: WrittenDate { day: 3, month: 5, year: 2027, calendar: :ethiopian },
  }

  thirty_first = WrittenDates { first: WrittenDate { day: 31, month: 1 } }
  with_year = WrittenDates { first: WrittenDate { day: 31, month: 1, year: 2027 } }
  expect read_dates(distant, none, plain_context) is :ask([_], _)
  expect read_dates(thirty_first, none, plain_context) is :settled(_, _)
  expect read_dates(thirty_first, none, ethiopian) is :ask([_], _)
  expect read_dates(with_year, none, ethiopian) is :settled(_, _)
}

test "only the page's own pick of a date is doubted, and never the attendant's" {
  far = WrittenDates { first: WrittenDate { day: 11, month: 1, year: 2026, calendar: :gregorian } }
  day = day_at("2026-01-11")
  reading = DateReading {
    system: :gregorian,
    meaning: DayRange { first: day, last: day },
    fits: true,
  }

  expect read_dates(far, none, plain_context) == :ask([reading], :far_year(day))
  expect read_dates(far, none, Context {
    ..plain_context,
    answers: Answers { dates: reading.meaning },
  }) == :settled(reading, :answer)
}

test "a repeat ends after its weeks, after its sessions, or with the term" {
  twice_weekly = Repeat { interval: 1, weekdays: [:monday, :thursday], length: :weeks(2) }
  expect days_of_month(twice_weekly) == [11, 14, 18, 21]
  expect days_of_month(Repeat { ..twice_weekly, length: :times(3) }) == [11, 14, 18]
  expect days_of_month(Repeat { ..twice_weekly, interval: 2, length: :times(3) }) == [11, 14, 25]
  expect days_of_month(Repeat { interval: 1, weekdays: [], length: :rest_of_term })
    == [11, 18, 25, 1]
}

test "a repeat can't outlast a year, or run to the end of a term that's over" {
  endless = Repeat { interval: 1, weekdays: [], length: :rest_of_term }
  expect days_of_month(Repeat { ..endless, length: :weeks(52) }).size == 52
  expect days_of_month(Repeat { ..endless, length: :weeks(53) }) fails Problem.too_long
  expect days_of_month(endless, Context {
    ..plain_context,
    term_end: day_at("2027-01-10"),
  }) fails Problem.after_term
}

test "a number of times is only too long if its last session is" {
  (interval, most) = each((1, 53), (2, 27), (30, 2), (60, 1))
  repeat = Repeat { interval, weekdays: [], length: :times(most) }
  expect days_of_month(repeat).size == most
  expect days_of_month(Repeat { ..repeat, length: :times(most + 1) }) fails Problem.too_long
}

test "a repeat may be on the last day of term, but not on the day after" {
  repeat = Repeat { interval: 1, weekdays: [], length: :rest_of_term }
  expect days_of_month(repeat, Context { ..plain_context, term_end: day_at("2027-01-11") }) == [11]
  expect days_of_month(repeat, Context { ..plain_context, term_end: day_at("2027-01-24") })
    == [11, 18]
}

type DayOfWeek = Int where 0 <= it < 7
type FewWeeks = Int where 1 <= it <= 4

test "a repeat that skips weeks has all of a week's days or none, wherever it starts" (
  offset: DayOfWeek,
  one: Weekday,
  others: List<Weekday>,
  interval: FewWeeks,
) {
  start: Day = day_of_pasting + offset
  repeat = Repeat { interval, weekdays: others + [one], length: :weeks(10) }
  range = DayRange { first: start, last: start }
  every_week = expand(Repeat { ..repeat, interval: 1 }, range, end_of_term)
  mondays = List.filled_by(11, at => monday_of(every_week[0]) + 7 * interval * at)
  expect expand(repeat, range, end_of_term) == every_week.filter(it => mondays.has(monday_of(it)))
}
