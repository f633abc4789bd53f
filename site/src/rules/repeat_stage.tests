import ./calendar { gregorian, monday_of }
import ./context { Context }
import ./helpers { day_at, day_of_pasting, end_of_term, one_session, plain_context }
import ./stages { Wanted, run_stages }

fn days_of_month(repeat: Repeat, context: Context = plain_context) -> List<Int> {
  run_stages(Wanted { ..one_session, repeat }, context).days.map(day => Int(gregorian(day).day))
}

test "a repeat ends after its weeks, after its sessions, or with the term" {
  twice_weekly = Repeat { interval: 1, weekdays: [:monday, :thursday], length: :weeks(2) }
  expect days_of_month(twice_weekly) == [11, 14, 18, 21]
  expect days_of_month(Repeat { ..twice_weekly, length: :times(3) }) == [11, 14, 18]
  expect days_of_month(Repeat { ..twice_weekly, interval: 2, length: :times(3) }) == [11, 14, 25]
  expect days_of_month(Repeat { interval: 1, weekdays: [], length: :rest_of_term })
    == [11, 18, 25, 1]
}

test "a repeat can't outlast a year, or run to the end of a term that's over" {
  endless = Repeat { interval: 1, weekdays: [], length: :rest_of_term }
  expect days_of_month(Repeat { ..endless, length: :weeks(52) }).size == 52
  expect days_of_month(Repeat { ..endless, length: :weeks(53) }) fails Problem.too_long
  expect days_of_month(endless, Context {
    ..plain_context,
    term_end: day_at("2027-01-10"),
  }) fails Problem.after_term
}

test "a number of times is only too long if its last session is" {
  (interval, most) = each((1, 53), (2, 27), (30, 2), (60, 1))
  repeat = Repeat { interval, weekdays: [], length: :times(most) }
  expect days_of_month(repeat).size == most
  expect days_of_month(Repeat { ..repeat, length: :times(most + 1) }) fails Problem.too_long
}

test "a repeat may be on the last day of term, but not on the day after" {
  repeat = Repeat { interval: 1, weekdays: [], length: :rest_of_term }
  expect days_of_month(repeat, Context { ..plain_context, term_end: day_at("2027-01-11") }) == [11]
  expect days_of_month(repeat, Context { ..plain_context, term_end: day_at("2027-01-24") })
    == [11, 18]
}

type DayOfWeek = Int where 0 <= it < 7
type FewWeeks = Int where 1 <= it <= 4

test "a repeat that skips weeks has all of a week's days or none, wherever it starts" (
  offset: DayOfWeek,
  one: Weekday,
  others: List<Weekday>,
  interval: FewWeeks,
) {
  start: Day = day_of_pasting + offset
  repeat = Repeat { interval, weekdays: others + [one], length: :weeks(10) }
  range = DayRange { first: start, last: start }
  every_week = expand(Repeat { ..repeat, interval: 1 }, range, end_of_term)
  mondays = List.filled_by(11, at => monday_of(every_week[0]) + 7 * interval * at)
  expect expand(repeat, range, end_of_term) == every_week.filter(it => mondays.has(monday_of(it)))
}
