// Whether a new end of term would give a request sessions that it doesn't have.
import ./calendar { Day, Weekday, weekday }
import ./context { Context }
import ./date_stage { read_dates }
import ./dates { WrittenDates }
import ./hours { Span }
import ./hours_stage { convert_hours }
import ./repeat_stage { Repeat, expand, longest_repeat_in_days, weekdays_in }
import ./repeats { DayRange, meets_on }
import ./stages { Wanted, run_stages }

// Whether moving the end of term would give more days to a repeat that starts by the present end.
// If its dates aren't settled, any reading that's offered counts.
pub fn gains_days(written: WrittenDates, repeat: Repeat?, context: Context, new_end: Day) -> Bool {
  rule = repeat else return false
  if rule.length != :rest_of_term { return false }
  decision = read_dates(written, repeat, context) catch _ { return false }
  match decision {
    :settled(reading, _) => gains(rule, reading.meaning.first, context.term_end, new_end)
    :ask(options, _) => options.any(it => gains(rule, it.meaning.first, context.term_end, new_end))
    :nothing_fits => false
  }
}

fn gains(repeat: Repeat, start: Day, old_end: Day, new_end: Day) -> Bool {
  spec had_days = start <= old_end and not new_end < start + 366 <= old_end
  claim result
    == (start <= old_end and any day: Day {
      repeat.falls_on(day, start) and day <= new_end and (day > old_end or not had_days)
    })

  if start > old_end { return false }

  // One that's refused as too long has no days, so it gains all that an earlier end leaves it.
  is_cut_to_fit = new_end < start + longest_repeat_in_days <= old_end
  weekdays = repeat.weekdays_from(start)
  for day in (if is_cut_to_fit { start } else { old_end + 1 })..=new_end {
    if meets_on(day, start, weekdays, repeat.interval) { return true }
  }

  false
}

// An earlier end of term can leave out a day whose opening hours kept a repeat from being settled.
pub fn is_let_in(wanted: Wanted, context: Context, new_end: Day) -> Bool {
  if new_end >= context.term_end or wanted.repeat?.length != :rest_of_term { return false }
  span = settled_hours(wanted, Context { ..context, term_end: new_end }) else return false
  settled_hours(wanted, context) != span
}

fn settled_hours(wanted: Wanted, context: Context) -> Span? {
  claim (result is not none) == wanted.is_settled(context)
  claim if result is some(span) {
    convert_hours(wanted.hours, wanted.asked_days(context), context) is :settled(reading, _)
      and reading.meaning == span
  }

  stages = run_stages(wanted, context) catch _ { return none }
  if stages.are_settled() and stages.hours is :settled(reading, _) { reading.meaning } else { none }
}

pub spec fn starts_after(wanted: Wanted, end: Day, context: Context) -> Bool {
  opaque

  read_dates(wanted.dates, wanted.repeat, context) returns :settled(dates, _)
    and dates.meaning.first > end
}

// `gains_days` and `is_let_in` miss no session that a move would add, unless the request starts
// after the old end.
pub proof fn no_gain_is_missed(
  wanted: Wanted,
  context: Context,
  new_end: Day,
  day: Day,
  span: Span,
) {
  require wanted.books(day, span, Context { ..context, term_end: new_end })
  require not gains_days(wanted.dates, wanted.repeat, context, new_end)
  require not is_let_in(wanted, context, new_end)
  claim wanted.books(day, span, context)
    or (new_end > context.term_end and starts_after(wanted, context.term_end, context))

  spec moved = Context { ..context, term_end: new_end }
  prove read_dates(wanted.dates, wanted.repeat, moved)
    == read_dates(wanted.dates, wanted.repeat, context)
  if read_dates(wanted.dates, wanted.repeat, context) returns :settled(dates, _)
      and not (new_end > context.term_end and dates.meaning.first > context.term_end) {
    spec range = dates.meaning
    an_end_that_gains_nothing(wanted.repeat, range, context.term_end, new_end)
    if new_end >= context.term_end or wanted.repeat?.length != :rest_of_term {
      the_same_days_have_the_same_weekdays(wanted.repeat, range, context.term_end, new_end)
    } else {
      prove settled_hours(wanted, moved) == span
    }
  }
}

// The old end has all the days that the new one has, and more only if it cuts the repeat off later.
proof fn an_end_that_gains_nothing(repeat: Repeat?, range: DayRange, old_end: Day, new_end: Day) {
  require expand(repeat, range, new_end) returns _
  require not (new_end > old_end and range.first > old_end)
  require if repeat is some(rule) and rule.length == :rest_of_term {
    not gains(rule, range.first, old_end, new_end)
  }

  claim expand(repeat, range, old_end) returns _
  claim every day in expand(repeat, range, new_end) { expand(repeat, range, old_end).has(day) }
  claim if new_end >= old_end or repeat?.length != :rest_of_term {
    every day in expand(repeat, range, old_end) { expand(repeat, range, new_end).has(day) }
  }
}

proof fn the_same_days_have_the_same_weekdays(
  repeat: Repeat?,
  range: DayRange,
  one: Day,
  other: Day,
) {
  require expand(repeat, range, one) returns _ and expand(repeat, range, other) returns _
  require every day: Day {
    expand(repeat, range, one).has(day) == expand(repeat, range, other).has(day)
  }

  claim weekdays_in(range, repeat, one) == weekdays_in(range, repeat, other)

  prove every it: Weekday {
    expand(repeat, range, one).any(day => weekday(day) == it)
      == expand(repeat, range, other).any(day => weekday(day) == it)
  }
}
