// The three stages that turn a request into sessions: read its dates, convert its hours, and expand
// its repeat.
import json { Json }
import ./calendar { Calendar, Day, Weekday, weekday }
import ./clashes { Session, Slot }
import ./dates { DateReading, WrittenDates, is_plausible }
import ./decision { Decision, Reading, decide, doubted, still_open }
import ./hours { Counting, DayPart, Span, WrittenHours, WrittenTime }
import ./opening { AskedDays, Opening }
import ./problems { Problem }
import ./repeats { DayRange, Interval, Length, is_due, meets_on, weekly }

const longest_repeat_in_days = 366

// With no `weekdays`, it's on the first date's. With no `length`, it runs to the last date.
pub data Repeat { interval: Interval, weekdays: List<Weekday>, length: Length? }

// What a request asks for, as it's written.
pub data Wanted { dates: WrittenDates, hours: WrittenHours, repeat: Repeat? = none }

pub data Conventions { calendar: Calendar? = none, counting: Counting? = none }
pub Conventions is Json

// What the attendant has chosen for one request.
pub data Answers { dates: DayRange? = none, hours: Span? = none }
pub Answers is Json

// Everything besides its schedule that bears on a request. It's an evening class if its title or
// its department's name says so, and `named_parts` has any morning or afternoon that they mention.
// `term_end` is the end that it has kept, if that's earlier.
pub data Context {
  opening: Opening,
  term_end: Day,
  pasted_on: Day,
  conventions: Conventions,
  answers: Answers,
  is_evening_class: Bool = false,
  named_parts: List<DayPart> = [],
}

pub type DateDecision = Decision<Calendar, DayRange>
pub type HoursDecision = Decision<Counting, Span>
pub type HoursReading = Reading<Counting, Span>

// `days` is empty until the dates are settled.
pub data Stages { dates: DateDecision, asked: AskedDays, hours: HoursDecision, days: List<Day> }

// There are none if its dates can't be read.
spec fn Wanted.asked_days(self, context: Context) -> AskedDays {
  if read_dates(@dates, @repeat, context) returns dates {
    weekdays_asked(dates, @repeat, context.term_end)
  } else {
    []
  }
}

// Its hours and its dates need no more choosing, and its repeat isn't refused.
pub spec fn Wanted.is_settled(self, context: Context) -> Bool {
  opaque

  convert_hours(@hours, @asked_days(context), context) returns _
    and convert_hours(@hours, @asked_days(context), context) is :settled(_, _)
    and read_dates(@dates, @repeat, context) returns :settled(dates, _)
    and expand(@repeat, dates.meaning, context.term_end) returns _
}

// It's settled, and this is one of its days at its hours.
pub spec fn Wanted.books(self, day: Day, span: Span, context: Context) -> Bool {
  opaque

  @is_settled(context)
    and convert_hours(@hours, @asked_days(context), context) is :settled(hours, _)
    and span == hours.meaning
    and read_dates(@dates, @repeat, context) returns :settled(dates, _)
    and expand(@repeat, dates.meaning, context.term_end) returns days
    and days.has(day)
}

pub fn Stages.are_settled(self) -> Bool { @dates is :settled(_, _) and @hours is :settled(_, _) }

pub spec fn Stages.hold(self, day: Day, span: Span) -> Bool {
  @hours is :settled(reading, _) and span == reading.meaning and @days.has(day)
}

// Fails with a Problem.
pub fn run_stages(wanted: Wanted, context: Context) -> Stages {
  claim if succeeds {
    result.hours == convert_hours(wanted.hours, wanted.asked_days(context), context)
  }

  claim (succeeds and result.are_settled()) == wanted.is_settled(context)
  claim if succeeds { result.days.all_distinct(day => day) }

  claim every it: Slot {
    (succeeds and result.hold(it.day, it.span)) == wanted.books(it.day, it.span, context)
  }

  dates = read_dates(wanted.dates, wanted.repeat, context)
  asked = weekdays_asked(dates, wanted.repeat, context.term_end)
  hours = convert_hours(wanted.hours, asked, context)
  if hours is :nothing_fits {
    spans = closed_hours(wanted.hours, asked, context.opening)
    if spans.is_empty() { fail Problem.senseless_hours }
    fail Problem.closed(spans, context.opening.days_against(spans, asked))
  }

  :settled(reading, _) = dates else return Stages { dates, asked, hours, days: [] }
  Stages { days: expand(wanted.repeat, reading.meaning, context.term_end), dates, asked, hours }
}

fn weekdays_asked(dates: DateDecision, repeat: Repeat?, term_end: Day) -> AskedDays {
  still_open(dates).map(range => weekdays_in(range, repeat, term_end))
}

// A repeat that's refused has no days, so it goes by the weekdays that it names.
fn weekdays_in(range: DayRange, repeat: Repeat?, term_end: Day) -> List<Weekday> {
  rule = repeat else return [weekday(range.first)]
  days = expand(repeat, range, term_end) catch _ { return rule.weekdays_from(range.first) }
  Weekday.all.filter(it => days.any(day => weekday(day) == it))
}

pub fn Stages.sessions(self, request: Int) -> List<Session> {
  claim every session in result {
    @hours is :settled(reading, _) and session.span == reading.meaning
  }

  claim if @hours is :settled(_, _) { result.map(it => it.day) == @days }
  claim every it: Session {
    result.has(it) == (it.request == request and it.moved_from is none and @hold(it.day, it.span))
  }

  :settled(reading, _) = @hours else return []
  @days.map(day => Session { request, day, span: reading.meaning })
}

// The days and hours of each reading that's still on offer, and that the room can take. One whose
// repeat is refused has none.
pub fn Stages.readings(self, repeat: Repeat?, context: Context) -> List<(List<Day>, Span)> {
  var found = List<(List<Day>, Span)>()
  for range in still_open(@dates) {
    days = expand(repeat, range, context.term_end) catch _ { continue }
    for span in still_open(@hours) {
      if days.all(day => context.opening.has(Slot { day, span })) { found.push((days, span)) }
    }
  }

  found
}

// The hours are a meaning of the written ones, and so is the day of the written dates and repeat.
pub spec fn Wanted.can_mean(self, day: Day, span: Span, pasted_on: Day, term_end: Day) -> Bool {
  opaque

  (any counting: Counting { @hours.can_mean(span, counting) }) and any dates: DateReading {
    @dates.can_mean(dates.meaning, dates.system, pasted_on)
      and @has_day(day, dates.meaning, term_end)
  }
}

// With its dates read as `range`, this is one of its days.
pub spec fn Wanted.has_day(self, day: Day, range: DayRange, term_end: Day) -> Bool {
  any days: List<Day> {
    are_its_days(days, @repeat, range, term_end) and days.has(day)
  }
}

pub proof fn only_what_was_written_is_booked(
  wanted: Wanted,
  context: Context,
  day: Day,
  span: Span,
) {
  require wanted.books(day, span, context)
  claim context.opening.has(Slot { day, span })
  claim wanted.can_mean(day, span, context.pasted_on, context.term_end)
}

// The claims on hours go by `can_take`. Once a request has its days, that's true of just the hours
// for which the room is open on every one of them.
pub proof fn hours_fit_if_every_day_takes_them(wanted: Wanted, context: Context, span: Span) {
  require read_dates(wanted.dates, wanted.repeat, context) returns :settled(dates, _)
    and expand(wanted.repeat, dates.meaning, context.term_end) returns _
  claim context.opening.can_take(span, wanted.asked_days(context)) == every day: Day {
    if wanted.asks_on(day, context) { context.opening.has(Slot { day, span }) }
  }
}

// A request is unclear if none of its readings suits all of its days.
pub proof fn what_the_room_cannot_take_is_unclear(wanted: Wanted, context: Context) {
  require every it: HoursReading {
    not (wanted.hours.can_mean(it.meaning, it.system)
      and context.opening.can_take(it.meaning, wanted.asked_days(context)))
  }

  claim not run_stages(wanted, context) returns _

  prove every it in hours_readings(wanted.hours, wanted.asked_days(context), context.opening) {
    not it.fits
  }

  prove convert_hours(wanted.hours, wanted.asked_days(context), context) is :nothing_fits
}

// With both weekend days the same as weekdays, a request's days have no bearing on its hours.
pub proof fn one_set_of_hours_fits_every_day(wanted: Wanted, context: Context, span: Span) {
  require context.opening == Opening { weekdays: context.opening.weekdays }
  require read_dates(wanted.dates, wanted.repeat, context) returns _

  spec is_within = span.is_within(context.opening.weekdays)
  claim context.opening.can_take(span, wanted.asked_days(context)) == is_within
  claim every day: Day { context.opening.has(Slot { day, span }) == is_within }
}

// When no convention is set and both readings of a time fall within opening hours, the attendant
// must choose. Both are offered.
pub proof fn the_attendant_must_choose(
  wanted: Wanted,
  asked: AskedDays,
  context: Context,
  local: Span,
  international: Span,
) {
  require context.conventions.counting is none and context.answers.hours is none
  require wanted.hours.can_mean(local, :local) and context.opening.can_take(local, asked)
  require wanted.hours.can_mean(international, :international)
    and context.opening.can_take(international, asked)
  claim convert_hours(wanted.hours, asked, context) is :ask(options)
    and options.any(it => it.meaning == local)
    and options.any(it => it.meaning == international)
}

// One day that's open for two readings is enough, whatever the hours of the request's other days.
// The attendant is offered just the readings that fit them all.
pub proof fn no_day_chooses_the_hours_of_another(
  written: WrittenHours,
  asked: AskedDays,
  context: Context,
  day: Weekday,
  both: (HoursReading, HoursReading),
) {
  require context.conventions.counting is none and context.answers.hours is none
  require asked.any(days => days.has(day))
  require both.0.system != both.1.system or both.0.meaning != both.1.meaning
  require every it in [both.0, both.1] {
    written.can_mean(it.meaning, it.system) and context.opening.is_open(day, it.meaning)
  }

  claim convert_hours(written, asked, context) is not :settled(_, _)
  claim if convert_hours(written, asked, context) is :ask(options) {
    every it: HoursReading {
      options.has(HoursReading { ..it, fits: true })
        == (written.can_mean(it.meaning, it.system) and context.opening.can_take(it.meaning, asked))
    }
  }

  spec readings = hours_readings(written, asked, context.opening)
  prove if convert_hours(written, asked, context) is :ask(options) {
    options == readings.filter(it => it.fits)
  }

  prove every it in [both.0, both.1] {
    readings.has(HoursReading { ..it, fits: context.opening.can_take(it.meaning, asked) })
  }

  prove every it in [both.0, both.1] {
    context.opening.can_take(it.meaning, asked)
      or partly_open_hours(written, asked, context.opening).has(it.meaning)
  }
}

// Opening hours alone never move an afternoon request into the morning. Without an answer or a
// convention behind it, it only starts before noon if its words can mean nothing else.
pub proof fn an_afternoon_is_not_moved_into_the_morning(
  written: WrittenHours,
  asked: AskedDays,
  context: Context,
  other: Span,
  counting: Counting,
) {
  require written.parts.has(:afternoon) and not written.parts.has(:morning)
  require context.answers.hours is none and written.can_mean(other, counting)
  claim if convert_hours(written, asked, context) is :settled(reading, _) {
    reading.meaning.from >= 12 * 60
      or context.conventions.counting == reading.system
      or reading.meaning == other
  }
}

// It says "pm" or "afternoon", and neither "am" nor "morning".
spec fn is_said_to_be_after_noon(written: WrittenHours) -> Bool {
  (written.parts.has(:afternoon) or written.from.half == :pm or written.to.half == :pm)
    and not (written.parts.has(:morning) or written.from.half == :am or written.to.half == :am)
}

// Whatever the convention, the local count only starts such a request before noon if the attendant
// says so, or if its words can mean nothing else.
pub proof fn the_local_count_does_not_move_pm_into_the_morning(
  written: WrittenHours,
  asked: AskedDays,
  context: Context,
  other: Span,
  counting: Counting,
) {
  require is_said_to_be_after_noon(written)
  require context.answers.hours is none and written.can_mean(other, counting)
  claim if convert_hours(written, asked, context) is :settled(reading, _)
      and reading.system == :local {
    reading.meaning.from >= 12 * 60 or reading.meaning == other
  }
}

// Without an answer or a convention behind it, an evening class only starts before 16:00 if its
// words can mean nothing else.
pub proof fn an_evening_class_is_not_moved_into_the_day(
  written: WrittenHours,
  asked: AskedDays,
  context: Context,
  other: Span,
  counting: Counting,
) {
  require context.is_evening_class
  require context.answers.hours is none and written.can_mean(other, counting)
  claim if convert_hours(written, asked, context) is :settled(reading, _) {
    reading.meaning.from >= 16 * 60
      or context.conventions.counting == reading.system
      or reading.meaning == other
  }
}

// Evening programs also meet by day, so the name rules out nothing. All it does is to ask.
pub proof fn an_evening_class_may_meet_by_day(
  written: WrittenHours,
  asked: AskedDays,
  context: Context,
) {
  spec named = convert_hours(written, asked, Context { ..context, is_evening_class: true })
  spec unnamed = convert_hours(written, asked, Context { ..context, is_evening_class: false })
  claim if unnamed is :settled(reading, :only_fit) and reading.meaning.from < 16 * 60 {
    named is :ask([only]) and only == reading
  } else {
    named == unnamed
  }
}

// Whatever the convention, hours are only settled wholly outside the morning or the afternoon in a
// request's name if the attendant says so, or if its words can mean nothing else.
pub proof fn a_class_is_not_moved_out_of_its_part_of_the_day(
  written: WrittenHours,
  asked: AskedDays,
  context: Context,
  other: Span,
  counting: Counting,
) {
  require context.answers.hours is none and written.can_mean(other, counting)
  claim if convert_hours(written, asked, context) is :settled(reading, _)
      and reading.meaning != other {
    (if context.named_parts.has(:morning) { reading.meaning.from < 12 * 60 })
      and if context.named_parts.has(:afternoon) {
        reading.meaning.from < 18 * 60 and reading.meaning.to > 12 * 60
      }
  }
}

// A request that names its count is read as if a convention for the other count weren't set.
pub proof fn its_own_words_come_first(
  written: WrittenHours,
  asked: AskedDays,
  context: Context,
  unset: Context,
) {
  require written.counting is not none and context.conventions.counting != written.counting
  require unset.conventions.counting is none and unset.is_evening_class == context.is_evening_class
  require unset.opening == context.opening and unset.answers == context.answers
  require unset.named_parts == context.named_parts
  claim convert_hours(written, asked, context) == convert_hours(written, asked, unset)
}

// The hours have several meanings, and the only local one that fits starts before its "pm".
spec fn is_too_early_for_local(written: WrittenHours, asked: AskedDays, opening: Opening) -> Bool {
  readings = hours_readings(written, asked, opening)
  is_said_to_be_after_noon(written)
    and readings.size > 1
    and readings.filter(it => it.fits).filter(it => it.system == :local) is [only]
    and only.meaning.from < 12 * 60
}

// The attendant is then asked, as if no convention were set.
pub proof fn pm_comes_before_a_local_convention(
  written: WrittenHours,
  asked: AskedDays,
  context: Context,
  unset: Context,
) {
  require is_too_early_for_local(written, asked, context.opening)
  require context.conventions.counting == :local and context.answers.hours is none
  require unset.conventions.counting is none
  require unset.opening == context.opening and unset.answers == context.answers
  claim convert_hours(written, asked, context) == convert_hours(written, asked, unset)
  claim convert_hours(written, asked, context) is :ask(_)
}

// The hours have several meanings, and the only one that fits in this count has no minute in a part
// of the day that the request's name has.
spec fn is_outside_its_name(
  written: WrittenHours,
  asked: AskedDays,
  context: Context,
  usual: Counting,
) -> Bool {
  readings = hours_readings(written, asked, context.opening)
  readings.size > 1
    and readings.filter(it => it.fits).filter(it => it.system == usual) is [only]
    and any part in context.named_parts { not part.touches(only.meaning) }
}

// The name rules out nothing. All it does is to ask, with every reading that fits on offer.
pub proof fn a_part_of_the_day_in_a_name_only_asks(
  written: WrittenHours,
  asked: AskedDays,
  context: Context,
) {
  spec named = convert_hours(written, asked, context)
  spec unnamed = convert_hours(written, asked, Context { ..context, named_parts: [] })
  claim if unnamed is :settled(reading, :convention | :only_fit)
      and any part in context.named_parts { not part.touches(reading.meaning) } {
    named == :ask(hours_readings(written, asked, context.opening).filter(it => it.fits))
  } else {
    named == unnamed
  }
}

// Those are the only exceptions. Otherwise a convention settles the hours wherever it leaves one
// reading that fits, and only words with a single meaning go against it.
pub proof fn a_convention_is_followed(
  written: WrittenHours,
  asked: AskedDays,
  context: Context,
  usual: Counting,
) {
  require context.conventions.counting == usual and context.answers.hours is none
  require written.counting is none or written.counting == usual

  spec readings = hours_readings(written, asked, context.opening)
  spec decision = convert_hours(written, asked, context)
  claim if readings.filter(it => it.fits).count(it => it.system == usual) == 1 {
    decision is :settled(_, _)
      or (usual == :local and is_too_early_for_local(written, asked, context.opening))
      or is_outside_its_name(written, asked, context, usual)
  }

  claim if decision is :settled(reading, _) { reading.system == usual or readings.size == 1 }
}

// When no convention is set and the figures fit both calendars, the attendant must choose, unless a
// recent year shows which is meant. Both are offered.
pub proof fn figures_that_fit_both_calendars_are_asked_about(
  written: WrittenDates,
  repeat: Repeat?,
  context: Context,
  ethiopian: DayRange,
  gregorian: DayRange,
) {
  require context.conventions.calendar is none and context.answers.dates is none
  require every system: Calendar { written.may_be_in(system, context.pasted_on) }
  require written.can_mean(ethiopian, :ethiopian, context.pasted_on)
  require written.can_mean(gregorian, :gregorian, context.pasted_on)
  claim read_dates(written, repeat, context) is :ask(options)
    and options.any(it => it.meaning == ethiopian)
    and options.any(it => it.meaning == gregorian)

  spec as_ethiopian = DateReading { system: :ethiopian, meaning: ethiopian, fits: true }
  spec as_gregorian = DateReading { system: :gregorian, meaning: gregorian, fits: true }
  prove written.readings(context.pasted_on).has(as_ethiopian)
  prove written.readings(context.pasted_on).has(as_gregorian)
}

// Its hours or its dates have a reading in each system, and no convention or answer picks one.
pub spec fn Wanted.is_ambiguous(self, context: Context) -> Bool {
  opaque

  (any both: (Span, Span) { @has_two_times(both.0, both.1, context) })
    or any both: (DayRange, DayRange) { @has_two_dates(both.0, both.1, context) }
}

spec fn Wanted.has_two_times(self, local: Span, international: Span, context: Context) -> Bool {
  context.conventions.counting is none
    and context.answers.hours is none
    and @hours.can_mean(local, :local)
    and @hours.can_mean(international, :international)
    and (@has_no_days(context) or any day: Day {
      @asks_on(day, context)
        and context.opening.has(Slot { day, span: local })
        and context.opening.has(Slot { day, span: international })
    })
}

spec fn Wanted.has_no_days(self, context: Context) -> Bool {
  every day: Day { not @asks_on(day, context) }
}

// Its dates are settled, and this is one of its days.
spec fn Wanted.asks_on(self, day: Day, context: Context) -> Bool {
  read_dates(@dates, @repeat, context) returns :settled(dates, _)
    and expand(@repeat, dates.meaning, context.term_end) returns days
    and days.has(day)
}

spec fn Wanted.has_two_dates(
  self,
  ethiopian: DayRange,
  gregorian: DayRange,
  context: Context,
) -> Bool {
  context.conventions.calendar is none
    and context.answers.dates is none
    and @dates.can_mean(ethiopian, :ethiopian, context.pasted_on)
    and @dates.can_mean(gregorian, :gregorian, context.pasted_on)
    and every system: Calendar { @dates.may_be_in(system, context.pasted_on) }
}

// The claims about ambiguous requests would all hold if there were none.
pub proof fn two_to_four_is_ambiguous(wanted: Wanted, context: Context) {
  require wanted.hours
    == WrittenHours { from: WrittenTime { hour: 2 }, to: WrittenTime { hour: 4 } }
  require context.conventions.counting is none and context.answers.hours is none
  require wanted.has_no_days(context) or any day: Day {
    wanted.asks_on(day, context)
      and context.opening.has(Slot { day, span: Span { from: 8 * 60, to: 16 * 60 } })
  }

  claim wanted.is_ambiguous(context)

  spec both = (Span { from: 8 * 60, to: 10 * 60 }, Span { from: 14 * 60, to: 16 * 60 })
  prove wanted.has_two_times(both.0, both.1, context)
}

proof fn its_weekday_is_asked_for(wanted: Wanted, context: Context, day: Day) {
  require wanted.asks_on(day, context)
  claim wanted.asked_days(context).any(days => days.has(weekday(day)))

  if read_dates(wanted.dates, wanted.repeat, context) returns :settled(dates, _) {
    prove weekdays_in(dates.meaning, wanted.repeat, context.term_end).has(weekday(day))
  }
}

pub proof fn an_ambiguous_request_is_not_settled(wanted: Wanted, context: Context) {
  require wanted.is_ambiguous(context)
  claim not wanted.is_settled(context)

  prove every both: (Span, Span) {
    if wanted.has_two_times(both.0, both.1, context) { not wanted.is_settled(context) }
  } by {
    spec asked = wanted.asked_days(context)
    spec local = HoursReading { system: :local, meaning: both.0, fits: true }
    spec international = HoursReading { system: :international, meaning: both.1, fits: true }
    prove every day: Day {
      if wanted.asks_on(day, context)
          and context.opening.has(Slot { day, span: both.0 })
          and context.opening.has(Slot { day, span: both.1 }) {
        not wanted.is_settled(context)
      }
    } by {
      its_weekday_is_asked_for(wanted, context, day)
      no_day_chooses_the_hours_of_another(
        wanted.hours,
        asked,
        context,
        weekday(day),
        (local, international),
      )
    }
  }

  prove every both: (DayRange, DayRange) {
    if wanted.has_two_dates(both.0, both.1, context) { not wanted.is_settled(context) }
  } by {
    figures_that_fit_both_calendars_are_asked_about(
      wanted.dates, wanted.repeat, context, both.0, both.1,
    )
  }
}

// No year is given, and a single or last date is before the day of pasting, as is every session of
// so many weeks or times, or a single or first date is over 180 days after it.
spec fn needs_its_year(
  written: WrittenDates,
  repeat: Repeat?,
  range: DayRange,
  pasted_on: Day,
) -> Bool {
  gives_no_year = written.first?.year is none
    and written.restated?.year is none
    and written.last?.year is none
    and written.last_restated?.year is none
  gives_no_year
    and ((repeat is none and written.last is none and range.first < pasted_on)
      or (written.last is not none and range.last < pasted_on)
      or (repeat?.length is some(:weeks(_) | :times(_))
        and expand(repeat, range, range.first) returns days
        and every day in days { day < pasted_on })
      or range.first - pasted_on > 180)
}

// The page would pick hours that go against a "pm" or the request's name, a badly guessed year or a
// far date, and the attendant hasn't answered.
pub spec fn Wanted.needs_confirming(self, context: Context) -> Bool {
  opaque

  @has_hours_to_confirm(context) or any it: DateReading { @has_year_to_confirm(it, context) }
}

spec fn Wanted.has_hours_to_confirm(self, context: Context) -> Bool {
  asked = @asked_days(context)
  readings = hours_readings(@hours, asked, context.opening)
  context.answers.hours is none and match context.conventions.counting {
    some(usual) => (usual == :local and is_too_early_for_local(@hours, asked, context.opening))
      or is_outside_its_name(@hours, asked, context, usual)
    none => readings.size > 1
      and readings.filter(it => it.fits) is [only]
      and ((context.is_evening_class and only.meaning.from < 16 * 60)
        or is_outside_its_name(@hours, asked, context, only.system))
  }
}

spec fn Wanted.has_year_to_confirm(self, reading: DateReading, context: Context) -> Bool {
  context.answers.dates is none
    and (context.conventions.calendar else reading.system) == reading.system
    and reading.fits
    and @dates.can_mean(reading.meaning, reading.system, context.pasted_on)
    and @dates.may_be_in(reading.system, context.pasted_on)
    and (needs_its_year(@dates, @repeat, reading.meaning, context.pasted_on)
      or not -180 <= reading.meaning.first - context.pasted_on <= 180)
}

pub proof fn a_request_to_confirm_is_not_settled(wanted: Wanted, context: Context) {
  require wanted.needs_confirming(context)
  claim not wanted.is_settled(context)

  prove if wanted.has_hours_to_confirm(context) {
    convert_hours(wanted.hours, wanted.asked_days(context), context) is :ask(_)
  }

  prove every it: DateReading {
    if wanted.has_year_to_confirm(it, context) { not wanted.is_settled(context) }
  } by {
    prove wanted.dates.readings(context.pasted_on).has(it)
  }
}

// A page that asked about every date would keep the rules above. This one settles a date that the
// attendant has chosen, and a nearby one that's in the department's calendar or has one meaning.
pub proof fn a_clear_date_is_settled(
  written: WrittenDates,
  repeat: Repeat?,
  context: Context,
  range: DayRange,
  system: Calendar,
) {
  require written.can_mean(range, system, context.pasted_on)
  require written.may_be_in(system, context.pasted_on)

  spec is_settled =
    read_dates(written, repeat, context) is :settled(reading, _) and reading.meaning == range
  spec is_near = -180 <= range.first - context.pasted_on <= 180
    and not needs_its_year(written, repeat, range, context.pasted_on)
  spec is_alone = every other: DateReading {
    other.system == system or not written.can_mean(other.meaning, other.system, context.pasted_on)
  }

  spec usual = context.conventions.calendar
  claim if context.answers.dates == range { is_settled }
  claim if context.answers.dates is none and is_near and usual == system { is_settled }
  claim if context.answers.dates is none and is_near and usual is none and is_alone { is_settled }

  prove written.readings(context.pasted_on).has(DateReading { system, meaning: range, fits: true })
}

fn read_dates(written: WrittenDates, repeat: Repeat?, context: Context) -> DateDecision {
  claim if succeeds and result is :settled(reading, _) {
    written.can_mean(reading.meaning, reading.system, context.pasted_on)
  }

  // An answer is never overruled, and a first date over 180 days from the day of pasting needs one.
  claim if succeeds and result is :settled(reading, _) {
    match context.answers.dates {
      some(chosen) => reading.meaning == chosen
      none => -180 <= reading.meaning.first - context.pasted_on <= 180
    }
  }

  // So does a year that was guessed badly, whatever the convention.
  claim if succeeds and result is :settled(reading, _) and context.answers.dates is none {
    not needs_its_year(written, repeat, reading.meaning, context.pasted_on)
  }

  // Only the request's own calendar or year can go against its department's convention.
  claim if succeeds
      and result is :settled(reading, _)
      and context.conventions.calendar is some(usual) {
    reading.system == usual
      or context.answers.dates is not none
      or (written.first?.calendar else written.last?.calendar) == reading.system
      or not written.may_be_in(usual, context.pasted_on)
  }

  claim never panics

  readings = written.readings(context.pasted_on) catch fault { fail Problem.date(fault) }
  decision = decide(readings, context.conventions.calendar, context.answers.dates)
  :settled(reading, _) = decision else return decision

  if is_in_the_other_calendar(reading, written, context)
      or not is_plausible(reading.meaning.first, context.pasted_on)
      or is_year_in_doubt(written, repeat, reading.meaning, context.pasted_on) {
    doubted(decision)
  } else {
    decision
  }
}

// So many weeks or times that were over before they were pasted are probably in another year too.
pub fn is_year_in_doubt(
  written: WrittenDates,
  repeat: Repeat?,
  range: DayRange,
  pasted_on: Day,
) -> Bool {
  if written.has_doubtful_year(range, repeat is not none, pasted_on) { return true }
  if written.gives_a_year() or range.first >= pasted_on { return false }
  if repeat?.length is not some(:weeks(_) | :times(_)) { return false }

  // The end of term has no bearing on these.
  days = expand(repeat, range, range.first) catch _ { return false }
  days.all(day => day < pasted_on)
}

// Figures that make sense only in the calendar that this department doesn't use may be a slip.
pub fn is_in_the_other_calendar(
  reading: DateReading,
  written: WrittenDates,
  context: Context,
) -> Bool {
  context.conventions.calendar is some(usual)
    and usual != reading.system
    and written.likely_calendars(context.pasted_on).has(usual)
}

fn hours_readings(written: WrittenHours, asked: AskedDays, opening: Opening) -> List<HoursReading> {
  claim every it: HoursReading {
    result.has(it)
      == (written.can_mean(it.meaning, it.system)
        and it.fits == opening.can_take(it.meaning, asked))
  }

  readings_in(:local, written, asked, opening)
    + readings_in(:international, written, asked, opening)
}

fn readings_in(
  system: Counting,
  written: WrittenHours,
  asked: AskedDays,
  opening: Opening,
) -> List<HoursReading> {
  written.meanings(system)
    .map(span => HoursReading { system, meaning: span, fits: opening.can_take(span, asked) })
}

fn convert_hours(written: WrittenHours, asked: AskedDays, context: Context) -> HoursDecision {
  claim if result is :settled(reading, _) {
    context.opening.can_take(reading.meaning, asked)
      and written.can_mean(reading.meaning, reading.system)
  }

  // An answer is never overruled, and it settles the hours for as long as it fits.
  claim if context.answers.hours is some(chosen) {
    match result {
      :settled(reading, _) => reading.meaning == chosen
      else => not context.opening.can_take(chosen, asked)
        or every counting: Counting { not written.can_mean(chosen, counting) }
    }
  }

  // What opening hours pick doesn't start before the earliest part of the day that's named.
  claim if result is :settled(reading, :only_fit) and not written.parts.has(:morning) {
    if written.parts.has(:afternoon) {
      reading.meaning.from >= 12 * 60
    } else if written.parts.has(:evening) and not written.parts.has(:daytime) {
      reading.meaning.from >= 16 * 60
    }
  }

  claim never panics

  usual = context.conventions.counting
  convention = if written.counting is none or written.counting == usual { usual } else { none }
  readings = hours_readings(written, asked, context.opening)
  var decision = decide(readings, convention, context.answers.hours)

  // Someone in a department with local hours who writes "4-6 pm" may well mean 16:00.
  if decision is :settled(reading, :convention)
      and reading.system == :local
      and reading.meaning.from < 12 * 60
      and written.says(:pm)
      and not written.says(:am) {
    decision = decide(readings, none, context.answers.hours)
  }

  if decision is :settled(reading, :only_fit)
      and (is_unlikely(reading, written)
        or context.is_early_for_its_name(reading.meaning)
        or not partly_open_hours(written, asked, context.opening).is_empty()) {
    return doubted(decision)
  }

  if decision is :settled(reading, :convention | :only_fit)
      and context.part_missed_by(reading.meaning) is not none {
    return :ask(readings.filter(it => it.fits))
  }

  decision
}

// Some people write "7 pm" for 13:00, or "8 in the evening" for 14:00, but more mean six hours
// later and don't know that the room is closed.
fn is_unlikely(reading: HoursReading, written: WrittenHours) -> Bool {
  says_am_or_pm = written.from.half is not none or written.to.half is not none
  (says_am_or_pm and reading.system == :local) or written.is_too_early(reading.meaning)
}

pub fn Context.is_early_for_its_name(self, span: Span) -> Bool {
  @is_evening_class and span.from < 16 * 60
}

// A part of the day in the request's name that has no minute of these hours.
pub fn Context.part_missed_by(self, span: Span) -> DayPart? {
  @named_parts.first_where(part => not part.touches(span))
}

// The closed hours that may be meant instead. There are none unless the words or the name make
// `offered` unlikely.
pub fn likelier_hours(
  offered: HoursReading,
  written: WrittenHours,
  asked: AskedDays,
  context: Context,
) -> List<Span> {
  closed = closed_hours(written, asked, context.opening)
  if is_unlikely(offered, written) { return closed }
  if not context.is_early_for_its_name(offered.meaning) { return [] }
  closed.filter(span => DayPart.evening.touches(span))
}

fn closed_hours(written: WrittenHours, asked: AskedDays, opening: Opening) -> List<Span> {
  closed = hours_readings(written, asked, opening).filter(it => not it.fits)
  closed.map(it => it.meaning).sorted_by(it => it.from)
}

// The readings that one of the request's days is open for, and that another rules out.
pub fn partly_open_hours(written: WrittenHours, asked: AskedDays, opening: Opening) -> List<Span> {
  closed_hours(written, asked, opening).filter(span => opening.is_open_on_any(span, asked))
}

spec fn Repeat.falls_on(self, day: Day, start: Day) -> Bool {
  if @weekdays.is_empty() {
    start <= day and (day - start) % 7 == 0 and (day - start) / 7 % @interval == 0
  } else {
    is_due(day, start, @weekdays, @interval)
  }
}

fn Repeat.weekdays_from(self, start: Day) -> List<Weekday> {
  if @weekdays.is_empty() { [weekday(start)] } else { @weekdays }
}

// These are all the days of a repeat, in order, from its start to its end and no further.
spec fn are_its_days(days: [Day], repeat: Repeat?, range: DayRange, term_end: Day) -> Bool {
  rule = repeat else return days == [range.first]
  latest = days.last() else return false
  end: Int = match rule.length {
    none => range.last
    some(:weeks(count)) => range.first + 7 * count - 1
    some(:times(_)) => latest
    some(:rest_of_term) => term_end
  }

  end < range.first + 366
    and (if rule.length is some(:times(count)) { days.size == count })
    and (every j in 0..days.size {
      every i in 0..j { days[i] < days[j] }
    })
    and every day: Day {
      days.has(day) == (rule.falls_on(day, range.first) and day <= end)
    }
}

fn expand(repeat: Repeat?, range: DayRange, term_end: Day) -> List<Day> {
  claim if succeeds { are_its_days(result, repeat, range, term_end) }

  // A repeat is only refused if it has no days or lasts over 366, or in the calendar's last year.
  claim if fails and Day.of(range.first + 365) is not none {
    every days: List<Day> { not are_its_days(days, repeat, range, term_end) }
  }

  rule = repeat else return [range.first]
  weekdays = rule.weekdays_from(range.first)
  length_in_days = match rule.length {
    none => range.last - range.first + 1
    some(:weeks(count)) => 7 * count
    some(:times(_)) => longest_repeat_in_days
    some(:rest_of_term) if term_end < range.first => fail Problem.after_term
    some(:rest_of_term) => term_end - range.first + 1
  }

  if length_in_days > longest_repeat_in_days { fail Problem.too_long }
  last = Day.of(range.first + length_in_days - 1) else fail Problem.too_long
  var days = weekly(DayRange { first: range.first, last }, weekdays, rule.interval)
  if rule.length is some(:times(count)) {
    prove every others: List<Day> {
      if are_its_days(others, repeat, range, term_end) { others.size <= days.size }
    } by {
      pigeonhole(others, day => day, days)
    }

    if days.size < count { fail Problem.too_long }
    days.truncate(count)
  }

  if days.is_empty() { fail Problem.no_days }
  days
}

// Whether moving the end of term would give more days to a repeat that starts by the present end.
// If its dates aren't settled, any reading that's offered counts.
pub fn gains_days(written: WrittenDates, repeat: Repeat?, context: Context, new_end: Day) -> Bool {
  rule = repeat else return false
  if rule.length != :rest_of_term { return false }
  decision = read_dates(written, repeat, context) catch _ { return false }
  match decision {
    :settled(reading, _) => rule.gains(reading.meaning.first, context.term_end, new_end)
    :ask(options) => options.any(it => rule.gains(it.meaning.first, context.term_end, new_end))
    :nothing_fits => false
  }
}

fn Repeat.gains(self, start: Day, old_end: Day, new_end: Day) -> Bool {
  spec had_days = start <= old_end and not new_end < start + 366 <= old_end
  claim result
    == (start <= old_end and any day: Day {
      @falls_on(day, start) and day <= new_end and (day > old_end or not had_days)
    })

  if start > old_end { return false }

  // One that's refused as too long has no days, so it gains all that an earlier end leaves it.
  is_cut_to_fit = new_end < start + longest_repeat_in_days <= old_end
  weekdays = @weekdays_from(start)
  for day in (if is_cut_to_fit { start } else { old_end + 1 })..=new_end {
    if meets_on(day, start, weekdays, @interval) { return true }
  }

  false
}

// An earlier end of term can leave out a day whose opening hours kept a repeat from being settled.
pub fn is_let_in(wanted: Wanted, context: Context, new_end: Day) -> Bool {
  if new_end >= context.term_end or wanted.repeat?.length != :rest_of_term { return false }
  span = settled_hours(wanted, Context { ..context, term_end: new_end }) else return false
  settled_hours(wanted, context) != span
}

fn settled_hours(wanted: Wanted, context: Context) -> Span? {
  claim (result is not none) == wanted.is_settled(context)
  claim if result is some(span) {
    convert_hours(wanted.hours, wanted.asked_days(context), context) is :settled(reading, _)
      and reading.meaning == span
  }

  stages = run_stages(wanted, context) catch _ { return none }
  if stages.are_settled() and stages.hours is :settled(reading, _) { reading.meaning } else { none }
}

pub spec fn Wanted.starts_after(self, end: Day, context: Context) -> Bool {
  opaque

  read_dates(@dates, @repeat, context) returns :settled(dates, _) and dates.meaning.first > end
}

// `gains_days` and `is_let_in` miss no session that a move would add, unless the request starts
// after the old end.
pub proof fn no_gain_is_missed(
  wanted: Wanted,
  context: Context,
  new_end: Day,
  day: Day,
  span: Span,
) {
  require wanted.books(day, span, Context { ..context, term_end: new_end })
  require not gains_days(wanted.dates, wanted.repeat, context, new_end)
  require not is_let_in(wanted, context, new_end)
  claim wanted.books(day, span, context)
    or (new_end > context.term_end and wanted.starts_after(context.term_end, context))

  spec moved = Context { ..context, term_end: new_end }
  prove read_dates(wanted.dates, wanted.repeat, moved)
    == read_dates(wanted.dates, wanted.repeat, context)
  if read_dates(wanted.dates, wanted.repeat, context) returns :settled(dates, _)
      and not (new_end > context.term_end and dates.meaning.first > context.term_end) {
    spec range = dates.meaning
    an_end_that_gains_nothing(wanted.repeat, range, context.term_end, new_end)
    if new_end >= context.term_end or wanted.repeat?.length != :rest_of_term {
      the_same_days_have_the_same_weekdays(wanted.repeat, range, context.term_end, new_end)
    } else {
      prove settled_hours(wanted, moved) == span
    }
  }
}

// The old end has all the days that the new one has, and more only if it cuts the repeat off later.
proof fn an_end_that_gains_nothing(repeat: Repeat?, range: DayRange, old_end: Day, new_end: Day) {
  require expand(repeat, range, new_end) returns _
  require not (new_end > old_end and range.first > old_end)
  require if repeat is some(rule) and rule.length == :rest_of_term {
    not rule.gains(range.first, old_end, new_end)
  }

  claim expand(repeat, range, old_end) returns _
  claim every day in expand(repeat, range, new_end) { expand(repeat, range, old_end).has(day) }
  claim if new_end >= old_end or repeat?.length != :rest_of_term {
    every day in expand(repeat, range, old_end) { expand(repeat, range, new_end).has(day) }
  }
}

proof fn the_same_days_have_the_same_weekdays(
  repeat: Repeat?,
  range: DayRange,
  one: Day,
  other: Day,
) {
  require expand(repeat, range, one) returns _ and expand(repeat, range, other) returns _
  require every day: Day {
    expand(repeat, range, one).has(day) == expand(repeat, range, other).has(day)
  }

  claim weekdays_in(range, repeat, one) == weekdays_in(range, repeat, other)

  prove every it: Weekday {
    expand(repeat, range, one).any(day => weekday(day) == it)
      == expand(repeat, range, other).any(day => weekday(day) == it)
  }
}
