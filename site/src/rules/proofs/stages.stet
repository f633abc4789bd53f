// What the three stages come to together: what a request books, and when it has to wait.
part of stages

pub spec fn Stages.hold(self, day: Day, span: Span) -> Bool {
  @hours is :settled(reading, _) and span == reading.meaning and @days.has(day)
}

// There are none if its dates can't be read.
pub spec fn Wanted.asked_days(self, context: Context) -> AskedDays {
  if read_dates(@dates, @repeat, context) returns dates {
    weekdays_asked(dates, @repeat, context.term_end)
  } else {
    []
  }
}

// Its hours and its dates need no more choosing, and its repeat isn't refused.
pub spec fn Wanted.is_settled(self, context: Context) -> Bool {
  opaque

  convert_hours(@hours, @asked_days(context), context) returns _
    and convert_hours(@hours, @asked_days(context), context) is :settled(_, _)
    and read_dates(@dates, @repeat, context) returns :settled(dates, _)
    and expand(@repeat, dates.meaning, context.term_end) returns _
}

// It's settled, and this is one of its days at its hours.
pub spec fn Wanted.books(self, day: Day, span: Span, context: Context) -> Bool {
  opaque

  @is_settled(context)
    and convert_hours(@hours, @asked_days(context), context) is :settled(hours, _)
    and span == hours.meaning
    and read_dates(@dates, @repeat, context) returns :settled(dates, _)
    and expand(@repeat, dates.meaning, context.term_end) returns days
    and days.has(day)
}

// The hours are a meaning of the written ones, and so is the day of the written dates and repeat.
pub spec fn Wanted.can_mean(self, day: Day, span: Span, pasted_on: Day, term_end: Day) -> Bool {
  opaque

  (any counting: Counting { @hours.can_mean(span, counting) }) and any dates: DateReading {
    @dates.can_mean(dates.meaning, dates.system, pasted_on)
      and @has_day(day, dates.meaning, term_end)
  }
}

// With its dates read as `range`, this is one of its days.
pub spec fn Wanted.has_day(self, day: Day, range: DayRange, term_end: Day) -> Bool {
  any days: List<Day> {
    are_its_days(days, @repeat, range, term_end) and days.has(day)
  }
}

pub proof fn only_what_was_written_is_booked(
  wanted: Wanted,
  context: Context,
  day: Day,
  span: Span,
) {
  require wanted.books(day, span, context)
  claim context.opening.has(Slot { day, span })
  claim wanted.can_mean(day, span, context.pasted_on, context.term_end)
}

// The claims on hours go by `can_take`. Once a request has its days, that's true of just the hours
// for which the room is open on every one of them.
pub proof fn hours_fit_if_every_day_takes_them(wanted: Wanted, context: Context, span: Span) {
  require read_dates(wanted.dates, wanted.repeat, context) returns :settled(dates, _)
    and expand(wanted.repeat, dates.meaning, context.term_end) returns _
  claim context.opening.can_take(span, wanted.asked_days(context)) == every day: Day {
    if wanted.asks_on(day, context) { context.opening.has(Slot { day, span }) }
  }
}

// A request is unclear if none of its readings suits all of its days.
pub proof fn what_the_room_cannot_take_is_unclear(wanted: Wanted, context: Context) {
  require every it: HoursReading {
    not (wanted.hours.can_mean(it.meaning, it.system)
      and context.opening.can_take(it.meaning, wanted.asked_days(context)))
  }

  claim not run_stages(wanted, context) returns _

  prove every it in hours_readings(wanted.hours, wanted.asked_days(context), context.opening) {
    not it.fits
  }

  prove convert_hours(wanted.hours, wanted.asked_days(context), context) is :nothing_fits
}

// With both weekend days the same as weekdays, a request's days have no bearing on its hours.
pub proof fn one_set_of_hours_fits_every_day(wanted: Wanted, context: Context, span: Span) {
  require context.opening == Opening { weekdays: context.opening.weekdays }
  require read_dates(wanted.dates, wanted.repeat, context) returns _

  spec is_within = span.is_within(context.opening.weekdays)
  claim context.opening.can_take(span, wanted.asked_days(context)) == is_within
  claim every day: Day { context.opening.has(Slot { day, span }) == is_within }
}

// Its hours or its dates have a reading in each system, and no convention or answer picks one.
pub spec fn Wanted.is_ambiguous(self, context: Context) -> Bool {
  opaque

  (any both: (Span, Span) { @has_two_times(both.0, both.1, context) })
    or any both: (DayRange, DayRange) { @has_two_dates(both.0, both.1, context) }
}

spec fn Wanted.has_two_times(self, local: Span, international: Span, context: Context) -> Bool {
  context.conventions.counting is none
    and context.answers.hours is none
    and @hours.can_mean(local, :local)
    and @hours.can_mean(international, :international)
    and (@has_no_days(context) or any day: Day {
      @asks_on(day, context)
        and context.opening.has(Slot { day, span: local })
        and context.opening.has(Slot { day, span: international })
    })
}

spec fn Wanted.has_no_days(self, context: Context) -> Bool {
  every day: Day { not @asks_on(day, context) }
}

// Its dates are settled, and this is one of its days.
spec fn Wanted.asks_on(self, day: Day, context: Context) -> Bool {
  read_dates(@dates, @repeat, context) returns :settled(dates, _)
    and expand(@repeat, dates.meaning, context.term_end) returns days
    and days.has(day)
}

spec fn Wanted.has_two_dates(
  self,
  ethiopian: DayRange,
  gregorian: DayRange,
  context: Context,
) -> Bool {
  context.conventions.calendar is none
    and context.answers.dates is none
    and @dates.can_mean(ethiopian, :ethiopian, context.pasted_on)
    and @dates.can_mean(gregorian, :gregorian, context.pasted_on)
    and every system: Calendar { @dates.may_be_in(system, context.pasted_on) }
}

// The claims about ambiguous requests would all hold if there were none.
pub proof fn two_to_four_is_ambiguous(wanted: Wanted, context: Context) {
  require wanted.hours
    == WrittenHours { from: WrittenTime { hour: 2 }, to: WrittenTime { hour: 4 } }
  require context.conventions.counting is none and context.answers.hours is none
  require wanted.has_no_days(context) or any day: Day {
    wanted.asks_on(day, context)
      and context.opening.has(Slot { day, span: Span { from: 8 * 60, to: 16 * 60 } })
  }

  claim wanted.is_ambiguous(context)

  spec both = (Span { from: 8 * 60, to: 10 * 60 }, Span { from: 14 * 60, to: 16 * 60 })
  prove wanted.has_two_times(both.0, both.1, context)
}

proof fn its_weekday_is_asked_for(wanted: Wanted, context: Context, day: Day) {
  require wanted.asks_on(day, context)
  claim wanted.asked_days(context).any(days => days.has(weekday(day)))

  if read_dates(wanted.dates, wanted.repeat, context) returns :settled(dates, _) {
    prove weekdays_in(dates.meaning, wanted.repeat, context.term_end).has(weekday(day))
  }
}

pub proof fn an_ambiguous_request_is_not_settled(wanted: Wanted, context: Context) {
  require wanted.is_ambiguous(context)
  claim not wanted.is_settled(context)

  prove every both: (Span, Span) {
    if wanted.has_two_times(both.0, both.1, context) { not wanted.is_settled(context) }
  } by {
    spec asked = wanted.asked_days(context)
    spec local = HoursReading { system: :local, meaning: both.0, fits: true }
    spec international = HoursReading { system: :international, meaning: both.1, fits: true }
    prove every day: Day {
      if wanted.asks_on(day, context)
          and context.opening.has(Slot { day, span: both.0 })
          and context.opening.has(Slot { day, span: both.1 }) {
        not wanted.is_settled(context)
      }
    } by {
      its_weekday_is_asked_for(wanted, context, day)
      hours_stage.the_attendant_must_choose(
        wanted.hours,
        asked,
        context,
        weekday(day),
        (local, international),
      )
    }
  }

  prove every both: (DayRange, DayRange) {
    if wanted.has_two_dates(both.0, both.1, context) { not wanted.is_settled(context) }
  } by {
    date_stage.figures_that_fit_both_calendars_are_asked_about(
      wanted.dates, wanted.repeat, context, both.0, both.1,
    )
  }
}

// The page would pick hours that go against a "pm" or the request's name, a badly guessed year or a
// far date, and the attendant hasn't answered.
pub spec fn Wanted.needs_confirming(self, context: Context) -> Bool {
  opaque

  @has_hours_to_confirm(context) or any it: DateReading { @has_year_to_confirm(it, context) }
}

spec fn Wanted.has_hours_to_confirm(self, context: Context) -> Bool {
  asked = @asked_days(context)
  readings = hours_readings(@hours, asked, context.opening)
  context.answers.hours is none and match context.conventions.counting {
    some(usual) => (usual == :local and is_too_early_for_local(@hours, asked, context.opening))
      or is_outside_its_name(@hours, asked, context, usual)
    none => readings.size > 1
      and readings.filter(it => it.fits) is [only]
      and ((context.named_parts.has(:evening) and only.meaning.from < 16 * 60)
        or is_outside_its_name(@hours, asked, context, only.system))
  }
}

spec fn Wanted.has_year_to_confirm(self, reading: DateReading, context: Context) -> Bool {
  context.answers.dates is none
    and (context.conventions.calendar else reading.system) == reading.system
    and reading.fits
    and @dates.can_mean(reading.meaning, reading.system, context.pasted_on)
    and @dates.may_be_in(reading.system, context.pasted_on)
    and (needs_its_year(@dates, @repeat, reading.meaning, context.pasted_on)
      or not -180 <= reading.meaning.first - context.pasted_on <= 180)
}

pub proof fn a_request_to_confirm_is_not_settled(wanted: Wanted, context: Context) {
  require wanted.needs_confirming(context)
  claim not wanted.is_settled(context)

  prove if wanted.has_hours_to_confirm(context) {
    convert_hours(wanted.hours, wanted.asked_days(context), context) is :ask(_, _)
  }

  prove every it: DateReading {
    if wanted.has_year_to_confirm(it, context) { not wanted.is_settled(context) }
  } by {
    prove wanted.dates.readings(context.pasted_on).has(it)
  }
}
