// When a date waits for the attendant, and when it doesn't.
part of date_stage

// When no convention is set and the figures fit both calendars, the attendant must choose, unless a
// recent year shows which is meant. Both are offered.
pub proof fn figures_that_fit_both_calendars_are_asked_about(
  written: WrittenDates,
  repeat: Repeat?,
  context: Context,
  ethiopian: DayRange,
  gregorian: DayRange,
) {
  require context.conventions.calendar is none and context.answers.dates is none
  require every system: Calendar { written.may_be_in(system, context.pasted_on) }
  require written.can_mean(ethiopian, :ethiopian, context.pasted_on)
  require written.can_mean(gregorian, :gregorian, context.pasted_on)
  claim read_dates(written, repeat, context) is :ask(options, _)
    and options.any(it => it.meaning == ethiopian)
    and options.any(it => it.meaning == gregorian)

  spec as_ethiopian = DateReading { system: :ethiopian, meaning: ethiopian, fits: true }
  spec as_gregorian = DateReading { system: :gregorian, meaning: gregorian, fits: true }
  prove written.readings(context.pasted_on).has(as_ethiopian)
  prove written.readings(context.pasted_on).has(as_gregorian)
}

// No year is given, and a single or last date is before the day of pasting, as is every session of
// so many weeks or times, or a single or first date is over 180 days after it.
pub spec fn needs_its_year(
  written: WrittenDates,
  repeat: Repeat?,
  range: DayRange,
  pasted_on: Day,
) -> Bool {
  gives_no_year = written.first?.year is none
    and written.restated?.year is none
    and written.last?.year is none
    and written.last_restated?.year is none
  gives_no_year
    and ((repeat is none and written.last is none and range.first < pasted_on)
      or (written.last is not none and range.last < pasted_on)
      or (repeat?.length is some(:weeks(_) | :times(_))
        and expand(repeat, range, range.first) returns days
        and every day in days { day < pasted_on })
      or range.first - pasted_on > 180)
}

// A page that asked about every date would keep the rules above. This one settles a date that the
// attendant has chosen, and a nearby one that's in the department's calendar or has one meaning.
pub proof fn a_clear_date_is_settled(
  written: WrittenDates,
  repeat: Repeat?,
  context: Context,
  range: DayRange,
  system: Calendar,
) {
  require written.can_mean(range, system, context.pasted_on)
  require written.may_be_in(system, context.pasted_on)

  spec is_settled =
    read_dates(written, repeat, context) is :settled(reading, _) and reading.meaning == range
  spec is_near = -180 <= range.first - context.pasted_on <= 180
    and not needs_its_year(written, repeat, range, context.pasted_on)
  spec is_alone = every other: DateReading {
    other.system == system or not written.can_mean(other.meaning, other.system, context.pasted_on)
  }

  spec usual = context.conventions.calendar
  claim if context.answers.dates == range { is_settled }
  claim if context.answers.dates is none and is_near and usual == system { is_settled }
  claim if context.answers.dates is none and is_near and usual is none and is_alone { is_settled }

  prove written.readings(context.pasted_on).has(DateReading { system, meaning: range, fits: true })
}
