// When hours wait for the attendant, and when they don't.
part of hours_stage

// When no convention is set and both readings of a time fall within opening hours, the attendant
// must choose. One day that's open for both is enough, whatever the hours of the request's other
// days. The attendant is offered just the readings that fit them all.
pub proof fn the_attendant_must_choose(
  written: WrittenHours,
  asked: AskedDays,
  context: Context,
  day: Weekday,
  both: (HoursReading, HoursReading),
) {
  spec both_fit = every it in [both.0, both.1] { context.opening.can_take(it.meaning, asked) }
  spec day_takes_both = asked.any(days => days.has(day))
    and every it in [both.0, both.1] { context.opening.is_open(day, it.meaning) }

  require context.conventions.counting is none and context.answers.hours is none
  require both.0.system != both.1.system or both.0.meaning != both.1.meaning
  require every it in [both.0, both.1] { written.can_mean(it.meaning, it.system) }
  require day_takes_both or both_fit

  claim convert_hours(written, asked, context) is not :settled(_, _)
  claim if convert_hours(written, asked, context) is :ask(options, _) {
    every it: HoursReading {
      options.has(HoursReading { ..it, fits: true })
        == (written.can_mean(it.meaning, it.system) and context.opening.can_take(it.meaning, asked))
    }
  }

  claim if both_fit {
    convert_hours(written, asked, context) is :ask(options, _)
      and options.any(it => it.meaning == both.0.meaning)
      and options.any(it => it.meaning == both.1.meaning)
  }

  if convert_hours(written, asked, context) returns decision {
    spec readings = hours_readings(written, asked, context.opening)
    prove if decision is :ask(options, _) { options == readings.filter(it => it.fits) }
    prove every it in [both.0, both.1] {
      readings.has(HoursReading { ..it, fits: context.opening.can_take(it.meaning, asked) })
    }

    prove every it in [both.0, both.1] {
      context.opening.can_take(it.meaning, asked)
        or partly_open_hours(readings, asked, context.opening).has(it.meaning)
    }
  }
}

// Opening hours alone never move an afternoon request into the morning. Without an answer or a
// convention behind it, it only starts before noon if its words can mean nothing else.
pub proof fn an_afternoon_is_not_moved_into_the_morning(
  written: WrittenHours,
  asked: AskedDays,
  context: Context,
  other: Span,
  counting: Counting,
) {
  require written.parts.has(:afternoon) and not written.parts.has(:morning)
  require context.answers.hours is none and written.can_mean(other, counting)
  claim if convert_hours(written, asked, context) is :settled(reading, _) {
    reading.meaning.from >= 12 * 60
      or context.conventions.counting == reading.system
      or reading.meaning == other
  }
}

// It says "pm" or "afternoon", and neither "am" nor "morning".
spec fn is_said_to_be_after_noon(written: WrittenHours) -> Bool {
  (written.parts.has(:afternoon) or written.from.half == :pm or written.to.half == :pm)
    and not (written.parts.has(:morning) or written.from.half == :am or written.to.half == :am)
}

// Whatever the convention, the local count only starts such a request before noon if the attendant
// says so, or if its words can mean nothing else.
pub proof fn the_local_count_does_not_move_pm_into_the_morning(
  written: WrittenHours,
  asked: AskedDays,
  context: Context,
  other: Span,
  counting: Counting,
) {
  require is_said_to_be_after_noon(written)
  require context.answers.hours is none and written.can_mean(other, counting)
  claim if convert_hours(written, asked, context) is :settled(reading, _)
      and reading.system == :local {
    reading.meaning.from >= 12 * 60 or reading.meaning == other
  }
}

// Without an answer or a convention behind it, an evening class only starts before 16:00 if its
// words can mean nothing else.
pub proof fn an_evening_class_is_not_moved_into_the_day(
  written: WrittenHours,
  asked: AskedDays,
  context: Context,
  other: Span,
  counting: Counting,
) {
  require context.named_parts.has(:evening)
  require context.answers.hours is none and written.can_mean(other, counting)
  claim if convert_hours(written, asked, context) is :settled(reading, _) {
    reading.meaning.from >= 16 * 60
      or context.conventions.counting == reading.system
      or reading.meaning == other
  }
}

// They settle the same reading in the same way, or offer the same ones, whatever their doubts.
spec fn decide_alike(one: HoursDecision, other: HoursDecision) -> Bool {
  if one is :ask(options, _) { other is :ask(same, _) and same == options } else { one == other }
}

// The contexts differ only in the parts of the day in the request's name.
spec fn is_renamed(context: Context, renamed: Context) -> Bool {
  renamed == Context { ..context, named_parts: renamed.named_parts }
}

// Evening programs also meet by day, so the name rules out nothing. All it does is to ask.
pub proof fn an_evening_class_may_meet_by_day(
  written: WrittenHours,
  asked: AskedDays,
  context: Context,
  without: Context,
) {
  require context.named_parts.has(:evening) and is_renamed(context, without)
  require every part: DayPart {
    without.named_parts.has(part) == (part != :evening and context.named_parts.has(part))
  }

  spec named = convert_hours(written, asked, context)
  spec unnamed = convert_hours(written, asked, without)
  claim if unnamed is :settled(reading, :only_fit) and reading.meaning.from < 16 * 60 {
    named is :ask([only], _) and only == reading
  } else {
    decide_alike(named, unnamed)
  }
}

// Whatever the convention, hours are only settled wholly outside the morning or the afternoon in a
// request's name if the attendant says so, or if its words can mean nothing else.
pub proof fn a_class_is_not_moved_out_of_its_part_of_the_day(
  written: WrittenHours,
  asked: AskedDays,
  context: Context,
  other: Span,
  counting: Counting,
) {
  require context.answers.hours is none and written.can_mean(other, counting)
  claim if convert_hours(written, asked, context) is :settled(reading, _)
      and reading.meaning != other {
    (if context.named_parts.has(:morning) { reading.meaning.from < 12 * 60 })
      and if context.named_parts.has(:afternoon) {
        reading.meaning.from < 18 * 60 and reading.meaning.to > 12 * 60
      }
  }
}

// A request that names its count is read as if a convention for the other count weren't set.
pub proof fn its_own_words_come_first(
  written: WrittenHours,
  asked: AskedDays,
  context: Context,
  unset: Context,
) {
  require written.counting is not none and context.conventions.counting != written.counting
  require unset.conventions.counting is none
  require unset.opening == context.opening and unset.answers == context.answers
  require unset.named_parts == context.named_parts
  claim convert_hours(written, asked, context) == convert_hours(written, asked, unset)
}

// The hours have several meanings, and the only local one that fits starts before its "pm".
pub spec fn is_too_early_for_local(
  written: WrittenHours,
  asked: AskedDays,
  opening: Opening,
) -> Bool {
  readings = hours_readings(written, asked, opening)
  is_said_to_be_after_noon(written)
    and readings.size > 1
    and readings.filter(it => it.fits).filter(it => it.system == :local) is [only]
    and only.meaning.from < 12 * 60
}

// The attendant is then asked, as if no convention were set.
pub proof fn pm_comes_before_a_local_convention(
  written: WrittenHours,
  asked: AskedDays,
  context: Context,
  unset: Context,
) {
  require is_too_early_for_local(written, asked, context.opening)
  require context.conventions.counting == :local and context.answers.hours is none
  require unset.conventions.counting is none
  require unset.opening == context.opening and unset.answers == context.answers
  claim decide_alike(convert_hours(written, asked, context), convert_hours(written, asked, unset))
  claim convert_hours(written, asked, context) is :ask(_, _)
}

// The hours have several meanings, and the only one that fits in this count has no minute in a
// morning or afternoon that the request's name has.
pub spec fn is_outside_its_name(
  written: WrittenHours,
  asked: AskedDays,
  context: Context,
  usual: Counting,
) -> Bool {
  readings = hours_readings(written, asked, context.opening)
  readings.size > 1
    and readings.filter(it => it.fits).filter(it => it.system == usual) is [only]
    and any part in context.named_parts { part != :evening and not part.touches(only.meaning) }
}

// A morning or afternoon in the name rules out nothing. All it does is to ask, with every reading
// that fits on offer.
pub proof fn a_part_of_the_day_in_a_name_only_asks(
  written: WrittenHours,
  asked: AskedDays,
  context: Context,
  without: Context,
) {
  require is_renamed(context, without) and every part: DayPart {
    without.named_parts.has(part) == (part == :evening and context.named_parts.has(part))
  }

  spec named = convert_hours(written, asked, context)
  spec unnamed = convert_hours(written, asked, without)
  claim if unnamed is :settled(reading, :convention | :only_fit)
      and any part in context.named_parts {
        part != :evening and not part.touches(reading.meaning)
      } {
    named is :ask(options, _)
      and options == hours_readings(written, asked, context.opening).filter(it => it.fits)
  } else {
    decide_alike(named, unnamed)
  }
}

// Those are the only exceptions. Otherwise a convention settles the hours wherever it leaves one
// reading that fits, and only words with a single meaning go against it.
pub proof fn a_convention_is_followed(
  written: WrittenHours,
  asked: AskedDays,
  context: Context,
  usual: Counting,
) {
  require context.conventions.counting == usual and context.answers.hours is none
  require written.counting is none or written.counting == usual

  spec readings = hours_readings(written, asked, context.opening)
  spec decision = convert_hours(written, asked, context)
  claim if readings.filter(it => it.fits).count(it => it.system == usual) == 1 {
    decision is :settled(_, _)
      or (usual == :local and is_too_early_for_local(written, asked, context.opening))
      or is_outside_its_name(written, asked, context, usual)
  }

  claim if decision is :settled(reading, _) { reading.system == usual or readings.size == 1 }
}
