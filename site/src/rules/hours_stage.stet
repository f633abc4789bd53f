// The second stage, which converts a request's hours.
import ./calendar { Weekday }
import ./context { Context }
import ./decision { Decision, Reading, decide, doubted }
import ./hours { Counting, DayPart, Span, WrittenHours }
import ./opening { AskedDays, Opening }

part proofs/hours_stage

pub type HoursDecision = Decision<Counting, Span>
pub type HoursReading = Reading<Counting, Span>

pub fn convert_hours(written: WrittenHours, asked: AskedDays, context: Context) -> HoursDecision {
  claim if result is :settled(reading, _) {
    context.opening.can_take(reading.meaning, asked)
      and written.can_mean(reading.meaning, reading.system)
  }

  // An answer is never overruled, and it settles the hours for as long as it fits.
  claim if context.answers.hours is some(chosen) {
    match result {
      :settled(reading, _) => reading.meaning == chosen
      else => not context.opening.can_take(chosen, asked)
        or every counting: Counting { not written.can_mean(chosen, counting) }
    }
  }

  // What opening hours pick doesn't start before the earliest part of the day that's named.
  claim if result is :settled(reading, :only_fit) and not written.parts.has(:morning) {
    if written.parts.has(:afternoon) {
      reading.meaning.from >= 12 * 60
    } else if written.parts.has(:evening) and not written.parts.has(:daytime) {
      reading.meaning.from >= 16 * 60
    }
  }

  claim never panics

  usual = context.conventions.counting
  convention = if written.counting is none or written.counting == usual { usual } else { none }
  readings = hours_readings(written, asked, context.opening)
  var decision = decide(readings, convention, context.answers.hours)

  // Someone in a department with local hours who writes "4-6 pm" may well mean 16:00.
  if decision is :settled(reading, :convention)
      and reading.system == :local
      and reading.meaning.from < 12 * 60
      and written.says(:pm)
      and not written.says(:am) {
    decision = decide(readings, none, context.answers.hours)
  }

  if decision is :settled(reading, :only_fit)
      and (is_unlikely(reading, written)
        or context.is_early_for_its_name(reading.meaning)
        or not partly_open_hours(written, asked, context.opening).is_empty()) {
    return doubted(decision)
  }

  if decision is :settled(reading, :convention | :only_fit)
      and context.part_missed_by(reading.meaning) is not none {
    return :ask(readings.filter(it => it.fits))
  }

  decision
}

pub fn hours_readings(
  written: WrittenHours,
  asked: AskedDays,
  opening: Opening,
) -> List<HoursReading> {
  claim every it: HoursReading {
    result.has(it)
      == (written.can_mean(it.meaning, it.system)
        and it.fits == opening.can_take(it.meaning, asked))
  }

  readings_in(:local, written, asked, opening)
    + readings_in(:international, written, asked, opening)
}

fn readings_in(
  system: Counting,
  written: WrittenHours,
  asked: AskedDays,
  opening: Opening,
) -> List<HoursReading> {
  written.meanings(system)
    .map(span => HoursReading { system, meaning: span, fits: opening.can_take(span, asked) })
}

// Some people write "7 pm" for 13:00, or "8 in the evening" for 14:00, but more mean six hours
// later and don't know that the room is closed.
fn is_unlikely(reading: HoursReading, written: WrittenHours) -> Bool {
  says_am_or_pm = written.from.half is not none or written.to.half is not none
  (says_am_or_pm and reading.system == :local) or written.is_too_early(reading.meaning)
}

// The closed hours that may be meant instead. There are none unless the words or the name make
// `offered` unlikely.
pub fn likelier_hours(
  offered: HoursReading,
  written: WrittenHours,
  asked: AskedDays,
  context: Context,
) -> List<Span> {
  closed = closed_hours(written, asked, context.opening)
  if is_unlikely(offered, written) { return closed }
  if not context.is_early_for_its_name(offered.meaning) { return [] }
  closed.filter(span => DayPart.evening.touches(span))
}

pub fn closed_hours(written: WrittenHours, asked: AskedDays, opening: Opening) -> List<Span> {
  closed = hours_readings(written, asked, opening).filter(it => not it.fits)
  closed.map(it => it.meaning).sorted_by(it => it.from)
}

// The readings that one of the request's days is open for, and that another rules out.
pub fn partly_open_hours(written: WrittenHours, asked: AskedDays, opening: Opening) -> List<Span> {
  closed_hours(written, asked, opening).filter(span => opening.is_open_on_any(span, asked))
}
