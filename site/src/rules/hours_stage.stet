// The second stage, which converts a request's hours.
import ./calendar { Weekday }
import ./context { Context }
import ./decision { Decision, Reading, decide }
import ./hours { Counting, DayPart, Span, WrittenHours }
import ./opening { AskedDays, DayHours, Opening }

part proofs/hours_stage

// Why a request waits for its hours.
pub type HoursDoubt =
  | stale_answer(Span)
  | several_fit(count: Int)
  | convention_misses(named: DayPart, usual: Span)

  // With the rest, just one reading fits.
  | likelier_closed(List<Span>)
  | before_its_evening
  | outside_its_name(DayPart)
  | ruled_out_on_some_days
  | against_convention

// A reading that some of the request's days are open for, with the `days` that aren't.
pub data RuledOut { span: Span, days: List<DayHours> }

pub data HoursQuestion { doubt: HoursDoubt, ruled_out: List<RuledOut> }

pub type HoursDecision = Decision<Counting, Span, HoursQuestion>
pub type HoursReading = Reading<Counting, Span>

pub fn convert_hours(written: WrittenHours, asked: AskedDays, context: Context) -> HoursDecision {
  claim if result is :settled(reading, _) {
    context.opening.can_take(reading.meaning, asked)
      and written.can_mean(reading.meaning, reading.system)
  }

  // An answer is never overruled, and it settles the hours for as long as it fits.
  claim if context.answers.hours is some(chosen) {
    match result {
      :settled(reading, _) => reading.meaning == chosen
      else => not context.opening.can_take(chosen, asked)
        or every counting: Counting { not written.can_mean(chosen, counting) }
    }
  }

  // Whatever the doubt, the attendant is offered every reading that fits.
  claim if result is :ask(options, _) {
    options == hours_readings(written, asked, context.opening).filter(it => it.fits)
  }

  // What opening hours pick doesn't start before the earliest part of the day that's named.
  claim if result is :settled(reading, :only_fit) and not written.parts.has(:morning) {
    if written.parts.has(:afternoon) {
      reading.meaning.from >= 12 * 60
    } else if written.parts.has(:evening) and not written.parts.has(:daytime) {
      reading.meaning.from >= 16 * 60
    }
  }

  claim never panics

  usual = context.conventions.counting
  convention = if written.counting is none or written.counting == usual { usual } else { none }
  readings = hours_readings(written, asked, context.opening)
  doubt: HoursDoubt = match decide(readings, convention, context.answers.hours) {
    :nothing_fits => return :nothing_fits
    :settled(reading, reason) => {
      found = match reason {
        :answer | :only_reading => none
        :convention => doubt_about_convention(reading, readings, written, asked, context)
        :only_fit => doubt_about(reading, readings, written, asked, context)
      }

      found else return :settled(reading, reason)
    }
    :ask(_, :stale_answer(chosen)) => :stale_answer(chosen)
    :ask([only], _) => doubt_about(only, readings, written, asked, context) else :against_convention
    :ask(options, _) => :several_fit(options.size)
  }

  ruled_out = partly_open_hours(readings, asked, context.opening)
    .map(span => RuledOut { span, days: context.opening.days_against([span], asked) })
  :ask(readings.filter(it => it.fits), HoursQuestion { doubt, ruled_out })
}

// The first thing that speaks against the only one of `readings` that fits.
fn doubt_about(
  only: HoursReading,
  readings: [HoursReading],
  written: WrittenHours,
  asked: AskedDays,
  context: Context,
) -> HoursDoubt? {
  if is_unlikely(only, written) { return :likelier_closed(closed_hours(readings)) }
  if context.named_parts.has(:evening) and only.meaning.from < 16 * 60 {
    likelier = closed_hours(readings).filter(span => DayPart.evening.touches(span))
    return if likelier.is_empty() { :before_its_evening } else { :likelier_closed(likelier) }
  }

  if part_missed_by(only.meaning, context) is some(part) { return :outside_its_name(part) }
  if partly_open_hours(readings, asked, context.opening).is_empty() { return none }
  :ruled_out_on_some_days
}

// A convention gives way only to "pm", or to a morning or afternoon in the request's name.
fn doubt_about_convention(
  usual: HoursReading,
  readings: [HoursReading],
  written: WrittenHours,
  asked: AskedDays,
  context: Context,
) -> HoursDoubt? {
  missed = part_missed_by(usual.meaning, context)
  if missed is none and not puts_pm_in_the_morning(usual, written) { return none }
  fitting = readings.count(it => it.fits)
  if fitting == 1 { return doubt_about(usual, readings, written, asked, context) }
  if missed is some(part) { :convention_misses(part, usual.meaning) } else { :several_fit(fitting) }
}

// Some people write "7 pm" for 13:00, or "8 in the evening" for 14:00, but more mean six hours
// later and don't know that the room is closed.
fn is_unlikely(reading: HoursReading, written: WrittenHours) -> Bool {
  says_am_or_pm = written.from.half is not none or written.to.half is not none
  (says_am_or_pm and reading.system == :local) or written.is_too_early(reading.meaning)
}

// Someone in a department with local hours who writes "4-6 pm" may well mean 16:00.
fn puts_pm_in_the_morning(reading: HoursReading, written: WrittenHours) -> Bool {
  reading.system == :local
    and reading.meaning.from < 12 * 60
    and written.says(:pm)
    and not written.says(:am)
}

// A morning or afternoon in the request's name that has no minute of these hours. An evening isn't
// counted, since evening programs also meet by day.
fn part_missed_by(span: Span, context: Context) -> DayPart? {
  context.named_parts.first_where(part => part != :evening and not part.touches(span))
}

pub fn hours_readings(
  written: WrittenHours,
  asked: AskedDays,
  opening: Opening,
) -> List<HoursReading> {
  claim every it: HoursReading {
    result.has(it)
      == (written.can_mean(it.meaning, it.system)
        and it.fits == opening.can_take(it.meaning, asked))
  }

  readings_in(:local, written, asked, opening)
    + readings_in(:international, written, asked, opening)
}

fn readings_in(
  system: Counting,
  written: WrittenHours,
  asked: AskedDays,
  opening: Opening,
) -> List<HoursReading> {
  written.meanings(system)
    .map(span => HoursReading { system, meaning: span, fits: opening.can_take(span, asked) })
}

pub fn closed_hours(readings: [HoursReading]) -> List<Span> {
  readings.filter(it => not it.fits).map(it => it.meaning).sorted_by(it => it.from)
}

// The readings that one of the request's days is open for, and that another rules out.
fn partly_open_hours(readings: [HoursReading], asked: AskedDays, opening: Opening) -> List<Span> {
  claim every it in readings {
    if not it.fits and opening.is_open_on_any(it.meaning, asked) { result.has(it.meaning) }
  }

  closed_hours(readings.filter(it => not it.fits and opening.is_open_on_any(it.meaning, asked)))
}
