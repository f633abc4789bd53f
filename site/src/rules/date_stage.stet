// The first stage, which reads a request's dates.
import ./calendar { Calendar, Day }
import ./context { Context }
import ./dates { DateReading, WrittenDates, is_plausible }
import ./decision { Decision, decide, doubted }
import ./problems { Problem }
import ./repeat_stage { Repeat, expand }
import ./repeats { DayRange }

part proofs/date_stage

pub type DateDecision = Decision<Calendar, DayRange>

pub fn read_dates(written: WrittenDates, repeat: Repeat?, context: Context) -> DateDecision {
  claim if succeeds and result is :settled(reading, _) {
    written.can_mean(reading.meaning, reading.system, context.pasted_on)
  }

  // An answer is never overruled, and a first date over 180 days from the day of pasting needs one.
  claim if succeeds and result is :settled(reading, _) {
    match context.answers.dates {
      some(chosen) => reading.meaning == chosen
      none => -180 <= reading.meaning.first - context.pasted_on <= 180
    }
  }

  // So does a year that was guessed badly, whatever the convention.
  claim if succeeds and result is :settled(reading, _) and context.answers.dates is none {
    not needs_its_year(written, repeat, reading.meaning, context.pasted_on)
  }

  // Only the request's own calendar or year can go against its department's convention.
  claim if succeeds
      and result is :settled(reading, _)
      and context.conventions.calendar is some(usual) {
    reading.system == usual
      or context.answers.dates is not none
      or (written.first?.calendar else written.last?.calendar) == reading.system
      or not written.may_be_in(usual, context.pasted_on)
  }

  claim never panics

  readings = written.readings(context.pasted_on) catch fault { fail Problem.date(fault) }
  decision = decide(readings, context.conventions.calendar, context.answers.dates)
  :settled(reading, _) = decision else return decision

  if is_in_the_other_calendar(reading, written, context)
      or not is_plausible(reading.meaning.first, context.pasted_on)
      or is_year_in_doubt(written, repeat, reading.meaning, context.pasted_on) {
    doubted(decision)
  } else {
    decision
  }
}

// So many weeks or times that were over before they were pasted are probably in another year too.
pub fn is_year_in_doubt(
  written: WrittenDates,
  repeat: Repeat?,
  range: DayRange,
  pasted_on: Day,
) -> Bool {
  if written.has_doubtful_year(range, repeat is not none, pasted_on) { return true }
  if written.gives_a_year() or range.first >= pasted_on { return false }
  if repeat?.length is not some(:weeks(_) | :times(_)) { return false }

  // The end of term has no bearing on these.
  days = expand(repeat, range, range.first) catch _ { return false }
  days.all(day => day < pasted_on)
}

// Figures that make sense only in the calendar that this department doesn't use may be a slip.
pub fn is_in_the_other_calendar(
  reading: DateReading,
  written: WrittenDates,
  context: Context,
) -> Bool {
  context.conventions.calendar is some(usual)
    and usual != reading.system
    and written.likely_calendars(context.pasted_on).has(usual)
}
