// The first stage, which reads a request's dates.
import ./calendar { Calendar, Day }
import ./context { Context }
import ./dates { DateReading, WrittenDates }
import ./decision { Decision, decide }
import ./problems { Problem }
import ./repeat_stage { Repeat, expand }
import ./repeats { DayRange }

part proofs/date_stage

// A first date that's further than this from the day of pasting may well be in the wrong year.
pub const plausible_days = 180

// Why a request waits for its date. Each Day is a first date.
pub type DateDoubt =
  | stale_answer(Day)  // An older book's answer, from before the page read the calendar's name
  | either_calendar(doubts_year: Bool)
  | far_year(Day)
  | other_calendar(doubts_year: Bool)
  | guessed_year

pub type DateDecision = Decision<Calendar, DayRange, DateDoubt>

pub fn read_dates(written: WrittenDates, repeat: Repeat?, context: Context) -> DateDecision {
  claim if succeeds and result is :settled(reading, _) {
    written.can_mean(reading.meaning, reading.system, context.pasted_on)
  }

  // An answer is never overruled, and a first date over 180 days from the day of pasting needs one.
  claim if succeeds and result is :settled(reading, _) {
    match context.answers.dates {
      some(chosen) => reading.meaning == chosen
      none => -180 <= reading.meaning.first - context.pasted_on <= 180
    }
  }

  // So does a year that was guessed badly, whatever the convention.
  claim if succeeds and result is :settled(reading, _) and context.answers.dates is none {
    not needs_its_year(written, repeat, reading.meaning, context.pasted_on)
  }

  // Only the request's own calendar or year can go against its department's convention.
  claim if succeeds
      and result is :settled(reading, _)
      and context.conventions.calendar is some(usual) {
    reading.system == usual
      or context.answers.dates is not none
      or (written.first?.calendar else written.last?.calendar) == reading.system
      or not written.may_be_in(usual, context.pasted_on)
  }

  claim never panics

  readings = written.readings(context.pasted_on) catch fault { fail Problem.date(fault) }
  match decide(readings, context.conventions.calendar, context.answers.dates) {
    :settled(reading, :answer) => :settled(reading, :answer)
    :settled(reading, reason) => match doubt_about(reading, written, repeat, context) {
      some(doubt) => :ask([reading], doubt)
      none => :settled(reading, reason)
    }
    :ask(options, :stale_answer(chosen)) => :ask(options, :stale_answer(chosen.first))
    :ask(options, :nothing_picks_one) => {
      doubts_year =
        options.any(it => is_year_in_doubt(written, repeat, it.meaning, context.pasted_on))
      :ask(options, :either_calendar(doubts_year))
    }
    :nothing_fits => :nothing_fits
  }
}

// Why the attendant has to confirm a reading that the page would have picked by itself.
fn doubt_about(
  reading: DateReading,
  written: WrittenDates,
  repeat: Repeat?,
  context: Context,
) -> DateDoubt? {
  doubts_year = is_year_in_doubt(written, repeat, reading.meaning, context.pasted_on)
  if doubts_year and written.gives_a_year() { return :far_year(reading.meaning.first) }
  if is_in_the_other_calendar(reading, written, context) { return :other_calendar(doubts_year) }
  if doubts_year { :guessed_year } else { none }
}

// Any year is in doubt if the first date is far off, and a guessed one also if the request is over.
fn is_year_in_doubt(
  written: WrittenDates,
  repeat: Repeat?,
  range: DayRange,
  pasted_on: Day,
) -> Bool {
  spec is_its_range = written.last is not none or range.first == range.last
  claim if is_its_range and needs_its_year(written, repeat, range, pasted_on) { result }

  is_far = not pasted_on - plausible_days <= range.first <= pasted_on + plausible_days
  is_far or (not written.gives_a_year() and was_over(written, repeat, range, pasted_on))
}

// A repeat may have begun already, so it goes by its last date, or else its last session.
fn was_over(written: WrittenDates, repeat: Repeat?, range: DayRange, pasted_on: Day) -> Bool {
  if range.last < pasted_on and (written.last is not none or repeat is none) { return true }
  if range.first >= pasted_on or repeat?.length is not some(:weeks(_) | :times(_)) { return false }

  // The end of term has no bearing on so many weeks or times.
  days = expand(repeat, range, range.first) catch _ { return false }
  days.all(day => day < pasted_on)
}

// Figures that make sense only in the calendar that this department doesn't use may be a slip.
fn is_in_the_other_calendar(reading: DateReading, written: WrittenDates, context: Context) -> Bool {
  context.conventions.calendar is some(usual)
    and usual != reading.system
    and written.likely_calendars(context.pasted_on).has(usual)
}
