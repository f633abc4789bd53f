// Runs the three stages that turn a request into sessions: date_stage.stet reads its dates,
// hours_stage.stet converts its hours, and repeat_stage.stet expands its repeat.
import ./calendar { Calendar, Day, weekday }
import ./clashes { Session, Slot }
import ./context { Context }
import ./date_stage { DateDecision, needs_its_year, read_dates }
import ./dates { DateReading, WrittenDates }
import ./decision { still_open }
import ./hours { Counting, Span, WrittenHours, WrittenTime }
import ./hours_stage {
  HoursDecision, HoursReading, closed_hours, convert_hours, hours_readings, is_outside_its_name,
  is_too_early_for_local,
}
import ./opening { AskedDays, Opening }
import ./problems { Problem }
import ./repeat_stage { Repeat, are_its_days, expand, weekdays_in }
import ./repeats { DayRange }

part proofs/stages

// What a request asks for, as it's written.
pub data Wanted { dates: WrittenDates, hours: WrittenHours, repeat: Repeat? = none }

// `days` is empty until the dates are settled.
pub data Stages { dates: DateDecision, hours: HoursDecision, days: List<Day> }

// Fails with a Problem.
pub fn run_stages(wanted: Wanted, context: Context) -> Stages {
  claim if succeeds {
    result.hours == convert_hours(wanted.hours, wanted.asked_days(context), context)
  }

  claim (succeeds and result.are_settled()) == wanted.is_settled(context)
  claim if succeeds { result.days.all_distinct(day => day) }

  claim every it: Slot {
    (succeeds and result.hold(it.day, it.span)) == wanted.books(it.day, it.span, context)
  }

  dates = read_dates(wanted.dates, wanted.repeat, context)
  asked = weekdays_asked(dates, wanted.repeat, context.term_end)
  hours = convert_hours(wanted.hours, asked, context)
  if hours is :nothing_fits {
    spans = closed_hours(hours_readings(wanted.hours, asked, context.opening))
    if spans.is_empty() { fail Problem.senseless_hours }
    fail Problem.closed(spans, context.opening.days_against(spans, asked))
  }

  :settled(reading, _) = dates else return Stages { dates, hours, days: [] }
  Stages { days: expand(wanted.repeat, reading.meaning, context.term_end), dates, hours }
}

fn weekdays_asked(dates: DateDecision, repeat: Repeat?, term_end: Day) -> AskedDays {
  still_open(dates).map(range => weekdays_in(range, repeat, term_end))
}

pub fn Stages.are_settled(self) -> Bool { @dates is :settled(_, _) and @hours is :settled(_, _) }

pub fn Stages.sessions(self, request: Int) -> List<Session> {
  claim every session in result {
    @hours is :settled(reading, _) and session.span == reading.meaning
  }

  claim if @hours is :settled(_, _) { result.map(it => it.day) == @days }
  claim every it: Session {
    result.has(it) == (it.request == request and it.moved_from is none and @hold(it.day, it.span))
  }

  :settled(reading, _) = @hours else return []
  @days.map(day => Session { request, day, span: reading.meaning })
}

// The days and hours of each reading that's still on offer, and that the room can take. One whose
// repeat is refused has none.
pub fn Stages.readings(self, repeat: Repeat?, context: Context) -> List<(List<Day>, Span)> {
  var found = List<(List<Day>, Span)>()
  for range in still_open(@dates) {
    days = expand(repeat, range, context.term_end) catch _ { continue }
    for span in still_open(@hours) {
      if days.all(day => context.opening.has(Slot { day, span })) { found.push((days, span)) }
    }
  }

  found
}
