// Puts a line's chunks together into what it asks for.
import unicode
import ../rules/calendar { Calendar, Weekday }
import ../rules/dates { WrittenDate, WrittenDates }
import ../rules/hours { Counting, DayPart, WrittenHours }
import ../rules/problems { Problem }
import ../rules/repeat_stage { Repeat }
import ../rules/repeats { Interval, Length }
import ../rules/stages { Wanted }
import ./chunks { Chunk }
import ./tokens { Token, tokenize }
import ./vocabulary { evening_names, without_of }
import ./weekdays { check_day_lists, with_described_dates }

// The first label is the department, and the others make up the title.
pub fn labels(line: [Chunk]) -> List<Text> {
  line.filter(it => it.meaning == :label).map(it => Text(it.text.trim()))
}

// Any morning, afternoon or evening in the department's name or the title.
pub fn named_parts(line: [Chunk]) -> List<DayPart> {
  words = name_words(line)
  [DayPart.morning, :afternoon, :evening].filter(part => words.any(it => names_part(it, part)))
}

// The words of the department's name and the title, even those in quotation marks.
fn name_words(line: [Chunk]) -> List<Token> {
  name = unicode.lower(labels(line).join(" "))
  words = unicode.split_where(name, c => not unicode.is_letter(c)).map(it => without_of(it))
  tokenize(words.join(" "))
}

// Only a few words make an evening class, so "Movie nights" isn't one.
fn names_part(word: Token, part: DayPart) -> Bool {
  if part == :evening { evening_names.has(word.text) } else { word.kind == :part(part) }
}

// Fails with a Problem.
pub fn parse(line: [Chunk]) -> Wanted {
  described = with_described_dates(line)
  said = gather(described)
  repeat = said.repeat()
  check_day_lists(described)
  wanted = Wanted { dates: said.written_dates(), hours: said.written_hours(), repeat }
  if labels(line).is_empty() { fail Problem.no_department }
  wanted
}

// A line's dates and repeat can be read even if it lacks its hours or its department. Fails with a
// Problem.
pub fn parse_days(line: [Chunk]) -> (WrittenDates, Repeat?) {
  claim if parse(line) returns wanted { succeeds and result == (wanted.dates, wanted.repeat) }

  said = gather(with_described_dates(line))
  (said.written_dates(), said.repeat())
}

// All that a line says, before any of it is checked against the rest.
data Said {
  dates: List<WrittenDate> = [],
  says_starting: Bool = false,
  hints_at_a_start: Bool = false,
  last_dates: List<WrittenDate> = [],
  last_restated: List<WrittenDate> = [],
  eras: List<Calendar> = [],
  weekdays: List<Weekday> = [],
  hours: List<WrittenHours> = [],
  parts: List<DayPart> = [],
  countings: List<Counting> = [],
  intervals: List<Interval> = [],
  says_plural_weekday: Bool = false,
  lengths: List<Length> = [],
}

fn gather(line: [Chunk]) -> Said {
  var said = Said {}
  for at, chunk in line {
    if chunk.meaning == :stray { fail Problem.stray(chunk.text.trim()) }
    :piece(piece) = chunk.meaning else continue
    match piece {
      :date(date) if restates_last_date(date, line[..at]) => said.last_restated.push(date)
      :date(date) => {
        said.dates.push(date)
        if chunk.is_like_a_start { said.hints_at_a_start = true }
      }
      :starting(date) => {
        said.dates.push(date)
        said.says_starting = true
      }
      :until(date) => said.last_dates.push(date)
      :era(era) if calendar_before(line[..at]) == era => {}
      :era(era) => said.eras.push(era)
      :weekdays(days) => said.weekdays.extend(days)
      :hours(hours) => said.hours.push(hours)
      :part(part) => said.parts.push(part)
      :counting(counting) => said.countings.push(counting)
      :repeat(interval) => said.intervals.push(interval)
      :plural_weekdays(days) => {
        said.weekdays.extend(days)
        said.says_plural_weekday = true
      }
      :length(length) => said.lengths.push(length)
    }
  }

  said
}

// In "until Tir 17 (25 January)", the second date isn't the one to start on.
fn restates_last_date(date: WrittenDate, before: [Chunk]) -> Bool {
  previous: read Chunk? =
    before.last_where(it => it.meaning is not :nothing | :piece(:weekdays(_) | :era(_)))
  previous?.meaning is some(:piece(:until(last)))
    and (date.calendar is none or date.calendar != last.calendar)
}

// In "18 January (international calendar), Tir 10", the era isn't about the second date.
fn calendar_before(before: [Chunk]) -> Calendar? {
  :piece(:date(date) | :starting(date) | :until(date)) = (try before.last_where(
    it => it.meaning is not :nothing | :piece(:era(_))
  )).meaning else return none
  date.calendar
}

// Saying a thing twice is fine, but saying two different things is a problem.
fn agreed<T: Equal + Copy + Owned>(values: [T], problem: Problem) -> T? {
  first = try values.first()
  if values.any(it => it != first) { fail problem }
  first
}

fn Said.repeats(self) -> Bool { @says_plural_weekday or not @intervals.is_empty() }

fn Said.repeat(self) -> Repeat? {
  length = agreed(@lengths, :two_repeats)
  has_last_date = not @last_dates.is_empty()
  if not @repeats() {
    // "Tir 3 to Tir 7" might mean each day, or one day a week.
    if length is not none or has_last_date or Set.of(@weekdays).size > 1 {
      fail Problem.not_said_to_repeat
    }

    // "Monday from Tir 3" might mean that day, or every Monday from then on.
    names_a_weekday = not @weekdays.is_empty() or @dates.any(it => not it.weekdays.is_empty())
    if names_a_weekday and (@says_starting or @hints_at_a_start) { fail Problem.only_a_start }
    return none
  }

  if length is not none and has_last_date { fail Problem.two_repeats }
  Repeat {
    interval: agreed(@intervals, :two_repeats) else 1,
    weekdays: @weekdays,
    length: if has_last_date { none } else { length else :rest_of_term },
  }
}

fn Said.written_dates(self) -> WrittenDates {
  if @dates.size > 2 { fail Problem.date(:two_dates) }
  if @dates.is_empty() and (@weekdays.is_empty() or not @repeats()) { fail Problem.no_date }

  era = agreed(@eras, :mixed_calendars)
  var dates = WrittenDates {
    first: @dates.get(0),
    restated: @dates.get(1),
    last: agreed(@last_dates, :two_repeats),
    last_restated: agreed(@last_restated, :two_repeats),
  }

  // An era that stands apart, as እ.ኤ.አ. does before its date, is about the restated date if there's
  // one.
  if dates.restated is not none or dates.last_restated is not none {
    give_era(edit dates.restated, era)
    give_era(edit dates.last_restated, era)
  } else {
    give_era(edit dates.first, era)
    give_era(edit dates.last, era)
  }

  // "Mondays from Tir 4" needn't start on a Monday, but "Monday Tir 4" has to be one.
  is_only_a_start = @says_starting and @repeats()
  if not is_only_a_start and not @weekdays.is_empty() and edit dates.first is some(first) {
    if first.weekdays.any(day => not @weekdays.has(day)) { fail Problem.scattered_weekdays }
    if first.weekdays.is_empty() { first.weekdays = @weekdays }
  }

  dates
}

fn give_era(edit date: WrittenDate?, era: Calendar?) {
  if era is none { return }
  if edit date is some(written) {
    if written.calendar is not none and written.calendar != era { fail Problem.mixed_calendars }
    written.calendar = era
  }
}

fn Said.written_hours(self) -> WrittenHours {
  hours = agreed(@hours, :two_hours) else fail Problem.no_hours
  WrittenHours { ..hours, parts: hours.parts + @parts, counting: agreed(@countings, :two_hours) }
}
