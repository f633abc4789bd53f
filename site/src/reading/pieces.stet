// Recognizes the runs of tokens that give a date, some hours or a repeat.
import ../rules/calendar { Calendar, Weekday }
import ../rules/dates { WrittenDate }
import ../rules/hours { Counting, DayPart, WrittenHour, WrittenHours, WrittenTime }
import ../rules/repeats { Interval, Length }
import ./vocabulary { Kind }

pub type Piece =
  | date(WrittenDate)
  | starting(WrittenDate)
  | until(WrittenDate)
  | era(Calendar)
  | weekdays(List<Weekday>)         // Monday, or Mon-Wed
  | plural_weekdays(List<Weekday>)  // Mondays, or Mondays to Wednesdays
  | hours(WrittenHours)
  | part(DayPart)
  | counting(Counting)
  | repeat(Interval)  // Weekly, or every other
  | length(Length)

pub fn is_a_date(piece: read Piece?) -> Bool { piece is some(:date(_) | :starting(_) | :until(_)) }

// It doesn't end a list of weekdays, so "Monday 2-4 and Wednesday 2-4" is one list.
pub fn Piece.can_be_among_weekdays(self) -> Bool { self is :hours(_) | :part(_) | :counting(_) }

pub type Side = before | after

// Which of the pieces beside a weekday is a date that it may only describe. In "Monday from Tir 3",
// neither is.
pub fn date_described(before: read Piece?, after: read Piece?) -> Side? {
  if after is some(:date(_)) { return :after }
  if is_a_date(before) { :before } else { none }
}

// A piece, and the tokens that follow it.
pub data Found { piece: Piece, rest: [Kind] }

pub fn first_piece(kinds: [Kind]) -> Found? {
  date_piece(kinds)
    else hours_piece(kinds)
    else repeat_piece(kinds)
    else weekdays_piece(kinds)
    else marker_piece(kinds)
}

fn found(take piece: Piece, rest: [Kind]) -> Found { Found { piece, rest } }

fn skip(kinds: [Kind], is_skipped: fn(Kind) -> Bool) -> [Kind] {
  kinds[(kinds.find_where(it => not is_skipped(it)) else kinds.size)..]
}

fn date_piece(kinds: [Kind]) -> Found? {
  lead = try kinds.first()
  if lead is not :starting | :until | :to {
    (date, rest) = try date_at(kinds)
    return found(:date(date), rest)
  }

  // The weekday in "until Friday 26 March" describes that date, and isn't one to repeat on.
  after_lead = skip(kinds[1..], it => it is :filler | :starting | :separator)
  (date, rest) = try date_at(skip(after_lead, it => it is :weekday(_) | :filler | :separator))
  weekdays: List<Weekday> = if after_lead is [:weekday(day), ..] { [day] } else { [] }
  described = WrittenDate { ..date, weekdays }
  found(if lead is :starting { :starting(described) } else { :until(described) }, rest)
}

fn date_at(kinds: [Kind]) -> (WrittenDate, [Kind])? {
  var (date, rest) = try day_and_month(kinds)
  after_comma = skip(rest, it => it is :filler | :separator)
  if date.year is none and after_comma is [:number(year), ..] and year >= 1000 {
    date.year = year
    rest = after_comma[1..]
  }

  if marker_piece(rest) is some(marker)
      and marker.piece is :era(era)
      and (date.calendar else era) == era {
    date.calendar = era
    rest = marker.rest
  }

  (date, rest)
}

fn day_and_month(kinds: [Kind]) -> (WrittenDate, [Kind])? {
  match kinds {
    [:figures(figures), ..] => (try date_in_figures(figures), kinds[1..])
    [:month(calendar, month), :number(day), ..] | [:number(day), :month(calendar, month), ..] =>
      (WrittenDate { day, month, calendar }, kinds[2..])
    [:number(day), :of, :month(calendar, month), ..] =>
      (WrittenDate { day, month, calendar }, kinds[3..])
    [:month(calendar, month), :figures([day, year]), ..] =>
      (WrittenDate { day, month, calendar, year: full_year(year) }, kinds[2..])
    [:number(day), :dash, :month(calendar, month), :dash, :number(year), ..] =>
      (WrittenDate { day, month, calendar, year: full_year(year) }, kinds[5..])
    else => none
  }
}

// The day comes before the month, as it does in Ethiopia, unless the year comes first.
fn date_in_figures(figures: [vocabulary.Number]) -> WrittenDate? {
  match figures {
    [day, month] => WrittenDate { day, month }
    [year, month, day] if year >= 1000 => WrittenDate { day, month, year }
    [day, month, year] => WrittenDate { day, month, year: full_year(year) }
    else => none
  }
}

fn full_year(year: Int) -> Int {
  if year < 100 { 2000 + year } else { year }
}

fn hours_piece(kinds: [Kind]) -> Found? {
  says_between = kinds is [:between, ..]
  (from, after_from) = try time_at(if says_between { kinds[1..] } else { kinds })
  link = skip(after_from, is_beside_a_time)
  if link is [:lasting, :number(count), :hours | :oclock, ..] and 1 <= count < 12 {
    to = WrittenTime { hour: (from.hour + count + 11) % 12 + 1, minute: from.minute }
    return hours_up_to(link[3..], kinds, from, to)
  }

  says_to = link is [:dash | :to | :until, ..]
  if not says_to and not says_between { return none }
  (to, rest) = try time_at(if says_to { skip(link[1..], is_beside_a_time) } else { link })
  hours_up_to(rest, kinds, from, to)
}

fn is_beside_a_time(kind: Kind) -> Bool { kind is :oclock | :filler | :part(_) }

fn hours_up_to(rest: [Kind], kinds: [Kind], from: WrittenTime, to: WrittenTime) -> Found {
  parts = kinds[..kinds.size - rest.size].filter_map(it => if it is :part(part) {
    some(part)
  } else {
    none
  })

  found(:hours(WrittenHours { from, to, parts }), skip(rest, it => it is :oclock | :hours))
}

fn time_at(kinds: [Kind]) -> (WrittenTime, [Kind])? {
  time = match kinds {
    [:time(written), ..] => written
    [:number(hour), ..] => WrittenTime { hour: try WrittenHour.of(hour) }
    else => return none
  }

  if kinds is [_, :half(half), ..] {
    (WrittenTime { ..time, half }, kinds[2..])
  } else {
    (time, kinds[1..])
  }
}

fn repeat_piece(kinds: [Kind]) -> Found? {
  if kinds is [:until, ..] and skip(kinds[1..], it => it is :filler) is [:term, ..] {
    return found(:length(:rest_of_term), skip(kinds[1..], it => it is :filler | :of | :term))
  }

  match kinds {
    [:weekly, ..] | [:every, :weekday(_) | :plural_weekday(_), ..] => found(:repeat(1), kinds[1..])
    [:every, :week, ..] => found(:repeat(1), kinds[2..])
    [:every, :other, :week, ..] => found(:repeat(2), kinds[3..])
    [:every, :other, :weekday(_), ..] | [:alternate, :weeks | :week, ..] =>
      found(:repeat(2), kinds[2..])
    [:fortnightly, ..] | [:alternate, :weekday(_) | :plural_weekday(_), ..] =>
      found(:repeat(2), kinds[1..])
    [:every, :number(count), :weeks | :week, ..] if count >= 1 => found(:repeat(count), kinds[3..])
    [:whole_term, ..] => found(:length(:rest_of_term), kinds[1..])
    [:lasting, :number(count), :weeks | :week, ..] if count >= 1 =>
      found(:length(:weeks(count)), kinds[3..])
    [:number(count), :weeks, ..] if count >= 1 => found(:length(:weeks(count)), kinds[2..])
    [:number(count), :times | :sessions, ..] | [:times, :number(count), ..] if count >= 1 =>
      found(:length(:times(count)), kinds[2..])
    else => none
  }
}

fn marker_piece(kinds: [Kind]) -> Found? {
  match kinds {
    [:era(:ethiopian), :oclock, ..] => found(:counting(:local), kinds[2..])
    [:era(:gregorian), :oclock, ..] => found(:counting(:international), kinds[2..])
    [:era(era), ..] => found(:era(era), kinds[1..])
    [:counting(counting), ..] =>
      found(:counting(counting), skip(kinds[1..], it => it is :oclock | :hours))
    [:part(part), ..] => found(:part(part), kinds[1..])
    else => none
  }
}

// "Mon-Wed" is a run of days, but "Mon-Wed-Fri" is a list.
fn weekdays_piece(kinds: [Kind]) -> Found? {
  is_plural = kinds is [:plural_weekday(_), ..]
  first = try weekday_at(kinds, is_plural)
  var days: List<Weekday> = [first], rest = kinds[1..]
  while rest is [:dash, ..] and weekday_at(rest[1..], is_plural) is some(next) {
    days.push(next)
    rest = rest[2..]
  }

  if days.size == 2 {
    days = weekdays_from(first, days[1])
  } else if days.size == 1
      and rest is [:to | :until, ..]
      and weekday_at(rest[1..], is_plural) is some(last)
      and date_piece(rest) is none {
    days = weekdays_from(first, last)
    rest = rest[2..]
  }

  found(if is_plural { :plural_weekdays(days) } else { :weekdays(days) }, rest)
}

fn weekday_at(kinds: [Kind], is_plural: Bool) -> Weekday? {
  match (try kinds.first(), is_plural) {
    (:weekday(day), false) | (:plural_weekday(day), true) => day
    else => none
  }
}

// "Friday to Monday" takes in the weekend.
fn weekdays_from(first: Weekday, last: Weekday) -> List<Weekday> {
  List.filled_by(
    (Int(last) - Int(first)).floor_mod(7) + 1,
    at => Weekday.all[(Int(first) + at) % 7],
  )
}
