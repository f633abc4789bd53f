// Tells the weekdays that a request repeats on from those that only describe one of its dates.
import ../rules/calendar { Weekday }
import ../rules/problems { Problem }
import ../rules/repeats { Interval }
import ./chunks { Chunk }
import ./pieces { Piece, date_described }
import ./vocabulary { ends_in_and, spelling, words_for_and }

// Weekdays that are named together, as in "Mon, Wed and Fri", from the chunk at `first` to the one
// at `last`. It has an `interval` if it follows a word such as "every".
data DayList { days: List<Weekday>, first: Int, last: Int, is_plural: Bool, interval: Interval? }

fn DayList.says_it_repeats(self) -> Bool { @is_plural or @interval is not none }

// In "Mondays until Tir 21, Friday", Friday isn't a day to repeat on. This moves each such weekday
// into its date.
pub fn with_described_dates(line: [Chunk]) -> List<Chunk> {
  var described = List<Chunk>()
  described.extend(line)
  for at in 0..line.size {
    if date_before_brackets(line, at) is some(date_at) { describe(edit described, date_at, at) }
  }

  lists = day_lists(described)
  if not lists.any(it => it.says_it_repeats()) { return described }
  for list in lists {
    if list.says_it_repeats() or list.days.size > 1 or is_joined_on(line, list.first) { continue }
    if date_beside(described, list.first) is some(date_at) {
      describe(edit described, date_at, list.first)
    }
  }

  described
}

fn describe(edit line: List<Chunk>, date_at: Int, weekday_at: Int) {
  :piece(:weekdays(days)) =
    replace(edit line[weekday_at].meaning, :nothing) else panic("only a weekday describes a date")
  if edit line[date_at].meaning is :piece(:date(date) | :starting(date) | :until(date)) {
    date.weekdays.extend(days)
  }
}

// A weekday that's in brackets by itself, or with just a date, describes the first or last date
// before them.
fn date_before_brackets(line: [Chunk], at: Int) -> Int? {
  if line[at].meaning is not :piece(:weekdays(_)) { return none }
  bracket = try line[..at].find_last_where(it => it.text.has('(') or it.text.has(')'))
  if (try line.get(bracket - 1)).meaning is not :piece(:starting(_) | :until(_)) { return none }
  end = at + (line[at..].find_where(it => it.text.has(')')) else line.size - at)
  inside = line[bracket..end]
    .map(it => it.meaning)
    .filter(it => it is not :nothing | :piece(:date(_) | :era(_)))
  if inside is [:piece(:weekdays([_]))] and line[bracket].text.trim() == "(" {
    bracket - 1
  } else {
    none
  }
}

// In "from Tir 3, Monday and Wednesdays", Monday is wanted too.
fn is_joined_on(line: [Chunk], at: Int) -> Bool {
  ends_in_and(line[at].text)
    or line[max(at - 1, 0)..min(at + 2, line.size)].any(
      it => it.meaning == :nothing
        and it.text.words().list().any(word => words_for_and.has(spelling(word)))
    )
}

fn date_beside(line: [Chunk], at: Int) -> Int? {
  before = line[..at].find_last_where(it => it.meaning != :nothing)
  after = line[at + 1..].find_where(it => it.meaning != :nothing).map(gap => at + 1 + gap)
  match try date_described(bare_date_at(line, before), bare_date_at(line, after)) {
    :before => before
    :after => after
  }
}

// A date that has a weekday already takes no other.
fn bare_date_at(line: [Chunk], at: Int?) -> Piece? {
  :piece(piece) = line[try at].meaning else return none
  (:date(date) | :starting(date) | :until(date)) = piece else return none
  if date.weekdays.is_empty() { piece } else { none }
}

// Fails with a Problem unless the line's lists of weekdays make up one repeat.
pub fn check_day_lists(line: [Chunk]) {
  lists = day_lists(line)
  repeating = lists.filter(it => it.says_it_repeats())
  if Set.of(repeating.map(it => it.interval else 1)).size > 1 { fail Problem.two_repeats }

  longest = lists.max_by(it => it.days.size) else return
  wanted = if repeating.is_empty() { longest.days } else { repeating.flat_map(it => it.days) }
  if lists.any(list => list.days.any(day => not wanted.has(day))) {
    fail Problem.scattered_weekdays
  }
}

fn day_lists(line: [Chunk]) -> List<DayList> {
  var lists = List<DayList>()
  for at, chunk in line {
    (days, is_plural): (List<Weekday>, Bool) = match chunk.meaning {
      :piece(:weekdays(named)) => (named, false)
      :piece(:plural_weekdays(named)) => (named, true)
      else => continue
    }

    if lists.last() is some(list)
        and list.is_plural == is_plural
        and line[list.last + 1..at].all(is_passed_over) {
      lists[lists.size - 1].days.extend(days)
      lists[lists.size - 1].last = at
    } else {
      interval = interval_ending(line[..at])
      lists.push(DayList { days, first: at, last: at, is_plural, interval })
    }
  }

  lists
}

fn is_passed_over(chunk: Chunk) -> Bool {
  chunk.meaning == :nothing or (chunk.meaning is :piece(piece) and piece.can_be_among_weekdays())
}

fn interval_ending(line: [Chunk]) -> Interval? {
  :piece(:repeat(interval)) =
    (try line.last_where(it => it.meaning != :nothing)).meaning else return none
  interval
}
