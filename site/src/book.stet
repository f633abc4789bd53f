// The attendant's book, which is all that's saved. Sessions are always worked out afresh from it.
import json { Json }
import unicode
import ./examples { update_examples }
import ./rules/calendar { Day, monday_of }
import ./rules/context { Answers, Conventions }
import ./rules/hours { Span }
import ./rules/moves { Moves }
import ./rules/opening { Opening, WeekendHours }

const usual_weeks_in_a_term = 16

// A date with no year is read from `pasted_on`, so that it doesn't move as time passes.
// `kept_end` is an earlier end of term that the attendant has held it to. `canceled_days` are
// days that it asked for, wherever their sessions have been moved.
pub data Request {
  id: Int,
  text: Text,
  pasted_on: Day,
  answers: Answers = Answers {},
  canceled_days: List<Day> = [],
  is_example: Bool = false,
  kept_end: Day? = none,
  moves: Moves = Moves(),
}

pub Request is Json

// The day until which it runs, if it's a repeat that gives no end.
pub fn Request.end_within(self, term_end: Day) -> Day { min(@kept_end else term_end, term_end) }

pub data Room {
  name: Text,
  weekday_hours: Span,
  term_end: Day,
  saturday: WeekendHours = :as_weekdays,
  sunday: WeekendHours = :as_weekdays,
}

pub Room is Json { weekday_hours as "opening" }

pub fn Room.opening(self) -> Opening {
  Opening { weekdays: @weekday_hours, saturday: @saturday, sunday: @sunday }
}

// `conventions` is keyed by `department_key`. The latest paste is at the top of `requests`.
// `past_departments` has the keys of those that had a convention when a real request was removed.
pub data Book {
  room: Room,
  requests: List<Request> = [],
  conventions: Map<Text, Conventions> = Map(),
  past_departments: List<Text> = [],
  next_id: Int = 1,
}

pub Book is Json

// A session, an answer and a cancellation all find their request by its id. This isn't a claim on
// the type, since a saved book that broke one wouldn't load at all.
pub spec fn Book.has_distinct_ids(self) -> Bool {
  @requests.all_distinct(it => it.id) and every it in @requests { it.id < @next_id }
}

pub fn Book.new(today: Day) -> Book {
  claim result.has_distinct_ids()

  weekday_hours = Span { from: 8 * 60, to: 18 * 60 }
  term_end = monday_of(today) + 7 * usual_weeks_in_a_term - 1
  Book { room: Room { name: "Computer Room", weekday_hours, term_end } }
}

// Case and spacing don't make a different request. A full stop does, as in 1.12.27 and 11.2.27.
pub fn name_key(name: Str) -> Text { unicode.words(unicode.lower(name)).join(" ") }

// Case, spacing and full stops don't make a different department. A full stop may stand for a space
// or for nothing, as in "Dept.of I.T.", so the key has neither.
pub fn department_key(name: Str) -> Text {
  name_key(name).replace(" ", "").replace(".", "").replace("።", "")
}

// An older book's keys have spaces and full stops, so it may have several for one department.
pub fn read_book(saved: Str) -> Book? {
  var book = try json.try_decode<Book>(saved)
  var spellings = Map<Text, List<Conventions>>()
  for name, conventions in book.conventions {
    spellings.get_or_insert(department_key(name), []).push(conventions)
  }

  book.conventions.clear()
  for key, all in spellings {
    book.conventions[key] = Conventions {
      calendar: undisputed(all.filter_map(it => it.calendar)),
      counting: undisputed(all.filter_map(it => it.counting)),
    }
  }

  update_examples(edit book)
  book
}

fn undisputed<T: Equal + Copy + Owned>(values: [T]) -> T? {
  first = try values.first()
  if values.all(it => it == first) { first } else { none }
}

// Drops a bullet or a number such as "3." from the start of a line.
fn without_list_marker(line: Str) -> Str {
  (marker, rest) = unicode.split_prefix_where(line, c => not c.is_space())
  is_numbered = marker.size > 1 and marker.trim_start_chars(ascii_set("0123456789")) is "." | ")"
  if is_numbered or marker is "-" | "*" | "•" { unicode.trim(rest) } else { line }
}

pub data Pasted { added: Int, repeated: Int }

// Adds a request for each line, unless the book has it already.
pub fn Book.paste(edit self, text: Str, today: Day, is_example: Bool = false) -> ignorable Pasted {
  claim if (old self).has_distinct_ids() { @has_distinct_ids() }

  lines = text.lines()
    .map(line => without_list_marker(unicode.trim(line)))
    .filter(line => not line.is_blank())
  var known = Set.of(@requests.map(it => name_key(it.text))), fresh = List<Request>()
  for line in lines {
    if known.has(name_key(line)) { continue }
    known.add(name_key(line))
    fresh.push(Request { id: @next_id, text: line, pasted_on: today, is_example })
    @next_id += 1
  }

  @requests = fresh + @requests
  Pasted { added: fresh.size, repeated: lines.size - fresh.size }
}

// Does nothing if the request has gone, as it may have in another tab.
pub fn Book.change_request(edit self, id: Int, change: fn(edit Request)) {
  at = @requests.find_where(it => it.id == id) else return
  change(edit @requests[at])
}

// Returns the days that weren't canceled already, which are all that an Undo should bring back.
pub fn Book.cancel(edit self, id: Int, days: [Day]) -> List<Day> {
  at = @requests.find_where(it => it.id == id) else return []
  fresh = days.filter(day => not @requests[at].canceled_days.has(day))
  @requests[at].canceled_days.extend(fresh)
  fresh
}

// Each request comes with the position that it had. `ids_before` is of the whole book.
pub data Removed { requests: List<(Size, Request)>, ids_before: List<Int> }

// Puts back requests that were removed, unless they've been pasted again since.
pub fn Book.restore(edit self, removed: Removed) {
  claim if (old self).has_distinct_ids() { @has_distinct_ids() }

  newer = @requests.filter(it => not removed.ids_before.has(it.id))
  pasted_since = Set.of(newer.map(it => name_key(it.text)))
  for (position, request) in removed.requests {
    if @requests.any(it => it.id == request.id) or pasted_since.has(name_key(request.text)) {
      continue
    }

    @requests.insert(min(position, @requests.size), request)

    // The book may have been cleared since.
    @next_id = max(@next_id, request.id + 1)
  }
}

pub fn Book.remove(edit self, ids: [Int]) -> Removed {
  claim if (old self).has_distinct_ids() { @has_distinct_ids() }

  var removed = Removed { requests: [], ids_before: @requests.map(it => it.id) }
  for position, request in @requests {
    if ids.has(request.id) { removed.requests.push((position, request)) }
  }

  @requests.retain(it => not ids.has(it.id))
  removed
}
