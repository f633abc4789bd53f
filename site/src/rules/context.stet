// Everything besides a request's own schedule that bears on how it's read.
import json { Json }
import ./calendar { Calendar, Day }
import ./hours { Counting, DayPart, Span }
import ./opening { Opening }
import ./repeats { DayRange }

pub data Conventions { calendar: Calendar? = none, counting: Counting? = none }
pub Conventions is Json

// What the attendant has chosen for one request.
pub data Answers { dates: DayRange? = none, hours: Span? = none }
pub Answers is Json

// It's an evening class if its title or its department's name says so, and `named_parts` has any
// morning or afternoon that they mention.
// `term_end` is the end that it has kept, if that's earlier.
pub data Context {
  opening: Opening,
  term_end: Day,
  pasted_on: Day,
  conventions: Conventions,
  answers: Answers,
  is_evening_class: Bool = false,
  named_parts: List<DayPart> = [],
}

pub fn Context.is_early_for_its_name(self, span: Span) -> Bool {
  @is_evening_class and span.from < 16 * 60
}

// A part of the day in the request's name that has no minute of these hours.
pub fn Context.part_missed_by(self, span: Span) -> DayPart? {
  @named_parts.first_where(part => not part.touches(span))
}
