// Everything besides a request's own schedule that bears on how it's read.
import json { Json }
import ./calendar { Calendar, Day }
import ./hours { Counting, DayPart, Span }
import ./opening { Opening }
import ./repeats { DayRange }

pub data Conventions { calendar: Calendar? = none, counting: Counting? = none }
pub Conventions is Json

// What the attendant has chosen for one request.
pub data Answers { dates: DayRange? = none, hours: Span? = none }
pub Answers is Json

// `named_parts` has any morning, afternoon or evening in its title or its department's name.
// `term_end` is the end that it has kept, if that's earlier.
pub data Context {
  opening: Opening,
  term_end: Day,
  pasted_on: Day,
  conventions: Conventions,
  answers: Answers,
  named_parts: List<DayPart> = [],
}
