import time
import ./calendar { Day }
import ./context { Answers, Context, Conventions }
import ./hours { Span }
import ./opening { Opening }

// Unless a test says otherwise, its requests are pasted on this Friday, and its term ends on this
// Sunday.
pub const day_of_pasting = day_at("2027-01-08")
pub const end_of_term = day_at("2027-02-07")

// The room is open 08:00–18:00 every day, and nothing has been set or answered.
pub const plain_context = Context {
  opening: Opening { weekdays: span(8, 18) },
  term_end: end_of_term,
  pasted_on: day_of_pasting,
  conventions: Conventions {},
  answers: Answers {},
}

pub fn day_at(iso_date: Str) -> Day {
  (time.Date.parse(iso_date) else panic("that isn't a date")).day_number()
}

pub fn span(from_hour: Int, to_hour: Int) -> Span {
  Span { from: from_hour * 60, to: to_hour * 60 }
}

// Turns a drawn number into one of the choices.
pub fn pick(choices: [Text], number: u8) -> Text { choices[number % choices.size] }
