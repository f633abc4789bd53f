import time
import ./calendar { Day }
import ./context { Answers, Context, Conventions }
import ./dates { WrittenDate, WrittenDates }
import ./decision { Reason }
import ./hours { Span, WrittenHours, WrittenTime }
import ./hours_stage { HoursDecision, HoursReading }
import ./opening { Opening }
import ./stages { Wanted }

// Unless a test says otherwise, its requests are pasted on this Friday, and its term ends on this
// Sunday.
pub const day_of_pasting = day_at("2027-01-08")
pub const end_of_term = day_at("2027-02-07")

// The room is open 08:00–18:00 every day, and nothing has been set or answered.
pub const plain_context = Context {
  opening: Opening { weekdays: span(8, 18) },
  term_end: end_of_term,
  pasted_on: day_of_pasting,
  conventions: Conventions {},
  answers: Answers {},
}

// "Tir 3, 2-4"
pub const one_session = Wanted {
  dates: WrittenDates { first: WrittenDate { day: 3, month: 5, calendar: :ethiopian } },
  hours: WrittenHours { from: WrittenTime { hour: 2 }, to: WrittenTime { hour: 4 } },
}

pub fn day_at(iso_date: Str) -> Day {
  (time.Date.parse(iso_date) else panic("that isn't a date")).day_number()
}

pub fn span(from_hour: Int, to_hour: Int) -> Span {
  Span { from: from_hour * 60, to: to_hour * 60 }
}

// Turns a drawn number into one of the choices.
pub fn pick(choices: [Text], number: u8) -> Text { choices[number % choices.size] }

// These bound the numbers that a test draws.
pub type DialHour = Int where 1 <= it <= 12
pub type FewHours = Int where 1 <= it <= 4
pub type DayOfFortnight = Int where 0 <= it < 14

// What's settled and how, or what's offered, whatever the question says.
pub type Verdict = settled(HoursReading, Reason) | ask(List<HoursReading>)

pub fn verdict(decision: HoursDecision) -> Verdict? {
  match decision {
    :settled(reading, reason) => :settled(reading, reason)
    :ask(options, _) => :ask(options)
    :nothing_fits => none
  }
}
