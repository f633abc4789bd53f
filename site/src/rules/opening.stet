// When the room is open, on each day of the week.
import json { Json }
import ./calendar { Weekday }
import ./hours { Span }

// What's set for Saturday, or for Sunday.
pub type WeekendHours = as_weekdays | own(Span) | closed
pub WeekendHours is Json

pub data Opening {
  weekdays: Span,
  saturday: WeekendHours = :as_weekdays,
  sunday: WeekendHours = :as_weekdays,
}

pub fn Opening.setting_for(self, day: Weekday) -> WeekendHours {
  match day {
    :saturday => @saturday
    :sunday => @sunday
    else => :as_weekdays
  }
}

// Returns none if the room is closed that day.
pub fn Opening.on(self, day: Weekday) -> Span? {
  match @setting_for(day) {
    :as_weekdays => @weekdays
    :own(hours) => hours
    :closed => none
  }
}

pub fn Opening.is_open(self, day: Weekday, span: Span) -> Bool {
  @on(day) is some(hours) and span.is_within(hours)
}

// From the week's earliest opening to its latest closing.
pub fn Opening.widest(self) -> Span {
  claim every day: Weekday {
    if @on(day) is some(hours) { hours.is_within(result) }
  }

  (saturday, sunday) = (@on(:saturday) else @weekdays, @on(:sunday) else @weekdays)
  Span {
    from: min(@weekdays.from, min(saturday.from, sunday.from)),
    to: max(@weekdays.to, max(saturday.to, sunday.to)),
  }
}
