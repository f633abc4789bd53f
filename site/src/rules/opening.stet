// When the room is open, on each day of the week.
import json { Json }
import ./calendar { Weekday, days_since_monday, weekday }
import ./clashes { Slot }
import ./hours { Span }

// What's set for Saturday, or for Sunday.
pub type WeekendHours = as_weekdays | own(Span) | closed
pub WeekendHours is Json

pub data Opening {
  weekdays: Span,
  saturday: WeekendHours = :as_weekdays,
  sunday: WeekendHours = :as_weekdays,
}

pub fn Opening.setting_for(self, day: Weekday) -> WeekendHours {
  match day {
    :saturday => @saturday
    :sunday => @sunday
    else => :as_weekdays
  }
}

// Returns none if the room is closed that day.
pub fn Opening.on(self, day: Weekday) -> Span? {
  match @setting_for(day) {
    :as_weekdays => @weekdays
    :own(hours) => hours
    :closed => none
  }
}

pub fn Opening.is_open(self, day: Weekday, span: Span) -> Bool {
  @on(day) is some(hours) and span.is_within(hours)
}

pub fn Opening.has(self, slot: Slot) -> Bool {
  // Nobody comes to a locked room. This is worded afresh, since other claims rest on it.
  spec setting = match days_since_monday(slot.day) {
    5 => @saturday
    6 => @sunday
    else => WeekendHours.as_weekdays
  }

  claim result == match setting {
    :as_weekdays => @weekdays.from <= slot.span.from and slot.span.to <= @weekdays.to
    :own(hours) => hours.from <= slot.span.from and slot.span.to <= hours.to
    :closed => false
  }

  @is_open(weekday(slot.day), slot.span)
}

// The weekdays that a request asks for, in each reading of its dates that's still on offer.
pub type AskedDays = List<List<Weekday>>

// The room is open for these hours on all the days of some reading.
pub fn Opening.can_take(self, span: Span, asked: AskedDays) -> Bool {
  asked.any(days => days.all(day => @is_open(day, span)))
}

pub fn Opening.is_open_on_any(self, span: Span, asked: AskedDays) -> Bool {
  asked.any(days => days.any(day => @is_open(day, span)))
}

// `hours` is none if the room is closed that day.
pub data DayHours { day: Weekday, hours: Span? }

// The days that can take none of `spans`, or if there's no such day, those that rule one out.
pub fn Opening.days_against(self, spans: [Span], asked: AskedDays) -> List<DayHours> {
  against = asked.flat_map(days => {
    take_none = days.filter(day => not spans.any(span => @is_open(day, span)))
    rule_one_out = days.filter(day => not spans.all(span => @is_open(day, span)))
    if take_none.is_empty() { rule_one_out } else { take_none }
  })

  Weekday.all.filter(day => against.has(day)).map(day => DayHours { day, hours: @on(day) })
}

// From the week's earliest opening to its latest closing.
pub fn Opening.widest(self) -> Span {
  claim every day: Weekday {
    if @on(day) is some(hours) { hours.is_within(result) }
  }

  (saturday, sunday) = (@on(:saturday) else @weekdays, @on(:sunday) else @weekdays)
  Span {
    from: min(@weekdays.from, min(saturday.from, sunday.from)),
    to: max(@weekdays.to, max(saturday.to, sunday.to)),
  }
}
