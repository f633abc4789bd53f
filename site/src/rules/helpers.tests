import time
import ./calendar { Day }
import ./hours { Span }

pub fn day_at(iso_date: Str) -> Day {
  (time.Date.parse(iso_date) else panic("that isn't a date")).day_number()
}

pub fn span(from_hour: Int, to_hour: Int) -> Span {
  Span { from: from_hour * 60, to: to_hour * 60 }
}
