import time
import ./calendar { Day }

pub fn day_at(iso_date: Str) -> Day {
  (time.Date.parse(iso_date) else panic("that isn't a date")).day_number()
}
