// The book as the browser keeps it, and each change that the attendant can make to it.
import locale
import storage
import ./book { Book, Pasted }
import ./plan { Plan }
import ./rules/calendar { Day }

pub var today = current_day()

live store = storage.slot("book", Book(@today))

pub live room = @store.value.room
pub live current = Plan(@store.value)

// The page may be left open overnight.
task follow_the_date {
  loop {
    await sleep(1m)
    @today = current_day()
  }
}

fn current_day() -> Day {
  (locale.local_date(Clock.now()) else panic("the clock is past the year 9999")).day_number()
}

pub fn paste(text: Str) -> Pasted {
  day = @today
  @store.change(it => it.paste(text, day))
}
