// The book as the browser keeps it, and each change that the attendant can make to it.
import json
import locale
import storage
import widgets/toasts
import ./book { Pasted, Room, department_key, read_book }
import ./changes
import ./examples { add_examples, example_book }
import ./language/names
import ./listing { list_sessions }
import ./moving { Moved }
import ./plan { Plan }
import ./rules/calendar { Calendar, Day }
import ./rules/clashes { Session, Slot }
import ./rules/context { Conventions }
import ./rules/hours { Counting, Span }
import ./rules/repeats { DayRange }
import ./slots { Picked }
import ./term

pub var today = current_day()

live store = storage.slot("book", example_book(@today), from_text: read_book)

// If the slot can't read its text, it copies that to this key as it next saves.
live unread = storage.slot("book.unread", "", from_text: as_written)

pub live has_unread_book = @store.is_unreadable or @unread.found is not none

pub live room = @store.value.room
pub live widest_hours = @room.opening().widest()
pub live requests = @store.value.requests
pub live current = Plan(@store.value)
pub live sessions = list_sessions(@current)
pub live clashing_sessions = @sessions.filter(it => it.is_clashing)
pub live clashes_by_pair = @current.timetable.clashes_by_pair(@today)
pub live unsettled = @current.unsettled()
pub live departments = @current.departments(@store.value)

// The page may be left open overnight.
task follow_the_date {
  loop {
    await sleep(1m)
    @today = current_day()
  }
}

fn current_day() -> Day {
  (locale.local_date(Clock.now()) else panic("the clock is past the year 9999")).day_number()
}

fn as_written(text: Str) -> Text? { Text(text) }

// A second loss is copied to "book.unread.2", and so on.
fn unread_keys() -> List<Text> {
  Storage.keys(:local).filter(it => it.starts_with("book.unread"))
}

pub fn unread_texts() -> List<Text> {
  var keys = unread_keys()
  if @store.is_unreadable { keys.push("book") }
  Set.of(keys.filter_map(key => Storage.get(:local, key))).keys()
}

// The texts move to another key, so that they aren't erased and a later loss is reported afresh.
pub fn dismiss_unread_book() {
  // The slot wouldn't save a value that hasn't changed, so this writes over its text directly.
  is_dismissed = Storage.set(:local, "book.aside", unread_texts().join("\n"))
    and (not @store.is_unreadable or Storage.set(:local, "book", json.encode(@store.value)))
    and unread_keys().reversed().all(key => Storage.set(:local, key, none))
  if not is_dismissed {
    toasts.show("The browser has no room to set the unread text aside.")
  }
}

pub fn paste(text: Str) -> Pasted {
  day = @today
  @store.change(it => it.paste(text, day))
}

pub fn answer_dates(id: Int, dates: DayRange?) {
  @store.change(it => it.change_request(id, request => request.answers.dates = dates))
}

pub fn answer_hours(id: Int, hours: Span?) {
  @store.change(it => it.change_request(id, request => request.answers.hours = hours))
}

pub fn set_calendar(department: Str, calendar: Calendar?) {
  @store.change(
    it => it.conventions.get_or_insert(department_key(department), Conventions {}).calendar =
      calendar
  )
}

pub fn set_counting(department: Str, counting: Counting?) {
  @store.change(
    it => it.conventions.get_or_insert(department_key(department), Conventions {}).counting =
      counting
  )
}

pub fn gaining_from(term_end: Day) -> List<Int> { term.gaining_from(@store.value, term_end) }

pub fn let_in_by(changed: Room) -> List<Int> { term.let_in_by(@store.value, changed) }

// Returns false if the attendant has to be asked again.
pub fn set_room(changed: Room, running_on: [Int]) -> Bool {
  @store.change(it => term.change_room(edit it, changed, running_on))
}

pub fn let_run_on(id: Int) {
  @store.change(it => it.change_request(id, request => request.kept_end = none))
}

pub fn reword(id: Int, text: Str) {
  @store.change(it => it.change_request(id, request => changes.reword(edit request, text)))
}

pub fn show_examples() {
  day = @today
  @store.change(it => add_examples(edit it, day))
}

pub action remove(ids: List<Int>) {
  overlap if running

  removal = @store.change(it => changes.remove_requests(edit it, ids))
  count = removal.removed.requests.size.with_noun("request", "requests")
  if await toasts.show_with_button("Removed {count}.", "Undo") {
    @store.change(it => changes.undo_removal(edit it, removal))
  }
}

// Cancels some sessions of one request, and leaves the rest of its repeat.
pub action cancel_sessions(going: List<Session>) {
  overlap if running

  (id, days) = (going[0].request, going.map(it => it.asked().day))
  canceled = @store.change(it => it.cancel(id, days))
  when = if going is [only] { names.full_date(only.day).english } else { "{going.size} days" }
  if await toasts.show_with_button("Canceled #{id} on {when}.", "Undo") {
    restore_sessions(id, canceled)
  }
}

pub fn restore_sessions(id: Int, days: [Day]) {
  @store.change(
    it => it.change_request(id, request => request.canceled_days.retain(day => not days.has(day)))
  )
}

// Returns false if the slot is no longer free, as when another tab has taken it.
pub fn move_sessions(picked: Picked, slot: Slot) -> Bool {
  day = @today
  moved = @store.change(it => moving.move_sessions(edit it, picked, slot, day)) else return false
  (id, hours) = (moved.request, names.international_hours(slot.span))
  message = if moved.after.size == 1 {
    "Moved #{id} to {names.full_date(slot.day).english}, {hours}."
  } else {
    "Moved {moved.after.size} sessions of #{id} to {names.weekday_of(slot.day).english}s, {hours}."
  }

  offer_undo(message, moved)
  true
}

pub fn put_back(id: Int, asked: [Slot]) {
  moved = @store.change(it => moving.put_back(edit it, id, asked)) else return
  offer_undo("Put back {asked.size.with_noun("move", "moves")} of #{id}.", moved)
}

action offer_undo(message: Text, moved: Moved) {
  overlap if running

  if not await toasts.show_with_button(message, "Undo") { return }
  if not @store.change(it => moving.undo(edit it, moved)) {
    toasts.show("#{moved.request} has changed since, so that wasn't undone.")
  }
}
