// The free slots that sessions can be moved to.
import ./book { Book }
import ./plan { Entry, Plan }
import ./rules/calendar { Day, week_of, weekday }
import ./rules/clashes { Session, Slot }
import ./rules/hours { Span }
import ./rules/opening { Opening }

// The session that the attendant picked, alone or with the later ones on its weekday.
pub data Picked { first: Session, with_later: Bool }

// This goes by the days that were asked for, wherever the sessions are now.
pub fn Picked.takes_in(self, session: Session) -> Bool {
  (day, first_day) = (session.asked().day, @first.asked().day)
  is_later = day > first_day and weekday(day) == weekday(first_day)
  session == @first or (@with_later and session.request == @first.request and is_later)
}

pub fn Picked.sessions(self, plan: Plan) -> List<Session> {
  plan.timetable.sessions.filter(it => @takes_in(it))
}

// The same weekday and hours in another day's week. It's none only past the year 9999.
pub fn in_week_of(slot: Slot, day: Day) -> Slot? {
  claim every to: Slot {
    (result == to)
      == (to.span == slot.span
        and week_of(to.day) == week_of(day)
        and weekday(to.day) == weekday(slot.day))
  }

  Slot { day: try Day.of(slot.day + 7 * (week_of(day) - week_of(slot.day))), span: slot.span }
}

spec fn takes_a_minute_of(one: Slot, other: Slot) -> Bool {
  one.day == other.day and max(one.span.from, other.span.from) < min(one.span.to, other.span.to)
}

// Another request has a session then, or a waiting one holds it.
spec fn is_wanted_by_others(to: Slot, plan: Plan, request: Int) -> Bool {
  opaque

  (any it in plan.timetable.sessions { it.request != request and takes_a_minute_of(it.slot(), to) })
    or any held in plan.held_slots() { takes_a_minute_of(held, to) }
}

fn is_taken(to: Slot, taken: Map<Day, List<Slot>>) -> Bool {
  taken.get(to.day) is some(others) and others.any(it => it.span.overlaps(to.span))
}

fn taken_for(plan: Plan, request: Int) -> Map<Day, List<Slot>> {
  claim every to: Slot {
    is_taken(to, result) == is_wanted_by_others(to, plan, request)
  }

  booked = plan.timetable.sessions.filter(it => it.request != request).map(it => it.slot())
  (booked + plan.held_slots()).group_by(it => it.day)
}

fn is_free(to: Slot, session: Session, entry: Entry, taken: Map<Day, List<Slot>>) -> Bool {
  asked = session.asked()
  if to.span.length() != asked.span.length() { return false }
  if is_taken(to, taken) { return false }
  to.day == asked.day
    or not (entry.asks_for(Slot { day: to.day, span: asked.span })
      or entry.request.moves.all.any(it => it.keeps_off(asked, to.day)))
}

fn days_in_week_of(day: Day) -> List<Day> {
  claim every other: Day { result.has(other) == (week_of(other) == week_of(day)) }

  var found = List<Day>()
  monday = 7 * week_of(day) - 3
  for number in monday..monday + 7 {
    if Day.of(number) is some(next) { found.push(next) }
  }

  found
}

// The hours as long as `like` that start on the hour or half hour, within opening hours.
fn half_hourly(like: Span, opening: Span) -> List<Span> {
  claim every span: Span { result.has(span) == is_like(span, like, opening) }

  var found = List<Span>()
  for half_hours in 0..48 {
    invariant every span: Span {
      found.has(span) == (is_like(span, like, opening) and span.from < 30 * half_hours)
    }

    (from, to) = (30 * half_hours, 30 * half_hours + like.length())
    if opening.from <= from and to <= opening.to { found.push(Span { from, to }) }
  }

  found
}

spec fn is_like(span: Span, like: Span, opening: Span) -> Bool {
  span.length() == like.length() and span.from % 30 == 0 and span.is_within(opening)
}

fn slots_on(day: Day, like: Span, opening: Opening) -> List<Slot> {
  hours = opening.on(weekday(day)) else return []
  half_hourly(like, hours).map(span => Slot { day, span })
}

fn slots_around(session: Session, opening: Opening) -> List<Slot> {
  claim every slot: Slot {
    result.has(slot)
      == (week_of(slot.day) == week_of(session.day)
        and opening.on(weekday(slot.day)) is some(hours)
        and is_like(slot.span, session.span, hours))
  }

  days_in_week_of(session.day).flat_map(day => slots_on(day, session.span, opening))
}

// It keeps every rule for this one session.
spec fn suits(to: Slot, session: Session, plan: Plan, entry: Entry, today: Day) -> Bool {
  asked = session.asked()
  to.span.to - to.span.from == asked.span.to - asked.span.from
    and to.span.from % 30 == 0
    and entry.context.opening.has(to)
    and to.day >= today
    and not is_wanted_by_others(to, plan, session.request)
    and (to.day == asked.day
      or (not entry.asks_for(Slot { ..asked, day: to.day })
        and every move in entry.request.moves.all { not move.keeps_off(asked, to.day) }))
}

pub spec fn is_on_offer(slot: Slot, plan: Plan, picked: Picked, today: Day) -> Bool {
  picked.first.day >= today
    and plan.timetable.sessions.has(picked.first)
    and week_of(slot.day) == week_of(picked.first.day)
    and slot.span.length() == picked.first.span.length()
    and plan.entries.get(picked.first.request) is some(entry)
    and (every it in plan.timetable.sessions {
      if picked.takes_in(it) {
        in_week_of(slot, it.day) is some(to) and suits(to, it, plan, entry, today)
      }
    })
    and any it in plan.timetable.sessions {
      picked.takes_in(it) and in_week_of(slot, it.day) != it.slot()
    }
}

// Gives where the first session would go, in order. The others go to the same in their own weeks.
pub fn free_slots(plan: Plan, picked: Picked, today: Day) -> List<Slot> {
  claim every slot: Slot { result.has(slot) == is_on_offer(slot, plan, picked, today) }

  if picked.first.day < today or not plan.timetable.sessions.has(picked.first) { return [] }
  entry = plan.entries.get(picked.first.request) else panic("each session comes from an entry")
  (moving, taken) = (picked.sessions(plan), taken_for(plan, picked.first.request))
  slots_around(picked.first, entry.context.opening).filter(slot => {
    moving.any(it => in_week_of(slot, it.day) != it.slot())
      and moving.all(
        it => in_week_of(slot, it.day) is some(to)
          and to.day >= today
          and is_free(to, it, entry, taken)
      )
  })
}

// Nobody is offered a locked room, for the first session or for any that goes with it.
pub proof fn every_slot_on_offer_is_open(
  book: Book,
  picked: Picked,
  today: Day,
  slot: Slot,
  day: Day,
) {
  require free_slots(Plan(book), picked, today).has(slot)
  claim book.room.opening().has(slot)
  claim if in_week_of(slot, day) is some(to) { book.room.opening().has(to) }
}

// The fewest days away, then the closest start, and the earlier on a tie.
spec fn is_nearer(one: Slot, other: Slot, now: Slot) -> Bool {
  days = (one.day - now.day).abs() - (other.day - now.day).abs()
  minutes = (one.span.from - now.span.from).abs() - (other.span.from - now.span.from).abs()
  is_earlier = one.day < other.day or (one.day == other.day and one.span.from < other.span.from)
  days < 0 or (days == 0 and (minutes < 0 or (minutes == 0 and is_earlier)))
}

pub fn nearest(slots: [Slot], now: Slot) -> Slot? {
  claim (result is none) == slots.is_empty()
  claim if result is some(best) {
    slots.has(best) and every other in slots { not is_nearer(other, best, now) }
  }

  slots.min_by(
    it => ((it.day - now.day).abs(), (it.span.from - now.span.from).abs(), it.day, it.span.from)
  )
}
