// The free slots that sessions can be moved to.
import ./plan { Entry, Plan }
import ./rules/calendar { Day, week_of, weekday }
import ./rules/clashes { Session, Slot }
import ./rules/hours { Span }

// The session that the attendant picked, alone or with the later ones on its weekday.
pub data Picked { first: Session, with_later: Bool }

// This goes by the days that were asked for, wherever the sessions are now.
pub fn Picked.takes_in(self, session: Session) -> Bool {
  (day, first_day) = (session.asked().day, @first.asked().day)
  is_later = day > first_day and weekday(day) == weekday(first_day)
  session == @first or (@with_later and session.request == @first.request and is_later)
}

pub fn Picked.sessions(self, plan: Plan) -> List<Session> {
  plan.timetable.sessions.filter(it => @takes_in(it))
}

// The same weekday and hours in another day's week. It's none only past the year 9999.
pub fn in_week_of(slot: Slot, day: Day) -> Slot? {
  Slot { day: try Day.of(slot.day + 7 * (week_of(day) - week_of(slot.day))), span: slot.span }
}

// All that's in this request's way: the others' sessions, and what waiting requests hold.
fn taken_for(plan: Plan, request: Int) -> Map<Day, List<Slot>> {
  booked = plan.timetable.sessions.filter(it => it.request != request).map(it => it.slot())
  (booked + plan.held_slots()).group_by(it => it.day)
}

fn is_free(to: Slot, session: Session, entry: Entry, taken: Map<Day, List<Slot>>) -> Bool {
  asked = session.asked()
  if to.span.length() != asked.span.length() { return false }
  if taken.get(to.day) is some(others) and others.any(it => it.span.overlaps(to.span)) {
    return false
  }

  to.day == asked.day
    or not (entry.asks_for(Slot { day: to.day, span: asked.span })
      or entry.request.moves.all.any(it => it.keeps_off(asked, to.day)))
}

// Each slot in the session's week that has its length, and starts on the hour or half hour.
fn slots_around(session: Session, opening: Span) -> List<Slot> {
  var found = List<Slot>()
  for days_on in 0..7 {
    day = Day.of(7 * week_of(session.day) - 3 + days_on) else continue
    for half_hours in 0..48 {
      (from, to) = (30 * half_hours, 30 * half_hours + session.span.length())
      if opening.from <= from and to <= opening.to {
        found.push(Slot { day, span: Span { from, to } })
      }
    }
  }

  found
}

// Gives where the first session would go, in order. The others go to the same in their own weeks.
pub fn free_slots(plan: Plan, picked: Picked, today: Day) -> List<Slot> {
  if picked.first.day < today or not plan.timetable.sessions.has(picked.first) { return [] }
  entry = plan.entries.get(picked.first.request) else panic("each session comes from an entry")
  (moving, taken) = (picked.sessions(plan), taken_for(plan, picked.first.request))
  slots_around(picked.first, entry.context.opening).filter(slot => {
    moving.any(it => in_week_of(slot, it.day) != it.slot())
      and moving.all(
        it => in_week_of(slot, it.day) is some(to)
          and to.day >= today
          and is_free(to, it, entry, taken)
      )
  })
}

// The fewest days away, then the closest start, and the earlier on a tie.
pub fn nearest(slots: [Slot], now: Slot) -> Slot? {
  slots.min_by(
    it => ((it.day - now.day).abs(), (it.span.from - now.span.from).abs(), it.day, it.span.from)
  )
}
