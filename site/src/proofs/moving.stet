// Why a move to an offered slot is carried out and makes no clash. Each offered change is sound,
// and sound changes put their own sessions where they say and leave all the others alone.
part of moving

// With changes that apply, a request's sessions go where those say, and its others stay put.
proof fn changes_that_apply_are_followed(
  before: Book,
  after: Book,
  was: Request,
  now: Request,
  changes: [Move],
  session: Session,
) {
  require identical(after, Book { ..before, requests: after.requests })
  require now == Request { ..was, moves: now.moves } and now.moves.are_after(was.moves, changes)
  require every it in changes {
    applies(before, was, it) and not was.canceled_days.has(it.asked.day)
  }

  require changes.all_distinct(it => it.asked)
  claim grants(after, now, session)
    == match changes.first_where(it => it.asked == session.asked()) {
      some(change) => session == placed(was.id, change.asked, change.to)
      none => grants(before, was, session)
    }

  prove every move: Move { applies(after, now, move) == applies(before, was, move) }

  if changes.first_where(it => it.asked == session.asked()) is some(change) {
    prove every it in changes { it.asked != change.asked or it == change }
    prove every it in now.moves.all { it.asked != change.asked or it == change }
    prove now.moves.all.has(change) == (change.asked != change.to)
  } else {
    prove every it in now.moves.all { it.asked != session.asked() or was.moves.all.has(it) }
    prove every it in was.moves.all { it.asked != session.asked() or now.moves.all.has(it) }
  }
}

spec fn is_plan_of(plan: Plan, book: Book) -> Bool {
  has_one_a_day(plan.timetable.sessions)
    and (every it: Session { plan.timetable.sessions.has(it) == is_booked(book, it) })
    and every request in book.requests {
      plan.entries.get(request.id) is some(entry) and entry.is_of(request, book)
    }
}

// The move would apply, to a session that isn't canceled, in a place that no other request has.
spec fn is_sound(change: Move, book: Book, request: Request) -> Bool {
  opaque

  applies(book, request, change)
    and not request.canceled_days.has(change.asked.day)
    and (change.to.day == change.asked.day
      or every move in request.moves.all { not move.keeps_off(change.asked, change.to.day) })
    and every other: Session {
      if is_booked(book, other) and other.request != request.id {
        not share_a_minute(placed(request.id, change.asked, change.to), other)
      }
    }
}

proof fn an_offered_move_is_sound(
  book: Book,
  request: Request,
  plan: Plan,
  picked: Picked,
  slot: Slot,
  today: Day,
  session: Session,
  change: Move,
) {
  require is_plan_of(plan, book)
    and book.requests.has(request)
    and request.id == picked.first.request
  require is_on_offer(slot, plan, picked, today)
  require plan.timetable.sessions.has(session)
    and picked.takes_in(session)
    and grants(book, request, session)
  require change.asked == session.asked() and in_week_of(slot, session.day) == change.to
  claim is_sound(change, book, request)

  prove every other in plan.timetable.sessions {
    other.request == request.id
      or not share_a_minute(placed(request.id, change.asked, change.to), other)
  }

  prove applies(book, request, change)
}

// `is_done` is whether the request took the changes.
proof fn an_offer_is_carried_out(
  before: Book,
  after: Book,
  plan: Plan,
  picked: Picked,
  slot: Slot,
  today: Day,
  moving: [Session],
  changes: [Move],
  is_done: Bool,
) {
  spec id = picked.first.request

  require before.has_distinct_ids()
    and is_plan_of(plan, before)
    and is_on_offer(slot, plan, picked, today)
  require has_one_a_day(moving) and every it: Session {
    moving.has(it) == (plan.timetable.sessions.has(it) and picked.takes_in(it))
  }

  require changes.size == moving.size and every at, it in moving {
    changes[at].asked == it.asked() and in_week_of(slot, it.day) == changes[at].to
  }

  require differ_only_in_moves(before, after, id) and every at, request in before.requests {
    if request.id == id { has_taken(request, after.requests[at], changes, is_done) }
  }

  claim is_done and has_moved_just(picked, slot, before, after) and has_no_new_clash(before, after)

  prove is_booked(before, picked.first)
  if before.requests.find_where(it => it.id == id) is some(at) {
    spec was = before.requests[at]
    spec now = after.requests[at]
    prove every it: Session {
      if it.request == id { is_booked(before, it) == grants(before, was, it) }
    } by {
      only_its_own_request_grants(before, at, it)
    }

    prove every it in moving { it.request == id and grants(before, was, it) }
    prove every i in 0..changes.size { is_sound(changes[i], before, was) } by {
      an_offered_move_is_sound(before, was, plan, picked, slot, today, moving[i], changes[i])
    }

    prove every i in 0..changes.size {
      every j in 0..changes.size {
        if week_of(changes[i].asked.day) == week_of(changes[j].asked.day) { i == j }
      }
    } by {
      prove moving[i].asked().day == moving[j].asked().day
      prove moving[i].asked().span == moving[j].asked().span
      a_session_has_one_place(before, was, moving[i], moving[j])
    }

    prove was.moves.can_take(changes)
    prove is_done
    prove every it: Session {
      is_booked(after, it) == is_booked_after(before, id, changes, it)
    } by {
      sound_changes_are_followed(before, after, at, changes, it)
    }

    prove every it: Session {
      if is_booked(before, it)
          and it.request == id
          and changes.any(change => change.asked == it.asked()) {
        picked.takes_in(it)
      }
    } by {
      if changes.find_where(change => change.asked == it.asked()) is some(i) {
        a_session_has_one_place(before, was, moving[i], it)
      }
    }

    prove every it in moving {
      in_week_of(slot, it.day) is some(to)
        and is_booked_after(before, id, changes, placed(id, it.asked(), to))
    }

    prove has_moved_just(picked, slot, before, after)
    sound_changes_make_no_clash(before, after, was, changes)
  }
}

// The changes put it there, or it was there already and they leave it alone.
spec fn is_booked_after(before: Book, id: Int, changes: [Move], session: Session) -> Bool {
  (any change in changes { session == placed(id, change.asked, change.to) })
    or (is_booked(before, session)
      and (session.request != id or every change in changes { change.asked != session.asked() }))
}

proof fn sound_changes_make_no_clash(before: Book, after: Book, request: Request, changes: [Move]) {
  require every it in changes { is_sound(it, before, request) }
  require every it: Session {
    is_booked(after, it) == is_booked_after(before, request.id, changes, it)
  }

  claim has_no_new_clash(before, after)
}

proof fn only_its_own_request_grants(book: Book, at: Int, session: Session) {
  require book.has_distinct_ids()
    and 0 <= at < book.requests.size
    and book.requests[at].id == session.request
  claim is_booked(book, session) == grants(book, book.requests[at], session)
}

proof fn a_session_has_one_place(book: Book, request: Request, one: Session, other: Session) {
  require grants(book, request, one)
    and grants(book, request, other)
    and one.asked() == other.asked()
  claim one == other
}

proof fn sound_changes_are_followed(
  before: Book,
  after: Book,
  at: Int,
  changes: [Move],
  session: Session,
) {
  require before.has_distinct_ids() and 0 <= at < before.requests.size

  spec was = before.requests[at]

  require differ_only_in_moves(before, after, was.id)
    and after.requests[at].moves.are_after(was.moves, changes)
  require changes.all_distinct(it => week_of(it.asked.day))
    and every it in changes { is_sound(it, before, was) }

  claim is_booked(after, session) == is_booked_after(before, was.id, changes, session)

  if session.request == was.id {
    changes_that_apply_are_followed(before, after, was, after.requests[at], changes, session)
  } else {
    prove every i in 0..before.requests.size {
      grants(after, after.requests[i], session) == grants(before, before.requests[i], session)
    } by {
      if before.requests[i].id != was.id {
        changes_that_apply_are_followed(
          before,
          after,
          before.requests[i],
          after.requests[i],
          [],
          session,
        )
      }
    }
  }
}
