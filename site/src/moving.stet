// Moving sessions, putting them back, and undoing either.
import ./book { Book, Request }
import ./plan { Plan, applies, asks_for, context_of, grants, has_one_a_day, is_booked }
import ./rules/calendar { Day, week_of }
import ./rules/clashes { Session, Slot, share_a_minute }
import ./rules/moves { Move }
import ./slots { Picked, free_slots, in_week_of, is_on_offer }

part proofs/moving

// Where some of a request's sessions were and where they went, for Undo.
pub data Moved { request: Int, before: List<Move>, after: List<Move> }

// The books differ only in the moves of the request that has this id.
spec fn differ_only_in_moves(before: Book, after: Book, id: Int) -> Bool {
  identical(after, Book { ..before, requests: after.requests })
    and after.requests.size == before.requests.size
    and every at, request in before.requests {
      after.requests[at] == Request { ..request, moves: after.requests[at].moves }
        and (request.id == id or after.requests[at] == request)
    }
}

// It has taken the changes, unless they could put two sessions on one day.
spec fn has_taken(was: Request, now: Request, changes: [Move], is_done: Bool) -> Bool {
  if is_done { now.moves.are_after(was.moves, changes) } else { not was.moves.can_take(changes) }
}

fn change_moves(edit book: Book, id: Int, changes: [Move]) -> Moved? {
  claim differ_only_in_moves(old book, book, id)
  claim if result is none { identical(book, old book) }
  claim if (old book).has_distinct_ids() {
    every at, request in (old book).requests {
      if request.id == id {
        has_taken(request, book.requests[at], changes, result is not none)
      }
    }
  }

  at = try book.requests.find_where(it => it.id == id)
  was = book.requests[at].moves
  before = changes.map(it => Move { asked: it.asked, to: was.place_of(it.asked) })
  book.requests[at].moves = try was.after(changes)
  Moved { request: id, before, after: changes }
}

// What was picked is at the slot's weekday and hours, each in its own week, and the rest stay put.
spec fn has_moved_just(picked: Picked, slot: Slot, before: Book, after: Book) -> Bool {
  opaque

  every was: Session {
    if is_booked(before, was) {
      if picked.takes_in(was) {
        in_week_of(slot, was.day) is some(to)
          and is_booked(after, placed(was.request, was.asked(), to))
      } else {
        is_booked(after, was)
      }
    }
  }
}

// Any two requests' sessions that share a minute afterward were both just there before.
spec fn has_no_new_clash(before: Book, after: Book) -> Bool {
  every one: Session {
    every other: Session {
      if is_booked(after, one)
          and is_booked(after, other)
          and one.request != other.request
          and share_a_minute(one, other) {
        is_booked(before, one) and is_booked(before, other)
      }
    }
  }
}

fn moves_to(slot: Slot, moving: [Session]) -> List<Move> {
  claim result.size == moving.size and every at, it in moving {
    result[at].asked == it.asked() and in_week_of(slot, it.day) == result[at].to
  }

  var changes = List<Move>()
  for session in moving {
    to = in_week_of(slot, session.day) else panic("a free slot is in every week")
    changes.push(Move { asked: session.asked(), to })
  }

  changes
}

// Moves nothing, and returns none, unless the slot is on offer in this book.
pub fn move_sessions(edit book: Book, picked: Picked, slot: Slot, today: Day) -> Moved? {
  spec before = old book
  claim differ_only_in_moves(before, book, picked.first.request)
  claim if result is none { identical(book, before) }
  claim if before.has_distinct_ids() {
    (result is not none) == is_on_offer(slot, Plan(before), picked, today)
  }

  claim if before.has_distinct_ids() and result is not none {
    has_moved_just(picked, slot, before, book)
  }

  claim if before.has_distinct_ids() { has_no_new_clash(before, book) }

  plan = Plan(book)
  if not free_slots(plan, picked, today).has(slot) { return none }
  moving = picked.sessions(plan)
  changes = moves_to(slot, moving)
  moved = change_moves(edit book, picked.first.request, changes)
  prove if before.has_distinct_ids() {
    moved is not none
      and has_moved_just(picked, slot, before, book)
      and has_no_new_clash(before, book)
  } by {
    an_offer_is_carried_out(
      before,
      book,
      plan,
      picked,
      slot,
      today,
      moving,
      changes,
      moved is not none,
    )
  }

  moved
}

// One that goes to where it was asked for no longer counts as moved.
spec fn placed(request: Int, asked: Slot, to: Slot) -> Session {
  Session {
    request,
    day: to.day,
    span: to.span,
    moved_from: if to == asked { none } else { some(asked) },
  }
}

// This may put them into a clash. Returns none if the request has gone.
pub fn put_back(edit book: Book, id: Int, asked: [Slot]) -> Moved? {
  claim differ_only_in_moves(old book, book, id)

  change_moves(edit book, id, asked.map(it => Move { asked: it, to: it }))
}

// Changes nothing, and returns false, if a later move would be lost or would share its day.
pub fn undo(edit book: Book, moved: Moved) -> Bool {
  claim differ_only_in_moves(old book, book, moved.request)
  claim result or identical(book, old book)

  request = book.requests.first_where(it => it.id == moved.request) else return false
  if not moved.after.all(it => request.moves.place_of(it.asked) == it.to) { return false }
  change_moves(edit book, moved.request, moved.before) is not none
}
