// Moving sessions, putting them back, and undoing either.
import ./book { Book }
import ./plan { Plan }
import ./rules/calendar { Day }
import ./rules/clashes { Slot }
import ./rules/moves { Move }
import ./slots { Picked, free_slots, in_week_of }

// Where some of a request's sessions were and where they went, for Undo.
pub data Moved { request: Int, before: List<Move>, after: List<Move> }

fn change_moves(edit book: Book, id: Int, changes: [Move]) -> Moved? {
  at = try book.requests.find_where(it => it.id == id)
  was = book.requests[at].moves
  before = changes.map(it => Move { asked: it.asked, to: was.place_of(it.asked) })
  book.requests[at].moves = try was.after(changes)
  Moved { request: id, before, after: changes }
}

// Moves nothing, and returns none, unless the slot is on offer in this book.
pub fn move_sessions(edit book: Book, picked: Picked, slot: Slot, today: Day) -> Moved? {
  plan = Plan(book)
  if not free_slots(plan, picked, today).has(slot) { return none }
  changes = picked.sessions(plan).map(it => Move {
    asked: it.asked(),
    to: in_week_of(slot, it.day) else panic("the slot is free"),
  })

  change_moves(edit book, picked.first.request, changes)
}

// This may put them into a clash. Returns none if the request has gone.
pub fn put_back(edit book: Book, id: Int, asked: [Slot]) -> Moved? {
  change_moves(edit book, id, asked.map(it => Move { asked: it, to: it }))
}

// Changes nothing, and returns false, if a later move would be lost or would share its day.
pub fn undo(edit book: Book, moved: Moved) -> Bool {
  request = book.requests.first_where(it => it.id == moved.request) else return false
  if not moved.after.all(it => request.moves.place_of(it.asked) == it.to) { return false }
  change_moves(edit book, moved.request, moved.before) is not none
}
