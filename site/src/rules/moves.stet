// The sessions of one request that the attendant has moved, and when each move applies.
import json { Json }
import ./calendar { Day, week_of }
import ./clashes { Session, Slot }
import ./hours { Span }
import ./opening { Opening }

// A move belongs to the day and hours that were asked for.
pub data Move { asked: Slot, to: Slot }
  where asked.span.length() == to.span.length() and week_of(asked.day) == week_of(to.day)

pub Move is Json

fn Move.changes_the_day(self) -> Bool { @to.day != @asked.day }

// Whether it keeps another session off `day`. Moves from the same hours can come to apply together,
// so one that doesn't apply now counts too.
pub fn Move.keeps_off(self, other: Slot, day: Day) -> Bool {
  @changes_the_day() and @to.day == day and @asked.span == other.span and @asked.day != other.day
}

// Why a move doesn't apply.
pub type Obstacle = unsettled | not_asked_for | new_day_asked_for | closed

// The request asks for `hours` on each of `days`.
pub fn Move.obstacle(self, days: [Day], hours: Span, opening: Opening) -> Obstacle? {
  if @asked.span != hours or not days.has(@asked.day) { return :not_asked_for }
  if @changes_the_day() and days.has(@to.day) { return :new_day_asked_for }
  if not opening.has(@to) { return :closed }
  none
}

// They're for different sessions, and can't put those on one day.
fn Move.can_go_with(self, other: Move) -> Bool {
  @asked != other.asked and not (other.changes_the_day() and @keeps_off(other.asked, other.to.day))
}

fn are_consistent(moves: [Move]) -> Bool {
  claim result
    == ((every it in moves { it.asked != it.to }) and every i, one in moves {
      every j, other in moves { i == j or one.can_go_with(other) }
    })

  for at, move in moves {
    if move.asked == move.to or not moves[..at].all(it => it.can_go_with(move)) { return false }
  }

  true
}

pub type Moves { pub readonly all: List<Move> }
  claim are_consistent(@all)

pub Moves is Json

pub fn Moves.new() -> Moves { Moves { all: [] } }

// Where a session goes if its move applies. One that has none stays where it was asked for.
pub fn Moves.place_of(self, asked: Slot) -> Slot {
  @all.first_where(it => it.asked == asked)?.to else asked
}

// Gives a session that was asked for as it's booked. `days` are all that its request asks for.
pub fn Moves.apply_to(self, session: Session, days: [Day], opening: Opening) -> Session {
  move = @all.first_where(it => it.asked == session.slot()) else return session
  if move.obstacle(days, session.span, opening) is not none { return session }
  Session { request: session.request, day: move.to.day, span: move.to.span, moved_from: move.asked }
}

spec fn is_replaced(move: Move, changes: [Move]) -> Bool {
  any change in changes { change.asked == move.asked }
}

// Each of `changes` has replaced its session's move, or dropped it if it's to where that was asked
// for.
pub spec fn Moves.are_after(self, before: Moves, changes: [Move]) -> Bool {
  every move: Move {
    @all.has(move)
      == if is_replaced(move, changes) {
        changes.has(move) and move.asked != move.to
      } else {
        before.all.has(move)
      }
  }
}

// The changes are in different weeks, and each stays on its day or goes to one that's not kept.
pub spec fn Moves.can_take(self, changes: [Move]) -> Bool {
  changes.all_distinct(it => week_of(it.asked.day)) and every change in changes {
    change.to.day == change.asked.day
      or every move in @all { not move.keeps_off(change.asked, change.to.day) }
  }
}

// Returns none if two sessions could then end up on one day.
pub fn Moves.after(self, changes: [Move]) -> Moves? {
  claim if result is some(moves) { moves.are_after(self, changes) }
  claim if @can_take(changes) { result is not none }

  all = @all.filter(it => not changes.any(change => change.asked == it.asked))
    + changes.filter(it => it.asked != it.to)
  if are_consistent(all) { Moves { all } } else { none }
}
