// Moving the end of term, which mustn't lengthen a class behind the attendant's back.
import ./book { Book, Request, Room }
import ./plan { context_for, context_of, grants }
import ./reading/chunks { chunks }
import ./reading/parse { parse, parse_days }
import ./rules/calendar { Day }
import ./rules/clashes { Session, Slot }
import ./rules/context { Context }
import ./rules/stages { Wanted }
import ./rules/term_end { gains_days, is_let_in, starts_after }

// It's a repeat with no end of its own that starts by the old end, and the new one gives it more.
fn gains(book: Book, request: Request, old_end: Day, new_end: Day) -> Bool {
  line = chunks(request.text)
  (dates, repeat) = parse_days(line) catch _ { return false }
  context = Context { ..context_for(book, request, line), term_end: request.end_within(old_end) }
  gains_days(dates, repeat, context, request.end_within(new_end))
}

// The ids of the requests that the attendant has to be asked about.
pub fn gaining_from(book: Book, new_end: Day) -> List<Int> {
  book.requests.filter(it => gains(book, it, book.room.term_end, new_end)).map(it => it.id)
}

// With the hours that `room` has, its earlier end leaves out a day that holds the request up.
fn lets_in(book: Book, request: Request, room: Room) -> Bool {
  line = chunks(request.text)
  wanted = parse(line) catch _ { return false }
  context = Context { ..context_for(book, request, line), opening: room.opening() }
  is_let_in(wanted, context, request.end_within(room.term_end))
}

// The ids of the others that the attendant has to be asked about, if the end is earlier.
pub fn let_in_by(book: Book, room: Room) -> List<Int> {
  book.requests
    .filter(
      it => lets_in(book, it, room) and not gains(book, it, book.room.term_end, room.term_end)
    )
    .map(it => it.id)
}

// Gives the request the old end to keep, if a later one would lengthen it.
pub fn held_back(book: Book, request: Request, old_end: Day, new_end: Day) -> Request {
  claim result == Request { ..request, kept_end: result.kept_end }

  if new_end <= old_end or not gains(book, request, old_end, new_end) { return request }
  Request { ..request, kept_end: old_end }
}

// The book has this session already, moved or not, or else its request starts after the term ends.
spec fn is_no_surprise(book: Book, request: Request, session: Session) -> Bool {
  opaque

  if parse(chunks(request.text)) returns wanted {
    context = context_of(book, request)
    wanted.books(session.asked().day, session.asked().span, context)
      or starts_after(wanted, book.room.term_end, context)
  }
}

// `running_on` has the ids of the requests that the attendant lets gain sessions. An earlier end
// can book a repeat that ran for over a year, or that one of its days held up. No kept end would
// stop that, so unless it's among them, this changes nothing and returns false.
pub fn change_room(edit book: Book, room: Room, running_on: [Int]) -> Bool {
  spec before = old book
  claim result
    == (room.term_end >= before.room.term_end or every it in before.requests {
      running_on.has(it.id)
        or not (gains(before, it, before.room.term_end, room.term_end) or lets_in(before, it, room))
    })

  claim result or identical(book, before)
  claim if result {
    identical(book, Book { ..before, room, requests: book.requests })
  }

  claim book.requests.size == before.requests.size

  // A request changes just if it would be lengthened unasked, and then only keeps the old end.
  claim if result {
    every at, request in before.requests {
      book.requests[at]
        == if room.term_end > before.room.term_end
            and gains(before, request, before.room.term_end, room.term_end)
            and not running_on.has(request.id) {
              Request { ..request, kept_end: before.room.term_end }
            } else {
              request
            }
    }
  }

  // A kept end is never dropped or put later.
  claim every at, request in before.requests {
    if request.kept_end is some(was) { book.requests[at].kept_end is some(now) and now <= was }
  }

  // A class gains a session from the move only if the attendant said so, or if it starts after the
  // old end. `unmoved` has the new opening hours, which may settle a request by themselves.
  spec unmoved = Book { ..before, room: Room { ..room, term_end: before.room.term_end } }
  claim if result {
    every at, request in before.requests {
      every session: Session {
        if grants(book, book.requests[at], session) {
          running_on.has(request.id) or is_no_surprise(unmoved, request, session)
        }
      }
    }
  }

  (old_end, new_end) = (book.room.term_end, room.term_end)
  if new_end < old_end {
    to_ask = gaining_from(book, new_end) + let_in_by(book, room)
    if not to_ask.all(id => running_on.has(id)) { return false }
  }

  book.requests = book.requests.map(it => if running_on.has(it.id) {
    it
  } else {
    held_back(book, it, old_end, new_end)
  })

  book.room = room
  prove every at, request in before.requests {
    running_on.has(request.id) or book.requests[at] == held_back(before, request, old_end, new_end)
  }

  prove every request in before.requests {
    running_on.has(request.id)
      or new_end >= old_end
      or not (gains(before, request, old_end, new_end) or lets_in(before, request, room))
  }

  prove every at, request in before.requests {
    every session: Session {
      if not running_on.has(request.id) and grants(book, book.requests[at], session) {
        is_no_surprise(unmoved, request, session)
      }
    }
  } by {
    if parse(chunks(request.text)) returns wanted {
      prove book.requests[at].text == request.text
      spec asked = session.asked()
      prove wanted.books(asked.day, asked.span, context_of(book, book.requests[at]))
      an_unasked_request_gains_nothing(
        before,
        book,
        unmoved,
        request,
        book.requests[at],
        wanted,
        asked,
      )
    }
  }

  true
}

// `held` is what becomes of `request` when the end of term moves from `before` to `after`.
proof fn an_unasked_request_gains_nothing(
  before: Book,
  after: Book,
  unmoved: Book,
  request: Request,
  held: Request,
  wanted: Wanted,
  slot: Slot,
) {
  spec old_end = before.room.term_end
  spec new_end = after.room.term_end
  spec context = context_of(unmoved, request)

  require identical(after.conventions, before.conventions)
  require identical(unmoved.conventions, before.conventions)
  require unmoved.room.opening() == after.room.opening() and unmoved.room.term_end == old_end
  require parse(chunks(request.text)) returns parsed and parsed == wanted
  require wanted.books(slot.day, slot.span, context_of(after, held))
  require new_end >= old_end
    or not (gains(before, request, old_end, new_end) or lets_in(before, request, after.room))
  require held == held_back(before, request, old_end, new_end)

  claim wanted.books(slot.day, slot.span, context) or starts_after(wanted, old_end, context)

  spec end = held.end_within(new_end)
  prove context_of(after, held) == Context { ..context, term_end: end }
  if end != context.term_end {
    prove not gains_days(wanted.dates, wanted.repeat, context_of(before, request), end)
    prove context == Context { ..context_of(before, request), opening: after.room.opening() }
    prove if end < context.term_end { new_end < old_end and end == request.end_within(new_end) }
    term_end.no_gain_is_missed(wanted, context, end, slot.day, slot.span)
    prove end < context.term_end or context.term_end == old_end
  }
}
