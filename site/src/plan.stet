// What the whole book comes to: how each request was read, and the timetable that results.
import ./book { Book, Request, department_key, name_key }
import ./reading/chunks { Chunk, chunks }
import ./reading/parse { labels, named_parts, parse }
import ./rules/calendar { Day, week_of }
import ./rules/clashes { Session, Slot, Timetable, share_a_minute }
import ./rules/context { Context, Conventions }
import ./rules/dates { DateReading }
import ./rules/moves { Move, Obstacle }
import ./rules/problems { Problem }
import ./rules/stages { Stages, Wanted, run_stages }

pub type Outcome = unclear(Problem) | read(Wanted, Stages)

// `is_at_kept_end` says that the end of term in its `context` is one that the attendant kept for
// it.
pub data Entry {
  request: Request,
  chunks: List<Chunk>,
  department: Text,
  title: Text,
  context: Context,
  is_at_kept_end: Bool,
  outcome: Outcome,
}

pub type Status = booked | to_choose | unclear

pub fn Entry.status(self) -> Status {
  match @outcome {
    :unclear(_) => :unclear
    :read(_, stages) if stages.are_settled() => :booked
    :read(_, _) => :to_choose
  }
}

// It's settled, and this is one of its days at its hours, whether or not that's canceled or moved.
pub fn Entry.asks_for(self, slot: Slot) -> Bool {
  @outcome is :read(_, stages)
    and stages.hours is :settled(reading, _)
    and slot.span == reading.meaning
    and stages.days.has(slot.day)
}

// Returns none if the move applies.
pub fn Entry.obstacle_to(self, move: Move) -> Obstacle? {
  if @outcome is :read(_, stages) and stages.are_settled() and stages.hours is :settled(hours, _) {
    move.obstacle(stages.days, hours.meaning, @context.opening)
  } else {
    :unsettled
  }
}

// A request that's waiting holds each reading that it offers, and wherever its moves would put
// that.
fn Entry.held_slots(self) -> List<Slot> {
  :read(wanted, stages) = @outcome else return []
  if stages.are_settled() { return [] }
  var held = List<Slot>()
  for (days, span) in stages.readings(wanted.repeat, @context) {
    for day in days { held.push(Slot { day, span }) }
    for move in @request.moves.all {
      if move.obstacle(days, span, @context.opening) is none { held.push(move.to) }
    }
  }

  held
}

// This includes those that have been canceled.
fn Entry.all_sessions(self) -> List<Session> {
  :read(_, stages) = @outcome else return []
  stages.sessions(@request.id).map(it => @request.moves.apply_to(it, stages.days, @context.opening))
}

spec fn Entry.has(self, session: Session) -> Bool {
  session.request == @request.id
    and not @request.canceled_days.has(session.asked().day)
    and @outcome is :read(_, stages)
    and stages.hold(session.asked().day, session.asked().span)
    and session == @request.moves.apply_to(
      Session { request: @request.id, day: session.asked().day, span: session.asked().span },
      stages.days,
      @context.opening,
    )
}

// No request has two sessions on one day, so none can clash with itself.
pub spec fn has_one_a_day(sessions: [Session]) -> Bool {
  sessions.all_distinct(it => (it.request, it.day))
}

spec fn Entry.has_distinct_days(self) -> Bool {
  if @outcome is :read(_, stages) { stages.days.all_distinct(day => day) }
}

pub fn Entry.sessions(self) -> List<Session> {
  claim every session: Session { result.has(session) == @has(session) }
  claim if @has_distinct_days() { has_one_a_day(result) }

  @all_sessions().filter(it => not @request.canceled_days.has(it.asked().day))
}

pub fn Entry.canceled_sessions(self) -> List<Session> {
  @all_sessions().filter(it => @request.canceled_days.has(it.asked().day))
}

spec fn department_name_of(request: Request) -> Text {
  labels(chunks(request.text)).first() else ""
}

// A kept end holds unless the term ends sooner.
spec fn end_of(book: Book, request: Request) -> Day {
  if request.kept_end is some(kept) and kept < book.room.term_end {
    kept
  } else {
    book.room.term_end
  }
}

// A request is read with the room's settings, its own answers and its own department's conventions.
pub spec fn context_of(book: Book, request: Request) -> Context {
  Context {
    opening: book.room.opening(),
    term_end: end_of(book, request),
    pasted_on: request.pasted_on,
    conventions: book.conventions.get(department_key(department_name_of(request)))
      else Conventions {},
    answers: request.answers,
    named_parts: named_parts(chunks(request.text)),
  }
}

// The request is settled, and this is one of its days at its hours.
pub spec fn asks_for(book: Book, request: Request, slot: Slot) -> Bool {
  opaque

  parse(chunks(request.text)) returns wanted
    and wanted.books(slot.day, slot.span, context_of(book, request))
}

// The request still asks for what was moved, doesn't also ask for the new day, and the room is
// open.
pub spec fn applies(book: Book, request: Request, move: Move) -> Bool {
  asks_for(book, request, move.asked)
    and (move.to.day == move.asked.day
      or not asks_for(book, request, Slot { ..move.asked, day: move.to.day }))
    and book.room.opening().has(move.to)
}

// This is one of the request's sessions that hasn't been canceled. It's where it was moved to if
// that move applies, and otherwise where it was asked for.
pub spec fn grants(book: Book, request: Request, session: Session) -> Bool {
  opaque

  session.request == request.id
    and not request.canceled_days.has(session.asked().day)
    and asks_for(book, request, session.asked())
    and match session.moved_from {
      some(asked) => any move in request.moves.all {
        move.asked == asked and move.to == session.slot() and applies(book, request, move)
      }
      none => every move in request.moves.all {
        move.asked != session.slot() or not applies(book, request, move)
      }
    }
}

pub spec fn is_booked(book: Book, session: Session) -> Bool {
  any request in book.requests { grants(book, request, session) }
}

// The entry has the request, the room's hours, and just what the request asks for.
pub spec fn Entry.is_of(self, request: Request, book: Book) -> Bool {
  @request == request
    and @context.opening == book.room.opening()
    and every slot: Slot { @asks_for(slot) == asks_for(book, request, slot) }
}

spec fn is_settled(book: Book, request: Request) -> Bool {
  opaque

  parse(chunks(request.text)) returns wanted and wanted.is_settled(context_of(book, request))
}

fn conventions_of(book: Book, department: Str) -> Conventions {
  book.conventions.get(department_key(department)) else Conventions {}
}

// `line` is the request's text, in chunks.
pub fn context_for(book: Book, request: Request, line: [Chunk]) -> Context {
  claim if line == chunks(request.text) { result == context_of(book, request) }

  Context {
    opening: book.room.opening(),
    term_end: request.end_within(book.room.term_end),
    pasted_on: request.pasted_on,
    conventions: conventions_of(book, labels(line).first() else ""),
    answers: request.answers,
    named_parts: named_parts(line),
  }
}

fn outcome_of(line: [Chunk], context: Context, is_at_kept_end: Bool) -> Outcome {
  wanted = parse(line) catch problem { return :unclear(problem) }
  stages = run_stages(wanted, context) catch problem {
    return :unclear(
      if problem == :after_term and is_at_kept_end { :after_kept_end } else { problem }
    )
  }

  :read(wanted, stages)
}

proof fn an_entry_has_what_is_granted(entry: Entry, book: Book, session: Session) {
  require entry.is_of(entry.request, book)
  claim entry.has(session) == grants(book, entry.request, session)

  if entry.request.moves.all.first_where(it => it.asked == session.asked()) is some(move) {
    spec new_day = Slot { ..move.asked, day: move.to.day }
    prove entry.asks_for(new_day) == asks_for(book, entry.request, new_day)
  }
}

fn review(request: Request, book: Book) -> Entry {
  claim result.request == request and result.department == department_name_of(request)
  claim (result.status() == :booked) == is_settled(book, request)
  claim result.has_distinct_days() and result.is_of(request, book)
  claim every session: Session { result.has(session) == grants(book, request, session) }

  line = chunks(request.text)
  var title = labels(line)
  department = if title.is_empty() { "" } else { title.remove(0) }
  context = context_for(book, request, line)
  is_at_kept_end = request.kept_end == context.term_end
  entry = Entry {
    outcome: outcome_of(line, context, is_at_kept_end),
    request,
    chunks: line,
    department,
    title: title.join(", "),
    context,
    is_at_kept_end,
  }

  prove entry.is_of(request, book)
  prove every session: Session { entry.has(session) == grants(book, request, session) } by {
    an_entry_has_what_is_granted(entry, book, session)
  }

  entry
}

// `entries` is keyed by id, and is in the book's order.
pub data Plan { entries: Map<Int, Entry>, timetable: Timetable }

pub fn Plan.new(book: Book) -> Plan {
  // The timetable is exactly the settled sessions, less the canceled ones, with the moves that
  // apply.
  claim every session: Session {
    result.timetable.sessions.has(session)
      == any request in book.requests { grants(book, request, session) }
  }

  claim if book.has_distinct_ids() { has_one_a_day(result.timetable.sessions) }

  // The unsettled list is exactly the requests that aren't settled, so none goes missing.
  claim if book.has_distinct_ids() {
    every request: Request {
      result.unsettled().any(it => it.request == request)
        == (book.requests.has(request) and not is_settled(book, request))
    }
  }

  // A session's id leads to the department that asked for it.
  claim if book.has_distinct_ids() {
    every request in book.requests {
      result.entries.get(request.id)?.department == department_name_of(request)
    }
  }

  claim if book.has_distinct_ids() {
    every request in book.requests {
      result.entries.get(request.id) is some(entry) and entry.is_of(request, book)
    }
  }

  claim every _, entry in result.entries { entry.context.opening == book.room.opening() }

  entries = book.requests.map(request => review(request, book))
  timetable = timetable_of(entries)
  Plan { entries: Map.of(entries, it => (it.request.id, it)), timetable }
}

fn timetable_of(entries: [Entry]) -> Timetable {
  claim every session: Session {
    result.sessions.has(session) == any entry in entries { entry.has(session) }
  }

  spec are_distinct = entries.all_distinct(it => it.request.id)
    and every it in entries { it.has_distinct_days() }
  claim if are_distinct { has_one_a_day(result.sessions) }

  var sessions = List<Session>()
  for at, entry in entries {
    invariant every session: Session {
      sessions.has(session) == any done in entries[..at] { done.has(session) }
    }

    invariant if are_distinct { has_one_a_day(sessions) }

    sessions.append(entry.sessions())
  }

  Timetable(sessions)
}

// Nobody is sent to a locked room. A session was asked for on a day and at an hour that its request
// could mean, and it's either there or where the attendant moved it.
pub proof fn every_session_was_asked_for(book: Book, session: Session) {
  require Plan(book).timetable.sessions.has(session)

  spec asked = session.asked()
  claim book.room.opening().has(session.slot())
  claim any request in book.requests {
    request.id == session.request
      and parse(chunks(request.text)) returns wanted
      and wanted.can_mean(asked.day, asked.span, request.pasted_on, end_of(book, request))
      and (session.slot() == asked
        or any move in request.moves.all { move.asked == asked and move.to == session.slot() })
  }

  if book.requests.first_where(it => grants(book, it, session)) is some(request)
      and parse(chunks(request.text)) returns wanted {
    stages.only_what_was_written_is_booked(wanted, context_of(book, request), asked.day, asked.span)
  }
}

// Whatever has been moved, each session that's asked for and not canceled is in the timetable just
// once, at its full length and in its own week.
pub proof fn no_move_loses_doubles_or_resizes_a_session(book: Book, request: Request, asked: Slot) {
  require book.has_distinct_ids() and book.requests.has(request)
  require asks_for(book, request, asked) and not request.canceled_days.has(asked.day)
  claim if Plan(book) returns plan {
    plan.timetable.sessions.any(it => it.request == request.id and it.asked() == asked)
  }

  claim if Plan(book) returns plan {
    every i, one in plan.timetable.sessions {
      if one.request == request.id and one.asked() == asked {
        one.span.to - one.span.from == asked.span.to - asked.span.from
          and week_of(one.day) == week_of(asked.day)
          and every j, other in plan.timetable.sessions {
            i == j or other.request != request.id or other.asked() != asked
          }
      }
    }
  }

  spec move = request.moves.all.first_where(it => it.asked == asked)
  spec placed = if move is some(it) and applies(book, request, it) {
    Session { request: request.id, day: it.to.day, span: it.to.span, moved_from: asked }
  } else {
    Session { request: request.id, day: asked.day, span: asked.span }
  }

  prove every it in request.moves.all { it.asked != asked or move == it }

  prove every session: Session {
    if session.request == request.id and session.asked() == asked {
      is_booked(book, session) == (session == placed)
    }
  }

  prove if Plan(book) returns plan { plan.timetable.sessions.has(placed) }
  prove if Plan(book) returns plan {
    every one in plan.timetable.sessions {
      if one.request == request.id and one.asked() == asked { one == placed }
    }
  }
}

// The attendant must choose or confirm. Until then the request is listed as unsettled, and has no
// sessions.
pub proof fn the_timetable_waits_for_the_attendant(book: Book, request: Request, wanted: Wanted) {
  require book.has_distinct_ids() and book.requests.has(request)
  require parse(chunks(request.text)) returns parsed and parsed == wanted
  require wanted.is_ambiguous(context_of(book, request))
    or wanted.needs_confirming(context_of(book, request))
  claim if Plan(book) returns plan {
    every it in plan.timetable.sessions { it.request != request.id }
  }

  claim if Plan(book) returns plan { plan.unsettled().any(it => it.request == request) }

  if wanted.is_ambiguous(context_of(book, request)) {
    stages.an_ambiguous_request_is_not_settled(wanted, context_of(book, request))
  } else {
    stages.a_request_to_confirm_is_not_settled(wanted, context_of(book, request))
  }

  prove every session: Session { not grants(book, request, session) }
  prove every other in book.requests { other.id != request.id or identical(other, request) }
  prove every other in book.requests {
    every session: Session {
      if grants(book, other, session) { session.request == other.id }
    }
  }
}

// No class is put in another year unseen. Unless the attendant has confirmed its dates, a session
// is of a request whose first date is within 180 days of when it was pasted.
pub proof fn no_far_date_is_booked_unconfirmed(book: Book, request: Request, session: Session) {
  require grants(book, request, session)
  claim parse(chunks(request.text)) returns wanted and any dates: DateReading {
    wanted.dates.can_mean(dates.meaning, dates.system, request.pasted_on)
      and wanted.has_day(session.asked().day, dates.meaning, end_of(book, request))
      and (request.answers.dates == dates.meaning
        or -180 <= dates.meaning.first - request.pasted_on <= 180)
  }
}

pub fn Plan.unsettled(self) -> List<Entry> {
  @entries.values().filter(it => it.status() != :booked)
}

pub fn Plan.held_slots(self) -> List<Slot> { @unsettled().flat_map(it => it.held_slots()) }

pub fn Plan.clashing_sessions(self) -> Set<Session> {
  claim if has_one_a_day(@timetable.sessions) {
    every session in @timetable.sessions {
      result.has(session) == any other in @timetable.sessions {
        other.request != session.request and share_a_minute(session, other)
      }
    }
  }

  Set.of(@timetable.clashes.flat_map(clash => [clash.earlier, clash.later]))
}

pub data Department { key key: Text, name: Text, conventions: Conventions, to_choose: Int = 0 }

// A line that couldn't be read may be a greeting, so its first words aren't taken for a department.
pub fn Plan.departments(self, book: Book) -> List<Department> {
  var found = Map<Text, Department>()
  for _, entry in @entries {
    (key, conventions) = (department_key(entry.department), conventions_of(book, entry.department))
    if entry.status() == :unclear and conventions == Conventions {} { continue }
    edit department =
      found.get_or_insert(key, Department { key, name: entry.department, conventions })
    if entry.status() == :to_choose { department.to_choose += 1 }
  }

  found.values().sorted_by(it => name_key(it.name))
}
