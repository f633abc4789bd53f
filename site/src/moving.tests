import ./changes { reword }
import ./helpers as books { book_of, session_on }
import ./rules/clashes { Session }
import ./rules/helpers { day_at, span }
import ./rules/hours { Span }
import ./rules/opening { WeekendHours }
import ./slots { nearest }

const monday = day_at("2027-01-11")

fn at(days_on: Int, hour: Int) -> Slot {
  Slot { day: monday + days_on, span: span(hour, hour + 2) }
}

fn move_alone(edit book: Book, iso_date: Str, to: Slot) -> Moved? {
  picked = Picked { first: session_on(book, 1, iso_date), with_later: false }
  move_sessions(edit book, picked, to, monday)
}

fn places(book: Book) -> List<Slot> { Plan(book).timetable.sessions.map(it => it.slot()) }

const intro = "IT: every Mon and Wed, 14-16, 2 times"

test "a move that doesn't apply keeps its day for when it does" {
  var book = book_of(intro)
  expect move_alone(edit book, "2027-01-11", at(1, 8)) is not none
  book.room.weekday_hours = span(9, 18)
  expect move_alone(edit book, "2027-01-13", at(1, 14)) is none
  book.room.weekday_hours = span(8, 18)
  expect places(book) == [at(1, 8), at(2, 14)]
}

test "new hours on a day that's no longer asked for don't keep that day" {
  var book = book_of(intro)
  expect move_alone(edit book, "2027-01-13", at(2, 8)) is not none
  reword(edit book.requests[0], "IT: 11 January, 14-16")
  expect move_alone(edit book, "2027-01-11", at(2, 14)) is not none
  reword(edit book.requests[0], intro)
  expect places(book) == [at(0, 14), at(2, 8)]
}

test "Undo neither loses a later move nor puts two sessions on one day" {
  var book = book_of(intro)
  first = move_alone(edit book, "2027-01-11", at(1, 8)) else panic("it's free")
  second = move_alone(edit book, "2027-01-12", at(3, 8)) else panic("it's free")
  expect not undo(edit book, first)
  third = move_alone(edit book, "2027-01-13", at(1, 10)) else panic("it's free")
  expect not undo(edit book, second) and places(book) == [at(1, 10), at(3, 8)]

  for moved in [third, second, first] { expect undo(edit book, moved) }
  expect book == book_of(intro)
}

test "a waiting request holds the place that its move would give it" {
  var book = book_of("Art: 13 January, 14-16\nPhysics: 11 January, 2-4")
  book.requests[1].answers.hours = span(8, 10)
  picked = Picked { first: session_on(book, 2, "2027-01-11"), with_later: false }
  expect move_sessions(edit book, picked, at(1, 8), monday) is not none
  book.requests[1].answers.hours = none
  expect move_alone(edit book, "2027-01-13", at(1, 9)) is none
  expect move_alone(edit book, "2027-01-13", at(1, 10)) is not none
}

// The rest is a slow model of the rules on moves, which is kept apart from the code that it checks.
// Days count from Monday 11 January.
type Days = mondays | mon_and_wed | mon_to_wed | wed_and_sat | sundays
type Hours = two_to_four | three_to_five | short | either
type Weekend = usual | until_noon | from_one_to_eight | shut

data Place { day: Int, from: Int, to: Int }

data Class {
  days: Days,
  hours: Hours,
  answer: Int? = none,
  canceled: List<Int> = [],
  moves: Map<Place, Place> = Map(),
}

data Week { opens: Int = 480, saturday: Weekend = :usual, sunday: Weekend = :usual }

data Model { classes: List<Class>, week: Week = Week {}, today: Int = 0 }

fn Week.is_open(self, place: Place) -> Bool {
  kind = [Weekend.usual, :usual, :usual, :usual, :usual, @saturday, @sunday][place.day % 7]
  match kind {
    :usual => place.from >= @opens and place.to <= 1080
    :until_noon => place.from >= 480 and place.to <= 720
    :from_one_to_eight => place.from >= 780 and place.to <= 1200
    :shut => false
  }
}

table setting(weekend: Weekend) -> WeekendHours {
  :usual             => :as_weekdays
  :until_noon        => :own(span(8, 12))
  :from_one_to_eight => :own(span(13, 20))
  :shut              => :closed
}

fn Class.text(self, id: Int) -> Text {
  days = [
    "Mondays",
    "every Mon and Wed",
    "every Mon, Tue and Wed",
    "every Wed and Sat",
    "Sundays",
  ][Int(@days)]
  hours = ["14:00-16:00", "15:00-17:00", "15:10-16:30", "3-5"][Int(@hours)]
  "{["Law", "Art", "IT"][id]}: {days} from 11 January until 31 January, {hours}"
}

fn Class.asks_on(self, day: Int) -> Bool {
  match @days {
    :mondays => day % 7 == 0
    :mon_and_wed => day % 7 is 0 | 2
    :mon_to_wed => day % 7 <= 2
    :wed_and_sat => day % 7 is 2 | 5
    :sundays => day % 7 == 6
  }
}

// What it asks for, in each meaning of its hours.
fn Class.meanings(self) -> List<List<Place>> {
  hours: List<(Int, Int)> = match @hours {
    :two_to_four => [(840, 960)]
    :three_to_five => [(900, 1020)]
    :short => [(910, 990)]
    :either => [(540, 660), (900, 1020)]
  }

  days = List.filled_by(21, day => Int(day)).filter(day => @asks_on(day))
  hours.map(((from, to)) => days.map(day => Place { day, from, to }))
}

// Those for which the room is open on all its days.
fn Class.readings(self, week: Week) -> List<List<Place>> {
  @meanings().filter(places => places.all(it => week.is_open(it)))
}

fn Class.settled(self, week: Week) -> List<Place>? {
  // It waits if any one of its days is open for both.
  if @answer is none and @meanings() is [local, international] {
    for at, place in local {
      if week.is_open(place) and week.is_open(international[at]) { return none }
    }
  }

  [only] = @readings(week).filter(it => @answer is none or @answer == it[0].from) else return none
  only
}

fn Class.place_of(self, asked: Place, week: Week) -> Place {
  to = @moves.get(asked) else return asked
  if week.is_open(to) and (to.day == asked.day or not @asks_on(to.day)) { to } else { asked }
}

// Each is where it was asked for, and then where it is.
fn Class.sessions(self, week: Week) -> List<(Place, Place)> {
  only = @settled(week) else return []
  only.filter(it => not @canceled.has(it.day)).map(it => (it, @place_of(it, week)))
}

fn Model.is_free(self, id: Int, asked: Place, to: Place) -> Bool {
  if not @week.is_open(to) or to.day < @today { return false }
  for other_id, other in @classes {
    if other_id == id { continue }
    var taken = other.sessions(@week).map(it => it.1)
    if other.settled(@week) is none {
      taken = other.readings(@week).flat_map(all => all + all.map(it => other.place_of(it, @week)))
    }

    if taken.any(it => it.day == to.day and it.from < to.to and to.from < it.to) { return false }
  }

  own = @classes[id]
  to.day == asked.day
    or not (own.asks_on(to.day)
      or own.moves.any(
        (from, there) => there.day == to.day
          and from.day != to.day
          and from != asked
          and Place { ..from, day: asked.day } == asked
      ))
}

fn Place.going_to(self, first: Place) -> Place {
  Place { ..first, day: @day / 7 * 7 + first.day % 7 }
}

fn Model.offers(self, id: Int, group: [(Place, Place)]) -> List<Place> {
  var found = List<Place>()
  now = group[0].1
  if now.day < @today { return [] }
  for day in now.day / 7 * 7..now.day / 7 * 7 + 7 {
    for from in 360..1260 by 30 {
      slot = Place { day, from, to: from + now.to - now.from }
      if group.all(it => it.1 == it.1.going_to(slot)) { continue }
      if group.all(it => @is_free(id, it.0, it.0.going_to(slot))) { found.push(slot) }
    }
  }

  found
}

fn Place.slot(self) -> Slot {
  Slot { day: monday + @day, span: Span { from: @from, to: @to } }
}

fn session_of(id: Int, asked: Place, now: Place) -> Session {
  moved_from = if asked == now { none } else { some(asked.slot()) }
  Session { request: id + 1, day: now.slot().day, span: now.slot().span, moved_from }
}

type Id = Int where 0 <= it <= 2

type Step =
  | move(session: u8, with_later: Bool, slot: u8)
  | cancel(u8)
  | restore
  | put_back(u8)
  | reword(Days, Hours)
  | answer(is_local: Bool?)
  | open(is_late: Bool)
  | weekend(Weekend, Weekend)
  | next_day

type Steps = List<(Id, Step)> where it.size <= 14

fn move_in_both(edit book: Book, edit model: Model, id: Id, nth: u8, with_later: Bool, choice: u8) {
  all = model.classes[id].sessions(model.week)
  if all.is_empty() { return }
  (asked, now) = all[nth % all.size]
  group = all.filter(
    it => it.0 == asked or (with_later and it.0.day > asked.day and it.0.day % 7 == asked.day % 7)
  )
  picked = Picked { first: session_of(id, asked, now), with_later }
  (offers, today) = (model.offers(id, group), monday + model.today)
  expect free_slots(Plan(book), picked, today) == offers.map(it => it.slot())
  if offers.is_empty() { return }

  best = offers.sorted_by(it => 10_000 * (it.day - now.day).abs() + (it.from - now.from).abs())[0]
  expect nearest(offers.map(it => it.slot()), now.slot()) == best.slot()

  // Early slots are the ones that later opening hours close.
  choices = if choice % 2 == 0 { offers } else { offers.filter(it => it.from == offers[0].from) }
  (chosen, before) = (choices[choice / 2 % choices.size], copy book)
  moved = move_sessions(edit book, picked, chosen.slot(), today) else panic("it was on offer")
  for (each_asked, _) in group {
    to = each_asked.going_to(chosen)
    model.classes[id].moves[each_asked] = to
    if to == each_asked { _ = model.classes[id].moves.swap_remove(each_asked) }
  }

  expect Plan(book).timetable.clashes.all(it => Plan(before).timetable.clashes.has(it))
  var undone = copy book
  expect undo(edit undone, moved) and Plan(undone).timetable == Plan(before).timetable
}

test "sessions and free slots agree with a slow model" (
  classes: ((Days, Hours), (Days, Hours), (Days, Hours)),
  weekend: (Weekend, Weekend),
  first_move: (Id, u8, Bool, u8),
  steps: Steps,
) {
  set_time_limit(120s)
  drawn = [classes.0, classes.1, classes.2]
  var model = Model { classes: drawn.map(((days, hours)) => Class { days, hours }) }
  var book = book_of([0, 1, 2].map(id => model.classes[id].text(id)).join("\n"))
  opening_step = (first_move.0, Step.move(first_move.1, first_move.2, first_move.3))
  first_weekend = (first_move.0, Step.weekend(weekend.0, weekend.1))
  for (id, step) in [first_weekend, opening_step] + steps + [opening_step] {
    match step {
      :move(nth, with_later, choice) =>
        move_in_both(edit book, edit model, id, nth, with_later, choice)
      :cancel(nth) => {
        all = model.classes[id].sessions(model.week)
        if all.is_empty() { continue }
        model.classes[id].canceled.push(all[nth % all.size].0.day)
        _ = book.cancel(id + 1, [all[nth % all.size].0.slot().day])
      }
      :restore => {
        model.classes[id].canceled.clear()
        book.requests[id].canceled_days.clear()
      }
      :put_back(nth) => {
        all = model.classes[id].moves.keys()
        if all.is_empty() { continue }
        _ = model.classes[id].moves.swap_remove(all[nth % all.size])
        expect put_back(edit book, id + 1, [all[nth % all.size].slot()]) is not none
      }
      :reword(days, hours) => {
        if hours != model.classes[id].hours { model.classes[id].answer = none }
        (model.classes[id].days, model.classes[id].hours) = (days, hours)
        reword(edit book.requests[id], model.classes[id].text(id))
      }
      :answer(is_local) => if model.classes[id].hours == :either {
        from = is_local.map(it => if it { 540 } else { 900 })
        model.classes[id].answer = from
        book.requests[id].answers.hours = from.map(it => Span { from: it, to: it + 120 })
      }
      :open(is_late) => {
        model.week.opens = if is_late { 540 } else { 480 }
        book.room.weekday_hours = Span { from: model.week.opens, to: 1080 }
      }
      :weekend(saturday, sunday) => {
        (model.week.saturday, model.week.sunday) = (saturday, sunday)
        (book.room.saturday, book.room.sunday) = (setting(saturday), setting(sunday))
      }
      :next_day => model.today += 1
    }

    expected = [0, 1, 2].flat_map(
      it => model.classes[it].sessions(model.week).map(((asked, now)) => session_of(it, asked, now))
    )
    expect Plan(book).timetable.sessions
      == expected.sorted_by(it => (it.day, it.span.from, it.request))
  }
}
