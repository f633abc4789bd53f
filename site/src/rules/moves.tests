import ./helpers { day_at, span }

const monday = day_at("2027-01-11")

fn slot(days_on: Int, from_hour: Int) -> Slot {
  Slot { day: monday + days_on, span: span(from_hour, from_hour + 2) }
}

const to_tuesday = Move { asked: slot(0, 14), to: slot(1, 8) }

fn open_from(hour: Int) -> Opening { Opening { weekdays: span(hour, 18) } }

fn moved(changes: [Move]) -> Moves { Moves().after(changes) else panic("they conflict") }

test "a move applies only while its day and hours are asked for, and the new ones are open" {
  expect to_tuesday.obstacle([monday], span(14, 16), open_from(8)) is none
  expect to_tuesday.obstacle([monday], span(14, 15), open_from(8)) == :not_asked_for
  expect to_tuesday.obstacle([monday + 2], span(14, 16), open_from(8)) == :not_asked_for
  expect to_tuesday.obstacle([monday, monday + 1], span(14, 16), open_from(8)) == :new_day_asked_for
  expect to_tuesday.obstacle([monday], span(14, 16), open_from(9)) == :closed
}

test "a move goes by the hours of its new day" {
  to_saturday = Move { ..to_tuesday, to: slot(5, 18) }
  late = Opening { ..open_from(9), saturday: :own(span(8, 20)), sunday: :closed }
  expect to_saturday.obstacle([monday], span(14, 16), late) is none
  expect to_saturday.obstacle([monday], span(14, 16), open_from(8)) == :closed
  expect to_tuesday.obstacle([monday], span(14, 16), late) == :closed
  expect Move { ..to_tuesday, to: slot(6, 14) }.obstacle([monday], span(14, 16), late) == :closed
}

test "moving a session again replaces its move, and moving it back drops that" {
  to_thursday = Move { ..to_tuesday, to: slot(3, 8) }
  expect moved([to_tuesday]).after([to_thursday])?.all == [to_thursday]
  expect moved([to_tuesday]).after([Move { ..to_tuesday, to: slot(0, 14) }]) == Moves()
}

test "two sessions can't be moved to one day, unless they were asked for at different hours" {
  expect moved([to_tuesday]).after([Move { asked: slot(2, 14), to: slot(1, 12) }]) is none
  expect moved([to_tuesday]).after([Move { asked: slot(2, 10), to: slot(1, 12) }]) is not none
}

test "saved moves read back, unless one would change a session's length or its week" {
  saved = json.encode(moved([to_tuesday]))
  expect json.try_decode<Moves>(saved) == moved([to_tuesday])
  expect json.try_decode<Moves>(saved.replace(`"to":600`, `"to":660`)) is none
  expect json.try_decode<Moves>(saved.replace("{monday + 1}", "{monday + 8}")) is none
}
