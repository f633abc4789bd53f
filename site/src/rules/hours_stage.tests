import ../helpers as books { book_of }
import ../plan { Plan }
import ./context { Answers, Conventions }
import ./helpers { DialHour, FewHours, Verdict, one_session, plain_context, span, verdict }
import ./hours { WrittenTime }
import ./problems { Problem }
import ./stages { Wanted, run_stages }

fn booked_hours(wanted: Wanted, context: Context) -> List<Span> {
  run_stages(wanted, context).sessions(1).map(it => it.span)
}

test "two to four is booked only once something says which it is" {
  expect booked_hours(one_session, plain_context) == []
  expect booked_hours(one_session, Context {
    ..plain_context,
    conventions: Conventions { counting: :local },
  }) == [span(8, 10)]

  expect booked_hours(one_session, Context {
    ..plain_context,
    answers: Answers { hours: span(14, 16) },
  }) == [span(14, 16)]
}

test "a session may begin as the room opens, and end as it closes" {
  expect booked_hours(one_session, Context {
    ..plain_context,
    opening: Opening { weekdays: span(8, 16) },
  }) == []

  expect booked_hours(one_session, Context {
    ..plain_context,
    opening: Opening { weekdays: span(8, 15) },
  }) == [span(8, 10)]

  expect booked_hours(one_session, Context {
    ..plain_context,
    opening: Opening { weekdays: span(9, 16) },
  }) == [span(14, 16)]

  expect booked_hours(one_session, Context {
    ..plain_context,
    opening: Opening { weekdays: span(9, 15) },
  }) fails Problem.closed(_, _)
}

test "2 am is offered as 08:00, but not assumed to be" {
  var wanted = one_session
  wanted.hours.from.half = :am
  expect run_stages(wanted, plain_context).hours is :ask([only], _) and only.meaning == span(8, 10)
}

test "hours that start before their part of the day need an answer, or for an evening a convention" {
  (from, to, part, early) =
    each((2, 7, DayPart.afternoon, span(8, 13)), (9, 11, DayPart.evening, span(15, 17)))
  hours = WrittenHours {
    from: WrittenTime { hour: from },
    to: WrittenTime { hour: to },
    parts: [part],
  }

  wanted = Wanted { ..one_session, hours }
  expect run_stages(wanted, plain_context).hours is :ask([only], _) and only.meaning == early
  by_convention: List<Span> = if part == :evening { [early] } else { [] }
  expect booked_hours(wanted, Context {
    ..plain_context,
    conventions: Conventions { counting: :local },
  }) == by_convention

  expect booked_hours(wanted, Context { ..plain_context, answers: Answers { hours: early } })
    == [early]
}

fn hours_decided(line: Str) -> Verdict? {
  :read(_, decided) = Plan(book_of(line)).entries.values()[0].outcome else return none
  verdict(decided.hours)
}

test "a name that says evening or night holds up just what opening hours would start before 16:00" (
  from: DialHour,
  length: FewHours,
) {
  (name, says_evening) = each(
    ("Law: Evening class", true),
    ("Law: Lab, for NIGHT students", true),
    ("Ext. Evening: Lab", true),
    ("Law: \"Evening\"", true),
    ("Law: Lab (evening/extension)", true),
    ("ሕግ፦ የማታ ተማሪዎች", true),
    ("ሕግ፦ ማታ ተማሪዎች", true),
    ("ሕግ፦ ላብ ለማታ ተማሪዎች", true),
    ("የምሽት ክፍል፦ ሥልጠና", true),
    ("ሕግ፦ ምሽት ተማሪዎች", true),
    ("Nursing: Nightingale", false),
    ("Law: Overnight loans", false),
    ("ሕግ፦ ማታለል", false),
  )
  hours = "{from}-{(from + length - 1) % 12 + 1}{each("", " local time")}"
  expected: Verdict? = match hours_decided("Law: Lab, Tir 3, {hours}") {
    some(:settled(reading, :only_fit)) if says_evening and reading.meaning.from < 16 * 60 =>
      some(:ask([reading]))
    unnamed => unnamed
  }

  expect hours_decided("{name}, Tir 3, {hours}") == expected
}
