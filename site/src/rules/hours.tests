import ./helpers { span }

fn written(from: WrittenHour, to: WrittenHour) -> WrittenHours {
  WrittenHours { from: WrittenTime { hour: from }, to: WrittenTime { hour: to } }
}

test "two o'clock can mean eight" {
  expect written(2, 4).meanings(:local) == [span(8, 10), span(20, 22)]
  expect written(2, 4).meanings(:international) == [span(2, 4), span(14, 16)]
}

test "hours may pass twelve on the dial, and end at midnight, but not run past it" {
  expect written(11, 1).meanings(:international) == [span(11, 13)]
  expect written(11, 1).meanings(:local) == [span(5, 7), span(17, 19)]
  expect written(4, 6).meanings(:local) == [span(10, 12), span(22, 24)]
}

test "the local count has no fourteen o'clock" {
  expect written(14, 16).meanings(:international) == [span(14, 16)]
  expect written(each(9, 14), 16).meanings(:local) == []
}

test "a part of the day rules out the readings that miss it" {
  morning = WrittenHours { ..written(2, 4), parts: [:morning] }
  afternoon = WrittenHours { ..written(4, 6), parts: [:afternoon] }
  expect morning.meanings(:local) == [span(8, 10)]
  expect afternoon.meanings(:local) == []
  expect afternoon.meanings(:international) == [span(16, 18)]
}

// The hours at which the readings start.
fn starts(
  parts: [DayPart],
  from: WrittenHour,
  to: WrittenHour,
  counts: [Counting] = Counting.all,
) -> List<Int> {
  hours = WrittenHours { ..written(from, to), parts }
  counts.flat_map(it => hours.meanings(it)).map(it => Int(it.from / 60)).sorted()
}

test "each part of the day keeps just its own hours, all round the clock" {
  (part, kept) = each(
    (DayPart.morning, "0 1 2 3 4 5 6 7 8 9 10 11"),
    (DayPart.afternoon, "12 13 14 15 16 17"),
    (DayPart.daytime, "6 7 8 9 10 11 12 13 14 15 16 17"),
    (DayPart.evening, "16 17 18 19 20 21 22 23"),
    (DayPart.night, "0 1 2 3 4 5 18 19 20 21 22 23"),
  )
  count = each(Counting.local, Counting.international)
  var found = List<Int>()
  for hour in 1..=12 {
    found.append(starts([part], hour, hour % 12 + 1, counts: [count]))
  }

  expect found.sorted().map(it => "{it}").join(" ") == kept
}

test "a reading that's only partly in a part of the day is kept" {
  expect starts([], 5, 7) == [5, 11, 17]
  expect starts([:morning], 5, 7) == [5, 11]
  expect starts([:afternoon], 5, 7) == [11, 17]
  expect starts([:daytime], 5, 7) == [5, 11, 17]
  expect starts([:night], 5, 7) == [5, 17]
  expect starts([:evening], 3, 5) == [15, 21]
}

test "a reading has to reach every part of the day that's named" {
  expect starts([:morning, :afternoon], 5, 7) == [11]
  expect starts([:night, :morning], 5, 7) == [5]
  expect starts([:evening, :night], 3, 5) == [21]
  expect starts([:morning, :evening], 2, 4) == []
}

test "a session of twelve hours or more has to spell out both ends" {
  var hours = written(8, 9)
  hours.to.half = :pm
  expect hours.meanings(:international) == [span(20, 21)]
  hours.from.half = :am
  expect hours.meanings(:international) == [span(8, 21)]
}

test "hours that end as they start, or before, mean nothing" {
  expect written(2, 2).meanings(each(Counting.local, Counting.international)) == []
  expect written(16, 14).meanings(:international) == []
}

expect WrittenHours { ..written(2, 4), counting: :local }.meanings(:international) == []
