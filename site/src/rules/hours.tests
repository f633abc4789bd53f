import ./helpers { span }

fn written(from: WrittenHour, to: WrittenHour) -> WrittenHours {
  WrittenHours { from: WrittenTime { hour: from }, to: WrittenTime { hour: to } }
}

test "two o'clock can mean eight" {
  expect written(2, 4).meanings(:local) == [span(8, 10), span(20, 22)]
  expect written(2, 4).meanings(:international) == [span(2, 4), span(14, 16)]
}

test "hours may pass twelve on the dial, and end at midnight, but not run past it" {
  expect written(11, 1).meanings(:international) == [span(11, 13)]
  expect written(11, 1).meanings(:local) == [span(5, 7), span(17, 19)]
  expect written(4, 6).meanings(:local) == [span(10, 12), span(22, 24)]
}

test "the local count has no fourteen o'clock" {
  expect written(14, 16).meanings(:international) == [span(14, 16)]
  expect written(each(9, 14), 16).meanings(:local) == []
}

test "a part of the day rules out the readings that miss it" {
  morning = WrittenHours { ..written(2, 4), parts: [:morning] }
  afternoon = WrittenHours { ..written(4, 6), parts: [:afternoon] }
  expect morning.meanings(:local) == [span(8, 10)]
  expect afternoon.meanings(:local) == []
  expect afternoon.meanings(:international) == [span(16, 18)]
}

test "a session of twelve hours or more has to spell out both ends" {
  var hours = written(8, 9)
  hours.to.half = :pm
  expect hours.meanings(:international) == [span(20, 21)]
  hours.from.half = :am
  expect hours.meanings(:international) == [span(8, 21)]
}

test "hours that end as they start, or before, mean nothing" {
  expect written(2, 2).meanings(each(Counting.local, Counting.international)) == []
  expect written(16, 14).meanings(:international) == []
}

expect WrittenHours { ..written(2, 4), counting: :local }.meanings(:international) == []
