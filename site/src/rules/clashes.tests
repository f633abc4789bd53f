import ./helpers { span }

fn clashing_requests(spans: [(Day, Span)]) -> List<(Int, Int)> {
  sessions =
    List.filled_by(spans.size, at => Session { request: at, day: spans[at].0, span: spans[at].1 })
  Timetable(sessions).clashes.map(clash => (clash.earlier.request, clash.later.request))
}

test "sessions that only touch, or are on different days, don't clash" {
  expect clashing_requests([(1, span(8, 10)), (1, span(10, 12)), (2, span(8, 10))]) == []
  expect clashing_requests([(1, span(22, 24)), (2, span(0, 2))]) == []
  expect clashing_requests([]) == []
}

test "a long session clashes with each one inside it, in whatever order they came" {
  expect clashing_requests([(1, span(14, 15)), (1, span(9, 10)), (1, span(8, 17))])
    == [(2, 1), (2, 0)]
}

test "sessions with the same hours clash once for each pair" {
  expect clashing_requests([(1, span(8, 10)), (1, span(8, 10)), (1, span(8, 10))])
    == [(0, 1), (0, 2), (1, 2)]
}

test "each clash has an id of its own" {
  sessions = List.filled_by(6, at => Session { request: at % 3, day: at / 3, span: span(8, 10) })
  expect Set.of(Timetable(sessions).clashes.map(it => it.id())).size == 6
}

test "a pair is one pair whichever starts first, and the pair that clashes soonest comes first" {
  sessions = [
    (1, 5, 8), (2, 5, 9), (2, 9, 8), (1, 9, 9), (3, 4, 8), (4, 4, 8), (1, 3, 8), (2, 3, 8),
  ].map(((request, day, hour)) => Session { request, day, span: span(hour, hour + 2) })
  pairs = Timetable(sessions).clashes_by_pair(4)
  expect pairs.keys() == [(3, 4), (1, 2)]
  expect pairs[(1, 2)].map(it => it.side(2)) == [sessions[1], sessions[2]]
}
