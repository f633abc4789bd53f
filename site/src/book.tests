import ./rules/helpers { span }

fn texts(book: Book) -> List<Text> { book.requests.map(it => "{it.id} {it.text}") }

test "a paste skips blank lines, list markers and what's already there" {
  var book = Book(0)
  expect book.paste("1. Law: a\r\n\n • Law: b \n-\nLAW:  a", 0) == Pasted { added: 2, repeated: 1 }
  expect book.paste("Law: b\n3 Tir, Law", 0) == Pasted { added: 1, repeated: 1 }
  expect texts(book) == ["3 3 Tir, Law", "1 Law: a", "2 Law: b"]
}

test "requests that differ only in a full stop are both kept" {
  var book = Book(0)
  expect book.paste("Law: 1.12.27, 14-16\nLaw: 11.2.27, 14-16", 0).added == 2
}

test "removed requests go back where they were, unless they've been pasted again" {
  var book = Book(0)
  book.paste("a\nb\nc\nd", 0)
  removed = book.remove([1, 3])
  expect texts(book) == ["2 b", "4 d"]
  book.restore(removed)
  expect texts(book) == ["1 a", "2 b", "3 c", "4 d"]

  again = book.remove([2])
  book.paste("b", 0)
  book.restore(again)
  expect texts(book) == ["5 b", "1 a", "3 c", "4 d"]
}

test "a request that's put back in a cleared book keeps its id to itself" {
  var book = Book(0), cleared = Book(0)
  book.paste("a", 0)
  cleared.restore(book.remove([1]))
  cleared.paste("b", 0)
  expect texts(cleared) == ["2 b", "1 a"]
}

test "putting back any removal gives the book that there was" (lines: List<(Bool, Bool)>) {
  var book = Book(0), ids = List<Int>()
  for (says_a, is_removed) in lines {
    if is_removed { ids.push(book.next_id) }
    book.requests.push(Request {
      id: book.next_id,
      text: if says_a { "a" } else { "b" },
      pasted_on: 0,
    })

    book.next_id += 1
  }

  before = copy book
  removed = book.remove(ids)
  expect book.requests == before.requests.filter(it => not ids.has(it.id))
  book.restore(removed)
  expect book == before
}

test "a line that was removed, pasted again and removed again comes back once" {
  var book = Book(0)
  book.paste("a", 0)
  first = book.remove([1])
  book.paste("a", 0)
  second = book.remove([2])
  book.restore(first)
  book.restore(second)
  expect texts(book) == ["1 a"]
}

test "canceling reports only the days that weren't canceled already" {
  var book = Book(0)
  book.paste("a", 0)
  expect book.cancel(1, [7]) == [7] and book.cancel(1, [0, 7, 14]) == [0, 14]
  expect book.requests[0].canceled_days == [7, 0, 14] and book.cancel(2, [7]) == []
}

test "a book from before there were moves still loads" {
  saved = `{"room":{"name":"Lab","opening":{"from":480,"to":1080},"term_end":20856},"requests":[`
    + `{"id":1,"text":"Law: Mondays, 14-16","pasted_on":20826,"answers":{},"canceled_days":[20829],`
    + `"is_example":false}],"conventions":{},"past_departments":[],"next_id":2}`
  expect read_book(saved)?.requests
    == [Request { id: 1, text: "Law: Mondays, 14-16", pasted_on: 20826, canceled_days: [20829] }]
}

test "new and older books have both weekend days the same as weekdays" {
  saved = `{"room":{"name":"Lab","opening":{"from":480,"to":1080},"term_end":20856}}`
  expect read_book(saved)?.room.opening() == Opening { weekdays: span(8, 18) }
  expect Book(0).room.opening()
    == Opening { weekdays: span(8, 18), saturday: :as_weekdays, sunday: :as_weekdays }
}

test "a weekend's hours read back, unless they close as they open" {
  var book = Book(0)
  (book.room.saturday, book.room.sunday) = (:own(span(8, 12)), :closed)
  expect read_book(json.encode(book)) == book
  expect read_book(json.encode(book).replace(`"to":720`, `"to":480`)) is none
}
