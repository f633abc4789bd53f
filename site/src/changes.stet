// The changes to the book that depend on what its requests say.
import ./book { Book, Removed, Request, department_key }
import ./reading/chunks { chunks }
import ./reading/parse { labels, parse }
import ./rules/calendar { Day }
import ./rules/context { Conventions }
import ./rules/stages { Wanted }
import ./term { held_back }

// An answer is about the words that were there, so it goes if they change. A new title keeps it.
pub fn reword(edit request: Request, text: Str) {
  spec was = wanted_in(old request.text)
  spec now = wanted_in(text)
  claim request.answers.dates
    == if was?.dates == now?.dates { old request.answers.dates } else { none }
  claim request.answers.hours
    == if was?.hours == now?.hours { old request.answers.hours } else { none }
  claim identical(request, Request { ..old request, text, answers: request.answers })

  (before, after) = (wanted_in(request.text), wanted_in(text))
  if before?.dates != after?.dates { request.answers.dates = none }
  if before?.hours != after?.hours { request.answers.hours = none }
  request.text = text
}

fn wanted_in(text: Str) -> Wanted? {
  parse(chunks(text)) catch _ { return none }
}

// What a removal took out of the book, for Undo.
pub data Removal { removed: Removed, conventions: List<(Text, Conventions)>, term_end: Day }

// A convention that was only tried out on an example goes with it. Otherwise it would quietly
// settle the real department's requests later on.
pub fn remove_requests(edit from: Book, ids: [Int]) -> Removal {
  var removal = Removal { removed: from.remove(ids), conventions: [], term_end: from.room.term_end }
  for (_, request) in removal.removed.requests {
    key = department_key_of(request)
    if request.is_example or from.past_departments.has(key) { continue }
    if from.conventions.has(key) { from.past_departments.push(key) }
  }

  examples =
    removal.removed.requests.filter(it => it.1.is_example).map(it => department_key_of(it.1))
  for key in examples {
    if from.past_departments.has(key) or from.requests.any(it => department_key_of(it) == key) {
      continue
    }

    removal.conventions.push((key, from.conventions.swap_remove(key) else continue))
  }

  removal
}

pub fn undo_removal(edit into: Book, removal: Removal) {
  for (key, conventions) in removal.conventions {
    if not into.conventions.has(key) { into.conventions[key] = conventions }
  }

  // If the end of term has moved meanwhile, nobody was asked about these.
  requests = removal.removed.requests.map(
    ((position, request)) => (
      position,
      held_back(into, request, removal.term_end, into.room.term_end),
    )
  )
  into.restore(Removed { ..removal.removed, requests })
}

fn department_key_of(request: Request) -> Text {
  department_key(labels(chunks(request.text)).first() else "")
}
