// Finds the sessions that want the room at the same time.
import json { Json }
import ./calendar { Day }
import ./hours { Span }

pub data Slot { day: Day, span: Span }
pub Slot is Json

// `request` is the id of the request that it came from. `day` and `span` are where it is now.
pub data Session { request: Int, day: Day, span: Span, moved_from: Slot? = none }

pub fn Session.slot(self) -> Slot { Slot { day: @day, span: @span } }

// Where its request asked for it.
pub fn Session.asked(self) -> Slot { @moved_from else @slot() }

// `earlier` starts no later than `later`.
pub data Clash { earlier: Session, later: Session }

// A request has at most one session on a day, so this tells a clash from every other.
pub fn Clash.id(self) -> Text { "{@earlier.day} {@earlier.request} {@later.request}" }

// The two requests' ids, whichever of them starts first that day.
pub fn Clash.pair(self) -> (Int, Int) {
  (min(@earlier.request, @later.request), max(@earlier.request, @later.request))
}

// The session of one of its two requests.
pub fn Clash.side(self, request: Int) -> Session {
  if @earlier.request == request { @earlier } else { @later }
}

spec fn takes_up(span: Span, minute: Int) -> Bool { span.from <= minute < span.to }

pub fn Clash.shared_hours(self) -> Span {
  claim if @earlier.span.from <= @later.span.from {
    every minute: Int {
      takes_up(result, minute)
        == (takes_up(@earlier.span, minute) and takes_up(@later.span, minute))
    }
  }

  Span { from: @later.span.from, to: min(@earlier.span.to, @later.span.to) }
}

// A session may start at the very minute that another ends.
pub spec fn share_a_minute(a: Session, b: Session) -> Bool {
  a.day == b.day and max(a.span.from, b.span.from) < min(a.span.to, b.span.to)
}

// Minutes since the start of day 0.
fn Session.start(self) -> Int { @day * 24 * 60 + @span.from }

fn Session.end(self) -> Int { @day * 24 * 60 + @span.to }

// Sessions in the order that they start, with every clash among them and no false one.
pub type Timetable { pub readonly sessions: List<Session>, pub readonly clashes: List<Clash> }
  claim is_in_order(@sessions)
  claim lists_every_clash(@sessions, @clashes)
  claim lists_only_clashes(@sessions, @clashes)

spec fn is_in_order(sessions: [Session]) -> Bool {
  every j in 0..sessions.size {
    every i in 0..j { sessions[i].start() <= sessions[j].start() }
  }
}

spec fn lists_every_clash(sessions: [Session], clashes: [Clash]) -> Bool {
  every i in 0..sessions.size {
    every j in i + 1..sessions.size {
      if share_a_minute(sessions[i], sessions[j]) {
        clashes.has(Clash { earlier: sessions[i], later: sessions[j] })
      }
    }
  }
}

spec fn lists_only_clashes(sessions: [Session], clashes: [Clash]) -> Bool {
  every clash in clashes {
    share_a_minute(clash.earlier, clash.later) and any j in 0..sessions.size {
      sessions[j] == clash.later and any i in 0..j { sessions[i] == clash.earlier }
    }
  }
}

pub fn Timetable.new(unsorted: [Session]) -> Timetable {
  claim is_permutation(result.sessions, unsorted)

  sessions = unsorted.sorted_by(session => session.start())
  Timetable { clashes: find_clashes(sessions), sessions }
}

// The clashes from today on, for each pair of requests. The pairs come in the order of their first.
pub fn Timetable.clashes_by_pair(self, today: Day) -> Map<(Int, Int), List<Clash>> {
  claim every pair: (Int, Int) {
    every clash: Clash {
      (result.get(pair) is some(found) and found.has(clash))
        == (@clashes.has(clash) and clash.earlier.day >= today and clash.pair() == pair)
    }
  }

  claim every _, found in result { not found.is_empty() }

  @clashes.filter(it => it.earlier.day >= today).group_by(it => it.pair())
}

fn find_clashes(sessions: [Session]) -> List<Clash> {
  proved require is_in_order(sessions)
  claim lists_every_clash(sessions, result)
  claim lists_only_clashes(sessions, result)

  var found = List<Clash>()
  for at, earlier in sessions {
    for next in at + 1..sessions.size {
      later = sessions[next]
      if later.start() >= earlier.end() { break }
      found.push(Clash { earlier, later })
    }
  }

  found
}
