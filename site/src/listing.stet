// The bilingual list of sessions, as the table, the door and the spreadsheet show it.
import csv
import fields
import ./language/geez { romanize }
import ./language/names
import ./plan { Plan, has_one_a_day }
import ./rules/calendar { Day, gregorian }
import ./rules/clashes { Session, Slot, share_a_minute }
import ./rules/hours { Span }

// A session as it's written wherever it shows.
pub data SessionWords {
  ethiopian_date: Text,
  local_hours: Text,
  gregorian_date: Text,
  international_hours: Text,
  department: Text,
  title: Text,
}

pub fn words_for(plan: Plan, session: Session) -> SessionWords {
  entry = plan.entries.get(session.request) else panic("each session comes from an entry")
  date = names.full_date(session.day)
  SessionWords {
    ethiopian_date: date.amharic,
    local_hours: names.local_hours(session.span).amharic,
    gregorian_date: date.english,
    international_hours: names.international_hours(session.span),
    department: entry.department,
    title: entry.title,
  }
}

// A row of the list. The table needs each column to be a field of its own. `latin_spelling` lets a
// search find the Amharic from an English keyboard.
pub data Listed {
  key id: Text,
  request: Int,
  day: Day,
  span: Span,
  moved_from: Slot?,
  ethiopian_date: Text,
  local_hours: Text,
  gregorian_date: Text,
  international_hours: Text,
  department: Text,
  title: Text,
  latin_spelling: Text,
  is_clashing: Bool,
}

pub Listed is fields.Fields

pub fn Listed.session(self) -> Session {
  Session { request: @request, day: @day, span: @span, moved_from: @moved_from }
}

// How the words are spelled is only tested, but each column is about this session.
spec fn Listed.shows(self, session: Session, plan: Plan) -> Bool {
  opaque

  @session() == session
    and plan.entries.get(session.request)?.department == @department
    and @ethiopian_date == names.full_date(session.day).amharic
    and @gregorian_date == names.full_date(session.day).english
    and @local_hours == names.local_hours(session.span).amharic
    and @international_hours == names.international_hours(session.span)
}

fn listed(plan: Plan, session: Session, is_clashing: Bool) -> Listed {
  claim result.shows(session, plan) and result.is_clashing == is_clashing

  words = words_for(plan, session)
  Listed {
    id: "{session.request} {session.day}",
    request: session.request,
    day: session.day,
    span: session.span,
    moved_from: session.moved_from,
    latin_spelling: romanize("{words.ethiopian_date} {words.department} {words.title}"),
    ethiopian_date: words.ethiopian_date,
    local_hours: words.local_hours,
    gregorian_date: words.gregorian_date,
    international_hours: words.international_hours,
    department: words.department,
    title: words.title,
    is_clashing,
  }
}

pub fn list_sessions(plan: Plan) -> List<Listed> {
  spec sessions = plan.timetable.sessions
  claim result.size == sessions.size
    and every at, session in sessions { result[at].shows(session, plan) }

  // A row is marked just when another request wants the room at the same time.
  claim if has_one_a_day(sessions) {
    every at, session in sessions {
      result[at].is_clashing == any other in sessions {
        other.request != session.request and share_a_minute(session, other)
      }
    }
  }

  clashing = plan.clashing_sessions()
  plan.timetable.sessions.map(session => listed(plan, session, clashing.has(session)))
}

pub fn to_csv(sessions: [Listed]) -> Text {
  var sheet = csv.Writer.for_people(',')
  sheet.write_row([
    "Ethiopian date",
    "Local hours",
    "Gregorian date",
    "International hours",
    "Department",
    "Title",
    "Clash",
    "Moved from (Ethiopian)",
    "Moved from (Gregorian)",
  ])
  for row in sessions {
    sheet.write_row([
      row.ethiopian_date,
      row.local_hours,
      "{gregorian(row.day)}",
      row.international_hours,
      row.department,
      row.title,
      if row.is_clashing { "yes" } else { "no" },
      row.moved_from.map(
        it => "{names.full_date(it.day).amharic}፣ {names.local_hours(it.span).amharic}"
      ) else "",
      row.moved_from.map(it => "{gregorian(it.day)} {names.international_hours(it.span)}") else "",
    ])
  }

  // Without this mark, Excel garbles the Amharic.
  "\u{feff}{sheet.take_text()}"
}
