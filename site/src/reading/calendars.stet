// Tells a calendar from a count of hours, since words such as "international" can name either.
import ../rules/calendar { Calendar }
import ./pieces { Piece, is_a_date }
import ./runs { Run, first_piece_of, last_piece_of }
import ./vocabulary { spelled_out_eras, system_named }

// Makes an era of each count of hours that turns out to name a calendar.
pub fn with_named_calendars(take line: List<Run>) -> List<Run> {
  for at in 0..line.size {
    some(:counting(counting)) = line[at].piece else continue
    calendar: Calendar = if counting == :local { :ethiopian } else { :gregorian }
    if names_calendar(calendar, line, at) { line[at].piece = :era(calendar) }
  }

  line
}

fn names_calendar(calendar: Calendar, line: [Run], at: Int) -> Bool {
  (before, after) = (line[..at], line[at + 1..])

  // In "3/5/2019 E.C. time: 2-4", the era ends the date, and "time" begins the hours.
  if line[at].tokens is [first, _, ..] {
    return first.kind is :era(_)
      and not spelled_out_eras.has(first.spelled())
      and is_a_date(before.last()?.piece)
  }

  // "Calendar: international"
  if before is [.., heading, colon]
      and colon.tokens[0].text == ":"
      and heading.tokens.last() is some(word)
      and system_named([word.spelled()]) == :calendar {
    return true
  }

  own_before = before[(before.find_last_where(it => it.ends_clause()) else -1) + 1..]
  own_after = after[..(after.find_where(it => it.ends_clause()) else after.size)]
  (previous, next) = (last_piece_of(own_before), first_piece_of(own_after))
  follows_hours = previous is some(:hours(_) | :part(_))

  // "The local (Ethiopian) calendar" is one name, but "2-4 local (Ethiopian calendar)" has two.
  words = own_after
    .flat_map(it => it.tokens)
    .filter(it => not it.is_mark() and (follows_hours or it.kind != :era(calendar)))
    .map(it => it.spelled())
  match system_named(words) {
    :calendar => true
    :hours => false

    // A word for either goes by what it stands beside.
    :either if previous is none and next is none => can_be_in(calendar, last_piece_of(before))
    :either => not follows_hours and (is_a_date(previous) or can_be_in(calendar, next))
  }
}

fn can_be_in(calendar: Calendar, piece: read Piece?) -> Bool {
  piece is some(:date(date) | :starting(date) | :until(date))
    and (date.calendar else calendar) == calendar
}
