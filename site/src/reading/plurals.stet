// Reads "Monday afternoons" and ሰኞ ሰኞ as "Mondays".
import ./pieces { date_described }
import ./runs { Run, first_piece_of, last_piece_of }
import ./tokens { has_word }
import ./vocabulary { is_link }

pub fn with_plural_weekdays(take line: List<Run>) -> List<Run> {
  for at in 0..line.size {
    if not is_doubled(line, at) and not is_a_weekdays_part(line, at) { continue }
    list = weekdays_around(line, at)
    if list.is_empty() or is_in_doubt(line, list) { continue }
    for place in list {
      if line[place].piece is some(:weekdays(days)) {
        line[place].piece = :plural_weekdays(copy days)
      }
    }
  }

  line
}

// "Monday" or "Mon-Wed", and not "Mondays".
fn is_singular(run: Run) -> Bool { run.piece is some(:weekdays(_)) }

fn is_doubled(line: [Run], at: Int) -> Bool {
  line[at..] is [one, next, ..]
    and is_singular(one)
    and one.piece == next.piece
    and (one.tokens + next.tokens).all(it => it.is_amharic())
}

fn is_a_weekdays_part(line: [Run], at: Int) -> Bool {
  if not line[at].tokens[0].is_plural_part() { return false }
  if at > 0 and is_singular(line[at - 1]) { return true }

  // It's in the title in "Movie nights, Monday 11 January", and about Mondays in "Mondays until
  // Tir 21, Friday, 2-4, afternoons".
  not line[max(at - 1, 0)..min(at + 2, line.size)].any(it => has_word(it.tokens))
    and not line.any(it => it.piece is some(:repeat(_) | :plural_weekdays(_)))
}

// The positions of the weekdays that are listed together with the run at `at`.
fn weekdays_around(line: [Run], at: Int) -> List<Int> {
  var start = at, end = at
  while start > 0 and continues_list(line, start - 1) { start -= 1 }
  while end < line.size and continues_list(line, end) { end += 1 }

  List.filled_by(end - start, it => start + it).filter(it => is_singular(line[it]))
}

// The bracket in "from Tir 1 (Saturday), Monday afternoons" ends a list.
fn continues_list(line: [Run], at: Int) -> Bool {
  run = line[at]
  if run.piece is some(piece) { return is_singular(run) or piece.can_be_among_weekdays() }
  if run.tokens[0].text == ")" and at > 0 and is_singular(line[at - 1]) { return false }
  run.ends_clause() or run.tokens.all(it => is_link(it.kind))
}

// In "until Tir 21, Friday, Monday afternoons", Friday may or may not be a day to repeat on. Such a
// list is left as it is, for weekdays.stet.
fn is_in_doubt(line: [Run], list: [Int]) -> Bool {
  (first, last) = (list[0], list[list.size - 1])
  line[first..last].any(it => it.ends_clause())
    and date_described(last_piece_of(line[..first]), first_piece_of(line[last + 1..])) is not none
}
