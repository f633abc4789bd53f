// Reads "Monday afternoons" and ሰኞ ሰኞ as "Mondays".
import ./chunks { Run, first_piece_of, has_word, is_a_date, is_link, last_piece_of }

pub fn with_plural_weekdays(take line: List<Run>) -> List<Run> {
  for at in 0..line.size {
    if not is_doubled(line, at) and not is_a_weekdays_part(line, at) { continue }
    list = weekdays_around(line, at)
    if list.is_empty() or may_describe_a_date(line, list) { continue }
    for place in list {
      if line[place].piece is some(:weekdays(days)) { line[place].piece = :every(copy days) }
    }
  }

  line
}

fn names_weekdays(run: Run) -> Bool { run.piece is some(:weekdays(_)) }

fn is_doubled(line: [Run], at: Int) -> Bool {
  line[at..] is [one, next, ..]
    and names_weekdays(one)
    and one.piece == next.piece
    and (one.tokens + next.tokens).all(it => it.is_amharic())
}

fn is_a_weekdays_part(line: [Run], at: Int) -> Bool {
  if not line[at].tokens[0].is_plural_part() { return false }
  if at > 0 and names_weekdays(line[at - 1]) { return true }

  // It's in the title in "Movie nights, Monday 11 January", and about Mondays in "Mondays until
  // Tir 21, Friday, 2-4, afternoons".
  not line[max(at - 1, 0)..min(at + 2, line.size)].any(it => has_word(it.tokens))
    and not line.any(it => it.piece is some(:repeat(_) | :every(_)))
}

// The positions of the weekdays that are listed together with the run at `at`.
fn weekdays_around(line: [Run], at: Int) -> List<Int> {
  var start = at, end = at
  while start > 0 and can_be_in_a_list(line, start - 1) { start -= 1 }
  while end < line.size and can_be_in_a_list(line, end) { end += 1 }

  List.filled_by(end - start, it => start + it).filter(it => names_weekdays(line[it]))
}

// The bracket in "from Tir 1 (Saturday), Monday afternoons" ends a list.
fn can_be_in_a_list(line: [Run], at: Int) -> Bool {
  run = line[at]
  if run.piece is some(piece) {
    return piece is :weekdays(_) | :hours(_) | :part(_) | :counting(_)
  }

  if run.tokens[0].text == ")" and at > 0 and names_weekdays(line[at - 1]) { return false }
  run.ends_clause() or run.tokens.all(it => is_link(it.kind))
}

// In "until Tir 21, Friday, Monday afternoons", Friday may or may not be a day to repeat on.
fn may_describe_a_date(line: [Run], list: [Int]) -> Bool {
  (first, last) = (list[0], list[list.size - 1])
  line[first..last].any(it => it.ends_clause())
    and (is_a_date(last_piece_of(line[..first]))
      or first_piece_of(line[last + 1..]) is some(:date(_)))
}
