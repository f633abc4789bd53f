// Notices the words that make a start of the date beside them, though the page doesn't follow them
// as it does "from": "effective 11 January", "11 January onwards" and ጥር 3 ጀምሮ.
import ./runs { Run }
import ./tokens { Token }
import ./vocabulary { look_up, words_after_a_start, words_before_a_start, words_of_a_date }

// `tokens` are those of the same line, with the kinds that they had before any pass changed them.
pub fn with_hinted_starts(take line: List<Run>, tokens: [Token]) -> List<Run> {
  var start = 0
  for edit run in line {
    end = start + run.tokens.size
    if run.piece is some(:date(_)) { run.is_like_a_start = is_like_a_start(tokens, start, end) }
    start = end
  }

  line
}

fn is_like_a_start(tokens: [Token], start: Int, end: Int) -> Bool {
  if words_after_a_start.has(first_word(tokens[end..])) { return true }
  lead = tokens[..start]
  if not runs_into(lead, tokens[start]) { return words_before_a_start.has(last_word(lead)) }
  words_before_a_start.has(last_word(with_whole_abbreviation(lead)))
}

fn first_word(tokens: [Token]) -> Text {
  (tokens.first_where(comes_between) else return "").spelled()
}

fn last_word(tokens: [Token]) -> Text {
  (tokens.last_where(comes_between) else return "").spelled()
}

// A date's own words, such as its weekday, don't come between it and the word beside it.
fn comes_between(token: Token) -> Bool {
  token.kind is not :weekday(_) | :era(_) | :of | :separator
    and not token.is_mark()
    and not words_of_a_date.has(token.spelled())
}

fn runs_into(lead: [Token], date: Token) -> Bool {
  not date.follows_space and lead.last() is some(mark) and (mark.is_full_stop() or mark.is_mark())
}

// In "since G.C.January 11", the era runs into the month, so it was cut into letters and stops.
fn with_whole_abbreviation(lead: [Token]) -> List<Token> {
  for at in (lead.find_last_where(it => it.follows_space) else 0)..lead.size {
    if lead[at].is_full_stop() or lead[at].is_mark() { continue }
    text = lead[at..].map(it => it.text).join("")
    if look_up(text) is some(kind) { return lead[..at] + [Token { ..lead[at], kind, text }] }
  }

  lead
}
