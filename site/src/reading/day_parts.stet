// Tells a part of the day that goes with the hours from one that's a word of the title.
import ./runs { Run, add_run }
import ./tokens { Token }
import ./vocabulary {
  has_its_own_lead, is_link, is_slight, lead_to_a_time, word_for_after, words_for_a_class,
}

// Makes plain text of each part of the day that's in a title.
pub fn with_parts_in_titles(clause: [Run]) -> List<Run> {
  var found = List<Run>()
  for at, run in clause {
    is_text = run.piece is some(:part(_)) and is_in_a_title(clause, at)
    add_run(edit found, if is_text { Run { tokens: run.tokens } } else { run })
  }

  found
}

// It stands among words that the page doesn't know, and doesn't plainly go with the hours.
fn is_in_a_title(clause: [Run], at: Int) -> Bool {
  start = (clause[..at].find_last_where(ends_a_title) else -1) + 1
  end = at + (clause[at..].find_where(ends_a_title) else clause.size - at)
  part = clause[at].tokens[0]
  before = words_in(clause[start..at])
  after = if part.text.ends_with(".") { [] } else { words_in(clause[at + 1..end]) }
  if not (before + after).any(it => it.kind == :word) { return false }

  // "In the evening program"
  if after.first_where(it => it.spelled() != word_for_after) is some(next)
      and words_for_a_class.has(next.text.lower_ascii()) {
    return true
  }

  // "In the evening please", and ከምሽቱ or በምሽት.
  says_when = lead_to_a_time(before.map(it => it.spelled()))

  // "Lab evening 10-12"
  leads_to_hours = clause.get(end)?.piece is some(:hours(_)) and after.all(it => is_link(it.kind))

  // "10-12 evening for Lab" and "8-10 ከሰዓት ላብ", but not "10-12 evening students"
  is_set_off = after.first() is some(next) and (next.kind == :lasting or next.text is "(" | ")")
  follows_schedule = start > 0
    and before.all(it => is_link(it.kind))
    and (is_set_off or part.is_plural_part() or has_its_own_lead(part.text))
  not (says_when or leads_to_hours or follows_schedule)
}

fn ends_a_title(run: Run) -> Bool { run.piece is not none | some(:part(_)) }

// The full stop in "Law. Afternoon Tir 3" is a word of the name, but makes no title of what
// follows.
fn words_in(runs: [Run]) -> List<Token> {
  runs.flat_map(it => it.tokens).filter(it => not it.is_full_stop() and not is_slight(it.spelled()))
}
