// Sorts every token of a line into a piece of the schedule, plain text, or something stray. A stray
// might change when the session is, so it makes the request unclear and is never just skipped.
//
// A word can't always be read without its neighbors, so a line goes through these passes in order:
//
// 1. tokens.stet cuts it into words, numbers and marks, which vocabulary.stet gives their kinds.
// 2. runs.stet makes ordinary words of a heading, and groups the other tokens into the dates, hours
//    and repeats that pieces.stet knows.
// 3. starts.stet marks a date that's beside a word such as "effective". It goes by the tokens from
//    1, since that word may be in the heading.
// 4. calendars.stet finds each "international" or "local" that names a calendar.
// 5. plurals.stet reads "Monday afternoons" as "Mondays". It follows 4, since a count of hours can
//    stand in a list of weekdays, and a calendar can't.
// 6. This file divides the runs into clauses, and makes chunks of each. On the way, day_parts.stet
//    gives the title any part of the day that belongs to it. That follows 5, which needs to see
//    "afternoons" as a part of the day.
// 7. `doubt_labels_before_days` makes a stray of a title such as "no class on". It needs the whole
//    line's chunks, with the plurals from 5.
//
// A card shows those chunks. parse.stet then has weekdays.stet move each weekday that describes a
// date into that date, and puts together what the request asks for.
import ./calendars { with_named_calendars }
import ./day_parts { with_parts_in_titles }
import ./pieces { Piece }
import ./plurals { with_plural_weekdays }
import ./runs { Run, add_leftover, add_run, runs }
import ./starts { with_hinted_starts }
import ./tokens { Token, has_word, joined, tokenize }
import ./vocabulary { Kind, is_link, is_slight, spelling, words_for_all_of }

// A `label` is the department, or a part of the title.
pub type Meaning = piece(Piece) | label | stray | nothing

// `text` includes any space before it. `is_like_a_start` marks the date in "effective 11 January".
pub data Chunk { text: Text, meaning: Meaning, is_like_a_start: Bool = false }

pub fn chunks(line: Str) -> List<Chunk> {
  tokens = tokenize(line)
  grouped = with_hinted_starts(runs(tokens), tokens)
  var all = List<Chunk>(), opener = List<Token>(), clause = List<Run>()
  for run in with_plural_weekdays(with_named_calendars(grouped)) {
    if not run.ends_clause() {
      add_run(edit clause, run)
    } else if run.tokens[0].text == "."
        and only_begins_a_name(clause)
        and department_at(all) is none {
      add_leftover(edit clause, Token { ..run.tokens[0], kind: :filler })
    } else {
      add_clause(edit all, opener, replace(edit clause, []))
      opener = run.tokens
    }
  }

  add_clause(edit all, opener, clause)
  doubt_labels_before_days(edit all)
  all
}

// "Intl." and "2nd." aren't names by themselves, but may begin one.
fn only_begins_a_name(clause: [Run]) -> Bool {
  clause is [run]
    and run.could_be_in_a_title()
    and run.tokens.all(it => it.kind != :word and not is_never_a_label(it.kind))
}

// `opener` is the mark before the clause, and is empty for a line's first.
fn add_clause(edit line: List<Chunk>, opener: [Token], clause: [Run]) {
  if opener is [stop]
      and stop.is_full_stop()
      and department_at(line) == line.size - 1
      and resume_name(stop, clause) is some(found) {
    line[line.size - 1].text += found[0].text
    line.extend(found[1..])
    return
  }

  if not opener.is_empty() { line.push(chunk(opener, :nothing)) }
  line.append(clause_chunks(clause))
}

// Reads the full stop as one more word of a name, so the first chunk is the rest of that name.
// Returns none if the clause has to be read by itself.
fn resume_name(stop: Token, clause: [Run]) -> List<Chunk>? {
  var resumed: List<Run> = [Run { tokens: [Token { ..stop, kind: :word }] }]
  for at, run in clause {
    // The end of "M.L.T." doesn't mean local time.
    if at == 0 and run.tokens[0].continues_initials() {
      resumed[0].tokens.push(Token { ..run.tokens[0], kind: :word })
      resumed[0].tokens.extend(run.tokens[1..])
    } else {
      add_run(edit resumed, run)
    }
  }

  // "Law. In the afternoon" has gone on to the schedule, but "Dept. of EC" hasn't.
  says_more = resumed.flat_map(run => run.tokens)[1..].any(it => it.kind is :word | :of)
  if not says_more
      and resumed.any(run => run.piece is not none)
      and resumed.all(run => run.could_be_in_a_title()) {
    return none
  }

  found = clause_chunks(resumed)
  if found[0].meaning == :label { found } else { none }
}

fn department_at(line: [Chunk]) -> Int? { line.find_where(it => it.meaning == :label) }

// In "Mondays, last session Tir 30", the date isn't the first one, as it otherwise would be. In
// "Mondays, no class on Fridays", Friday isn't one more day to repeat on.
fn doubt_labels_before_days(edit line: List<Chunk>) {
  repeat_at =
    line.find_where(it => it.meaning is :piece(:repeat(_) | :plural_weekdays(_))) else return
  var previous = repeat_at
  for at in repeat_at + 1..line.size {
    is_another_day = line[at].meaning is :piece(:date(_))
      or (line[at].has_weekdays() and line[..at].any(it => it.has_weekdays()))
    if is_another_day and line[previous].meaning == :label { line[previous].meaning = :stray }

    if line[at].meaning != :nothing { previous = at }
  }
}

fn Chunk.has_weekdays(self) -> Bool { @meaning is :piece(:weekdays(_) | :plural_weekdays(_)) }

fn chunk(tokens: [Token], meaning: Meaning) -> Chunk { Chunk { text: joined(tokens), meaning } }

fn clause_chunks(clause: [Run]) -> List<Chunk> {
  tokens = clause.flat_map(run => run.tokens)

  if has_word(tokens) and clause.all(run => run.could_be_in_a_title()) {
    is_stray = tokens.any(it => is_never_a_label(it.kind))
    return [chunk(tokens, if is_stray { :stray } else { meaning_of_words(tokens) })]
  }

  titled = with_parts_in_titles(clause)
  var found = List<Chunk>()
  for at, run in titled {
    match run.piece {
      some(piece) => found.push(Chunk {
        ..chunk(run.tokens, :piece(piece)),
        is_like_a_start: run.is_like_a_start,
      })
      none => found.append(leftover_chunks(run.tokens, titled.get(at - 1)?.piece))
    }
  }

  found.filter(it => not it.text.is_empty())
}

fn leftover_chunks(tokens: [Token], before: read Piece?) -> List<Chunk> {
  start = tokens.find_where(it => not is_link(it.kind)) else return [chunk(tokens, :nothing)]
  end = (tokens.find_last_where(it => not is_link(it.kind)) else start) + 1
  core = tokens[start..end]
  meaning: Meaning = if is_label_between(core, before) { meaning_of_words(core) } else { :stray }
  [chunk(tokens[..start], :nothing), chunk(core, meaning), chunk(tokens[end..], :nothing)]
}

// Text that shares a clause with the schedule is more likely to be a part of it.
fn is_label_between(tokens: [Token], before: read Piece?) -> Bool {
  if tokens.any(it => is_never_a_label(it.kind) or it.kind is :vague | :week) { return false }
  if before is none or tokens[0].kind is :part(_) { return has_word(tokens) }
  match before {
    some(:era(_) | :counting(_)) => false  // "2-4 International trade"
    else => tokens[0].kind == :word        // Not "Tir 3 and 5 exam"
  }
}

// "Late registration" is a title, but "in the late evening" says nothing except when.
fn meaning_of_words(tokens: [Token]) -> Meaning {
  words = tokens.filter(it => it.kind == :word).map(it => spelling(it.text))
  others = tokens.map(it => it.kind).filter(it => it != :word and not is_link(it))
  if others == [:term] and words.all(it => words_for_all_of.has(it)) {
    return :piece(:length(:rest_of_term))
  }

  is_about_time =
    others.any(it => it is :week | :term | :part(_) | :vague) and words.all(it => is_slight(it))
  if is_about_time { :stray } else { :label }
}

fn is_never_a_label(kind: Kind) -> Bool {
  kind is :time(_)
    | :figures(_)
    | :month(_, _)
    | :weekday(_)
    | :every
    | :until
    | :weeks
    | :unsupported
}
