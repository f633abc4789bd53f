// Groups a line's tokens into runs, which the passes that chunks.stet lists then correct.
import ./pieces { Piece, first_piece }
import ./tokens { Token }
import ./vocabulary { Kind }

// Either one piece, or all the tokens between two. Only a date can be like a start.
pub data Run { tokens: List<Token>, piece: Piece? = none, is_like_a_start: Bool = false }

pub fn runs(tokens: [Token]) -> List<Run> {
  var kinds = tokens.map(it => it.kind), found = List<Run>(), at = heading_size(tokens)
  for token in tokens[..at] {
    add_leftover(
      edit found,
      if token.is_full_stop() { token } else { Token { ..token, kind: :word } },
    )
  }

  while at < tokens.size {
    // A dash between two dates means "until", unless they're in different calendars.
    if kinds[at] == :dash and found.last()?.piece is some(:date(first) | :starting(first)) {
      kinds[at] = :to
      if first_piece(kinds[at..])?.piece is some(:until(next))
          and first.calendar is some(calendar)
          and (next.calendar else calendar) != calendar {
        kinds[at] = :dash
      }
    }

    if first_piece(kinds[at..]) is some(next) {
      end = tokens.size - next.rest.size
      if has_two_meanings(next.piece, kinds[..at], kinds[at..end], next.rest) {
        for token in tokens[at..end] {
          add_leftover(edit found, Token { ..token, kind: :unsupported })
        }
      } else {
        found.push(Run { tokens: tokens[at..end], piece: next.piece })
      }

      at = end
    } else {
      add_leftover(edit found, tokens[at])
      at += 1
    }
  }

  found
}

// What comes before the first colon is a department's name, even if that's "EC".
fn heading_size(tokens: [Token]) -> Int {
  end = tokens.find_where(ends_heading) else return 0
  if tokens[end].text is ":" | "፦" { end } else { 0 }
}

fn ends_heading(token: Token) -> Bool {
  token.kind is :separator | :number(_) | :time(_) | :figures(_) | :weekday(_) | :plural_weekday(_)
    and not token.is_full_stop()
}

// The words beside a piece can give it another meaning, which the page can't follow.
fn has_two_meanings(piece: Piece, before: [Kind], own: [Kind], after: [Kind]) -> Bool {
  match piece {
    // "Tir 10, 2018 batch"
    :date(_) | :starting(_) => own is [.., :separator, :number(_)] and after is [:word, ..]

    // "Year 2 classes"
    :length(:times(_)) if before is [.., :word] and own is [_, :sessions] => true

    // "2 times weekly" counts the days of one week, but "weekly x2" counts them all.
    :length(:times(1..=7)) => after is [:weekly, ..] | [:every, :week, ..]
      or (before is [.., :weekly] | [.., :every, :week] and own is [:number(_), _])

    // "Starting Saturday" is a start with no date, and not a day to repeat on.
    :weekdays([_]) => before.last_where(it => it != :filler) == Kind.starting
    else => false
  }
}

pub fn add_run(edit clause: List<Run>, run: Run) {
  if run.piece is none {
    for token in run.tokens { add_leftover(edit clause, token) }
  } else {
    clause.push(run)
  }
}

pub fn add_leftover(edit found: List<Run>, token: Token) {
  alone = Run { tokens: [token] }
  if found.last() is some(last)
      and last.piece is none
      and not last.ends_clause()
      and not alone.ends_clause() {
    found[found.size - 1].tokens.push(token)
  } else {
    found.push(alone)
  }
}

pub fn Run.ends_clause(self) -> Bool {
  @tokens is [token] and (token.kind == :separator or (token.kind == :dash and token.follows_space))
}

// In "International trade" or "Year 2 evening class", no word is about the schedule.
pub fn Run.could_be_in_a_title(self) -> Bool {
  match @piece {
    none | some(:era(_) | :part(_) | :weekdays(_)) => true
    some(:counting(_)) => @tokens.size == 1  // Not "local time"
    else => false
  }
}

pub fn first_piece_of(line: [Run]) -> read Piece? {
  line.first_where(it => it.piece is not none)?.piece
}

pub fn last_piece_of(line: [Run]) -> read Piece? {
  line.last_where(it => it.piece is not none)?.piece
}
