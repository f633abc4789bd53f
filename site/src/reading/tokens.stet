// Cuts a line into words, numbers and marks.
import unicode
import ../language/geez
import ../rules/hours { WrittenHour, WrittenMinute, WrittenTime }
import ./vocabulary {
  Kind, Number, look_up, number_words, ordinal_endings, phrases, prefixes, spelling, without_and,
}

pub data Token { kind: Kind, text: Text, follows_space: Bool }

pub fn Token.is_full_stop(self) -> Bool { @text is "." | "።" }

pub fn Token.is_mark(self) -> Bool {
  @kind is :filler | :dash and not @text.chars.any(unicode.is_letter)
}

// As vocabulary.stet would list it. A word that the page knows takes in any full stop after it.
pub fn Token.spelled(self) -> Text { spelling(@text.trim_suffix(".")) }

pub fn Token.is_amharic(self) -> Bool { geez.romanize(@text) != @text }

// "Mornings"
pub fn Token.is_plural_part(self) -> Bool { @kind is :part(_) and @spelled().ends_with("s") }

pub fn Token.continues_initials(self) -> Bool {
  not @follows_space and @text.char_list() is [first, '.', ..] and unicode.is_letter(first)
}

pub fn tokenize(line: Str) -> List<Token> {
  var tokens = List<Token>(), rest = line
  loop {
    // A tab is kept, since it separates the cells of a row from a spreadsheet.
    (space, text) = unicode.split_prefix_where(rest, is_space)
    first = text.chars.first() else return tokens
    (kind, size) = first_token(text, first)
    tokens.push(Token { kind, text: text[..size], follows_space: not space.is_empty() })
    rest = text[size..]
  }
}

pub fn has_word(tokens: [Token]) -> Bool { tokens.any(it => it.kind == :word) }

// Puts tokens back together as they were written.
pub fn joined(tokens: [Token]) -> Text {
  tokens.map(it => if it.follows_space { " {it.text}" } else { it.text }).join("")
}

fn is_space(c: Char) -> Bool {
  (c.is_space() and c != '\t') or unicode.is_default_ignorable(c)
}

fn leading(text: Str, belongs: fn(Char) -> Bool) -> Str {
  unicode.split_prefix_where(text, belongs).0
}

// Returns the token's kind, and its size in bytes.
fn first_token(text: Str, first: Char) -> (Kind, Int) {
  if first.is_digit() { return dashed_date(text) else numeric(text) }
  if unicode.is_letter(first) { return phrase(text) else word(text) }
  if geez.is_numeral(first) {
    numerals = leading(text, geez.is_numeral)
    number = geez.read_number(numerals) else return (:unsupported, numerals.size)
    return (:number(number), numerals.size)
  }

  if first is '"' | '“' | '«' and quoted_size(text, first) is some(size) { return (:word, size) }
  (mark(geez.latin_punctuation(first)), first.utf8_size())
}

fn mark(c: Char) -> Kind {
  match c {
    ',' | ';' | ':' | '.' | '|' | '\t' => :separator
    '-' | '‐'..='―' | '−' | '~' => :dash
    '×' => :times
    else => :filler
  }
}

// Whatever is in quotation marks is one ordinary word.
fn quoted_size(text: Str, opening: Char) -> Int? {
  (inside, rest) =
    unicode.split_prefix_where(text[opening.utf8_size()..], c => c is not '"' | '”' | '»')
  opening.utf8_size() + inside.size + (try rest.chars.first()).utf8_size()
}

fn phrase(text: Str) -> (Kind, Int)? {
  (letters, after) = unicode.split_prefix_where(text, unicode.is_letter)
  first = spelling(letters)
  for (kind, words) in phrases {
    if words[0] == first and after_words(after, words[1..]) is some(rest) {
      return (kind, text.size - rest.size)
    }
  }

  none
}

// Returns none unless the text begins with these whole words, in any case and spacing.
fn after_words(text: Str, words: [Text]) -> Str? {
  var rest = text
  for expected in words {
    (_, unspaced) = unicode.split_prefix_where(rest, is_space)
    (letters, after) = unicode.split_prefix_where(unspaced, unicode.is_letter)
    if spelling(letters) != expected { return none }
    rest = after
  }

  rest
}

fn word(text: Str) -> (Kind, Int) {
  dotted = leading(text, c => unicode.is_letter(c) or c is '.' | '/' | '\'' | '’')
  if look_up(dotted) is some(kind) { return (kind, dotted.size) }

  letters = leading(text, unicode.is_letter)
  if look_up(letters) is some(kind) { return (kind, letters.size) }
  if number_words.find(letters.lower_ascii()) is some(at) { return (:number(at + 1), letters.size) }

  for prefix in prefixes {
    stem = letters.strip_prefix(prefix) else continue
    if look_up(without_and(stem)) is not none and look_up(prefix) is some(kind) {
      return (kind, prefix.size)
    }
  }

  (look_up(without_and(letters)) else :word, letters.size)
}

// 2027-01-11 is a date, but the dash in 2-4 is a token of its own.
fn dashed_date(text: Str) -> (Kind, Int)? {
  run = leading(text, c => c.is_digit() or c is '-' | ':').trim_end_chars(ascii_set("-:"))
  numbers = try numbers_in(run, '-')
  if numbers.size == 3 { (:figures(numbers), run.size) } else { none }
}

fn numeric(text: Str) -> (Kind, Int) {
  with_marks = leading(text, c => c.is_digit() or geez.latin_punctuation(c) is ':' | '.' | '/')
  (run, _) = unicode.split_suffix_where(with_marks, c => not c.is_digit())
  ending = leading(text[run.size..], unicode.is_letter)
  size = run.size + (if ordinal_endings.has(ending.lower_ascii()) { ending.size } else { 0 })
  (numeric_kind(geez.romanize(run)) else :unsupported, size)
}

fn numeric_kind(run: Str) -> Kind? {
  // A number that's too long for a year, such as a phone number, is an ordinary word.
  if run.bytes.all(it => it.is_digit()) { return :number(number_in(run) else return :word) }
  if numbers_in(run, '/') is some(numbers) { return :figures(numbers) }

  numbers = try (numbers_in(run, ':') else numbers_in(run, '.'))
  match numbers {
    [hour, minute] if run.last_bytes(2).bytes.all(it => it.is_digit()) =>
      :time(WrittenTime { hour: try WrittenHour.of(hour), minute: try WrittenMinute.of(minute) })
    [_, _, _] if run.has('.') => :figures(numbers)
    else => none
  }
}

fn number_in(digits: Str) -> Number? { Number.of(try digits.parse_digits(10)) }

fn numbers_in(run: Str, separator: Ascii) -> List<Number>? {
  var numbers = List<Number>()
  for digits in run.split(separator) { numbers.push(try number_in(digits)) }

  numbers
}
