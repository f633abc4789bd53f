// The Ge'ez script, in which Amharic is written. Each letter is a consonant and a vowel, and
// Unicode gives each consonant a row of eight.

const first_letter = 0x1200

const consonants: List<Text> = (
  "h,l,h,m,s,r,s,sh,k,kw,k,kw,b,v,t,ch,h,hw,n,gn,,k,kw,h,hw,w,,z,zh,"
    + "y,d,d,j,g,gw,ng,t,ch,p,ts,ts,f,p"
).split(',')
  .list()
  .map(it => Text(it))

const vowels: List<Text> = ["e", "u", "i", "a", "e", "", "o", "wa"]

data Syllable { consonant: Text, vowel: Text }

fn syllable(letter: Char) -> Syllable? {
  offset = Int(letter) - first_letter
  consonant = try consonants.get(offset.floor_div(8))
  is_throaty = consonant is "h" | ""
  Syllable {
    consonant,
    vowel: if offset % 8 == 0 and is_throaty { "a" } else { vowels[offset % 8] },
  }
}

// Spells Amharic in Latin letters, and leaves other text as it is. Letters that sound alike come
// out alike, so this also evens out the several ways to spell a word such as ታኅሣሥ.
pub fn romanize(text: Str) -> Text {
  var latin = "", word = List<Syllable>()
  for letter in text.chars {
    if syllable(letter) is some(next) {
      word.push(next)
    } else {
      latin.add(spell(replace(edit word, [])))
      latin.push_char(latin_punctuation(letter))
    }
  }

  latin + spell(word)
}

// A bare consonant is said with a short i at the start of a word, or before two more of them.
fn spell(take word: List<Syllable>) -> Text {
  var consonants_ahead = 0
  for at in reverse 0..word.size {
    if word[at].vowel == "" and (at == 0 or consonants_ahead == 2) { word[at].vowel = "i" }
    consonants_ahead = if word[at].vowel == "" { consonants_ahead + 1 } else { 1 }
  }

  word.map(it => it.consonant + it.vowel).join("")
}

pub fn latin_punctuation(mark: Char) -> Char {
  match mark {
    '፣' | '፥' => ','
    '፤' => ';'
    '።' => '.'
    '፦' | '፡' => ':'
    else => mark
  }
}

pub fn is_numeral(letter: Char) -> Bool { letter is '፩'..='፻' }

// Reads a number below 10,000. Ge'ez numerals have no zero, so 2019 is ፳፻፲፱: 20, 100, 10, 9.
pub fn read_number(numerals: Str) -> Int? {
  if numerals.is_empty() { return none }
  (before, after) = numerals.cut_text("፻")
  rest = after else return below_hundred(before)
  hundreds = if before.is_empty() { 1 } else { try below_hundred(before) }
  hundreds * 100 + (try below_hundred(rest))
}

fn below_hundred(numerals: Str) -> Int? {
  var total = 0
  for numeral in numerals.chars {
    match numeral {
      '፲'..='፺' if total == 0 => total = 10 * (Int(numeral) - Int('፲') + 1)
      '፩'..='፱' if total % 10 == 0 => total += Int(numeral) - Int('፩') + 1
      else => return none
    }
  }

  total
}
