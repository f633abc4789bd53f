// The words of English and Amharic that say when something is. The passes spell no word out
// themselves, but ask this file.
import ../language/geez { romanize }
import ../language/names
import ../rules/calendar { Calendar, Weekday }
import ../rules/hours { Counting, DayPart, Half, WrittenTime }

pub type Number = Int where 0 <= it <= 9999

pub type Kind =
  | number(Number)
  | time(WrittenTime)
  | figures(List<Number>)  // 3/5/2019
  | month(Calendar, Int)
  | weekday(Weekday)         // Monday
  | plural_weekday(Weekday)  // Mondays
  | era(Calendar)
  | counting(Counting)
  | half(Half)
  | part(DayPart)
  | oclock
  | hours
  | every
  | other
  | weekly
  | fortnightly
  | alternate
  | week
  | weeks
  | times
  | sessions
  | term
  | whole_term
  | starting
  | lasting
  | until
  | to
  | between
  | of
  | dash
  | filler  // A word such as "the", which changes nothing.
  | separator
  | unsupported  // It bears on the time in a way that the page can't follow.
  | vague        // The same beside a date or a time, but harmless in a title.
  | word

// It only joins other words, and is left out at either end of a title.
pub fn is_link(kind: Kind) -> Bool {
  kind is :filler | :of | :dash | :starting | :lasting | :to | :oclock
}

// Amharic is listed as `romanize` spells it.
const keywords: List<(Kind, Text)> = [
  (:era(:ethiopian), "ec ethiopian ityopya iia"),
  (:era(:gregorian), "gc gregorian european iea"),
  (:counting(:local), "local lt habesha"),
  (:counting(:international), "international intl eat ferenj ferenji"),
  (:half(:am), "am"),
  (:half(:pm), "pm"),
  (:part(:morning), "morning mornings forenoon tewat tewatu twat twatu tiwat tiwatu refad refadu"),
  (:part(:afternoon), "afternoon afternoons keseat"),
  (:part(:daytime), "daytime kenu"),
  (:part(:evening), "evening evenings mata mataw misht mishit mishtu"),
  (:part(:night), "night nights nighttime lelit lelitu"),
  (:oclock, "oclock time seat"),
  (:hours, "hour hours hr hrs seatat"),
  (:every, "every each beye zewetr"),
  (:other, "other"),
  (:weekly, "weekly samintawi"),
  (:fortnightly, "fortnightly"),
  (:alternate, "alternate"),
  (:week, "week samint samintu"),
  (:weeks, "weeks wks samintat"),
  (:times, "x times gize"),
  (:sessions, "sessions classes"),
  (:term, "end term semester"),
  (:starting, "from starting starts start beginning begins ke"),
  (:lasting, "for le"),
  (:until, "until untill till til through thru ending ends iske eske"),
  (:to, "to"),
  (:between, "between"),
  (:of, "of"),
  (:filler, "and at in on the up calendar be ina na ken jemro behwala akotater"),
  (:unsupported, "daily monthly month months bi biweekly twice wer weru werat"),
  (:unsupported, "today tonight tomorrow next noon midnight"),
  (:unsupported, "except excluding skip cancel canceled cancelled besteker"),
  (:vague, "or not but before after half quarter past day days weym tekul rub"),
  (:vague, "everyday weekdays weekends fortnight recurring consecutive befit wichi wich"),
  (:vague, "fifteen twenty thirty forty fifty gimash selasa"),
  (:vague, "hulet sost arat amist sidist sebat simint zetegn asr asra"),
]

// Each of these is one token, since a word such as "once" or "all" is ordinary by itself.
pub const phrases: List<(Kind, List<Text>)> = [
  (:part(:morning), ["keseat", "befit"]),  // ከሰዓት by itself is the afternoon.
  (:part(:morning), ["keketr", "befit"]),
  (:part(:afternoon), ["keketr", "behwala"]),
  (:weekly, ["once", "a", "week"]),
  (:weekly, ["once", "per", "week"]),
  (:whole_term, ["for", "the", "whole", "semester"]),
  (:whole_term, ["for", "the", "whole", "term"]),
  (:whole_term, ["all", "semester"]),
  (:whole_term, ["all", "term"]),
  (:whole_term, ["throughout", "the", "semester"]),
  (:whole_term, ["throughout", "the", "term"]),
  (:unsupported, ["apart", "from"]),
  (:unsupported, ["aside", "from"]),
]

// These are ordinary words, but too slight to make a title of a word such as "week" or "evening".
pub const words_for_all_of: List<Text> = ["all", "this", "whole", "entire", "full", "rest"]
const other_qualifiers: List<Text> = ["a", "once", "per", "early", "late", "only"]

pub fn is_slight(word: Str) -> Bool { words_for_all_of.has(word) or other_qualifiers.has(word) }

// A part of the day just before one of these describes it, as in "in the evening program".
pub const words_for_a_class: List<Text> = [
  "batch", "class", "division", "group", "program", "programme", "school", "section", "session",
  "shift", "students", "ተማሪዎች", "ክፍል", "ፈረቃ", "ፕሮግራም",
]

// Unlike "E.C.", these go with "time" even straight after a date, as in "Tir 3 Ethiopian time 2-4".
pub const spelled_out_eras: List<Text> = ["ethiopian", "ityopya", "gregorian", "european"]

// The page doesn't follow these as it does "from", but they make a start of the date beside them.
pub const words_before_a_start: List<Text> = ["as", "commencing", "effective", "since"]
pub const words_after_a_start: List<Text> = ["onward", "onwards", "jemro"]  // ጀምሮ, "starting"

// These are a part of a date, as in "on Tir 3" and ጥር 3 ቀን.
pub const words_of_a_date: List<Text> = ["on", "ken"]  // ቀን, "day"

pub const words_for_and: List<Text> = ["and", "&", "ina"]  // እና

// This is በኋላ, "after". It's a part of ከሰዓት በኋላ, "after noon".
pub const word_for_after = "behwala"

// A part of the day that follows these says when, as in "in the evening".
pub fn lead_to_a_time(words: [Text]) -> Bool {
  match words {
    [.., "in" | "during", "the"] | [.., "in" | "at"] => true
    [.., "ke" | "be"] => true  // ከ, "from", and በ, "at", as in ከምሽቱ and በምሽት
    else => false
  }
}

// ከሰዓት, "afternoon", is one word that has its ከ in it.
pub fn has_its_own_lead(part_of_day: Str) -> Bool { part_of_day.starts_with("ከ") }

pub type SystemNamed = calendar | hours | either

// What a word such as "international" is about, going by the words that follow it.
pub fn system_named(words: [Text]) -> SystemNamed {
  match words {
    ["calendar", "and", "time" | "hours", ..] => :hours
    ["calendar", ..] => :calendar
    ["ken", "akotater", ..] => :calendar  // ቀን አቆጣጠር, "reckoning of days"
    ["akotater", ..] => :either           // አቆጣጠር, "reckoning"
    else => :hours
  }
}

pub const number_words: List<Text> = [
  "one", "two", "three", "four", "five", "six", "seven", "eight", "nine", "ten", "eleven", "twelve",
]

pub const ordinal_endings: List<Text> = ["st", "nd", "rd", "th", "ኛ"]

// Amharic joins "until", "every", "from", "on" and "for" to the word that follows.
pub const prefixes: List<Text> = ["እስከ", "በየ", "ከ", "በ", "ለ"]

// It does the same with "of", as in የጠዋት ፈረቃ, "the morning's shift".
pub fn without_of(word: Str) -> Str { word.trim_prefix("የ") }

// It joins "and" to the word before.
const joined_and = "ና"

pub fn ends_in_and(word: Str) -> Bool { word.ends_with(joined_and) }

pub fn without_and(word: Str) -> Str { word.trim_suffix(joined_and) }

// One of these in a title or a department's name suggests an evening class.
pub const evening_names: List<Text> = ["evening", "night", "ማታ", "ምሽት"]

// The usual spellings besides those in names.stet, in the calendar's order.
const other_ethiopian_months: List<Text> = [
  "meskerm maskaram",
  "tikimit tikemt tekemt tiqimt",
  "hedar",
  "tahisas tahesas tahsass",
  "ter tirr",
  "yakatit",
  "magabit",
  "miazia miyazia miaziya miyaziya",
  "genbot",
  "senie",
  "hamlie",
  "nehasse nehasie",
  "pagumen pagumie pwagme pwagume",
]

const other_weekdays: List<Text> = [
  "senyo", "tues maksenyo", "weds irob erob", "thur thurs", "", "qidame", "ehud",
]

const vocabulary = build_vocabulary()

fn build_vocabulary() -> Map<Text, Kind> {
  var entries = keywords
  for at, name in names.ethiopian_months {
    entries.push((:month(:ethiopian, at + 1), "{spellings(name)} {other_ethiopian_months[at]}"))
  }

  for at, name in names.gregorian_months {
    entries.push((:month(:gregorian, at + 1), "{spellings(name)} {name.english.first_chars(3)}"))
  }

  entries.push((:month(:gregorian, 9), "sept"))
  for at, day in Weekday.all {
    name = names.weekday(day)
    entries.push(
      (:weekday(day), "{spellings(name)} {name.english.first_chars(3)} {other_weekdays[at]}")
    )
    entries.push((:plural_weekday(day), "{name.english}s"))
  }

  var kinds = Map<Text, Kind>()
  for (kind, words) in entries {
    for word in words.words() { kinds[word.lower_ascii()] = kind }
  }

  kinds
}

fn spellings(name: names.Phrase) -> Text { "{name.english} {romanize(name.amharic)}" }

// Case, dots and apostrophes are ignored. Returns none for an ordinary word.
pub fn look_up(word: Str) -> Kind? {
  letters = word.replace(".", "").replace("/", "").replace("'", "").replace("’", "")

  // ዓ.ም. is the Ethiopian era, and would otherwise be spelled like "am".
  if letters == "ዓም" { return :era(:ethiopian) }
  vocabulary.get(spelling(letters))
}

// A word as it's listed in this file.
pub fn spelling(letters: Str) -> Text { romanize(letters).lower_ascii() }
