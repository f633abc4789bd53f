import ../rules/hours { DayPart }

fn kinds(line: Str) -> List<Kind> { tokenize(line).map(it => it.kind) }

test "times and dates in figures" {
  half_past_two = Kind.time(WrittenTime { hour: 2, minute: 30 })
  expect kinds(each("2:30-4", "2.30 – 4", "2፡30-፬", "02:30—four"))
    == [half_past_two, :dash, :number(4)]
  expect kinds(each("3/5/2019.", "3.5.2019,", "03-05-2019:"))
    == [:figures([3, 5, 2019]), :separator]
  expect kinds(each("25:00", "2:60", "2.5", "1:2:3", "፫፫")) == [:unsupported]
  expect kinds("0911223344556677889900") == [:word]
}

test "a month has many spellings" {
  expect kinds(each("Tahsas", "TAHISAS", "ታኅሣሥ", "ታህሳስ")) == [:month(:ethiopian, 4)]
  expect kinds(each("Pagume", "ጳጉሜን", "ጷጉሜ")) == [:month(:ethiopian, 13)]
  expect kinds(each("September", "Sept.", "sep", "ሴፕቴምበር")) == [:month(:gregorian, 9)]
}

test "the Ethiopian era isn't mistaken for a.m." {
  expect kinds("ዓ.ም. ዓ/ም E.C. a.m. እ.ኤ.አ.")
    == [:era(:ethiopian), :era(:ethiopian), :era(:ethiopian), :half(:am), :era(:gregorian)]
}

test "Amharic's joined words come apart" {
  expect kinds("ከጠዋቱ ከሰዓት በየሳምንቱ") == [:starting, :part(:morning), :part(:afternoon), :every, :week]
  expect kinds("ሰኞና ለ6 ሳምንታት ከበደ") == [:weekday(:monday), :lasting, :number(6), :weeks, :word]
}

// The vocabulary lists Amharic in Latin letters, where a wrong spelling matches nothing.
test "each word for a part of the day is known, in both scripts" {
  (part, words) = each(
    (DayPart.morning, "morning Mornings ጠዋት ከጠዋቱ ጧት ከጧቱ ጥዋት ከጥዋቱ ረፋድ ከረፋዱ"),
    (DayPart.afternoon, "afternoon Afternoons ከሰዓት ከሰአት"),
    (DayPart.daytime, "daytime ቀኑ ከቀኑ"),
    (DayPart.evening, "evening Evenings mishit ማታ ከማታው ምሽት በምሽት ከምሽቱ"),
    (DayPart.night, "night Nights nighttime ሌሊት ለሊት በሌሊት ከሌሊቱ ከለሊቱ"),
  )
  expect words.words().list().filter(word => kinds(word).last() != Kind.part(part)) == []
}

test "a quotation is one word" {
  expect kinds("“Units 1-2” 5th") == [:word, :number(5)]
  expect kinds("\"Tir") == [:filler, :month(:ethiopian, 5)]
}

test "nothing but space is lost" (line: Text) {
  expect joined(tokenize(line)).char_list().filter(c => not is_space(c))
    == line.char_list().filter(c => not is_space(c))
}
