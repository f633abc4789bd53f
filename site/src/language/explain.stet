// Says what's wrong with an unclear request and how to put it right, why another waits, and what
// became of a move.
import ../rules/clashes { Slot }
import ../rules/date_stage { DateDoubt, plausible_days }
import ../rules/hours { Span }
import ../rules/hours_stage { HoursDoubt, HoursQuestion, RuledOut }
import ../rules/moves { Obstacle }
import ../rules/opening { DayHours }
import ../rules/problems { Problem }
import ../rules/stages { Stages }
import ./names { Phrase }

const unclear_date = "ቀኑ ግልጽ አይደለም"
const unclear_hours = "ሰዓቱ ግልጽ አይደለም"
const unclear_repeat = "ድግግሞሹ ግልጽ አይደለም"
const another_year = "If another year is meant, edit the request and write it in."

// This is short enough for the door.
pub fn summary(problem: Problem) -> Phrase {
  match problem {
    :stray(text) => Phrase("“{text}” couldn't be read", "ያልተነበበ ቃል አለ")
    :no_department => Phrase("No department is named", "ትምህርት ክፍሉ አልተጠቀሰም")
    :no_date => Phrase("No date is given", "ቀኑ አልተጠቀሰም")
    :no_hours => Phrase("No hours are given", "ሰዓቱ አልተጠቀሰም")
    :two_hours => Phrase("It gives two different times", unclear_hours)
    :two_repeats => Phrase("It gives two different repeats", unclear_repeat)
    :scattered_weekdays => Phrase("It names different weekdays in two places", unclear_repeat)
    :mixed_calendars => Phrase("The date mixes the two calendars", unclear_date)
    :not_said_to_repeat =>
      Phrase("It covers several days, but doesn't say how often", unclear_repeat)
    :only_a_start => Phrase("It gives a start, but doesn't say whether it repeats", unclear_repeat)
    :date(:no_such_date) => Phrase("There's no such date", "እንዲህ ያለ ቀን የለም")
    :date(:wrong_weekday(_)) => Phrase("The weekday doesn't match the date", "ዕለቱና ቀኑ አይገጣጠሙም")
    :date(:two_dates) => Phrase("It gives two different dates", unclear_date)
    :date(:backwards) => Phrase("The last date comes before the first", unclear_date)
    :senseless_hours => Phrase("The hours don't make sense", unclear_hours)
    :closed(_, _) => Phrase("It's outside opening hours", "ከሥራ ሰዓት ውጪ ነው")
    :after_term => Phrase("It starts after the term ends", unclear_repeat)
    :after_kept_end => Phrase("It starts after its kept end", unclear_repeat)
    :no_days => Phrase("None of its weekdays falls between its dates", unclear_repeat)
    :too_long => Phrase("It repeats for over a year", unclear_repeat)
  }
}

pub fn advice(problem: Problem) -> Text {
  match problem {
    :stray(_) => "Hours need a start and an end, and a date needs a day and a month. If this is only a title, put it in quotation marks."
    :no_department => "Begin the line with one, as in “Physics:”."
    :no_date => "Add one such as “Tir 3” or “11 January”, or write “every Monday”."
    :no_hours => "Add a start and an end, as in “2:00-4:00”."
    :two_hours | :date(:two_dates) => "Correct one of them, or give each a line of its own."
    :two_repeats => "Say once how often it repeats, and once when it ends."
    :scattered_weekdays => "List the days to repeat on together, as in “every Monday and Friday”."
    :mixed_calendars => "Use an Ethiopian month with E.C., and a Gregorian month with G.C."
    :not_said_to_repeat => "Add “weekly”, or name the days, as in “every Monday to Friday”."
    :only_a_start => "Add “weekly”. For a single session, take out the word that makes its date a start, such as “from”."
    :date(:no_such_date) => "The day comes before the month. An Ethiopian month has 30 days, and Pagume has 5, or 6 in a leap year."
    :date(:wrong_weekday(day)) => "{names.ethiopian_date(day).english} is {names.gregorian_date(day)}, a {names.weekday_of(day).english}."
    :date(:backwards) => "Check both dates, and add their years."
    :senseless_hours => "They have to end after they start, on the same day, and suit the part of the day that's named."
    :closed(readings, days) => why_closed(readings, days)
    :after_term => "Give it an end, as in “for 6 weeks”, or move the end of term."
    :after_kept_end => "Give it an end, as in “for 6 weeks”, or let it run on."
    :no_days => "Check the weekdays and the last date."
    :too_long => "Give it an earlier end."
  }
}

// Days that have the same hours share a sentence.
fn why_closed(readings: [Span], days: [DayHours]) -> Text {
  var sentences = List<Text>()
  if days.any(it => it.hours is not none) {
    sentences.push("It could only mean {readings.map(names.international_hours).join(" or ")}.")
  }

  for hours, alike in days.group_by(it => it.hours) {
    named = in_a_list(alike.map(it => "{names.weekday(it.day).english}s"))
    sentences.push(match hours {
      some(span) => "On {named} the room is open {names.in_both_counts(span)}."
      none => "The room is closed on {named}."
    })
  }

  sentences.join(" ")
}

fn in_a_list(words: [Text]) -> Text {
  last = words.size - 1
  if last == 0 { words[0] } else { "{words[..last].join(", ")} and {words[last]}" }
}

pub fn date_question(doubt: DateDoubt, department: Str) -> Text {
  match doubt {
    :stale_answer(day) =>
      "You chose {names.date_in_both(day)}, but its words can't mean that. Change it?"
    :either_calendar(doubts_year) =>
      "This date could be in either calendar. Which is meant?{year_advice(doubts_year)}"
    :far_year(day) => "{names.date_in_both(day)} is over {plausible_days} days from when this was pasted. Is its year right? {another_year}"
    :other_calendar(doubts_year) => "This date doesn't work in the calendar that {department} uses. Is the other one meant?{year_advice(doubts_year)}"
    :guessed_year => "No year is given. Is this guess right? {another_year}"
  }
}

fn year_advice(doubts_year: Bool) -> Text {
  if doubts_year { " {another_year}" } else { "" }
}

pub fn hours_question(question: HoursQuestion) -> Text {
  (question.ruled_out.map(why_ruled_out) + [hours_doubt(question.doubt)]).join(" ")
}

fn why_ruled_out(reading: RuledOut) -> Text {
  whose = in_a_list(reading.days.map(it => "{names.weekday(it.day).english}'s"))
  "{whose} hours rule out {names.international_hours(reading.span)}."
}

fn hours_doubt(doubt: HoursDoubt) -> Text {
  match doubt {
    :stale_answer(chosen) =>
      "You chose {names.international_hours(chosen)}, but the room is now closed then. Move it?"
    :several_fit(2) => "Both readings fall within opening hours. Which is meant?"
    :several_fit(_) => "All these readings fall within opening hours. Which is meant?"
    :convention_misses(part, usual) => "Its name suggests the {part.name}, but the convention gives {names.international_hours(usual)}. Which is meant?"
    :likelier_closed(likelier) => "The likelier reading, {likelier.map(names.international_hours).join(" or ")}, is outside opening hours. Is this one meant?"
    :before_its_evening =>
      "Its name suggests the evening, but these hours start earlier. Are they meant?"
    :outside_its_name(part) =>
      "Its name suggests the {part.name}, but these hours are outside it. Are they meant?"
    :ruled_out_on_some_days => "Is this one meant?"
    :against_convention => "The likelier reading is outside opening hours. Is this one meant?"
  }
}

// Describes a request that's waiting for the attendant's choice. This is short enough for the door.
pub fn open_question(stages: Stages) -> Phrase {
  var doubts = List<Phrase>()
  if stages.dates is :ask(options, _) {
    dates = options.map(it => names.gregorian_date(it.meaning.first))
    doubts.push(Phrase("Is it {dates.join(" or ")}?", unclear_date))
  }

  if stages.hours is :ask(options, _) {
    hours = options.map(it => names.international_hours(it.meaning))
    doubts.push(Phrase("Is it {hours.join(" or ")}?", unclear_hours))
  }

  Phrase(doubts.map(it => it.english).join(" "), doubts.map(it => it.amharic).join("፣ "))
}

// Twelve hours or more also say when they end, or 08:00–21:00 would read as "morning 2:00–3:00".
pub fn open_for(hours: Span) -> Phrase {
  (opens, closes) = (names.part_of_day(hours.from).amharic, names.part_of_day(hours.to).amharic)
  local = if hours.length() < 12 * 60 {
    names.local_hours(hours).amharic
  } else {
    "{opens} {names.local_time(hours.from)} – {closes} {names.local_time(hours.to)}"
  }

  Phrase("Open {names.international_hours(hours)}", "ክፍት፣ {local}")
}

fn day_and_hours(slot: Slot) -> Phrase {
  day = names.day_in_both(slot.day)
  Phrase(
    "{day.english}, {names.international_hours(slot.span)}",
    "{day.amharic}፣ {names.local_hours(slot.span).amharic}",
  )
}

// It names the day only if that changed.
pub fn moved_from(asked: Slot, now: Slot) -> Phrase {
  was = if asked.day == now.day {
    Phrase(names.international_hours(asked.span), names.local_hours(asked.span).amharic)
  } else {
    day_and_hours(asked)
  }

  Phrase("Moved from {was.english}", "የተዛወረ፣ ቀድሞ {was.amharic}")
}

pub fn moved_to(now: Slot) -> Phrase {
  place = day_and_hours(now)
  Phrase("Moved to {place.english}", "ወደ {place.amharic} ተዛውሯል")
}

pub table obstacle(why: Obstacle) -> Str {
  :unsettled         => "the request isn't settled"
  :not_asked_for     => "the request no longer asks for that day and those hours"
  :new_day_asked_for => "the request now asks for the new day too"
  :closed            => "the new hours are outside opening hours"
}
