// The choices that only the attendant can make.
import ../language/explain
import ../language/names
import ../plan { Entry }
import ../rules/date_stage { is_in_the_other_calendar, is_year_in_doubt }
import ../rules/dates { DateReading, is_plausible, plausible_days }
import ../rules/hours { WrittenHours }
import ../rules/hours_stage { HoursReading, likelier_hours, partly_open_hours }
import ../rules/opening { AskedDays }
import ../rules/stages { Stages, Wanted }
import ../state
import ./day_bar { DayBar, Stretch }
import ./script { spelled }

pub view Questions(entry: Entry, wanted: Wanted, stages: Stages) {
  if stages.dates is :ask(options) {
    <DateQuestion entry={entry} wanted={wanted} options={options}/>
  }
  if stages.hours is :ask(options) {
    <HoursQuestion entry={entry} written={wanted.hours} asked={stages.asked} options={options}/>
  }
}

fn date_question(entry: Entry, wanted: Wanted, options: [DateReading]) -> Text {
  // An older book's answer may be from before the page could read the calendar that's named.
  if entry.request.answers.dates is some(chosen) {
    return "You chose {names.date_in_both(chosen.first)}, but its words can't mean that. Change it?"
  }

  pasted_on = entry.request.pasted_on
  is_far =
    wanted.dates.gives_a_year() and options.any(it => not is_plausible(it.meaning.first, pasted_on))
  doubts_year = is_far
    or options.any(it => is_year_in_doubt(wanted.dates, wanted.repeat, it.meaning, pasted_on))
  question: Text = match options {
    [only] if is_far => "{names.date_in_both(only.meaning.first)} is over {plausible_days} days from when this was pasted. Is its year right?"
    [only] if doubts_year and not is_in_the_other_calendar(only, wanted.dates, entry.context) =>
      "No year is given. Is this guess right?"
    [_] =>
      "This date doesn't work in the calendar that {entry.department} uses. Is the other one meant?"
    else => "This date could be in either calendar. Which is meant?"
  }

  if doubts_year {
    "{question} If another year is meant, edit the request and write it in."
  } else {
    question
  }
}

view DateQuestion(entry: Entry, wanted: Wanted, options: [DateReading]) {
  <Question text={date_question(entry, wanted, options)}>
    for option in options key option.system {
      (system, day) = (names.calendar_name(option.system), option.meaning.first)
      last = option.meaning.last
      <button
        class="option"
        aria-label="Read #{entry.request.id} as {system}, {names.gregorian_date(day)}"
        on.click={state.answer_dates(entry.request.id, option.meaning)}
      >
        <small>"{system} calendar"</small>
        <strong class="ethiopian">{names.ethiopian_date(day).english}</strong>
        <strong class="gregorian">{names.full_date(day).english}</strong>
        if last != day {
          <small>"until {names.ethiopian_date(last).english} ({names.gregorian_date(last)})"</small>
        }
      </button>
    }
  </Question>
}

fn hours_question(
  entry: Entry,
  written: WrittenHours,
  asked: AskedDays,
  options: [HoursReading],
) -> Text {
  if entry.request.answers.hours is some(chosen) {
    "You chose {names.international_hours(chosen)}, but the room is now closed then. Move it?"
  } else if options is [only] {
    likelier = likelier_hours(only, written, asked, entry.context).map(names.international_hours)
    if likelier.is_empty() and entry.context.is_early_for_its_name(only.meaning) {
      return "Its name suggests the evening, but these hours start earlier. Are they meant?"
    }

    if likelier.is_empty() and entry.context.part_missed_by(only.meaning) is some(part) {
      return "Its name suggests the {part.name}, but these hours are outside it. Are they meant?"
    }

    if likelier.is_empty() and not ruled_out(entry, written, asked).is_empty() {
      return "Is this one meant?"
    }

    named = if likelier.is_empty() { "" } else { ", {likelier.join(" or ")}," }
    "The likelier reading{named} is outside opening hours. Is this one meant?"
  } else if options.filter(it => entry.context.conventions.counting == it.system) is [usual]
      and entry.context.part_missed_by(usual.meaning) is some(part) {
    hours = names.international_hours(usual.meaning)
    "Its name suggests the {part.name}, but the convention gives {hours}. Which is meant?"
  } else {
    "{if options.size == 2 { "Both" } else { "All these" }} readings fall within opening hours. Which is meant?"
  }
}

// A sentence for each reading that isn't offered, though one of the request's days is open for it.
fn ruled_out(entry: Entry, written: WrittenHours, asked: AskedDays) -> List<Text> {
  opening = entry.context.opening
  partly_open_hours(written, asked, opening)
    .map(span => explain.ruled_out(span, opening.days_against([span], asked)))
}

view HoursQuestion(entry: Entry, written: WrittenHours, asked: AskedDays, options: [HoursReading]) {
  sentences = ruled_out(entry, written, asked) + [hours_question(entry, written, asked, options)]

  <Question text={sentences.join(" ")}>
    for option in options key option.meaning.from {
      hours = names.international_hours(option.meaning)
      <button
        class="option"
        aria-label="Read #{entry.request.id} as {hours}"
        on.click={state.answer_hours(entry.request.id, option.meaning)}
      >
        <small>"{names.counting_name(option.system)} hours"</small>
        <strong class="ethiopian">{names.local_hours(option.meaning).english}</strong>
        <strong class="gregorian">{hours}</strong>
        <DayBar opening={state.widest_hours}>
          <Stretch span={option.meaning} opening={state.widest_hours}/>
        </DayBar>
      </button>
    }
  </Question>
}

view Question(text: Str, children: view()) {
  <div class="question">
    <p>{spelled(text)}</p>
    <div class="options">children()</div>
  </div>
}
